import virq { Config, Guest, Line, Slot }
import ./helpers { handle_all, lines_in_slots, started }

const key = 0
const disk = 1

fn guest_with_disk() -> Guest {
  lines: List<Line> = [Line { priority: 0 }, Line { priority: 1, trigger: :level }]
  started(Config { lines, slot_count: 1 })
}

test "a line that stays asserted is delivered again, until it's lowered" {
  var guest = guest_with_disk()
  guest.raise(disk)
  for _ in 0..3 {
    expect guest.acknowledge() == disk and guest.complete() == disk
  }

  expect guest.acknowledge() == disk
  guest.lower(disk)
  expect guest.complete() == disk
  expect guest.acknowledge() is none
  expect guest.exit_count(:resample) == 4
}

test "a line that's asserted again during its handler waits for the resample" {
  var guest = guest_with_disk()
  guest.raise(disk)
  expect guest.acknowledge() == disk
  guest.lower(disk)
  expect guest.raise(disk) == :held and guest.total_exits() == 1
  expect guest.loaded_slots() == [Slot { line: disk, state: :active }]
  expect guest.complete() == disk and guest.acknowledge() == disk
}

test "a line is resampled even if it lost its slot" {
  var guest = guest_with_disk()
  guest.raise(disk)
  expect guest.acknowledge() == disk
  guest.raise(key)
  expect guest.complete() == disk
  expect guest.acknowledge() == key and guest.complete() == key
  expect guest.acknowledge() == disk
}

test "a line that's lowered before it's taken is withdrawn from its slot" {
  var guest = guest_with_disk()
  guest.raise(disk)
  guest.lower(disk)
  expect lines_in_slots(guest) == [] and guest.exit_count(:withdrawal) == 1
  expect handle_all(edit guest) == []
}

test "a line that rises and falls while the guest is away is never delivered" {
  var guest = guest_with_disk()
  guest.preempt()
  guest.raise(disk)
  guest.lower(disk)
  guest.resume()
  expect handle_all(edit guest) == [] and guest.total_exits() == 1
}

test "an edge can't be taken back" {
  var guest = guest_with_disk()
  guest.raise(key)
  guest.lower(key)
  expect handle_all(edit guest) == [key]
}
