import virq { Config, Guest, Line, Slot, Timer }
import ./helpers { config_for, handle_all, lines_in_slots, paced, read_events, running_guest }

test "a guest resumes with its most urgent interrupts in the slots, and exits once to refill" {
  var guest = running_guest([40, 30, 20, 10], slot_count: 2)
  guest.preempt()
  for line in 0..4 { guest.raise(line) }
  expect lines_in_slots(guest) == []
  guest.resume()
  expect lines_in_slots(guest) == [3, 2]
  expect handle_all(edit guest) == [3, 2, 1, 0]
  expect guest.exit_count(:refill) == 1 and guest.total_exits() == 2
}

test "an interrupt that's pushed out of a slot stays pending" {
  var guest = running_guest([30, 20, 10], slot_count: 2)
  for line in 0..3 { expect guest.raise(line) == :kicked }
  expect lines_in_slots(guest) == [2, 1] and guest.is_pending(0)
  expect handle_all(edit guest) == [2, 1, 0]
}

test "a tick that's pushed out of its slot stays owed, and starts no spacing" {
  lines: List<Line> = [Line { priority: 0 }, Line { priority: 8, trigger: :level }]
  var guest = Guest.new(Config { ..config_for(Timer { ..paced, line: 1 }, lines), slot_count: 1 })
  guest.advance_to(3000)
  guest.resume()
  _ = read_events(edit guest)
  expect guest.raise(0) == :kicked
  expect read_events(edit guest) == [:raised(0), :exited(:arrival), :pushed_out(1)]

  expect guest.acknowledge() == 0
  guest.advance_to(3100)
  expect guest.complete() == 0 and guest.exit_count(:refill) == 1
  expect handle_all(edit guest) == [1]
  expect guest.tick_counts().owed == 2 and guest.next_deadline() == 3600
}

test "an arrival that can wait for the refill doesn't stop the guest" {
  var guest = running_guest([0, 1, 2], slot_count: 1)
  expect guest.raise(0) == :kicked
  expect guest.raise(1) == :kicked  // No refill had been asked for yet.
  expect guest.raise(2) == :held
  expect handle_all(edit guest) == [0, 1, 2]
}

test "a masked or repeated arrival doesn't stop the guest" {
  var guest = running_guest([0, 1])
  guest.mask(0)
  guest.raise(1)
  expect guest.raise(0) == :held and guest.raise(1) == :held
  expect guest.exit_count(:arrival) == 1
}

test "handlers can nest deeper than there are slots" {
  var guest = running_guest([30, 20, 10], slot_count: 1)
  for line in 0..3 {
    guest.raise(line)
    expect guest.acknowledge() == line
  }

  for line in reverse 0..3 { expect guest.complete() == line }
  expect lines_in_slots(guest) == []
}

test "completing an interrupt that lost its slot takes an exit" {
  var guest = running_guest([20, 10], slot_count: 1)
  guest.raise(0)
  expect guest.acknowledge() == 0
  guest.raise(1)
  expect guest.complete() == 0
  expect guest.exit_count(:unslotted_completion) == 1
  expect handle_all(edit guest) == [1]
}

test "a slot follows its interrupt's state" {
  var guest = running_guest([0])
  guest.raise(0)
  expect guest.loaded_slots() == [Slot { line: 0, state: :pending }]
  expect guest.acknowledge() == 0
  expect guest.loaded_slots() == [Slot { line: 0, state: :active }]
  guest.raise(0)
  expect guest.loaded_slots() == [Slot { line: 0, state: :active_and_pending }]
  expect guest.complete() == 0
  expect guest.loaded_slots() == [Slot { line: 0, state: :pending }]
}

test "masking a line gives its slot to the next" {
  var guest = running_guest([0, 1], slot_count: 1)
  for line in 0..2 { guest.raise(line) }
  guest.mask(0)
  expect lines_in_slots(guest) == [1] and guest.is_pending(0)
  expect guest.unmask(0) == :kicked and lines_in_slots(guest) == [0]
  expect guest.exit_count(:mask_change) == 2
}
