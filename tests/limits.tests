import virq { Config, Guest }
import ./helpers { edge_lines, read_trace, running_guest, started }

test "a limit that's out of range is refused, and changes nothing" {
  var guest = started(Config { lines: edge_lines([8]), trace_capacity: 8 })
  guest.set_priority_limit(8)
  guest.raise(0)
  var before = copy guest
  for limit in [257, -1, Int.max_value(), Int.min_value()] {
    expect guest.set_priority_limit(limit) fails :limit_out_of_range(limit)
  }

  expect guest.priority_limit == 8 and guest.acknowledge() is none
  expect guest.total_exits() == before.total_exits()
  expect guest.loaded_slots() == before.loaded_slots()
  expect read_trace(edit guest) == read_trace(edit before)
  guest.set_priority_limit(9)
  expect guest.acknowledge() == 0
}

test "the limits at both ends of the range are accepted" {
  var guest = running_guest([255])
  guest.raise(0)
  for limit in [0, 255] {
    guest.set_priority_limit(limit)
    expect guest.acknowledge() is none
  }

  guest.set_priority_limit(256)
  expect guest.acknowledge() == 0
}

test "a guest that isn't running is told so, whatever its limit" {
  var guest = Guest.new(Config { lines: edge_lines([8]) })
  limit = each(257, -1, 0)
  expect guest.set_priority_limit(limit) fails :wrong_state(:runnable)
  guest.resume()
  expect guest.halt()
  expect guest.set_priority_limit(limit) fails :wrong_state(:asleep)
  expect guest.state == :asleep
}
