import ./core/controller { set_exits }
import ./core/exits { exits_after }
import ./tests/helpers { edge_lines, read_events, started }

test "once the total of exits is 2^63 - 1, they happen and are traced but aren't counted" {
  var guest = started(Config { lines: edge_lines([0]), trace_capacity: 8 })
  set_exits(edit guest.controller, exits_after(Int.max_value() - 1, :arrival))
  guest.preempt()
  guest.resume()
  expect guest.halt() and guest.state == :asleep

  expect guest.total_exits() == Int.max_value()
  expect guest.exit_count(:arrival) == Int.max_value() - 1
  expect guest.exit_count(:preemption) == 1 and guest.exit_count(:halt) == 0
  expect read_events(edit guest) == [:resumed, :exited(:preemption), :resumed, :exited(:halt)]
}
