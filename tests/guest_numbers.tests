// A host passes on the numbers that its guest wrote, so they can be anything.
import virq { Config, Guest, State }
import ./helpers { edge_lines, read_trace }

type Call = raise | lower | mask | unmask | is_pending | is_active | is_masked | set_priority_limit

fn is_accepted(edit guest: Guest, call: Call, number: Int) -> Bool {
  match call {
    :raise => guest.raise(number) catch _ { return false }
    :lower => guest.lower(number) catch _ { return false }
    :mask => guest.mask(number) catch _ { return false }
    :unmask => guest.unmask(number) catch _ { return false }
    :is_pending => _ = guest.is_pending(number) catch _ { return false }
    :is_active => _ = guest.is_active(number) catch _ { return false }
    :is_masked => _ = guest.is_masked(number) catch _ { return false }
    :set_priority_limit => guest.set_priority_limit(number) catch _ { return false }
  }

  true
}

// It has two lines, and the second is pending behind its limit.
fn guest_in(state: State) -> Guest {
  var guest = Guest.new(Config { lines: edge_lines([0, 8]), trace_capacity: 8 })
  guest.resume()
  guest.set_priority_limit(8)
  guest.raise(1)
  match state {
    :running => {}
    :runnable => guest.preempt()
    :asleep => expect guest.halt()
  }

  guest
}

test "a guest's number is accepted if it's in range, and otherwise refused" (number: Int) {
  call = each(Call.all)
  state = each(State.all)
  var guest = guest_in(state), untouched = guest_in(state)
  is_valid = match call {
    :set_priority_limit => state == :running and 0 <= number <= 256
    else => 0 <= number < 2
  }

  expect is_accepted(edit guest, call, number) == is_valid
  if is_valid { return }
  expect guest.state == state and guest.priority_limit == 8
  expect guest.total_exits() == untouched.total_exits()
  expect guest.loaded_slots() == untouched.loaded_slots()
  expect read_trace(edit guest) == read_trace(edit untouched)
}
