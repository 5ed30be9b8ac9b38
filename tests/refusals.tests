// What a guest refuses, and why. A host passes on the numbers that its guest wrote, so they can be
// anything.
import virq { Config, Guest, Line, Refusal, State, Timer }
import ./helpers {
  config_for, edge_lines, merging, paced, read_events, read_trace, repaying, resumed_at,
  running_guest, started,
}

const level_and_edge: List<Line> = [Line { priority: 1, trigger: :level }, Line { priority: 0 }]

// The calls that take a line number or a priority limit.
type Call = raise | lower | mask | unmask | is_pending | is_active | is_masked | set_priority_limit

fn make_call(edit guest: Guest, call: Call, number: Int) fails Refusal {
  match call {
    :raise => guest.raise(number)
    :lower => guest.lower(number)
    :mask => guest.mask(number)
    :unmask => guest.unmask(number)
    :is_pending => _ = guest.is_pending(number)
    :is_active => _ = guest.is_active(number)
    :is_masked => _ = guest.is_masked(number)
    :set_priority_limit => guest.set_priority_limit(number)
  }
}

// It has two lines, and the second is pending behind its limit.
fn guest_in(state: State) -> Guest {
  var guest = Guest.new(Config { lines: edge_lines([0, 8]), trace_capacity: 8 })
  guest.resume()
  guest.set_priority_limit(8)
  guest.raise(1)
  match state {
    :running => {}
    :runnable => guest.preempt()
    :asleep => expect guest.halt()
  }

  guest
}

fn expected_refusal(state: State, call: Call, number: Int) -> Refusal? {
  match call {
    :set_priority_limit if state != :running => :wrong_state(state)
    :set_priority_limit => if 0 <= number <= 256 { none } else { :limit_out_of_range(number) }
    else => if 0 <= number < 2 { none } else { :no_such_line(number) }
  }
}

fn check_number(state: State, call: Call, number: Int) {
  var guest = guest_in(state), untouched = guest_in(state)
  refusal = expected_refusal(state, call, number) else {
    expect make_call(edit guest, call, number) succeeds
    return
  }

  expect make_call(edit guest, call, number) fails refusal
  expect guest.state == state and guest.priority_limit == 8
  expect guest.total_exits() == untouched.total_exits()
  expect guest.loaded_slots() == untouched.loaded_slots()
  expect read_trace(edit guest) == read_trace(edit untouched)
  if state == :running {
    expect guest.acknowledge() is none
    guest.set_priority_limit(9)
    expect guest.acknowledge() == 1
  }
}

test "a guest's number is accepted if it's in range, and otherwise refused" (number: Int) {
  check_number(each(State.all), each(Call.all), number)
}

test "a line or a limit that's just out of range, or far out, is refused and changes nothing" {
  number = each(Int.min_value(), -1, 0, 1, 2, 256, 257, Int.max_value())
  check_number(each(State.all), each(Call.all), number)
}

test "a guest can't complete an interrupt that it hasn't taken" {
  var guest = running_guest([0])
  guest.raise(0)
  expect guest.complete() fails :nothing_active
}

test "a guest can't act without the processor, or be resumed in its sleep" {
  var guest = running_guest([0])
  expect guest.resume() fails :wrong_state(:running)
  expect guest.halt()
  expect guest.resume() fails :wrong_state(:asleep)
  expect guest.preempt() fails :wrong_state(:asleep)
  guest.raise(0)
  expect guest.acknowledge() fails :wrong_state(:runnable)
  expect guest.complete() fails :wrong_state(:runnable)
  expect guest.halt() fails :wrong_state(:runnable)
  expect guest.set_priority_limit(0) fails :wrong_state(:runnable)
}

test "a device can't forge or withdraw a tick" {
  var guest = resumed_at(0, merging, level_and_edge)
  expect guest.raise(0) fails :timer_line
  expect guest.lower(0) fails :timer_line
}

test "a setting is refused for the first reason that applies, and changes nothing" {
  var guest = Guest.new(config_for(repaying))
  expect guest.set_timer(:periodic(0)) fails :wrong_state(:runnable)
  guest.resume()
  for period in [0, -1, 1 << 62, Int.max_value(), Int.min_value()] {
    expect guest.set_timer(:periodic(period)) fails :period_out_of_range(period)
  }

  expect guest.set_timer(:periodic(250)) fails :period_within_gap(250)
  for time in [-1, 1 << 62, Int.max_value(), Int.min_value()] {
    expect guest.set_timer(:one_shot(time)) fails :time_out_of_range(time)
  }

  expect guest.timer_setting() == :periodic(1000) and guest.next_deadline() == 1000
  expect guest.total_exits() == 0
  expect read_events(edit guest) == [:resumed]
  guest.set_timer(:periodic(251))
  expect guest.next_deadline() == 251
}

test "a guest with no timer has no setting, and can't give one" {
  var guest = started(Config { ..config_for(repaying), timer: none })
  setting: virq.TimerSetting =
    each(:periodic(1000), :periodic(0), :one_shot(0), :one_shot(-1), :stopped)
  expect guest.set_timer(setting) fails :no_timer
  expect guest.timer_setting() is none and guest.total_exits() == 0
  guest.preempt()
  expect guest.set_timer(setting) fails :wrong_state(:runnable)
}

test "a timer that couldn't work is refused" {
  missing = Timer { ..merging, line: each(-1, 2) }
  expect Guest.new(config_for(missing, level_and_edge)) fails :no_timer_line
  on_edge = Timer { ..merging, line: 1 }
  expect Guest.new(config_for(on_edge, level_and_edge)) fails :timer_line_not_level
  expect Guest.new(config_for(Timer { ..repaying, policy: :repay(1000) })) fails :gap_too_long
  expect Guest.new(config_for(Timer { ..repaying, policy: :repay(999) })) succeeds
}

test "a rate is refused for merging and then for its range, after the other reasons" {
  for rate in [100, 0, -1, 10_001, Int.max_value(), Int.min_value()] {
    expect Guest.new(config_for(Timer { ..paced, catch_up_rate: rate })) fails :rate_out_of_range
  }

  merged = Timer { ..merging, catch_up_rate: each(200, 0) }
  expect Guest.new(config_for(merged)) fails :rate_with_merging

  bad = Timer { ..paced, catch_up_rate: 0 }
  expect Guest.new(Config { lines: [], timer: bad }) fails :no_timer_line
  expect Guest.new(Config { lines: [Line { priority: 0 }], timer: bad }) fails :timer_line_not_level
  expect Guest.new(config_for(Timer { ..bad, policy: :repay(1000) })) fails :gap_too_long
}

fn refusal_text<E: Shown>(call: fn() fails E) -> Text {
  call() catch refusal { return "{refusal}" }
  panic("the call wasn't refused")
}

test "a refusal says why in words" {
  var guest = resumed_at(5, paced)
  expect refusal_text(() => { guest.advance_to(4) }) == "the guest is already past that time"
  expect refusal_text(() => { guest.raise(0) }) == "only the timer can raise or lower its line"
  expect refusal_text(() => { _ = guest.complete() }) == "the guest isn't handling an interrupt"
  expect refusal_text(() => guest.resume()) == "that can't be done while the guest is running"

  config = config_for(Timer { ..merging, catch_up_rate: 200 })
  expect refusal_text(() => { _ = Guest.new(config) })
    == "a timer that merges its missed ticks can't have a catch-up rate"
}
