import virq { Config, Guest, Line, Nanos, TickCounts, TickPolicy, Timer }
import ./helpers { handle_all, started, tick_times }

const clock = 0
const key = 1

fn config_for(policy: TickPolicy, line: Int = clock) -> Config {
  Config {
    lines: [Line { priority: 1, trigger: :level }, Line { priority: 0 }],
    timer: Timer { line, period: 100, policy },
  }
}

fn back_after(absence: Nanos, policy: TickPolicy) -> Guest {
  var guest = started(config_for(policy))
  guest.preempt()
  guest.advance_to(absence)
  guest.resume()
  guest
}

test "missed ticks are repaid a gap apart, until the clock has caught up" {
  var guest = back_after(350, :repay(30))
  expect guest.tick_counts() == TickCounts { elapsed: 3, owed: 3 } and guest.clock_lag() == 300
  expect tick_times(edit guest, until: 600) == [350, 380, 410, 440, 500, 600]
  expect guest.tick_counts() == TickCounts { elapsed: 6, delivered: 6 } and guest.clock_lag() == 0
  expect guest.clock() == 600
}

test "with no gap, missed ticks are repaid at once" {
  var guest = back_after(350, :repay(0))
  expect tick_times(edit guest, until: 400) == [350, 350, 350, 400]
}

test "merged ticks arrive as one, and the clock stays behind" {
  var guest = back_after(350, :merge)
  expect tick_times(edit guest, until: 500) == [350, 400, 500]
  expect guest.tick_counts() == TickCounts { elapsed: 5, delivered: 3, merged: 2 }
  expect guest.clock() == 300 and guest.clock_lag() == 200
}

test "the gap runs from when the guest took a tick, and not from when it was offered" {
  var guest = back_after(350, :repay(30))
  guest.advance_to(379)
  expect tick_times(edit guest, until: 410) == [379, 409]
}

test "a tick wakes a sleeping guest, and stops a running one" {
  var guest = started(config_for(:merge))
  expect guest.halt() and guest.next_deadline() == 100
  expect guest.advance_to(99) == :held and guest.advance_to(100) == :woke
  expect guest.next_deadline() is none
  guest.resume()
  expect handle_all(edit guest) == [clock]
  expect guest.advance_to(200) == :kicked and guest.exit_count(:tick) == 1
}

test "a masked timer never wakes its guest, and its ticks are still owed" {
  var guest = started(config_for(:repay(30)))
  guest.mask(clock)
  expect guest.halt() and guest.next_deadline() is none
  expect guest.advance_to(1000) == :held and guest.tick_counts().owed == 10
  expect guest.unmask(clock) == :woke
}

test "a guest that starts late isn't owed the ticks from before it" {
  var guest = started(Config { ..config_for(:repay(30)), start: 5050 })
  expect guest.advance_to(5049) fails :time_went_back
  expect tick_times(edit guest, until: 5300) == [5150, 5250]
}

test "there's no deadline past the end of time" {
  var guest = back_after((1 << 62) - 1, :repay(30))
  expect handle_all(edit guest) == [clock] and guest.next_deadline() is none
}

test "a device can't forge or withdraw a tick" {
  var guest = started(config_for(:merge))
  expect guest.raise(clock) fails :timer_line
  expect guest.lower(clock) fails :timer_line
}

test "a guest with no timer has no deadline and no lag" {
  var guest = started(Config { lines: [] })
  expect guest.advance_to(1000) == :held
  expect guest.next_deadline() is none and guest.clock_lag() == 0 and guest.clock() == 0
  expect guest.tick_counts() == TickCounts {}
}

test "a timer that couldn't work is refused" {
  expect Guest.new(config_for(:merge, line: each(-1, 2))) fails :no_timer_line
  expect Guest.new(config_for(:merge, line: key)) fails :timer_line_not_level
  expect Guest.new(config_for(:repay(100))) fails :gap_too_long
  expect Guest.new(config_for(:repay(99))) succeeds
}
