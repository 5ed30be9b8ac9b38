import virq { Config, Line, TickCounts, Timer }
import ./helpers {
  config_for, handle_all, last_time, paced, pause, resumed_at, started, tick_times,
}

const clock = 0

// The timer's line comes first and is the less urgent, so its number isn't its rank.
const lines: List<Line> = [Line { priority: 1, trigger: :level }, Line { priority: 0 }]
const with_gap = Timer { line: clock, period: 100, policy: :repay(30) }
const with_merging = Timer { ..with_gap, policy: :merge }

test "missed ticks are repaid a gap apart, until the clock has caught up" {
  var guest = resumed_at(0, with_gap, lines)
  pause(edit guest, until: 350)
  expect guest.tick_counts() == TickCounts { elapsed: 3, owed: 3 } and guest.clock_lag() == 300
  expect tick_times(edit guest, until: 600) == [350, 380, 410, 440, 500, 600]
  expect guest.tick_counts() == TickCounts { elapsed: 6, delivered: 6 } and guest.clock_lag() == 0
  expect guest.clock() == 600
}

test "with no gap, missed ticks are repaid at once" {
  var guest = resumed_at(0, Timer { ..with_gap, policy: :repay(0) }, lines)
  pause(edit guest, until: 350)
  expect tick_times(edit guest, until: 400) == [350, 350, 350, 400]
}

test "merged ticks arrive as one, and the clock stays behind" {
  var guest = resumed_at(0, with_merging, lines)
  pause(edit guest, until: 350)
  expect tick_times(edit guest, until: 500) == [350, 400, 500]
  expect guest.tick_counts() == TickCounts { elapsed: 5, delivered: 3, merged: 2 }
  expect guest.clock() == 300 and guest.clock_lag() == 200
}

test "the gap runs from when the guest took a tick, and not from when it was offered" {
  var guest = resumed_at(0, with_gap, lines)
  pause(edit guest, until: 350)
  guest.advance_to(379)
  expect tick_times(edit guest, until: 410) == [379, 409]
}

test "a tick wakes a sleeping guest, and stops a running one" {
  var guest = resumed_at(0, with_merging, lines)
  expect guest.halt() and guest.next_deadline() == 100
  expect guest.advance_to(99) == :held and guest.advance_to(100) == :woke
  expect guest.next_deadline() is none
  guest.resume()
  expect handle_all(edit guest) == [clock]
  expect guest.advance_to(200) == :kicked and guest.exit_count(:tick) == 1
}

test "a masked timer never wakes its guest, and its ticks are still owed" {
  var guest = resumed_at(0, with_gap, lines)
  guest.mask(clock)
  expect guest.halt() and guest.next_deadline() is none
  expect guest.advance_to(1000) == :held and guest.tick_counts().owed == 10
  expect guest.unmask(clock) == :woke
}

test "a priority limit holds back the timer as well" {
  var guest = started(Config { ..config_for(paced), start: 5050 })
  guest.set_priority_limit(0)
  expect guest.halt() and guest.next_deadline() == 6050
  expect guest.advance_to(6050) == :held and guest.next_deadline() is none
  guest.advance_to(9050)
  expect guest.state == :asleep and guest.tick_counts().owed == 4
}

test "a guest that starts late isn't owed the ticks from before it" {
  var guest = started(Config { ..config_for(with_gap, lines), start: 5050 })
  expect guest.advance_to(5049) fails :time_went_back
  expect tick_times(edit guest, until: 5300) == [5150, 5250]
}

test "there's no deadline past the end of time" {
  var guest = resumed_at(0, with_gap, lines)
  pause(edit guest, until: last_time)
  expect handle_all(edit guest) == [clock] and guest.next_deadline() is none
}

test "a guest with no timer has no deadline and no lag" {
  var guest = started(Config { lines: [] })
  expect guest.advance_to(1000) == :held
  expect guest.next_deadline() is none and guest.clock_lag() == 0 and guest.clock() == 0
  expect guest.tick_counts() == TickCounts {}
}
