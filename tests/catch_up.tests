// Timers that are declared with a catch-up rate.
import virq { TickCounts, Timer }
import ./helpers { handle_all, paced, pause, read_events, repaying, resumed_at, second, tick_times }

test "missed ticks are repaid a spacing apart, and with no rate a gap apart" {
  var guest = resumed_at(3500, paced)
  expect tick_times(edit guest, until: 6000) == [3500, 4000, 4500, 5000, 5500, 6000]
  expect guest.clock() == 6000 and guest.clock_lag() == 0 and guest.next_deadline() == 7000

  var unpaced = resumed_at(3500, repaying)
  expect tick_times(edit unpaced, until: 4250) == [3500, 3750, 4000, 4250]
  expect unpaced.next_deadline() == 5000
}

test "a spacing wakes a guest as it ends, and the next starts there though the tick is late" {
  var guest = resumed_at(3000, Timer { ..paced, catch_up_rate: 150 })
  expect handle_all(edit guest) == [0]
  expect guest.halt() and guest.next_deadline() == 3666
  expect guest.advance_to(3665) == :held and guest.state == :asleep
  expect guest.advance_to(3666) == :woke
  guest.advance_to(3900)
  guest.resume()
  expect handle_all(edit guest) == [0]
  expect guest.tick_counts().owed == 1 and guest.next_deadline() == 4333
}

test "a spacing's end is rounded down, and its fraction is kept for the next" {
  var guest = resumed_at(6000, Timer { ..paced, catch_up_rate: 150 })
  expect tick_times(edit guest, until: 8000) == [6000, 6666, 7333, 8000]
}

test "a spacing's fraction outlasts a stop and a new period" {
  var guest = resumed_at(6000, Timer { ..paced, catch_up_rate: 150 })
  expect tick_times(edit guest, until: 6666) == [6000, 6666]
  guest.set_timer(:stopped)
  guest.advance_to(6700)
  guest.set_timer(:periodic(1100))
  expect guest.tick_counts().owed == 4 and guest.clock_lag() == 4400
  expect guest.next_deadline() == 7400
}

test "after a pause a guest gets one tick ahead of its rate, as soon as the gap allows" {
  (gap, times) = each((250, [10_000, 10_250, 10_500]), (0, [10_000, 10_000, 10_500]))
  var guest = resumed_at(1000, Timer { ..paced, policy: :repay(gap) })
  expect handle_all(edit guest) == [0]
  pause(edit guest, until: 10_000)
  expect tick_times(edit guest, until: 10_500) == times
  expect tick_times(edit guest, until: 11_500) == [11_000, 11_500]
}

test "a long stop counts as a pause" {
  var guest = resumed_at(5000, paced)
  expect handle_all(edit guest) == [0]
  guest.set_timer(:stopped)
  guest.advance_to(100_000)
  guest.set_timer(:periodic(1000))
  expect tick_times(edit guest, until: 101_000) == [100_000, 100_250, 100_500, 101_000]
  expect guest.clock() == 5000 and guest.clock_lag() == 1000 and guest.next_deadline() == 101_500
}

test "a new period changes the spacing's length at once" {
  var guest = resumed_at(3500, paced)
  expect handle_all(edit guest) == [0]
  guest.set_timer(:periodic(600))
  expect guest.tick_counts().owed == 4 and guest.next_deadline() == 3800
  guest.set_timer(:periodic(2000))
  expect guest.tick_counts().owed == 1 and guest.next_deadline() == 4500
}

test "a new period leaves the spacing's start alone, and the gap runs from the last tick" {
  var guest = resumed_at(3500, paced)
  expect handle_all(edit guest) == [0]
  guest.advance_to(4200)
  expect handle_all(edit guest) == [0] and guest.next_deadline() == 4500
  guest.set_timer(:periodic(1500))
  expect guest.next_deadline() == 4750
  guest.set_timer(:periodic(400))
  expect guest.next_deadline() == 4450
}

test "a longer spacing can lower the line, and a shorter one raise it" {
  var guest = resumed_at(3500, paced)
  expect handle_all(edit guest) == [0]
  guest.advance_to(4000)
  expect guest.is_pending(0)
  _ = read_events(edit guest)
  guest.set_timer(:periodic(1500))
  expect read_events(edit guest) == [:lowered(0), :exited(:timer_change)]
  expect guest.acknowledge() is none
  expect guest.tick_counts().owed == 2 and guest.next_deadline() == 4250

  guest.set_timer(:periodic(1001))
  expect read_events(edit guest) == [:raised(0), :exited(:timer_change)]
  expect handle_all(edit guest) == [0]
}

test "a one-shot neither waits for a spacing nor starts one" {
  var guest = resumed_at(3000, paced)
  expect handle_all(edit guest) == [0]
  guest.advance_to(3100)
  guest.set_timer(:one_shot(3200))
  expect tick_times(edit guest, until: 3200) == [3200]
  guest.set_timer(:periodic(1000))
  expect guest.next_deadline() == 3500
}

test "unmasking doesn't cut a spacing short" {
  var guest = resumed_at(3000, paced)
  expect handle_all(edit guest) == [0]
  guest.mask(0)
  expect guest.halt() and guest.next_deadline() is none
  guest.advance_to(3400)
  expect guest.unmask(0) == :held and guest.next_deadline() == 3500
  expect guest.advance_to(3500) == :woke
}

test "a punctual tick waits only for the gap after a late one" {
  var guest = resumed_at(0, paced)
  expect tick_times(edit guest, until: 2000) == [1000, 2000]
  guest.advance_to(3900)
  expect handle_all(edit guest) == [0]
  expect guest.tick_counts().owed == 0 and guest.next_deadline() == 4150
}

test "a punctual tick waits for a whole spacing after a first tick that was late" {
  var guest = resumed_at(1900, paced)
  expect handle_all(edit guest) == [0]
  expect guest.tick_counts().owed == 0 and guest.next_deadline() == 2400
}

test "the fastest rate and the slowest both space ticks as they say" {
  var fast = resumed_at(3000, Timer { ..paced, policy: :repay(0), catch_up_rate: 10_000 })
  expect tick_times(edit fast, until: 3020) == [3000, 3010, 3020] and fast.next_deadline() == 4000

  var slow = resumed_at(3000, Timer { ..paced, catch_up_rate: 101 })
  expect handle_all(edit slow) == [0] and slow.next_deadline() == 3990
}

test "the minimum gap still holds when the rate makes the spacing shorter" {
  var guest = resumed_at(3000, Timer { ..paced, catch_up_rate: 10_000 })
  expect tick_times(edit guest, until: 4000) == [3000, 3250, 3500, 4000]
}

test "the minimum gap still holds when a new period makes the spacing shorter" {
  var guest = resumed_at(3500, paced)
  expect handle_all(edit guest) == [0]
  guest.set_timer(:periodic(400))
  expect tick_times(edit guest, until: 4000) == [3750, 4000]
  guest.set_timer(:periodic(502))
  expect guest.next_deadline() == 4250  // The spacing started at 3900.
  guest.set_timer(:periodic(702))
  expect guest.next_deadline() == 4251
}

test "a timer that starts stopped keeps its rate, and spaces ticks by the period that it's given" {
  var guest = resumed_at(3000, Timer { ..paced, period: 1_000_000, starts_stopped: true })
  guest.set_timer(:periodic(1000))
  expect tick_times(edit guest, until: 4000) == [4000]
  guest.advance_to(7000)
  expect tick_times(edit guest, until: 7500) == [7000, 7250, 7500]
}

test "a 100 Hz guest makes up a minute's pause in a minute at 200%" {
  var guest = resumed_at(60 * second, Timer { ..paced, period: second / 100 })
  expect tick_times(edit guest, until: 90 * second).size == 6001
  expect guest.tick_counts() == TickCounts { elapsed: 9000, delivered: 6001, owed: 2999 }
  _ = tick_times(edit guest, until: 120 * second)
  expect guest.clock() == 120 * second and guest.clock_lag() == 0
}

test "a very short period keeps to the rate" {
  var guest = resumed_at(30, Timer { ..paced, period: 3, policy: :repay(0) })
  expect tick_times(edit guest, until: 39) == [30, 31, 33, 34, 36, 37, 39]
}

test "a period of one nanosecond keeps to the rate" {
  var guest = resumed_at(1000, Timer { ..paced, period: 1, policy: :repay(0) })
  times = tick_times(edit guest, until: 1003)
  expect guest.clock_lag() == 995 and times == [1000, 1000, 1001, 1001, 1002, 1002, 1003, 1003]
}

test "kept fractions can make a guest wait a whole period of 100, but not one of 101" {
  period = each(100, 101)
  var guest =
    resumed_at(1_000_000, Timer { line: 0, period, policy: :repay(0), catch_up_rate: 101 })
  times = tick_times(edit guest, until: 1_100_000)
  expect List.filled_by(times.size - 1, n => times[n + 1] - times[n]).max() == 100
}
