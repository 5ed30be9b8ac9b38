// Guests whose hosts give them the time, or a processor, later than their deadlines.
import random
import virq { Guest, Nanos, Timer }
import ./helpers { gapless, handle_all, microsecond, millisecond, random_rate, resumed_at, second }

// Takes the next tick this long after it's offered. One that's pending was offered just now.
fn take_late(edit guest: Guest, delay: Nanos) {
  offered = guest.next_deadline() else guest.now
  guest.advance_to(offered + delay)
  expect guest.acknowledge() == 0 and guest.complete() == 0
}

test "a guest that takes each tick a little late has no lag" {
  (rate, delay) = each((200, 600), (101, 50))
  var guest = resumed_at(0, Timer { ..gapless, catch_up_rate: rate })
  for _ in 0..1000 { take_late(edit guest, delay) }
  expect guest.now == 1_000_000 + delay
  expect guest.clock_lag() == 0 and guest.next_deadline() == 1_001_000
}

test "a 1000 Hz guest that takes each tick a little late has no lag after ten seconds" {
  (rate, delay) = each((200, 600 * microsecond), (101, 50 * microsecond))
  var guest = resumed_at(0, Timer { ..gapless, period: millisecond, catch_up_rate: rate })
  while guest.now < 10 * second { take_late(edit guest, delay) }
  expect guest.clock() == 10 * second and guest.clock_lag() == 0
}

test "a guest that's given the time every millisecond makes up a pause at 110%" {
  var guest = resumed_at(0, Timer { ..gapless, period: 10 * millisecond, catch_up_rate: 110 })
  for now in second..=12 * second by millisecond {
    guest.advance_to(now)
    _ = handle_all(edit guest)
    if guest.clock_lag() == 0 { break }
  }

  expect guest.now == 10_819 * millisecond and guest.clock_lag() == 0
}

test "a guest that's less than its period minus its gap late is never owed three ticks" (
  seed: u32,
) {
  var rng = random.new(seed)
  period = 1 + rng.below(1 << (1 + rng.below(50)))
  gap = if rng.below(2) == 0 { 0 } else { rng.below(period) }

  // Slow rates leave the least room for lateness.
  catch_up_rate = if rng.below(8) == 0 {
    none
  } else {
    some(random_rate(edit rng, slow_up_to: 200))
  }

  var guest = resumed_at(0, Timer { line: 0, period, policy: :repay(gap), catch_up_rate })
  longest = period - gap - 1
  for _ in 0..300 {
    take_late(edit guest, if rng.below(2) == 0 { longest } else { rng.below(longest + 1) })
    expect guest.tick_counts().owed <= 1  // The tick that it just took was owed too.
  }
}

test "a host that's later than the period minus the gap can leave its guest ever further behind" {
  var guest = resumed_at(0, Timer { ..gapless, catch_up_rate: 200 })
  for now in 4000..=1_000_000 by 4000 {
    guest.advance_to(now)
    expect handle_all(edit guest).size == if now == 4000 { 1 } else { 2 }
  }

  expect guest.clock() == 499_000 and guest.clock_lag() == 501_000
}

test "a 1000 Hz guest that's given the time every 4 ms keeps up only with no gap and no rate" {
  (gap, catch_up_rate, lag) = each(
    (0, none, 0),
    (0, some(200), 5001 * millisecond),
    (250 * microsecond, none, 7500 * millisecond),
    (250 * microsecond, some(200), 7500 * millisecond),
  )

  var guest =
    resumed_at(0, Timer { line: 0, period: millisecond, policy: :repay(gap), catch_up_rate })
  for now in 0..=10 * second by 4 * millisecond {
    guest.advance_to(now)
    _ = handle_all(edit guest)
  }

  expect guest.clock_lag() == lag
}
