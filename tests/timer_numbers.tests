// The model counts a nanosecond at a time, so it can't follow the largest periods and times.
// These tests check what must hold for numbers of any size.
import random
import virq { Nanos, TickCounts, Timer, TimerSetting }
import ./helpers { gapless, handle_all, last_time, merging, repaying, resumed_at }

// A number is shifted right before it's used, so that all sizes are common.
data Number { bits: Int, shift: u8 }
type Action = periodic(Number) | one_shot(Number) | stop | wait(Number) | handle

fn Number.value(self) -> Int { @bits >> (@shift % 64) }

test "no settings gain or lose a guest time, or fire its timer unasked" (actions: List<Action>) {
  (timer, gap) = each((merging, 0), (gapless, 0), (repaying, 250))
  var guest = resumed_at(0, timer)
  var setting: TimerSetting = :periodic(1000), period = 1000, time_periodic = 0, clock = 0
  for action in actions {
    match action {
      :periodic(n) if gap < n.value() <= last_time => {
        period = n.value()
        setting = :periodic(period)
        guest.set_timer(setting)
      }
      :periodic(n) => expect guest.set_timer(:periodic(n.value())) fails _
      :one_shot(n) if 0 <= n.value() <= last_time => {
        setting = :one_shot(n.value())
        guest.set_timer(setting)
      }
      :one_shot(n) => expect guest.set_timer(:one_shot(n.value())) fails _
      :stop => {
        setting = :stopped
        guest.set_timer(setting)
      }
      :wait(n) => {
        time = n.value().floor_mod(last_time - guest.now + 1)
        if setting is :periodic(_) { time_periodic += time }
        guest.advance_to(guest.now + time)
      }
      :handle => if guest.acknowledge() is not none {
        _ = guest.complete()
        match setting {
          :periodic(_) => clock += period
          :one_shot(time) => {
            expect guest.now >= time
            setting = :stopped
          }
          :stopped => panic("a stopped timer interrupted its guest")
        }
      }
    }

    counts = guest.tick_counts()
    expect counts.elapsed == counts.delivered + counts.owed + counts.merged
    expect guest.timer_setting() == setting and guest.clock() == clock
    expect 0 <= time_periodic - clock - guest.clock_lag() < period
  }
}

type Rate = Int where 101 <= it <= 10_000

test "ticks are offered at the rate, whatever periods are set" (rate: Rate, periods: List<Number>) {
  gap = each(0, 250)
  var guest = resumed_at(0, Timer { ..repaying, policy: :repay(gap), catch_up_rate: rate })
  guest.advance_to(each(1 << 61, last_time - (1 << 40)))
  expect guest.acknowledge() == 0 and guest.complete() == 0
  var taken = guest.now, spacing_start = i128(guest.now) * rate  // It's multiplied by the rate.
  for number in periods {
    period = gap + 1 + number.value().floor_mod(last_time - gap)
    guest.set_timer(:periodic(period))
    if guest.tick_counts().owed == 0 { continue }
    spacing = i128(period) * 100
    due = max((spacing_start + spacing) / rate, i128(taken) + gap)
    if due > last_time {
      expect not guest.is_pending(0) and guest.next_deadline() is none
      continue
    }

    if due > guest.now {
      expect guest.next_deadline() == Int(due) and guest.advance_to(Int(due) - 1) == :held
      expect guest.acknowledge() is none and guest.advance_to(Int(due)) == :kicked
    }

    expect guest.acknowledge() == 0 and guest.complete() == 0
    taken = guest.now
    spacing_start = max(spacing_start + spacing, i128(taken) * rate - spacing)
  }
}

data Tick { at: Nanos, period: Int, clock: Nanos }

test "from any tick to any later one, the clock is at most a tick ahead of its rate" (seed: u32) {
  var rng = random.new(seed), period = 1000, earlier_ticks = List<Tick>()
  rate = 101 + rng.below(each(200, 9900))
  longest = 1 << rng.below(each(4, 40))
  var guest = resumed_at(0, Timer { ..gapless, catch_up_rate: rate })
  guest.advance_to(1 << 60)
  for _ in 0..100 {
    if rng.below(4) == 0 {
      period = 1 + rng.below(longest)
      guest.set_timer(:periodic(period))
    }

    delay = if rng.below(8) == 0 { rng.below(2 * longest) } else { 0 }
    guest.advance_to((guest.next_deadline() else guest.now) + delay)
    expect guest.acknowledge() == 0 and guest.complete() == 0
    for earlier in earlier_ticks {
      gain = guest.clock() - earlier.clock
      expect (gain - earlier.period) * 100 < (guest.now - earlier.at + 1) * rate
    }

    earlier_ticks.push(Tick { at: guest.now, period, clock: guest.clock() })
  }
}

test "the spacing is exact when 100 periods don't fit in an Int" {
  (rate, spacing) = each((101, 1_141_506_440_204_798_986), (10_000, 11_529_215_046_068_469))
  var guest = resumed_at(0, Timer { ..gapless, catch_up_rate: rate })
  guest.set_timer(:periodic(1 << 60))
  guest.advance_to(1 << 61)
  expect handle_all(edit guest) == [0] and guest.next_deadline() == (1 << 61) + spacing
}

test "a spacing can end past the end of time" {
  var guest = resumed_at(0, Timer { ..gapless, catch_up_rate: 101 })
  guest.advance_to(last_time)
  expect handle_all(edit guest) == [0]
  guest.set_timer(:periodic(each(last_time - 1000, last_time)))
  expect guest.acknowledge() is none and guest.next_deadline() is none
}

test "a spacing of under a nanosecond still holds ticks back" {
  var guest = resumed_at(0, Timer { ..gapless, catch_up_rate: 101 })
  guest.set_timer(:periodic(1))
  guest.advance_to(3)
  expect handle_all(edit guest) == [0, 0] and guest.next_deadline() == 4
}

test "all of time can be owed in the shortest periods, and then in the longest" {
  var guest = resumed_at(0, gapless)
  guest.advance_to(last_time)
  guest.set_timer(:periodic(1))
  expect guest.tick_counts() == TickCounts { elapsed: last_time, owed: last_time }
  guest.set_timer(:periodic(last_time))
  expect guest.tick_counts() == TickCounts { elapsed: 1, owed: 1 }
    and guest.clock_lag() == last_time
  expect handle_all(edit guest) == [0]
    and guest.clock() == last_time
    and guest.next_deadline() is none
}

test "all of time can be merged in the shortest periods" {
  var guest = resumed_at(0, merging)
  guest.set_timer(:periodic(last_time))
  guest.advance_to(last_time)
  guest.set_timer(:periodic(1))
  expect guest.tick_counts() == TickCounts { elapsed: last_time, owed: 1, merged: last_time - 1 }
  expect handle_all(edit guest) == [0] and guest.clock() == 1 and guest.clock_lag() == last_time - 1
}

test "a one-shot can be set for the last time that there is" {
  var guest = resumed_at(0, merging)
  guest.set_timer(:one_shot(last_time))
  expect guest.next_deadline() == last_time and guest.advance_to(last_time - 1) == :held
  expect guest.advance_to(last_time) == :kicked and guest.exit_count(:tick) == 1
  expect handle_all(edit guest) == [0]
}
