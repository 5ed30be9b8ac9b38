// The account of a periodic timer's ticks, and when the guest may have the next one.

// A time on the host's clock, or a length of time, of up to 146 years. A Duration won't do, since
// the periods of real timers aren't whole microseconds.
pub type Nanos = Int where 0 <= it < 1 << 62
pub type Period = Nanos where it >= 1

// What becomes of the ticks that a guest missed.
pub type TickPolicy =
  | merge  // They're delivered as one, which suits a guest that reads the time from elsewhere.
  | repay(Nanos)  // They're all delivered, with at least this gap between any two.

// At most one tick elapses in a nanosecond.
pub type TickCount = Int where 0 <= it < 1 << 62

pub data TickCounts {
  elapsed: TickCount = 0,
  delivered: TickCount = 0,
  owed: TickCount = 0,    // This includes a tick that's pending and hasn't been taken.
  merged: TickCount = 0,  // These will never be delivered.
}

pub type Ticks {
  pub readonly start: Nanos,
  pub readonly period: Period,
  pub readonly policy: TickPolicy,
  pub readonly counts: TickCounts = TickCounts {},
  pub readonly last_delivery: Nanos? = none,
}
  claim @counts.delivered + @counts.owed + @counts.merged == @counts.elapsed
  claim if @policy is :repay(_) { @counts.merged == 0 } else { @counts.owed <= 1 }
  claim @start + @counts.elapsed * @period < 1 << 62

// The first tick elapses one period after the start.
pub fn Ticks.new(start: Nanos, period: Period, policy: TickPolicy) -> Ticks {
  Ticks { start, period, policy }
}

// Counts the ticks that have elapsed by now, in the same time however many there are.
pub fn Ticks.advance_to(edit self, now: Nanos) {
  require now >= @start + @counts.elapsed * @period

  claim @counts.elapsed == (now - @start) / @period
  claim @counts.delivered == old @counts.delivered

  // However long the guest was away, it's told that time has passed.
  claim if @counts.elapsed > old @counts.elapsed { @counts.owed >= 1 }

  if now < @next_elapses_at() { return }
  elapsed = (now - @start) / @period
  missed = @counts.owed + (elapsed - @counts.elapsed)
  @counts.elapsed = elapsed
  match @policy {
    :merge => {
      @counts.owed = 1
      @counts.merged += missed - 1
    }
    :repay(_) => @counts.owed = missed
  }
}

pub fn Ticks.is_due(self, now: Nanos) -> Bool { @counts.owed > 0 and now >= @gap_ends_at() }

// When a tick will next be due, if none is due now.
pub fn Ticks.due_at(self) -> Int {
  if @counts.owed > 0 { @gap_ends_at() } else { max(@next_elapses_at(), @gap_ends_at()) }
}

// Records that the guest took a tick. The gap runs from here and not from when the tick was
// offered, or a guest that was slow to take one could get the next straight after it.
pub fn Ticks.deliver(edit self, now: Nanos) {
  require @is_due(now)

  claim if @policy is :repay(min_gap) and old @last_delivery is some(last) { now - last >= min_gap }
  claim @last_delivery == now
  claim @counts.delivered == old @counts.delivered + 1 and @counts.owed == old @counts.owed - 1

  @counts.delivered += 1
  @counts.owed -= 1
  @last_delivery = now
}

// How far behind a clock is that adds one period for each tick that it gets.
pub fn Ticks.lag(self) -> Nanos { (@counts.owed + @counts.merged) * @period }

fn Ticks.next_elapses_at(self) -> Int { @start + (@counts.elapsed + 1) * @period }

fn Ticks.gap_ends_at(self) -> Int {
  if @policy is :repay(min_gap) and @last_delivery is some(last) { last + min_gap } else { @start }
}
