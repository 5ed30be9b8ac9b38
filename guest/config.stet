// How a host declares a guest, and how `Guest.new` checks that.

part of virq

// A timer asserts its line, which has to be a level line, whenever a tick or a one-shot is due.
// Unless it starts stopped, it ticks with this period until its guest gives it a setting.
pub data Timer {
  line: Int,
  period: Period,
  policy: TickPolicy,
  starts_stopped: Bool = false,

  // How fast missed ticks are repaid, as a percentage of the rate at which they elapse. It has to
  // be from 101 to 10,000, and the minimum gap still holds.
  catch_up_rate: Int? = none,
}

pub data Config {
  lines: List<Line>,  // A line's number is its position here.
  slot_count: SlotCount = 4,
  timer: Timer? = none,
  start: Nanos = 0,          // The time on the host's clock at which the guest's own begins.
  trace_capacity: Size = 0,  // How many unread entries to keep. With 0, nothing is traced.
}

fn wire(timer: Timer, ranked: Lines, start: Nanos) -> WiredTimer fails ConfigError {
  rank = ranked.rank_of(timer.line) else fail :no_timer_line
  if ranked.at(rank).trigger != :level { fail :timer_line_not_level }
  if not ticks.fits_gap(timer.policy, timer.period) { fail :gap_too_long }
  rate = check_rate(timer)
  var wired = WiredTimer { rank, ticks: Ticks.new(start, timer.period, timer.policy, rate) }
  if timer.starts_stopped { wired.ticks.stop(start) }
  wired
}

fn check_rate(timer: Timer) -> CatchUpRate? fails ConfigError {
  number = try timer.catch_up_rate
  if timer.policy == :merge { fail :rate_with_merging }
  CatchUpRate.of(number) else fail :rate_out_of_range
}
