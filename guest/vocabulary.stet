// The words that the claims use. They speak of lines by number, as a caller does.
//
// Some look like the code that they judge. They stay apart from it, or one slip would change both.

part of virq

// Whether a line is pending, isn't masked, and is more urgent than the limit and every handler.
spec fn Guest.can_take(self, line: Int) -> Bool {
  @has_pending(line)
    and not @has_masked(line)
    and @priority(line) < @priority_limit
    and every other: Int {
      if @has_active(other) { @priority(line) < @priority(other) }
    }
}

spec fn Guest.has_nothing_to_take(self) -> Bool {
  every line: Int { not @can_take(line) }
}

// Whether a line is the most urgent that the guest could take, with a tie going to the lower.
spec fn Guest.takes_first(self, line: Int) -> Bool {
  @can_take(line) and every other: Int {
    if @can_take(other) {
      @priority(line) < @priority(other) or (@priority(line) == @priority(other) and line <= other)
    }
  }
}

// Whether a sleeping guest woke just if it could take this line, and the host was told so.
spec fn Guest.woke_only_for(self, changed: Int?, before: Guest, outcome: Outcome) -> Bool {
  if before.state == :asleep and changed is some(line) and @can_take(line) {
    @state == :runnable and outcome == :woke
  } else {
    @state == before.state and outcome != :woke
  }
}

// Whether each line that was pending still is, apart from the one that's named.
spec fn Guest.keeps_pending_except(self, before: Guest, ended: Int?) -> Bool {
  every line: Int {
    if before.has_pending(line) and ended != line { @has_pending(line) }
  }
}

spec fn Guest.adds_no_pending_except(self, before: Guest, raised: Int?) -> Bool {
  every line: Int {
    if @has_pending(line) and raised != line { before.has_pending(line) }
  }
}

spec fn Guest.same_active_except(self, before: Guest, changed: Int?) -> Bool {
  every line: Int {
    changed == line or @has_active(line) == before.has_active(line)
  }
}

spec fn Guest.same_masked_except(self, before: Guest, changed: Int?) -> Bool {
  every line: Int {
    changed == line or @has_masked(line) == before.has_masked(line)
  }
}

spec fn Guest.has_pending(self, line: Int) -> Bool {
  @controller.lines.rank_of(line) is some(rank) and @controller.bitmaps.has_pending(rank)
}

spec fn Guest.has_active(self, line: Int) -> Bool {
  @controller.lines.rank_of(line) is some(rank) and @controller.bitmaps.has_active(rank)
}

spec fn Guest.has_masked(self, line: Int) -> Bool {
  @controller.lines.rank_of(line) is some(rank) and @controller.bitmaps.has_masked(rank)
}

spec fn Guest.has_trigger(self, line: Int, trigger: Trigger) -> Bool {
  @declared(line)?.trigger == trigger
}

spec fn Guest.priority(self, line: Int) -> Int {
  if @declared(line) is some(declared) { declared.priority } else { 256 }
}

// The line as the guest's Config gave it.
spec fn Guest.declared(self, line: Int) -> Line? {
  ranked = @controller.lines.at(try @controller.lines.rank_of(line))
  Line { priority: ranked.priority, trigger: ranked.trigger }
}

spec fn Guest.timer_line(self) -> Int? { @controller.line_of(try @timer?.rank) }

// Whether `acknowledge` returned a line, and it's the timer's.
spec fn Guest.is_timer_line(self, taken: Int?) -> Bool {
  taken is not none and taken == @timer_line()
}

// All that's declared of a timer and that no setting can change.
spec data Wiring { line: Int?, policy: TickPolicy, catch_up_rate: Int? }

spec fn wiring_of(timer: Timer) -> Wiring {
  Wiring { line: timer.line, policy: timer.policy, catch_up_rate: timer.catch_up_rate }
}

spec fn Guest.timer_wiring(self) -> Wiring? {
  timer = try @timer
  Wiring { line: @timer_line(), policy: timer.ticks.policy, catch_up_rate: @catch_up_rate() }
}

// The latest period, or 0 if there's no timer.
spec fn Guest.period(self) -> Int { @timer?.ticks.period else 0 }

spec fn Guest.catch_up_rate(self) -> Int? { try (try @timer).ticks.spacing?.rate }

// Where the next tick's spacing starts, multiplied by the rate so that it's a whole number.
spec fn Guest.scaled_spacing_start(self) -> Int {
  if @timer?.ticks.spacing is some(spacing) { spacing.scaled_start() } else { 0 }
}

// When the guest last took a tick.
spec fn Guest.last_tick(self) -> Int? { try (try @timer).ticks.last_delivery }

spec fn Guest.is_in_gap(self) -> Bool {
  @timer?.ticks.policy is some(:repay(min_gap))
    and @last_tick() is some(last)
    and @now - last < min_gap
}

spec fn Guest.is_in_spacing(self) -> Bool {
  @catch_up_rate() is some(rate)
    and @last_tick() is not none
    and @now < (@scaled_spacing_start() + @period() * 100) / rate
}

// Whether the timer differs from before in nothing but its setting.
spec fn Guest.same_account(self, before: Guest) -> Bool {
  if @timer is some(timer) and before.timer is some(earlier) {
    timer.ticks.same_account(earlier.ticks, @now)
  }
}

// How long the timer has been periodic. The claims show that it is that, since it starts at 0 and
// changes only in `advance_to`, by the time that passes while the timer is periodic.
spec fn Guest.time_periodic(self) -> Int {
  timer = @timer else return 0
  ticks = timer.ticks
  ticks.clock + ticks.counts.owed * ticks.period + ticks.merged_time + ticks.part(@now)
}

spec fn allows(policy: TickPolicy, setting: TimerSetting) -> Bool {
  match setting {
    :periodic(period) => 1 <= period < 1 << 62 and if policy is :repay(min_gap) { min_gap < period }
    :one_shot(time) => 0 <= time < 1 << 62
    :stopped => true
  }
}

spec fn can_work(timer: Timer, declared: [Line]) -> Bool {
  declared.get(timer.line)?.trigger == :level
    and if timer.policy is :repay(min_gap) { min_gap < timer.period }
    and if timer.catch_up_rate is some(rate) { timer.policy != :merge and 101 <= rate <= 10_000 }
}
