// What a guest holds, and the claims that hold whatever calls are made.

part of virq

type WiredTimer { rank: Rank, ticks: Ticks }

// The interrupt state of a guest with one processor.
pub type Guest {
  controller: Controller,
  timer: WiredTimer?,
  pub readonly now: Nanos,
  pub readonly state: State = :runnable,
  pub readonly priority_limit: PriorityLimit = 256,
}
  // A running guest's slots have its most urgent lines, and any other guest's are empty.
  claim if @state == :running { @controller.is_loaded() } else { @controller.slots.in_use() == [] }

  // A guest never sleeps through an interrupt that it could take.
  claim if @state == :asleep { @has_nothing_to_take() }

  // The timer's line is pending just while a tick or a one-shot is due.
  claim if @timer is some(timer) {
    timer.rank < @controller.lines.count()
      and @controller.is_level(timer.rank)
      and @controller.bitmaps.has_pending(timer.rank) == timer.ticks.is_due(@now)
  }

  // So a tick that's owed is held back by nothing but the gap, the spacing or the timer's setting,
  // and a one-shot is neither early nor late.
  claim if @timer is some(timer) and @timer_line() is some(line) {
    @has_pending(line) == match @timer_setting() {
      some(:periodic(_)) =>
        timer.ticks.counts.owed > 0 and not @is_in_gap() and not @is_in_spacing()
      some(:one_shot(time)) => @now >= time
      some(:stopped) | none => false
    }
  }

  // Whatever period the guest has set, it's longer than the minimum gap.
  claim if @timer is some(timer) and timer.ticks.policy is :repay(min_gap) { min_gap < @period() }

  // No interrupt is lost. Only these calls end one, and they say which.
  claim every pub method except [acknowledge, lower, set_timer] {
    @keeps_pending_except(old self, none)
  }

  // Nor does one appear, unless a device or the timer raises it.
  claim every pub method except [advance_to, raise, set_timer] {
    @adds_no_pending_except(old self, none)
  }

  // A mask, a handler or a limit stays until the call that's meant to change it.
  claim every pub method except [mask, unmask] { @same_masked_except(old self, none) }
  claim every pub method except [acknowledge, complete] { @same_active_except(old self, none) }
  claim every pub method except [set_priority_limit] { @priority_limit == old @priority_limit }

  // So do the time and the guest's state.
  claim every pub method except [advance_to] { @now == old @now }
  claim every pub method except [advance_to, halt, preempt, raise, resume, unmask] {
    @state == old @state
  }

  // Only these calls wake a guest, and they say when.
  claim every pub method except [advance_to, raise, unmask] {
    if old @state == :asleep { @state == :asleep }
  }

  // A call that's refused changes nothing.
  claim every pub method except [next_trace_entry] {
    if fails { identical(self, old self) }
  }

  // The lines, the number of slots and the timer stay as they were declared.
  claim every pub method { identical(@controller.lines, old @controller.lines) }
  claim every pub method { @controller.slots.count() == (old @controller.slots).count() }
  claim every pub method { @timer_wiring() == (old self).timer_wiring() }

  // A setting stays until the guest replaces it or takes its one-shot.
  claim every pub method except [acknowledge, set_timer] {
    @timer_setting() == (old self).timer_setting()
  }

  claim every pub method except [set_timer] { @period() == (old self).period() }

  // Only `acknowledge` delivers a tick, moves the guest's clock or starts a spacing.
  claim every pub method except [acknowledge] {
    @last_tick() == (old self).last_tick()
      and @tick_counts().delivered == (old self).tick_counts().delivered
      and @clock() == (old self).clock()
      and @scaled_spacing_start() == (old self).scaled_spacing_start()
  }

  // Every period that has passed is counted as a tick, and ticks elapse in no other way.
  claim if @timer is some(timer) {
    timer.ticks.counted_to <= @now
      and timer.ticks.part(@now) <= @now - timer.ticks.counted_to
      and timer.ticks.part(@now) < timer.ticks.period
  }
  claim every pub method except [advance_to, set_timer] {
    @tick_counts().elapsed == (old self).tick_counts().elapsed
  }

  // No setting gains or loses the guest any time.
  claim every pub method except [advance_to] { @time_periodic() == (old self).time_periodic() }

  // A merged tick adds the period under which it was merged to the lag, for good.
  claim every pub method {
    if old @timer is some(before) and @timer is some(after) {
      after.ticks.merged_time - before.ticks.merged_time
        == (after.ticks.counts.merged - before.ticks.counts.merged) * after.ticks.period
    }
  }
