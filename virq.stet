// Holds interrupts for a guest system while its host has taken the processor away.
//
// This file has every call that a host can make, grouped by who makes it. Each begins with the
// claims that are proved of it. `stet doc virq.stet --quiet` lists just the signatures.

pub module

part guest/checks, guest/config, guest/errors, guest/slot_view, guest/state, guest/vocabulary

// A panic would stop the host, so every index, sum and `require` in the package has to be proved.
//
// No function in the package may have a `proved require`. Every program that imports it would have
// to prove one on a `pub` function again, and one on any function can keep a host that says
// `must not panic` from being released. A plain `require` does neither, and is still proved here.
// slow/importer.sh and the two strict hosts in test/ guard this.
must not panic

import ./core/bitmaps { Rank }
import ./core/controller { Controller }
import ./core/exits
import ./core/lines { Lines }
import ./core/nanos
import ./core/slots
import ./core/spacing { CatchUpRate }
import ./core/ticks { Ticks }
import ./core/trace

// Making a guest

// The guest starts out runnable, with nothing pending or masked.
pub fn Guest.new(config: Config) -> Guest fails ConfigError {
  claim never panics
  claim fails == (config.timer is some(declared) and not can_work(declared, config.lines))
  claim if succeeds {
    result.state == :runnable and result.now == config.start and result.priority_limit == 256
  }

  claim if succeeds {
    every line: Int {
      result.declared(line) == config.lines.get(line)
        and not (result.has_pending(line) or result.has_active(line) or result.has_masked(line))
    }
  }

  claim if succeeds {
    result.controller.slots.count() == min(config.slot_count, config.lines.size)
  }

  claim if succeeds { result.timer_line() == config.timer?.line }
  claim if succeeds and config.timer is some(declared) {
    result.timer_wiring() == wiring_of(declared)
      and result.period() == declared.period
      and result.last_tick() is none
      and result.timer_setting()
        == some(if declared.starts_stopped { :stopped } else { :periodic(declared.period) })
  }

  claim if succeeds {
    result.time_periodic() == 0 and result.clock() == 0 and result.tick_counts() == TickCounts {}
  }

  ranked = Lines.new(config.lines)
  timer = if config.timer is some(declared) {
    some(wire(declared, ranked, config.start))
  } else {
    none
  }

  Guest {
    controller: Controller.new(ranked, config.slot_count, config.trace_capacity),
    timer,
    now: config.start,
  }
}

// What the host's scheduler does

// Gives a runnable guest the processor, with its most urgent interrupts in the slots.
pub fn Guest.resume(edit self) fails Refusal {
  claim never panics
  claim never allocates
  claim fails == (old @state != :runnable)
  claim if succeeds { @state == :running }

  @check_state(:runnable)
  @controller.resume(@now)
  @state = :running
}

// Takes the processor away from a running guest. Its pending and active interrupts are kept.
pub fn Guest.preempt(edit self) fails Refusal {
  claim never panics
  claim never allocates
  claim fails == (old @state != :running)
  claim if succeeds { @state == :runnable }

  @check_state(:running)
  @controller.exit_and_unload(:preemption, @now)
  @state = :runnable
}

// Moves the guest to a new time, in any state, and offers it a tick or a one-shot that's due. All
// other calls happen at the last time that was given here.
pub fn Guest.advance_to(edit self, now: Nanos) -> ignorable Outcome fails Refusal {
  claim never panics
  claim never allocates
  claim fails == (now < old @now)
  claim if succeeds { @now == now }
  claim @adds_no_pending_except(old self, @timer_line())
  claim if succeeds { @woke_only_for(@timer_line(), old self, result) }

  // While the timer is periodic, a tick elapses for each period that the time completes.
  claim if succeeds and old @timer is some(timer) {
    if (old self).timer_setting() is some(:periodic(period)) {
      @time_periodic() == (old self).time_periodic() + now - old @now
        and @tick_counts().elapsed
          == timer.ticks.counts.elapsed + (timer.ticks.part(old @now) + now - old @now) / period
    } else {
      @time_periodic() == (old self).time_periodic() and @tick_counts() == timer.ticks.counts
    }
  }

  // A stopped timer never interrupts or wakes its guest.
  claim if succeeds and @timer_setting() == :stopped {
    result == :held and @state == old @state and @adds_no_pending_except(old self, none)
  }

  // However long the guest was away, and whatever its policy, it's owed a tick for that time.
  claim if @tick_counts().elapsed > (old self).tick_counts().elapsed { @tick_counts().owed > 0 }

  // The line is offered at its deadline and no sooner, and a host that has none misses nothing.
  claim if succeeds and @timer_line() is some(line) {
    if (old self).next_deadline() is some(deadline) {
      @has_pending(line) == (now >= deadline)
    } else {
      result == :held and @can_take(line) == (old self).can_take(line)
    }
  }

  if now < @now { fail :time_went_back }
  @now = now
  edit timer = @timer else return :held
  timer.ticks.advance_to(now)
  if @controller.bitmaps.is_pending(timer.rank) or not timer.ticks.is_due(now) { return :held }
  @controller.arrive(timer.rank, :tick, edit @state, @priority_limit, now)
}

// When the host next has to call `advance_to` for the timer to be on time. It's none while the
// timer's line is pending or masked, so a guest that's away costs one host timer at most. Any call
// that changes the guest may change this.
pub fn Guest.next_deadline(self) -> Nanos? {
  claim never panics
  claim never allocates
  claim if result is some(deadline) { deadline > @now }
  claim if @timer_setting() == :stopped { result is none }
  claim if @timer_setting() is some(:one_shot(time)) and @timer_line() is some(line) {
    if @has_pending(line) or @has_masked(line) { result is none } else { result == time }
  }

  claim if @timer_setting() is some(:periodic(_)) and result is some(deadline) {
    @timer is some(timer) and deadline == timer.ticks.offered_at()
  }

  // A guest that's behind waits less than a period between ticks, or it couldn't catch up. The
  // fractions that a rate keeps can make it a whole period, but only one of 100 ns or less.
  claim if @timer_setting() is some(:periodic(period)) and @tick_counts().owed > 0 {
    longest = if @catch_up_rate() is not none and period <= 100 { period } else { period - 1 }
    if result is some(deadline) { @last_tick() is some(last) and deadline - last <= longest }
  }

  timer = try @timer
  if @controller.bitmaps.is_pending(timer.rank) or @controller.bitmaps.is_masked(timer.rank) {
    return none
  }

  Nanos.of(try timer.ticks.due_at())
}

// What devices do

// Signals an edge line, or asserts a level line. If it's already pending, the two are delivered as
// one.
pub fn Guest.raise(edit self, line: Int) -> ignorable Outcome fails Refusal {
  claim never panics
  claim never allocates
  claim fails == (@declared(line) is none or @timer_line() == line)
  claim if succeeds { @has_pending(line) }
  claim @adds_no_pending_except(old self, line)
  claim if succeeds { @woke_only_for(line, old self, result) }

  // A masked line doesn't make a running guest exit either.
  claim if succeeds and (old self).has_masked(line) { result == :held }

  rank = @device_rank_of(line)
  if not @controller.bitmaps.is_pending(rank) {
    return @controller.arrive(rank, :arrival, edit @state, @priority_limit, @now)
  }

  @controller.record(:coalesced(line), @now)
  :held
}

// Stops asserting a level line, which withdraws its interrupt if the guest hasn't taken it yet. An
// edge can't be taken back, so this does nothing to an edge line.
pub fn Guest.lower(edit self, line: Int) fails Refusal {
  claim never panics
  claim never allocates
  claim fails == (@declared(line) is none or @timer_line() == line)
  claim @keeps_pending_except(old self, if @has_trigger(line, :level) { line } else { none })
  claim if succeeds and @has_trigger(line, :level) { not @has_pending(line) }

  rank = @device_rank_of(line)
  if @controller.is_level(rank) and @controller.bitmaps.is_pending(rank) {
    @controller.withdraw(rank, @now)
  }
}

// What the guest does while it runs

// Takes the most urgent interrupt and returns its line, which is then active. Returns none if
// nothing may interrupt the guest now.
pub inline fn Guest.acknowledge(edit self) -> Size? fails Refusal {
  claim never panics
  claim never allocates
  claim fails == (old @state != :running)
  claim @keeps_pending_except(old self, if succeeds { result } else { none })
  claim @same_active_except(old self, if succeeds { result } else { none })

  // The guest gets the most urgent line that it could take, and so never one that's masked.
  claim if succeeds {
    if result is some(taken) {
      (old self).takes_first(taken)
    } else {
      (old self).has_nothing_to_take()
    }
  }

  // Taking an edge ends it, but a device's level line is pending until it's lowered.
  claim if succeeds and result is some(taken) {
    @has_active(taken)
      and (@timer_line() == taken or @has_pending(taken) == @has_trigger(taken, :level))
  }

  // Unless the guest takes the timer's line, the timer is left alone.
  claim if fails or not @is_timer_line(result) { @timer?.ticks == (old self).timer?.ticks }

  // A one-shot is taken once its time has come. It can't come again, and it isn't a tick.
  claim if succeeds
      and @is_timer_line(result)
      and (old self).timer_setting() is some(:one_shot(time)) {
    @now >= time and @timer_setting() == :stopped and @same_account(old self)
  }

  // Otherwise the timer's line is one tick, and it's a gap after the last.
  claim if succeeds
      and @is_timer_line(result)
      and (old self).timer_setting() is not some(:one_shot(_)) {
    @timer_setting() == (old self).timer_setting()
      and @tick_counts().delivered == (old self).tick_counts().delivered + 1
      and @clock() == (old self).clock() + (old self).period()
      and @last_tick() == @now
      and not (old self).is_in_gap()
  }

  // A tick starts the next spacing where its own ended, or one spacing before now if that's later.
  // A guest's first tick starts it now.
  claim if @catch_up_rate() is some(rate) and @clock() != (old self).clock() {
    length = @period() * 100
    @scaled_spacing_start()
      == if (old self).last_tick() is none {
        @now * rate
      } else {
        max((old self).scaled_spacing_start() + length, @now * rate - length)
      }
  }

  @check_state(:running)
  rank = try @controller.deliverable(@priority_limit)
  var stays_pending = @controller.is_level(rank)
  if edit @timer is some(timer) and timer.rank == rank {
    timer.ticks.acknowledge(@now)
    stays_pending = timer.ticks.is_due(@now)
  }

  @controller.enter_handler(rank, stays_pending, @now)
  @controller.line_of(rank)
}

// Ends the innermost handler, and returns its line. A level line that's still asserted will be
// delivered again.
pub fn Guest.complete(edit self) -> Size fails Refusal {
  claim never panics
  claim never allocates
  claim fails == (old @state != :running or every line: Int { not (old self).has_active(line) })
  claim if succeeds {
    (old self).has_active(result)
      and not @has_active(result)
      and @same_active_except(old self, result)
  }

  // It's the innermost that ends, which is the most urgent.
  claim if succeeds {
    every other: Int {
      if @has_active(other) { @priority(result) < @priority(other) }
    }
  }

  // If the line is still asserted, only a mask or the limit keeps the guest from taking it again.
  claim if succeeds and (old self).has_pending(result) {
    @can_take(result) or @has_masked(result) or @priority(result) >= @priority_limit
  }

  @check_state(:running)
  rank = @controller.leave_handler(@now) else fail :nothing_active
  @controller.line_of(rank)
}

// The hardware applies the limit to what's in the slots, so changing it takes no exit.
pub fn Guest.set_priority_limit(edit self, limit: Int) fails Refusal {
  claim never panics
  claim never allocates
  claim fails == (old @state != :running or limit < 0 or limit > 256)
  claim if succeeds { @priority_limit == limit }

  @check_state(:running)
  @priority_limit = PriorityLimit.of(limit) else fail :limit_out_of_range(limit)
}

// Replaces the timer's setting, even in a handler or with its line masked. That takes one exit.
pub fn Guest.set_timer(edit self, setting: TimerSetting) fails Refusal {
  claim never panics
  claim never allocates
  claim succeeds
    == (old @state == :running
      and old @timer is some(timer)
      and allows(timer.ticks.policy, setting))
  claim if succeeds { @timer_setting() == setting }
  claim @keeps_pending_except(old self, @timer_line())
  claim @adds_no_pending_except(old self, @timer_line())

  // The time that was owed is divided by the new period. What's left counts toward the next tick.
  claim if succeeds and setting is :periodic(period) {
    old @timer is some(before) and @timer is some(after) and after.ticks.period == period and {
      time = before.ticks.counts.owed * before.ticks.period + before.ticks.part(@now)
      merged = after.ticks.counts.merged - before.ticks.counts.merged
      after.ticks.counts.owed + merged == time / period
        and (after.ticks.counts.owed > 0) == (time >= period)
        and after.ticks.part(@now) == time % period
    }
  }

  // Any other setting freezes that time.
  claim if setting is not :periodic(_) { @same_account(old self) }

  @check_state(:running)
  edit timer = @timer else fail :no_timer
  match setting {
    :periodic(period) => timer.ticks.set_period(check_period(period, timer.ticks.policy), @now)
    :one_shot(time) => timer.ticks.set_one_shot(check_time(time), @now)
    :stopped => timer.ticks.stop(@now)
  }

  @controller.change_timer(timer.rank, timer.ticks.is_due(@now), @now)
}

// Waits for an interrupt, and returns whether the guest fell asleep. It keeps running if there's
// already one that it could take.
pub fn Guest.halt(edit self) -> Bool fails Refusal {
  claim never panics
  claim never allocates
  claim fails == (old @state != :running)
  claim if succeeds {
    result == (old self).has_nothing_to_take() and @state == if result { :asleep } else { :running }
  }

  @check_state(:running)
  if @controller.deliverable(@priority_limit) is not none { return false }
  @controller.exit_and_unload(:halt, @now)
  @state = :asleep
  true
}

// What either the guest or its host does, in any state

// Holds a line back. It can still become pending, and is delivered once it's unmasked.
pub fn Guest.mask(edit self, line: Int) fails Refusal {
  claim never panics
  claim never allocates
  claim fails == (@declared(line) is none)
  claim @same_masked_except(old self, line) and (fails or @has_masked(line))

  @controller.set_masked(@rank_of(line), true)
  if @state == :running { @controller.exit_and_reload(:mask_change, @now) }
}

pub fn Guest.unmask(edit self, line: Int) -> ignorable Outcome fails Refusal {
  claim never panics
  claim never allocates
  claim fails == (@declared(line) is none)
  claim @same_masked_except(old self, line) and not @has_masked(line)
  claim if succeeds { @woke_only_for(line, old self, result) }

  rank = @rank_of(line)
  @controller.set_masked(rank, false)
  if @state != :running {
    return @controller.wake_for(rank, edit @state, @priority_limit, @now)
  }

  @controller.exit_and_reload(:mask_change, @now)
  :kicked
}

// What anyone can read

pub fn Guest.is_pending(self, line: Int) -> Bool fails Refusal {
  claim never panics
  claim if @declared(line) is none { fails } else { succeeds and result == @has_pending(line) }

  @controller.bitmaps.is_pending(@rank_of(line))
}

pub fn Guest.is_active(self, line: Int) -> Bool fails Refusal {
  claim never panics
  claim if @declared(line) is none { fails } else { succeeds and result == @has_active(line) }

  @controller.bitmaps.is_active(@rank_of(line))
}

pub fn Guest.is_masked(self, line: Int) -> Bool fails Refusal {
  claim never panics
  claim if @declared(line) is none { fails } else { succeeds and result == @has_masked(line) }

  @controller.bitmaps.is_masked(@rank_of(line))
}

// What's in the slots, most urgent first. They're empty unless the guest is running.
pub fn Guest.loaded_slots(self) -> List<Slot> {
  claim never panics

  @controller.slots.in_use()
    .map(rank => Slot { line: @controller.line_of(rank), state: @slot_state(rank) })
}

// How often the guest has stopped for one reason, so that its host could work.
pub fn Guest.exit_count(self, reason: ExitReason) -> Int {
  claim never panics

  @controller.exits.count(reason)
}

pub fn Guest.total_exits(self) -> Int {
  claim never panics

  @controller.exits.total
}

// It's none for a guest with no timer.
pub fn Guest.timer_setting(self) -> TimerSetting? {
  claim never panics

  @timer?.ticks.setting
}

// These are all 0 for a guest with no timer.
pub fn Guest.tick_counts(self) -> TickCounts {
  claim never panics
  claim if @timer is some(timer) and timer.ticks.policy is :repay(_) {
    result.delivered + result.owed == result.elapsed
  }

  // Lateness doesn't add up. A guest that keeps one period, and takes every tick less than that
  // period minus the gap after it's offered, is never owed more than two.
  claim if @timer is some(timer) and timer.ticks.policy is :repay(min_gap) {
    if timer.ticks.was_prompt(@period(), min_gap)
        and @now - timer.ticks.offered_at() < @period() - min_gap {
      result.owed <= 2
    }
  }

  @timer?.ticks.counts else TickCounts {}
}

// The guest's own time, which starts at 0. Each tick that it takes adds the period then in force.
pub fn Guest.clock(self) -> Nanos {
  claim never panics

  // From any tick to the latest, whatever periods were set, the clock gains less than the earlier
  // tick's period plus what the rate allows in that time and one more nanosecond.
  claim if @timer is some(timer) and @catch_up_rate() is some(rate) and @last_tick() is some(last) {
    every earlier in timer.ticks.taken {
      (result - earlier.clock - earlier.period) * 100 < (last - earlier.at + 1) * rate
    }
  }

  @timer?.ticks.clock else 0
}

// How far behind the guest's clock is. Repayment brings this back to 0, and merging doesn't.
pub fn Guest.clock_lag(self) -> Nanos {
  claim never panics
  claim if @timer is some(timer) {
    result == @tick_counts().owed * @period() + timer.ticks.merged_time
  }

  // The guest neither gains nor loses time.
  claim if @timer is not none {
    @time_periodic() - @period() < @clock() + result <= @time_periodic()
  }

  @timer?.ticks.lag() else 0
}

// Removes and returns the oldest entry of the trace.
pub fn Guest.next_trace_entry(edit self) -> TraceEntry? {
  claim never panics
  claim never allocates

  @controller.next_trace_entry()
}

// The types that a host shares with core/. In a part, `stet doc` wouldn't show what they are.

pub type Priority = lines.Priority
pub type PriorityLimit = lines.PriorityLimit
pub type Trigger = lines.Trigger
pub type Line = lines.Line
pub type SlotCount = slots.SlotCount
pub type State = controller.State
pub type Outcome = controller.Outcome
pub type ExitReason = exits.ExitReason
pub type Nanos = nanos.Nanos
pub type Period = nanos.Period
pub type TickPolicy = ticks.TickPolicy
pub type TickCount = ticks.TickCount
pub type TickCounts = ticks.TickCounts
pub type TimerSetting = ticks.TimerSetting
pub type Event = trace.Event
pub type TraceEntry = trace.TraceEntry
