// Holds interrupts for a guest system while its host has taken the processor away.

pub module

import ./core/bitmaps { Bitmaps, Rank }
import ./core/exits { Exits }
import ./core/handlers { Handlers }
import ./core/lines { Lines }
import ./core/slots { Slots }
import ./core/ticks { Ticks }
import ./core/trace { Trace }

pub type TickCount = ticks.TickCount

pub type Priority = lines.Priority
pub type Trigger = lines.Trigger
pub type Line = lines.Line
pub type ExitReason = exits.ExitReason
pub type Nanos = ticks.Nanos
pub type Period = ticks.Period
pub type TickPolicy = ticks.TickPolicy
pub type TickCounts = ticks.TickCounts
pub type Event = trace.Event
pub type TraceEntry = trace.TraceEntry

pub type SlotCount = Int where it >= 1

// Only the priorities below the limit get through, so 0 holds back all lines and 256 none.
pub type PriorityLimit = Int where 0 <= it <= 256

// A periodic timer. It asserts its line, which has to be a level line, whenever a tick is due.
pub data Timer { line: Int, period: Period, policy: TickPolicy }

pub data Config {
  lines: List<Line>,  // A line's number is its position here.
  slot_count: SlotCount = 4,
  timer: Timer? = none,
  start: Nanos = 0,          // The time on the host's clock at which the guest's own begins.
  trace_capacity: Size = 0,  // How many unread entries to keep. With 0, nothing is traced.
}

pub type ConfigError = no_timer_line | timer_line_not_level | gap_too_long

ConfigError is Shown {
  fn text(self) -> Text {
    match self {
      :no_timer_line => "the timer's line isn't one of the guest's lines"
      :timer_line_not_level => "the timer's line has to be a level line"
      :gap_too_long => "the minimum gap has to be shorter than the period, or no tick is made up"
    }
  }
}

// A runnable guest is waiting for a processor, and one that's asleep is waiting for an interrupt.
pub type State = running | runnable | asleep

// What an arrival did to its guest.
pub type Outcome =
  | held    // Nothing. The guest will see it in its own time.
  | kicked  // The guest was running, and had to exit so that its slots could be loaded again.
  | woke    // The guest was asleep, and the host should now schedule it.

pub type SlotState = pending | active | active_and_pending
pub data Slot { line: Size, state: SlotState }

// Why a call was refused. A call that's refused changes nothing.
pub type Refusal =
  | no_such_line(Int)
  | timer_line
  | wrong_state(State)
  | nothing_active
  | time_went_back

Refusal is Shown {
  fn text(self) -> Text {
    match self {
      :no_such_line(line) => "the guest has no line {line}"
      :timer_line => "only the timer can raise or lower its line"
      :wrong_state(state) => "that can't be done while the guest is {state}"
      :nothing_active => "the guest isn't handling an interrupt"
      :time_went_back => "the guest is already past that time"
    }
  }
}

type WiredTimer { rank: Rank, ticks: Ticks }

// The interrupt state of a guest with one processor.
pub type Guest {
  lines: Lines,
  bitmaps: Bitmaps,
  handlers: Handlers,
  slots: Slots,
  timer: WiredTimer?,
  trace: Trace,
  exits: Exits = Exits.new(),
  pub readonly now: Nanos,
  pub readonly state: State = :runnable,
  pub readonly priority_limit: PriorityLimit = 256,
}
  // No interrupt is lost. Only these two calls end one, and they say which.
  claim every pub method except [acknowledge, lower] { @keeps_pending_except(old self, none) }

  // Only these calls wake a guest, and they say when.
  claim every pub method except [advance_to, raise, unmask] {
    if old @state == :asleep { @state == :asleep }
  }

  // A call that's refused changes nothing.
  claim every pub method except [next_trace_entry] {
    if fails { identical(self, old self) }
  }

  // The timer stays as it was declared.
  claim every pub method { @timer_settings() == (old self).timer_settings() }

  // Only `acknowledge` delivers a tick.
  claim every pub method except [acknowledge] {
    @timer?.ticks.last_delivery == (old self).timer?.ticks.last_delivery
      and @timer?.ticks.counts.delivered == (old self).timer?.ticks.counts.delivered
  }

  // Every period that has passed is counted as a tick.
  claim if @timer is some(timer) {
    @now >= timer.ticks.start
      and timer.ticks.counts.elapsed == (@now - timer.ticks.start) / timer.ticks.period
  }

// The guest starts out runnable, with nothing pending or masked.
pub fn Guest.new(config: Config) -> Guest fails ConfigError {
  claim if succeeds and config.timer is some(declared) {
    result.timer_settings()
      == some((result.lines.rank_of(declared.line), config.start, declared.period, declared.policy))
  }

  ranked = Lines.new(config.lines)
  timer = if config.timer is some(declared) {
    some(wire(declared, ranked, config.start))
  } else {
    none
  }

  Guest {
    lines: ranked,
    bitmaps: Bitmaps.new(config.lines.size),
    handlers: Handlers.new(config.lines.size),
    slots: Slots.new(min(config.slot_count, config.lines.size)),
    timer,
    trace: Trace.new(config.trace_capacity),
    now: config.start,
  }
}

fn wire(timer: Timer, ranked: Lines, start: Nanos) -> WiredTimer fails ConfigError {
  rank = ranked.rank_of(timer.line) else fail :no_timer_line
  if ranked.at(rank).trigger != :level { fail :timer_line_not_level }
  if timer.policy is :repay(min_gap) and min_gap >= timer.period { fail :gap_too_long }
  WiredTimer { rank, ticks: Ticks.new(start, timer.period, timer.policy) }
}

// What the host's scheduler does

// Gives a runnable guest the processor, with its most urgent interrupts in the slots.
pub fn Guest.resume(edit self) fails Refusal {
  claim never allocates

  @check_state(:runnable)
  @record(:resumed)
  @load_slots()
  @state = :running
}

// Takes the processor away from a running guest. Its pending and active interrupts are kept.
pub fn Guest.preempt(edit self) fails Refusal {
  claim never allocates

  @check_state(:running)
  @deschedule(:preemption, :runnable)
}

// Moves the guest to a new time, in any state, and offers it a tick if one is due. All other calls
// happen at the last time that was given here.
pub fn Guest.advance_to(edit self, now: Nanos) -> ignorable Outcome fails Refusal {
  claim never allocates
  claim fails == (now < old @now)
  claim if succeeds { @now == now }
  claim if @state != old @state or (succeeds and result == :woke) {
    old @timer is some(timer) and not (old @bitmaps).is_masked(timer.rank)
  }

  if now < @now { fail :time_went_back }
  @now = now
  edit timer = @timer else return :held
  timer.ticks.advance_to(now)
  if @bitmaps.is_pending(timer.rank) or not timer.ticks.is_due(now) { return :held }
  @arrive(timer.rank, :tick)
}

// When the host next has to call `advance_to` for a tick to be on time. It's none while no tick
// could be offered, so a guest that's away or has masked its timer costs no host timers. Any call
// that changes the guest may change this.
pub fn Guest.next_deadline(self) -> Nanos? {
  claim never allocates

  timer = try @timer
  if @bitmaps.is_pending(timer.rank) or @bitmaps.is_masked(timer.rank) { return none }
  Nanos.of(timer.ticks.due_at())
}

// What devices do

// Signals an edge line, or asserts a level line. If it's already pending, the two are delivered as
// one.
pub fn Guest.raise(edit self, line: Int) -> ignorable Outcome fails Refusal {
  claim never allocates
  claim fails == (@lines.rank_of(line) is none or @lines.rank_of(line) == @timer?.rank)
  claim if succeeds { @has_pending(line) }
  claim if succeeds and (old self).is_masked(line) { result == :held and @state == old @state }

  rank = @device_rank_of(line)
  if not @bitmaps.is_pending(rank) { return @arrive(rank, :arrival) }
  @record(:coalesced(line))
  :held
}

// Stops asserting a level line, which withdraws its interrupt if the guest hasn't taken it yet. An
// edge can't be taken back, so this does nothing to an edge line.
pub fn Guest.lower(edit self, line: Int) fails Refusal {
  claim never allocates
  claim @keeps_pending_except(old self, line)

  rank = @device_rank_of(line)
  if not @is_level(rank) or not @bitmaps.is_pending(rank) { return }
  @bitmaps.set_pending(rank, false)
  @record(:lowered(line))
  if not @bitmaps.is_active(rank) and @slots.in_use().has(rank) { @exit_and_reload(:withdrawal) }
}

// What the guest does while it runs

// Takes the most urgent interrupt and returns its line, which is then active. Returns none if
// nothing may interrupt the guest now.
pub fn Guest.acknowledge(edit self) -> Size? fails Refusal {
  claim never allocates
  claim @keeps_pending_except(old self, if succeeds { result } else { none })

  // Whenever the timer's line is delivered, that's one tick, and it's a gap after the last.
  claim if old @timer is some(before) and @timer is some(after) {
    if succeeds and result is some(taken) and @lines.rank_of(taken) == before.rank {
      after.ticks.counts.delivered == before.ticks.counts.delivered + 1
        and after.ticks.last_delivery == @now
        and if before.ticks.policy is :repay(min_gap) and before.ticks.last_delivery is some(last) {
          @now - last >= min_gap
        }
    } else {
      after.ticks == before.ticks
    }
  }

  @check_state(:running)
  rank = try @deliverable()
  line = @lines.at(rank)
  var stays_pending = line.trigger == :level
  if edit @timer is some(timer) and timer.rank == rank {
    timer.ticks.deliver(@now)
    stays_pending = timer.ticks.is_due(@now)
  }

  @bitmaps.activate(rank, stays_pending)
  @handlers.enter(rank, line.priority)
  @record(:delivered(line.number))
  line.number
}

// Ends the innermost handler, and returns its line. A level line that's still asserted will be
// delivered again.
pub fn Guest.complete(edit self) -> Size fails Refusal {
  claim never allocates

  @check_state(:running)
  rank = @handlers.leave() else fail :nothing_active
  @bitmaps.deactivate(rank)
  line = @line_of(rank)
  @record(:completed(line))
  if @release_slot(rank) is some(reason) { @exit_and_reload(reason) }
  if @is_level(rank) and @bitmaps.is_pending(rank) { @record(:resampled(line)) }
  line
}

// The hardware applies the limit to what's in the slots, so changing it takes no exit.
pub fn Guest.set_priority_limit(edit self, limit: PriorityLimit) fails Refusal {
  claim never allocates

  @check_state(:running)
  @priority_limit = limit
}

// Waits for an interrupt, and returns whether the guest fell asleep. It keeps running if there's
// already one that it could take.
pub fn Guest.halt(edit self) -> Bool fails Refusal {
  claim never allocates

  @check_state(:running)
  if @deliverable() is not none { return false }
  @deschedule(:halt, :asleep)
  true
}

// What either the guest or its host does, in any state

// Holds a line back. It can still become pending, and is delivered once it's unmasked.
pub fn Guest.mask(edit self, line: Int) fails Refusal {
  claim never allocates

  @bitmaps.set_masked(@rank_of(line), true)
  if @state == :running { @exit_and_reload(:mask_change) }
}

pub fn Guest.unmask(edit self, line: Int) -> ignorable Outcome fails Refusal {
  claim never allocates
  claim if @state != old @state { @has_pending(line) and not @is_masked(line) }

  rank = @rank_of(line)
  @bitmaps.set_masked(rank, false)
  if @state != :running { return @wake_for(rank) }
  @exit_and_reload(:mask_change)
  :kicked
}

// What anyone can read

pub fn Guest.is_pending(self, line: Int) -> Bool fails Refusal {
  claim if succeeds { result == @has_pending(line) }

  @bitmaps.is_pending(@rank_of(line))
}

pub fn Guest.is_active(self, line: Int) -> Bool fails Refusal { @bitmaps.is_active(@rank_of(line)) }

pub fn Guest.is_masked(self, line: Int) -> Bool fails Refusal { @bitmaps.is_masked(@rank_of(line)) }

// What's in the slots, most urgent first. They're empty unless the guest is running.
pub fn Guest.loaded_slots(self) -> List<Slot> {
  @slots.in_use().map(rank => Slot { line: @line_of(rank), state: @slot_state(rank) })
}

// How often the guest has stopped for one reason, so that its host could work.
pub fn Guest.exit_count(self, reason: ExitReason) -> Int { @exits.count(reason) }

pub fn Guest.total_exits(self) -> Int { @exits.total() }

// These are all 0 for a guest with no timer.
pub fn Guest.tick_counts(self) -> TickCounts {
  claim if @timer is some(timer) and timer.ticks.policy is :repay(_) {
    result.delivered + result.owed == (@now - timer.ticks.start) / timer.ticks.period
  }

  @timer?.ticks.counts else TickCounts {}
}

// How far behind the guest's clock is, if it adds one period for each tick that it takes.
// Repayment brings this back to 0, and merging doesn't.
pub fn Guest.clock_lag(self) -> Nanos { @timer?.ticks.lag() else 0 }

// Removes and returns the oldest entry of the trace.
pub fn Guest.next_trace_entry(edit self) -> TraceEntry? {
  claim never allocates

  @trace.next()
}

// The rules that those calls share

fn Guest.rank_of(self, line: Int) -> Rank fails Refusal {
  @lines.rank_of(line) else fail :no_such_line(line)
}

fn Guest.device_rank_of(self, line: Int) -> Rank fails Refusal {
  rank = @rank_of(line)
  if @timer?.rank == rank { fail :timer_line }
  rank
}

fn Guest.line_of(self, rank: Rank) -> Size { @lines.at(rank).number }

fn Guest.is_level(self, rank: Rank) -> Bool { @lines.at(rank).trigger == :level }

// Whether a line waits for its handler to end before the host looks at it again.
fn Guest.awaits_resample(self, rank: Rank) -> Bool { @is_level(rank) and @bitmaps.is_active(rank) }

fn Guest.check_state(self, needed: State) fails Refusal {
  if @state != needed { fail :wrong_state(@state) }
}

fn Guest.record(edit self, event: Event) { @trace.add(@now, event) }

// Makes a line pending that wasn't.
fn Guest.arrive(edit self, rank: Rank, reason: ExitReason) -> Outcome {
  @bitmaps.set_pending(rank, true)
  @record(:raised(@line_of(rank)))
  if @state == :running { @kick_for(rank, reason) } else { @wake_for(rank) }
}

// A sleeping guest had nothing that it could take, so only the line that changed can wake it.
fn Guest.wake_for(edit self, rank: Rank) -> Outcome {
  if @state != :asleep or @bitmaps.is_masked(rank) { return :held }
  if not @bitmaps.is_pending(rank) or not @can_interrupt(rank) { return :held }
  @state = :runnable
  @record(:woke(@line_of(rank)))
  :woke
}

// Stops a running guest for a line that has just become pending, unless there's no need.
fn Guest.kick_for(edit self, rank: Rank, reason: ExitReason) -> Outcome {
  if @bitmaps.is_masked(rank) or @awaits_resample(rank) or @slots.can_wait(rank) { return :held }
  @exit_and_reload(reason)
  :kicked
}

// Gives up the slot of a line that has just been completed, unless the line is due again. Returns
// the reason if the host has to step in.
fn Guest.release_slot(edit self, rank: Rank) -> ExitReason? {
  if @is_level(rank) { return :resample }
  position = @slots.in_use().find(rank) else return :unslotted_completion
  if not @bitmaps.is_wanted(rank) { @slots.free(position) }
  if @slots.needs_refill() { :refill } else { none }
}

// An exit that the host deals with at once, so that the guest keeps the processor.
fn Guest.exit_and_reload(edit self, reason: ExitReason) {
  @exit(reason)
  @load_slots()
}

fn Guest.deschedule(edit self, reason: ExitReason, state: State) {
  @exit(reason)
  @slots.clear()
  @state = state
}

fn Guest.exit(edit self, reason: ExitReason) {
  @exits.add(reason)
  @record(:exited(reason))
}

fn Guest.load_slots(edit self) {
  if @slots.load(@bitmaps) is some(rank) { @record(:pushed_out(@line_of(rank))) }
}

fn Guest.slot_state(self, rank: Rank) -> SlotState {
  if not @bitmaps.is_active(rank) { return :pending }
  if @awaits_resample(rank) or @bitmaps.is_masked(rank) { return :active }
  if @bitmaps.is_pending(rank) { :active_and_pending } else { :active }
}

// The interrupt that a running guest would take now. If the most urgent can't be taken, no other
// can.
fn Guest.deliverable(self) -> Rank? {
  rank = try @slots.in_use().first()
  if @can_interrupt(rank) { rank } else { none }
}

// Whether a line is urgent enough to pass the guest's limit and interrupt the handler that it's
// in. An active line never is.
fn Guest.can_interrupt(self, rank: Rank) -> Bool {
  priority = @lines.at(rank).priority
  priority < @priority_limit and @handlers.yield_to(priority)
}

// Whether each line that was pending still is, apart from the one that's named.
spec fn Guest.keeps_pending_except(self, before: Guest, ended: Int?) -> Bool {
  every line: Int {
    if before.has_pending(line) and ended != line { @has_pending(line) }
  }
}

spec fn Guest.has_pending(self, line: Int) -> Bool {
  @lines.rank_of(line) is some(rank) and rank < @bitmaps.capacity() and @bitmaps.is_pending(rank)
}

spec fn Guest.timer_settings(self) -> (Rank?, Nanos, Period, TickPolicy)? {
  timer = try @timer
  (some(timer.rank), timer.ticks.start, timer.ticks.period, timer.ticks.policy)
}
