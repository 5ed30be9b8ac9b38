// The parts of a guest's interrupt controller, and the steps that a guest's calls are made of.
//
// A step may leave the slots or the guest's state out of date, for a later one to mend. That's why
// the steps aren't methods of Guest, whose claims have to hold whenever one of those is called.
import ./bitmaps { Bitmaps, Rank }
import ./exits { ExitReason, Exits }
import ./handlers { Handlers }
import ./lines { Lines, PriorityLimit }
import ./nanos { Nanos }
import ./slots { SlotCount, Slots }
import ./trace { Event, Trace, TraceEntry }

// A runnable guest is waiting for a processor, and one that's asleep is waiting for an interrupt.
pub type State = running | runnable | asleep

// What an arrival did to its guest.
pub type Outcome =
  | held    // Nothing. The guest will see it in its own time.
  | kicked  // The guest was running, and had to exit so that its slots could be loaded again.
  | woke    // The guest was asleep, and the host should now schedule it.

pub type Controller {
  pub readonly lines: Lines,
  pub readonly bitmaps: Bitmaps,
  pub readonly handlers: Handlers,
  pub readonly slots: Slots,
  pub readonly exits: Exits = Exits.new(),
  trace: Trace,
}
  // Each part has room for the lines, and names no others.
  claim @bitmaps.capacity() >= @lines.count() and @handlers.capacity() == min(@lines.count(), 256)
  claim @slots.count() >= min(@lines.count(), 1)
  claim every rank in @slots.in_use() { rank < @lines.count() }
  claim every rank: Int {
    if @bitmaps.has_pending(rank) or @bitmaps.has_active(rank) { rank < @lines.count() }
  }

  // The active lines are just those whose handlers the guest is in.
  claim every handler in @handlers.entered() {
    handler.rank < @lines.count()
      and @bitmaps.has_active(handler.rank)
      and handler.priority == @lines.at(handler.rank).priority
  }
  claim every rank: Int {
    if @bitmaps.has_active(rank) { @handlers.entered().any(handler => handler.rank == rank) }
  }

  // Each handler uses up a line and a priority, so there's room for any that can interrupt them.
  claim every depth, handler in @handlers.entered() {
    handler.rank + depth < @lines.count() and Int(handler.priority) + depth < 256
  }

pub fn Controller.new(
  take lines: Lines,
  slot_count: SlotCount,
  trace_capacity: Size,
) -> Controller {
  line_count = lines.count()
  Controller {
    lines,
    bitmaps: Bitmaps.new(line_count),
    handlers: Handlers.new(line_count),
    slots: Slots.new(min(slot_count, line_count)),
    trace: Trace.new(trace_capacity),
  }
}

pub fn Controller.line_of(self, rank: Rank) -> Size {
  require rank < @lines.count()

  @lines.at(rank).number
}

pub fn Controller.is_level(self, rank: Rank) -> Bool {
  require rank < @lines.count()

  @lines.at(rank).trigger == :level
}

// Whether a line waits for its handler to end before the host looks at it again.
pub fn Controller.awaits_resample(self, rank: Rank) -> Bool {
  require rank < @lines.count()

  @is_level(rank) and @bitmaps.is_active(rank)
}

// The interrupt that a running guest would take now. If the most urgent can't be taken, no other
// can.
pub fn Controller.deliverable(self, limit: PriorityLimit) -> Rank? {
  claim if @is_loaded() and result is some(rank) { @can_take(rank, limit) }
  claim every other: Int {
    if @is_loaded() and @can_take(other, limit) { result is some(rank) and rank <= other }
  }

  rank = try @slots.in_use().first()
  if @can_interrupt(rank, limit) { rank } else { none }
}

// Whether a line is urgent enough to pass the guest's limit and interrupt the handler that it's
// in. An active line never is.
fn Controller.can_interrupt(self, rank: Rank, limit: PriorityLimit) -> Bool {
  require rank < @lines.count()
  claim result == @is_urgent_enough(rank, limit)

  priority = @lines.at(rank).priority
  priority < limit and @handlers.yield_to(priority)
}

// Changing a line

// Makes a line pending that wasn't, and stops or wakes the guest if it has to.
pub inline fn Controller.arrive(
  edit self,
  rank: Rank,
  reason: ExitReason,
  edit state: State,
  limit: PriorityLimit,
  now: Nanos,
) -> Outcome {
  require rank < @lines.count()

  @bitmaps.set_pending(rank, true)
  @record(:raised(@line_of(rank)), now)
  if state != :running { return @wake_for(rank, edit state, limit, now) }
  if @bitmaps.is_masked(rank) or @awaits_resample(rank) or @slots.can_wait(rank) { return :held }
  @exit_and_reload(reason, now)
  :kicked
}

// A sleeping guest had nothing that it could take, so only the line that changed can wake it.
pub fn Controller.wake_for(
  edit self,
  rank: Rank,
  edit state: State,
  limit: PriorityLimit,
  now: Nanos,
) -> Outcome {
  require rank < @lines.count()

  if state != :asleep or @bitmaps.is_masked(rank) { return :held }
  if not @bitmaps.is_pending(rank) or not @can_interrupt(rank, limit) { return :held }
  state = :runnable
  @record(:woke(@line_of(rank)), now)
  :woke
}

// Stops a line being pending that was.
pub fn Controller.withdraw(edit self, rank: Rank, now: Nanos) {
  require rank < @lines.count()

  @bitmaps.set_pending(rank, false)
  @record(:lowered(@line_of(rank)), now)
  if not @bitmaps.is_active(rank) and @slots.in_use().has(rank) {
    @exit_and_reload(:withdrawal, now)
  }
}

// Takes the one exit for a setting of the timer, which may have raised or lowered its line.
pub fn Controller.change_timer(edit self, rank: Rank, is_pending: Bool, now: Nanos) {
  require rank < @lines.count()

  if @bitmaps.is_pending(rank) != is_pending {
    line = @line_of(rank)
    @bitmaps.set_pending(rank, is_pending)
    @record(if is_pending { :raised(line) } else { :lowered(line) }, now)
  }

  @exit_and_reload(:timer_change, now)
}

pub inline fn Controller.set_masked(edit self, rank: Rank, is_on: Bool) {
  require rank < @lines.count()

  @bitmaps.set_masked(rank, is_on)
}

// Starts the handler of the line that's deliverable.
pub inline fn Controller.enter_handler(edit self, rank: Rank, stays_pending: Bool, now: Nanos) {
  require rank < @lines.count() and rank < @bitmaps.capacity()
  require @bitmaps.is_pending(rank) and not @bitmaps.is_masked(rank)
  require @handlers.yield_to(@lines.at(rank).priority)

  @bitmaps.activate(rank, stays_pending)
  @handlers.enter(rank, @lines.at(rank).priority)
  @record(:delivered(@line_of(rank)), now)
}

// Ends the innermost handler, if there is one.
pub inline fn Controller.leave_handler(edit self, now: Nanos) -> Rank? {
  claim if (old self).is_loaded() { @is_loaded() }

  rank = try @handlers.leave()
  @bitmaps.deactivate(rank)
  line = @line_of(rank)
  @record(:completed(line), now)
  if @release_slot(rank) is some(reason) { @exit_and_reload(reason, now) }
  if @is_level(rank) and @bitmaps.is_pending(rank) { @record(:resampled(line), now) }
  rank
}

// Gives up the slot of a line that has just been completed, unless the line is due again. Returns
// the reason if the host has to step in.
fn Controller.release_slot(edit self, rank: Rank) -> ExitReason? {
  require rank < @lines.count()

  if @is_level(rank) { return :resample }
  position = @slots.in_use().find(rank) else return :unslotted_completion
  if not @bitmaps.is_wanted(rank) { @slots.free(position) }
  if @slots.needs_refill() { :refill } else { none }
}

// Entering and leaving the guest

pub fn Controller.resume(edit self, now: Nanos) {
  claim @is_loaded()

  @record(:resumed, now)
  @load_slots(now)
}

// An exit that the host deals with at once, so that the guest keeps the processor.
pub inline fn Controller.exit_and_reload(edit self, reason: ExitReason, now: Nanos) {
  claim @is_loaded()

  @exit(reason, now)
  @load_slots(now)
}

// An exit that takes the processor away.
pub fn Controller.exit_and_unload(edit self, reason: ExitReason, now: Nanos) {
  @exit(reason, now)
  @slots.clear()
}

fn Controller.exit(edit self, reason: ExitReason, now: Nanos) {
  @exits.add(reason)
  @record(:exited(reason), now)
}

fn Controller.load_slots(edit self, now: Nanos) {
  claim @is_loaded()

  if @slots.load(@bitmaps) is some(rank) { @record(:pushed_out(@line_of(rank)), now) }
}

// The trace

pub fn Controller.record(edit self, event: Event, now: Nanos) { @trace.add(now, event) }

pub fn Controller.next_trace_entry(edit self) -> TraceEntry? { @trace.next() }

// Whether the slots are as a running guest needs them.
pub spec fn Controller.is_loaded(self) -> Bool {
  @slots.mirror(@bitmaps) and not @slots.needs_refill()
}

pub spec fn Controller.can_take(self, rank: Int, limit: Int) -> Bool {
  @bitmaps.has_pending(rank) and not @bitmaps.has_masked(rank) and @is_urgent_enough(rank, limit)
}

pub spec fn Controller.is_urgent_enough(self, rank: Int, limit: Int) -> Bool {
  0 <= rank < @lines.count()
    and @lines.at(rank).priority < limit
    and every other in 0..@lines.count() {
      if @bitmaps.has_active(other) { @lines.at(rank).priority < @lines.at(other).priority }
    }
}
