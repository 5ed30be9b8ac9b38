// What the host should see while a Model runs: the slots, the exits and the trace. It follows
// README.md's table of exits, and calls nothing of the package's.
import virq { Event, ExitReason, Slot, SlotState }
import ./model { Model, Step }

pub data HostModel {
  loaded: List<Int> = [],  // The lines in the slots, most urgent first.
  is_refill_coming: Bool = false,
  exits: List<ExitReason> = [],  // All that the guest has taken.
  events: List<Event> = [],      // Just those of the latest step.
}

// Works out what the host sees of a step, given the controller before and after it.
pub fn HostModel.follow(edit self, step: Step, before: Model, after: Model) {
  @events = []
  match step {
    :raise(n) => @raise(before.line(n), before, after)
    :lower(n) => @lower(before.line(n), before, after)
    :mask(_) | :unmask(_) => if before.state == :running { @exit_and_load(:mask_change, after) }
    :wait(_) => if before.config.timer is some(timer) {
      if after.is_pending(timer.line) and not before.is_pending(timer.line) {
        @arrive(timer.line, :tick, after)
      }
    }
    _ if before.state == :runnable and after.state == :running => {
      @events.push(:resumed)
      @load(after)
    }
    _ if before.state != :running => {}
    :switch => @exit_and_unload(:preemption)
    :halt => if after.state == :asleep { @exit_and_unload(:halt) }
    :acknowledge => if before.takeable() is some(line) { @events.push(:delivered(line)) }
    :complete => if before.handlers.last() is some(line) { @complete(line, after) }
    :limit(_) => {}
    :period(_) | :one_shot(_) | :stop => @set_timer(step, before, after)
  }

  if before.state == :asleep and after.state != :asleep {
    @events.push(:woke(after.takeable() else panic("the guest woke for nothing")))
  }
}

pub fn HostModel.slots(self, model: Model) -> List<Slot> {
  @loaded.map(line => Slot { line, state: slot_state(model, line) })
}

// A slot only shows a second interrupt that will follow the handler with no help from the host.
fn slot_state(model: Model, line: Int) -> SlotState {
  if not model.handlers.has(line) { return :pending }
  will_follow = model.is_pending(line) and not model.is_level(line) and not model.masked.has(line)
  if will_follow { :active_and_pending } else { :active }
}

fn HostModel.raise(edit self, line: Int, before: Model, after: Model) {
  if before.is_timer(line) { return }
  if before.is_pending(line) {
    @events.push(:coalesced(line))
  } else {
    @arrive(line, :arrival, after)
  }
}

fn HostModel.arrive(edit self, line: Int, reason: ExitReason, after: Model) {
  @events.push(:raised(line))
  if after.state != :running or after.masked.has(line) { return }
  waits_for_resample = after.is_level(line) and after.handlers.has(line)
  waits_for_refill =
    @is_refill_coming and @loaded.all(other => after.urgency(other) < after.urgency(line))
  if not waits_for_resample and not waits_for_refill { @exit_and_load(reason, after) }
}

fn HostModel.lower(edit self, line: Int, before: Model, after: Model) {
  if before.is_pending(line) == after.is_pending(line) { return }
  @events.push(:lowered(line))
  if @slots(before).has(Slot { line, state: :pending }) { @exit_and_load(:withdrawal, after) }
}

fn HostModel.set_timer(edit self, step: Step, before: Model, after: Model) {
  setting = before.setting_in(step) else panic("the step gives no setting")
  if before.refusal_of(setting) is not none { return }
  line = before.config.timer?.line else panic("a guest with no timer wasn't refused")
  if after.is_pending(line) and not before.is_pending(line) { @events.push(:raised(line)) }
  if before.is_pending(line) and not after.is_pending(line) { @events.push(:lowered(line)) }
  @exit_and_load(:timer_change, after)
}

fn HostModel.complete(edit self, line: Int, after: Model) {
  @events.push(:completed(line))
  if after.is_level(line) {
    @exit_and_load(:resample, after)
    if after.is_pending(line) { @events.push(:resampled(line)) }
  } else if not @loaded.has(line) {
    @exit_and_load(:unslotted_completion, after)
  } else {
    outstanding = after.outstanding()
    @loaded.retain(other => outstanding.has(other))
    if @loaded.is_empty() and @is_refill_coming { @exit_and_load(:refill, after) }
  }
}

fn HostModel.exit_and_load(edit self, reason: ExitReason, model: Model) {
  @exit(reason)
  @load(model)
}

fn HostModel.exit_and_unload(edit self, reason: ExitReason) {
  @exit(reason)
  @loaded = []
  @is_refill_coming = false
}

fn HostModel.exit(edit self, reason: ExitReason) {
  @exits.push(reason)
  @events.push(:exited(reason))
}

fn HostModel.load(edit self, model: Model) {
  var fitting = model.outstanding()
  left_out = fitting.split_off(min(fitting.size, model.config.slot_count))
  for line in @loaded {
    if left_out.has(line) { @events.push(:pushed_out(line)) }
  }

  @loaded = fitting
  @is_refill_coming = not left_out.is_empty()
}
