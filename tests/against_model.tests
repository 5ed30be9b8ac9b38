import random
import virq { Config, ExitReason, Guest, Line, Outcome, TickPolicy, Timer, TraceEntry }
import ./helpers { lines_in_slots, random_rate, read_trace }
import ./host_model { HostModel }
import ./model { Model, Step }

// Takes a step in both, and returns what the guest said that it did to it.
fn take_step(edit guest: Guest, edit model: Model, step: Step) -> Outcome? {
  match step {
    :raise(n) | :lower(n) if model.is_timer(model.line(n)) => {}
    :raise(n) => {
      model.signaled.add(model.line(n))
      return guest.raise(model.line(n))
    }
    :lower(n) => {
      model.lower(model.line(n))
      guest.lower(model.line(n))
    }
    :mask(n) => {
      model.masked.add(model.line(n))
      guest.mask(model.line(n))
    }
    :unmask(n) => {
      _ = model.masked.swap_remove(model.line(n))
      return guest.unmask(model.line(n))
    }
    :wait(time) => {
      for _ in 0..Int(time) { model.pass_nanosecond() }
      return guest.advance_to(model.now)
    }
    :switch if model.state == :runnable => {
      model.state = :running
      guest.resume()
    }
    :limit(limit) if model.state != :running => {
      expect guest.set_priority_limit(limit) fails :wrong_state(model.state)
    }
    :period(_) | :one_shot(_) | :stop => {
      setting = model.setting_in(step) else panic("the step gives no setting")
      if model.refusal_of(setting) is some(refusal) {
        expect guest.set_timer(setting) fails refusal
      } else {
        model.set_timer(setting)
        guest.set_timer(setting)
      }
    }
    _ if model.state != :running => expect guest.acknowledge() fails :wrong_state(_)
    :switch => {
      model.state = :runnable
      guest.preempt()
    }
    :acknowledge => expect guest.acknowledge().map(line => Int(line)) == model.acknowledge()
    :complete => if model.handlers.pop() is some(line) {
      expect guest.complete() == line
    } else {
      expect guest.complete() fails :nothing_active
    }
    :limit(limit) => if 0 <= limit <= 256 {
      model.limit = limit
      guest.set_priority_limit(limit)
    } else {
      expect guest.set_priority_limit(limit) fails :limit_out_of_range(limit)
    }
    :halt => {
      if model.takeable() is none { model.state = :asleep }
      expect guest.halt() == (model.state == :asleep)
    }
  }

  none
}

fn expect_same_state(guest: Guest, model: Model) {
  expect guest.state == model.state and guest.priority_limit == model.limit
  expect guest.tick_counts() == model.ticks and guest.clock() == model.clock
  expect guest.next_deadline().map(time => Int(time)) == model.next_deadline()
  expect guest.timer_setting() == model.setting and guest.clock_lag() == model.lag()
  if model.config.timer is not none {
    expect 0 <= model.time_periodic - guest.clock() - guest.clock_lag() < model.period
  }

  for line in 0..model.config.lines.size {
    expect guest.is_pending(line) == model.is_pending(line)
    expect guest.is_active(line) == model.handlers.has(line)
    expect guest.is_masked(line) == model.masked.has(line)
  }
}

fn expect_same_records(guest: Guest, trace: [TraceEntry], host: HostModel, model: Model) {
  expect trace == host.events.map(event => TraceEntry { at: model.now, event })
  expect guest.loaded_slots() == host.slots(model)
  expect guest.total_exits() == host.exits.size
  for reason in ExitReason.all {
    expect guest.exit_count(reason) == host.exits.count(taken => taken == reason)
  }
}

fn check_step(edit guest: Guest, edit model: Model, edit host: HostModel, step: Step) {
  before = copy model
  slots_before = guest.loaded_slots()
  exits_before = guest.total_exits()
  was_running = guest.state == :running
  outcome = take_step(edit guest, edit model, step)
  expect (outcome == :woke) == model.wake_if_needed()
  expect_same_state(guest, model)

  trace = read_trace(edit guest)
  host.follow(step, before, model)
  expect_same_records(guest, trace, host, model)

  // The rest has to hold whatever the host's model says.
  events = trace.map(entry => entry.event)
  exits = guest.total_exits() - exits_before
  expect exits == events.count(event => event is :exited(_)) and exits <= Int(was_running)
  if outcome is not none { expect (outcome == :kicked) == (exits == 1) }

  loaded = lines_in_slots(guest).map(line => Int(line))
  if guest.state != :running {
    expect loaded == []
    return
  }

  // The slots have the most urgent lines, and the host fills them whenever it has the chance.
  outstanding = model.outstanding()
  expect loaded == outstanding[..loaded.size] and loaded.is_empty() == outstanding.is_empty()
  if exits == 1 or not was_running {
    expect loaded.size == min(outstanding.size, model.config.slot_count)
  } else if step is not (:acknowledge | :complete) {
    expect guest.loaded_slots() == slots_before  // The host can't write them without an exit.
  }

  pushed_out = slots_before
    .map(slot => slot.line)
    .filter(line => { outstanding.has(line) and not loaded.has(line) })

  expect events.filter_map(event => if event is :pushed_out(line) { some(line) } else { none })
    == pushed_out
}

fn check_steps(config: Config, steps: [Step]) {
  var guest = Guest.new(config), model = Model.new(config), host = HostModel {}
  check_step(edit guest, edit model, edit host, :switch)
  for step in steps { check_step(edit guest, edit model, edit host, step) }
}

// Few priorities, so that ties are common.
const priorities: List<u8> = [0, 1, 1, 2, 3, 128, 255]

fn random_config(edit rng: random.Rng, line_count: Size) -> Config {
  var lines = List.filled_by(line_count, _ => Line {
    priority: priorities[rng.below(priorities.size)],
    trigger: if rng.below(3) == 0 { :level } else { :edge },
  })

  period = 1 + rng.below(30)
  policy: TickPolicy = if rng.below(3) == 0 { :merge } else { :repay(rng.below(period)) }

  // With these periods, a fast rate's spacing is under a nanosecond.
  has_rate = policy != :merge and rng.below(2) == 0
  timer = Timer {
    line: rng.below(line_count),
    period,
    policy,
    starts_stopped: rng.below(5) == 0,
    catch_up_rate: if has_rate { random_rate(edit rng, slow_up_to: 300) } else { none },
  }

  lines[timer.line].trigger = :level
  Config {
    lines,
    slot_count: 1 + rng.below(4),
    timer: if rng.below(5) == 0 { none } else { some(timer) },
    start: rng.below(100),
    trace_capacity: 8,
  }
}

fn random_step(edit rng: random.Rng, state: virq.State) -> Step {
  line = u8(rng.below(256))
  match rng.below(29) {
    0..=3 => :raise(line)
    4..=6 => :lower(line)
    7 => :mask(line)
    8..=9 => :unmask(line)
    10..=11 => :wait(line % 40)
    _ if state != :running => :switch
    12..=16 => :acknowledge
    17..=20 => :complete
    21 => :limit(if line < 64 { line % 4 + 2 } else { 256 })
    22 => :halt
    23 => :limit(if line < 128 { -1 - Int(line) } else { Int(line) + 129 })  // It's out of range.
    24..=25 => :period(i8(line % 40) - 2)
    26 => :one_shot(i8(line % 60) - 20)
    27 => :stop
    else => :switch
  }
}

test "a guest can't tell the slots from a controller that has none" (seed: u32, steps: List<Step>) {
  var rng = random.new(seed)
  check_steps(random_config(edit rng, 5), steps)
}

test "a guest matches the models over a long run, with few lines or several banks" (seed: u32) {
  var rng = random.new(seed)
  config = random_config(edit rng, [2, 4, 7, 12, 140][rng.below(5)])
  var guest = Guest.new(config), model = Model.new(config), host = HostModel {}
  for _ in 0..400 {
    check_step(edit guest, edit model, edit host, random_step(edit rng, model.state))
  }
}
