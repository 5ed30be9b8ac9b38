#!/bin/sh
# A host that says `must not panic` can be released if it makes all of the package's calls. The
# package's own proofs don't show that, since a host's release proves it again.
. test/setup.sh

cat > src/main.stet <<'END'
import host/virq { Config, Line, Timer }
import ./strict

// The number in an argument such as `limit=257`.
fn given(name: Str) -> Int? {
  for arg in Env.args() {
    if arg.strip_prefix("{name}=") is some(digits) { return digits.to_int() }
  }

  none
}

fn main() {
  line = given("line") else 1
  limit = given("limit") else 256
  time = given("time") else 0
  period = given("period") else 1000
  catch_up_rate = given("rate")
  config = Config {
    lines: [Line { priority: 0, trigger: :level }, Line { priority: 8 }],
    timer: Timer { line: 0, period: 1000, policy: :repay(250), catch_up_rate },
    trace_capacity: 64,
  }

  Console.print(strict.run(config, line, limit, time, period, 3000))
}
END

cat > src/strict.stet <<'END'
must not panic

import host/virq { Config, Guest, Nanos }

pub fn run(config: Config, line: Int, limit: Int, time: Int, period: Int, now: Nanos) -> Text {
  var guest = Guest.new(config) catch error { return "{error}" }
  make_every_call(edit guest, line, limit, time, period, now) catch refusal { "{refusal}" }
}

fn make_every_call(
  edit guest: Guest,
  line: Int,
  limit: Int,
  time: Int,
  period: Int,
  now: Nanos,
) -> Text {
  guest.resume()
  guest.advance_to(now)
  guest.set_priority_limit(limit)
  guest.set_timer(:stopped)
  guest.set_timer(:one_shot(time))
  guest.set_timer(:periodic(period))
  guest.mask(line)
  guest.raise(line)
  guest.lower(line)
  guest.unmask(line)
  if guest.acknowledge() is not none { _ = guest.complete() }
  if not guest.halt() { guest.preempt() }

  bits = [guest.is_pending(line), guest.is_active(line), guest.is_masked(line)]
  ticks = (guest.clock_lag(), guest.tick_counts().owed, guest.next_deadline() else 0)
  timer = (guest.clock(), guest.timer_setting() else :stopped)
  exits = (guest.exit_count(:mask_change), guest.total_exits())
  entry = guest.next_trace_entry() else return "nothing was traced"
  "{guest.state} {bits} {ticks} {timer} {exits} {guest.loaded_slots()} {entry.event}"
}
END

stet release
last_time=4611686018427387903
largest=9223372036854775807
expect_output \
  "runnable [true, false, false] (2000, 2, 3250) (1000, periodic(1000)) (2, 8) [] resumed"
expect_output \
  "runnable [true, false, false] (2000, 2, 3500) (1000, periodic(1000)) (2, 8) [] resumed" rate=200
expect_output \
  "asleep [false, false, false] (0, 0, $last_time) (0, periodic($last_time)) (2, 7) [] resumed" \
  time=$last_time period=$last_time
expect_output "a time runs from 0 to below 2^62, so it can't be -1" time=-1
expect_output "a period runs from 1 to below 2^62, so it can't be $largest" period=$largest
expect_output "a period of 250 isn't longer than the minimum gap" period=250
expect_output "a priority limit runs from 0 to 256, so it can't be 257" limit=257
expect_output "the guest has no line $largest" line=$largest limit=0
expect_output "a catch-up rate has to be from 101 to 10,000 percent" rate=$largest
