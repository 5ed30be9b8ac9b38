#!/bin/sh
# A host that says `must not panic` can be released, whether it makes one of the package's calls or
# all of them. The package's own proofs don't show that, since a host's release proves it again.
# It takes over a minute, so the gate doesn't run it. Run it from the project's top.
set -e
package=$PWD
program=$(mktemp -d)
trap 'rm -rf "$program"' EXIT
cd "$program"
stet new . tool empty
stet add "$package" host/virq

cat > src/main.stet <<'END'
import host/virq { Config, Line, Timer }
import ./strict

fn main() {
  numbers = Env.args().filter_map(arg => arg.to_int())
  catch_up_rate = numbers.get(4).map(rate => rate)
  config = Config {
    lines: [Line { priority: 0, trigger: :level }, Line { priority: 8 }],
    timer: Timer { line: 0, period: 1000, policy: :repay(250), catch_up_rate },
    trace_capacity: 64,
  }

  Console.print(strict.run(config, numbers[0], numbers[1], numbers[2], numbers[3], 3000))
}
END

# It takes a line, a limit, a one-shot's time and a period, and then what they should give. Last
# comes the catch-up rate, if there is one.
expect_output() {
  output=$(out/main "$1" "$2" "$3" "$4" ${6-})
  [ "$output" = "$5" ] || { echo "$1 $2 $3 $4 ${6-} gave: $output"; exit 1; }
}

cat > src/strict.stet <<'END'
must not panic

import host/virq { Config, Guest, Nanos }

pub fn run(config: Config, line: Int, _limit: Int, _time: Int, _period: Int, _now: Nanos) -> Text {
  var guest = Guest.new(config)
  outcome = guest.raise(line) catch refusal { return "{refusal}" }
  "{outcome}"
}
END

stet release
expect_output 1 0 0 1000 "held"
expect_output 2 0 0 1000 "the guest has no line 2"

cat > src/strict.stet <<'END'
must not panic

import host/virq { Config, Guest, Nanos }

pub fn run(config: Config, line: Int, limit: Int, time: Int, period: Int, now: Nanos) -> Text {
  var guest = Guest.new(config) catch error { return "{error}" }
  make_every_call(edit guest, line, limit, time, period, now) catch refusal { "{refusal}" }
}

fn make_every_call(
  edit guest: Guest,
  line: Int,
  limit: Int,
  time: Int,
  period: Int,
  now: Nanos,
) -> Text {
  guest.resume()
  guest.advance_to(now)
  guest.set_priority_limit(limit)
  guest.set_timer(:stopped)
  guest.set_timer(:one_shot(time))
  guest.set_timer(:periodic(period))
  guest.mask(line)
  guest.raise(line)
  guest.lower(line)
  guest.unmask(line)
  if guest.acknowledge() is not none { _ = guest.complete() }
  if not guest.halt() { guest.preempt() }

  bits = [guest.is_pending(line), guest.is_active(line), guest.is_masked(line)]
  ticks = (guest.clock_lag(), guest.tick_counts().owed, guest.next_deadline() else 0)
  timer = (guest.clock(), guest.timer_setting() else :stopped)
  exits = (guest.exit_count(:mask_change), guest.total_exits())
  entry = guest.next_trace_entry() else return "nothing was traced"
  "{guest.state} {bits} {ticks} {timer} {exits} {guest.loaded_slots()} {entry.event}"
}
END

stet release
expect_output 1 256 0 1000 \
  "runnable [true, false, false] (2000, 2, 3250) (1000, periodic(1000)) (2, 8) [] resumed"
expect_output 1 256 4611686018427387903 4611686018427387903 \
  "asleep [false, false, false] (0, 0, 4611686018427387903) (0, periodic(4611686018427387903)) (2, 7) [] resumed"
expect_output 1 256 -1 1000 "a time runs from 0 to below 2^62, so it can't be -1"
expect_output 1 256 0 9223372036854775807 \
  "a period runs from 1 to below 2^62, so it can't be 9223372036854775807"
expect_output 1 256 0 250 "a period of 250 isn't longer than the minimum gap"
expect_output 1 257 0 1000 "a priority limit runs from 0 to 256, so it can't be 257"
expect_output 9223372036854775807 0 0 1000 "the guest has no line 9223372036854775807"
expect_output 1 256 0 1000 \
  "runnable [true, false, false] (2000, 2, 3500) (1000, periodic(1000)) (2, 8) [] resumed" 200
expect_output 1 256 0 1000 "a catch-up rate has to be from 101 to 10,000 percent" 9223372036854775807
