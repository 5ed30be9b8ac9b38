#!/bin/sh
# A host that says `must not panic` can be released, whether it makes one of the package's calls or
# all of them. The package's own proofs don't show that, since a host's release proves it again.
set -e
package=$PWD
program=$(mktemp -d)
trap 'rm -rf "$program"' EXIT
cd "$program"
stet new . tool empty
stet add "$package" host/virq

cat > src/main.stet <<'END'
import host/virq { Config, Line, Timer }
import ./strict

fn main() {
  config = Config {
    lines: [Line { priority: 0, trigger: :level }, Line { priority: 8 }],
    timer: Timer { line: 0, period: 1000, policy: :repay(250) },
    trace_capacity: 64,
  }

  numbers = Env.args().filter_map(arg => arg.to_int())
  Console.print(strict.run(config, numbers[0], numbers[1], 3000))
}
END

expect_output() {
  output=$(out/main "$1" "$2")
  [ "$output" = "$3" ] || { echo "line $1 and limit $2 gave: $output"; exit 1; }
}

cat > src/strict.stet <<'END'
must not panic

import host/virq { Config, Guest, Nanos }

pub fn run(config: Config, line: Int, _limit: Int, _now: Nanos) -> Text {
  var guest = Guest.new(config)
  outcome = guest.raise(line) catch refusal { return "{refusal}" }
  "{outcome}"
}
END

stet release
expect_output 1 0 "held"
expect_output 2 0 "the guest has no line 2"

cat > src/strict.stet <<'END'
must not panic

import host/virq { Config, Guest, Nanos }

pub fn run(config: Config, line: Int, limit: Int, now: Nanos) -> Text {
  var guest = Guest.new(config) catch error { return "{error}" }
  make_every_call(edit guest, line, limit, now) catch refusal { "{refusal}" }
}

fn make_every_call(edit guest: Guest, line: Int, limit: Int, now: Nanos) -> Text {
  guest.resume()
  guest.advance_to(now)
  guest.set_priority_limit(limit)
  guest.mask(line)
  guest.raise(line)
  guest.lower(line)
  guest.unmask(line)
  if guest.acknowledge() is not none { _ = guest.complete() }
  if not guest.halt() { guest.preempt() }

  bits = [guest.is_pending(line), guest.is_active(line), guest.is_masked(line)]
  ticks = (guest.clock_lag(), guest.tick_counts().owed, guest.next_deadline() else 0)
  exits = (guest.exit_count(:mask_change), guest.total_exits())
  entry = guest.next_trace_entry() else return "nothing was traced"
  "{guest.state} {bits} {ticks} {exits} {guest.loaded_slots()} {entry.event}"
}
END

stet release
expect_output 1 256 "runnable [true, false, false] (2000, 2, 3250) (2, 5) [] resumed"
expect_output 1 257 "a priority limit runs from 0 to 256, so it can't be 257"
expect_output 9223372036854775807 0 "the guest has no line 9223372036854775807"
