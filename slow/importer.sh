#!/bin/sh
# A program that imports the package can be released, even if a claim of its own rests on the
# package's. Its release proves those again, without the proofs that are saved here.
# It takes over a minute, so the gate doesn't run it. Run it from the project's top.
. test/setup.sh

cat > src/main.stet <<'END'
import host/virq { Config, Guest, Line, Timer }

fn take_next(edit guest: Guest) -> Size? {
  claim if succeeds and result is some(line) { not (old guest).is_masked(line) }

  guest.acknowledge()
}

fn new_guest() -> Guest {
  claim if succeeds { result.state == :runnable and result.clock_lag() == 0 }

  Guest.new(Config {
    lines: [Line { priority: 0, trigger: :level }, Line { priority: 8 }],
    timer: Timer { line: 0, period: 1000, policy: :repay(250) },
  })
}

fn main() {
  var guest = new_guest()
  guest.advance_to(1000)
  guest.raise(1)
  guest.resume()
  while take_next(edit guest) is not none { Console.print("{guest.complete()}") }
}
END

stet release
expect_output "$(printf '0\n1')"
