#!/bin/sh
# A host that says `must not panic` can be released if it makes just one call, when its release proves
# much less of the package. This is apart from strict_host.sh so that each takes under a minute.
. test/setup.sh

cat > src/main.stet <<'END'
import host/virq { Config, Line, Timer }
import ./strict

fn main() {
  config = Config {
    lines: [Line { priority: 0, trigger: :level }, Line { priority: 8 }],
    timer: Timer { line: 0, period: 1000, policy: :repay(250) },
    trace_capacity: 64,
  }

  for line in Env.args().filter_map(arg => arg.to_int()) { Console.print(strict.run(config, line)) }
}
END

cat > src/strict.stet <<'END'
must not panic

import host/virq { Config, Guest }

pub fn run(config: Config, line: Int) -> Text {
  var guest = Guest.new(config)
  outcome = guest.raise(line) catch refusal { return "{refusal}" }
  "{outcome}"
}
END

stet release
expect_output "held" 1
expect_output "the guest has no line 2" 2
