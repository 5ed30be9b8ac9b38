# virq
A *guest* is an operating system that runs on top of another, its *host*. The guest expects its interrupts promptly, even though the host keeps taking the processor away. This package is the part of a host that holds those interrupts until the guest runs again, delivers the most urgent first, decides which ones wake a sleeping guest, and deals with the timer ticks that the guest missed. It's a simulation, which reads no clock and touches no hardware.

## How it works
- A guest has one processor. It's *running* while it has that, *runnable* while it waits for it, and *asleep* while it waits for an interrupt.
- A device interrupts the guest on a numbered *line*. The interrupt is *pending* until the guest takes it, and the line is then *active* until the guest completes its handler. A *masked* line can become pending, but isn't delivered.
- An *edge* line signals a single event. A *level* line stays pending for as long as its device asserts it, so it interrupts again if it's still asserted when its handler ends.
- Each line has a *priority*, from 0, the most urgent, to 255, which is fixed when the guest is made. A tie goes to the lower line, and only a more urgent priority interrupts a handler.
- A running guest sees its interrupts through a few hardware *slots*, which hold the most urgent. The others wait their turn. The host can only load the slots during an *exit*, which is when the guest stops so that the host can work.
- A guest may have a timer, which has a level line to itself. One *tick* elapses in each *period*, and is *owed* until the guest takes it. The guest's *clock* starts at 0, and each tick that it takes adds the period then in force. Its *lag* is the time of the ticks that have elapsed and that it hasn't taken.
- The timer's *policy* says what becomes of missed ticks. `:merge` delivers them as one. `:repay(min_gap)` delivers them all, and leaves at least that much time, the *gap*, between any two.

All times are in nanoseconds.

## Running a guest
Add the package to a Stet program with `stet add PATH_TO_THIS_FOLDER host/virq`. Put this in the program's src/main.stet, and `stet run` prints the lines below it. The guest has a timer on line 0, with a gap of 250, and a device on line 1, which is an edge line.

```stet
import host/virq { Config, Guest, Line, Timer }

fn main() {
  var guest = Guest.new(Config {
    lines: [Line { priority: 0, trigger: :level }, Line { priority: 8 }],
    slot_count: 2,
    timer: Timer { line: 0, period: 1000, policy: :repay(250) },  // In nanoseconds.
  })

  // While the guest waits for a processor, three ticks elapse and a device raises line 1.
  guest.advance_to(3000)
  guest.raise(1)
  guest.resume()
  loop {
    while guest.acknowledge() is some(line) {
      Console.print("{guest.now}: line {line}, lag {guest.clock_lag()}")
      _ = guest.complete()
    }

    if guest.tick_counts().owed == 0 { break }
    guest.advance_to(guest.next_deadline() else break)
  }
}
```
```text
3000: line 0, lag 2000
3000: line 1, lag 2000
3250: line 0, lag 1000
3500: line 0, lag 0
```

Keep one `Guest` for each guest, and schedule them as you like. demo/main.stet is a whole host to start from, with three guests and a scheduler. Build and run it with `stet build demo/main.stet -o tmp/demo && tmp/demo`.

A host can say `must not panic`, and make any of the package's calls.

## The calls
A `Guest` only knows the time that it was last given, so **call `advance_to` first whenever time has passed.** "Setting the timer", below, explains one-shots.

| Who | Call | What it does |
|-|-|-|
| Host | `resume()`, `preempt()` | Gives the guest the processor, or takes it away. |
| Host | `advance_to(now)` | Counts ticks, and offers a tick or a one-shot that's due. |
| Host | `next_deadline()` | Gives the *deadline*, when the next tick or one-shot will be due. Ask again after you change the guest. |
| Device | `raise(line)`, `lower(line)` | Signals an edge line, or asserts and releases a level line. |
| Guest | `acknowledge()`, `complete()` | Takes the most urgent interrupt, and ends the innermost handler. |
| Guest | `set_priority_limit(limit)` | Holds back that priority and all that are less urgent. 0 holds back every line, and 256 none. |
| Guest | `set_timer(setting)` | Makes the timer `:periodic(period)`, `:one_shot(time)` or `:stopped`. |
| Guest | `halt()` | Falls asleep, unless there's an interrupt to take. |
| Either | `mask(line)`, `unmask(line)` | Holds one line back, and lets it through again. |
| Anyone | `clock()`, `timer_setting()` | Reads the guest's own clock, and the setting, which is none if it has no timer. |
| Anyone | `clock_lag()`, `tick_counts()` | Says how far behind the guest's clock is, and why. |
| Anyone | `exit_count(reason)`, `total_exits()` | Counts exits to the host, until the total is 2^63 - 1. Later ones still happen and are traced. |
| Anyone | `next_trace_entry()` | Reads the *trace*, a record of what happened, if the `Config` has a `trace_capacity`. |
| Anyone | `loaded_slots()`, `is_pending(line)`, `is_active(line)`, `is_masked(line)` | Shows the slots, and the state of a line. |

`raise`, `unmask` and `advance_to` return `:woke` if you should put the guest on your run queue, `:kicked` if it was running and had to exit, and otherwise `:held`.

A call fails with a `Refusal`, and changes nothing, if it names no line, gives a limit outside 0 to 256 or a setting that the timer can't have, comes in the wrong state or turns time back. So you can pass on any line number, limit or setting that a guest gives.

**A time for `advance_to`, or a number in a `Config`, that's outside its type's range isn't refused: it panics in your code.** A time runs from 0 to below 2^62, which is about 146 years, and a period or a count of slots from 1. So check one that comes from a guest or a file first, as in `Nanos.of(n) else …`.

These are the reasons for an exit:

| Exit | When a running guest takes it |
|-|-|
| `arrival`, `tick` | An unmasked line becomes pending, unless it can wait for a `refill` or a `resample` that's already coming. A one-shot's exit is a `tick`. |
| `refill` | It empties its slots after some interrupts didn't fit. |
| `resample` | It completes a level line, including the timer's. |
| `unslotted_completion` | It completes an edge line that was pushed out of its slot. |
| `withdrawal` | A level line is lowered while it's pending in a slot. |
| `timer_change` | It gives its timer a setting, and that's accepted. |
| `mask_change`, `halt`, `preemption` | A line is masked or unmasked, it falls asleep, or it's preempted. |

## Setting the timer
A timer starts out periodic, unless it's declared with `starts_stopped: true`. A running guest can then give it any setting, even in a handler or with the line masked. It can choose a new period, stop the timer, or ask for a *one-shot*, which is a single interrupt at a given time. This guest ticks at 1000 Hz, and goes idle for a second on a one-shot:

```stet
import host/virq { Config, Guest, Line, Timer }

const millisecond = 1_000_000

fn main() {
  var guest = Guest.new(Config {
    lines: [Line { priority: 0, trigger: :level }],
    timer: Timer { line: 0, period: millisecond, policy: :repay(250) },
  })

  guest.resume()
  guest.set_timer(:one_shot(1000 * millisecond))  // This is a time on the host's clock.
  sleep_until_interrupt(edit guest)
  guest.set_timer(:periodic(millisecond))
  sleep_until_interrupt(edit guest)
}

fn sleep_until_interrupt(edit guest: Guest) {
  if guest.halt() {
    deadline = guest.next_deadline() else return
    if guest.advance_to(deadline) != :woke { return }
    guest.resume()
  }

  while guest.acknowledge() is some(line) {
    Console.print("{guest.now}: line {line}, clock {guest.clock()}, lag {guest.clock_lag()}")
    _ = guest.complete()
  }
}
```
```text
1000000000: line 0, clock 0, lag 0
1001000000: line 0, clock 1000000, lag 0
```

- **A one-shot makes the line pending at its time,** or at once if that has come. Taking it leaves the timer stopped. It isn't a tick, so it changes no count, clock or lag, and it neither waits for a gap nor starts one.
- **Ticks only elapse while the timer is periodic,** so the guest's clock leaves out the time that it wasn't. Ticks that were owed stay owed, and are offered once it's periodic again.
- **A new period counts the owed time again.** The owed ticks and the part of a period that had passed are divided by it, so the count of ticks elapsed may fall, though under repayment the guest loses no time. The whole periods are repaid or merged as the policy says, and the remainder counts toward the next tick.
- **A setting is refused with the first of these that applies:** `wrong_state`, `no_timer`, `period_out_of_range` (below 1, or 2^62 or more), `period_within_gap` (no longer than the gap) and `time_out_of_range` (below 0, or 2^62 or more).

## Choosing a catch-up rate
Under repayment, a guest that's behind gets a tick in every gap, so its clock races and its timeouts fire early. To slow that down, give the timer a *catch-up rate*, which is how fast the clock may run, as a percentage of its proper speed. Write it as in `Timer { line: 0, period: 1000, policy: :repay(250), catch_up_rate: 200 }`. `Guest.new` refuses a rate under merging (`rate_with_merging`), and then any `Int` that isn't from 101 to 10,000 (`rate_out_of_range`).

**Choose the highest rate that the guest's timeouts can bear.** At 200 its clock runs twice as fast while it's behind, so they fire in half the time, and a minute's pause takes a minute to make up. At 110 they're 9% short, and it takes ten minutes.

With a rate, each tick waits for a *spacing* as well as the gap. A spacing's length is the latest period times 100, divided by the rate. The tick is offered at the spacing's end, rounded down to a nanosecond, and the fraction is kept for the next.

A spacing begins where the last one ended, so a host that's a little late costs its guest no time. But it never begins more than one spacing before the last tick was taken, so a pause puts the guest at most one tick ahead of its rate. After a guest's very first tick, it begins when that was taken. A new period changes the spacing's length at once, and leaves its beginning alone. A one-shot neither waits for a spacing nor starts one.

## When a guest falls behind
Read these before you choose a policy, a gap or a rate.

- **Merging never makes up the lag.** The ticks that a guest misses are lost for good, and a shorter period can lose some too. A 100 Hz guest that sets 1000 Hz after 9 ms gets one tick and a lasting lag of 8 ms, though it was never away.
- **Owed ticks have no cap.** Under repayment, a guest that's away for an hour, or masks its timer for that long, is owed the whole hour.
- **Repayment can shut out other lines.** If the timer's handler takes as long as both the gap and any spacing, every less urgent line waits until all the ticks are repaid. With a gap of 0 and no rate, that's always so. With a gap of 0 and a rate of 200, a line waits for only one or two short handlers.
- **A guest with too small a share of the processor won't catch up,** since it only takes ticks while it runs. Its lag keeps growing if its share is well below the gap divided by the period. With a rate, and time slices that last many periods, it also needs a share of more than about 100 divided by the rate, which is half at 200.
- **The gap wins over the rate.** If the rate or a short period makes the spacing shorter than the gap, ticks come a gap apart, and the guest catches up more slowly than the rate says. With a gap of 0, only the rate counts.
- **A host that's later than the period minus the gap can leave its guest ever further behind.** That's counted from a tick's deadline until the guest takes it, so it covers both a late `advance_to` and a wait for a processor.
- **Only the gap limits how often a guest can ask to be interrupted.** Under merging, or with a gap of 0 and any rate or none, it can have a deadline every nanosecond, and one-shots can come that fast under any policy. If that would swamp your host, you can call `advance_to` less often than you're asked to, but you're then a late host. Each call repays at most one tick if there's a gap, and two if there's only a rate, unless its spacing is under a nanosecond. Given the time every 4 ms, a 1000 Hz guest is 7.5 s behind after 10 s with a gap of 250 µs, and 5 s behind with a gap of 0 and a rate of 200. Only repayment with a gap of 0 and no rate keeps up however seldom you call.

## What's proved
These hold for every `Config` and every order of calls. A guest *could take* a line that's pending, isn't masked, and is more urgent than its limit and than every handler that it's in.

**Interrupts**
- A raised line is pending, whatever happens to the slots. An edge stays pending until the guest takes it, and a level line until it's lowered. Nothing else makes a device's line pending.
- `acknowledge` returns the most urgent line that the guest could take, with a tie going to the lower line, and none only if there's no such line. So a masked line is never delivered.
- `complete` ends the innermost handler. If that line is still pending, the guest could take it again at once, unless it's masked or the limit holds it back.
- A mask stays until it's removed, a handler until it's completed, and the limit until it's set again.
- A running guest's slots have the most urgent of the lines that are active, or pending and not masked. They're only empty if there are none, and no more than `slot_count` are used.

**Sleep**
- A sleeping guest has nothing that it could take. It wakes in the call that gives it something and in no other, so never for a masked line, and just that call returns `:woke`.
- `halt` puts a guest to sleep just if it has nothing to take.

**Ticks and the clock**
- A tick elapses for each period that passes while the timer is periodic. Setting a period divides the owed time by the new one, and the other settings freeze that time.
- While the timer is periodic, its line is pending just when a tick is owed, the minimum gap has passed since the guest took the last, and the time has reached the end of any spacing, rounded down. The first tick waits for neither.
- A spacing begins where "Choosing a catch-up rate" says, and only taking a tick moves that.
- Each tick that the guest takes counts as one delivered, and adds the period to its clock. Nothing else does either.
- Under repayment, ticks delivered plus ticks owed equal ticks elapsed, and no two are delivered closer together than the minimum gap, whatever settings come between.
- Lag is the owed ticks at the latest period, plus each merged tick at the period under which it was merged.
- A guest's clock plus its lag is never more than the time that its timer has spent periodic, and falls short of it by less than the latest period.
- A guest that keeps one period, and takes every tick less than that period minus its gap after it's offered, is never owed more than two ticks, with any rate or none.
- The catch-up rate stays as it was declared. From any tick to any later one, whatever periods are set, the clock gains less than the earlier tick's period plus what the rate allows in that time and one more nanosecond.

**Settings and deadlines**
- A setting stays until the guest gives another, or takes its one-shot.
- A one-shot's line is pending just when its time has come. That time is the deadline, unless the line is pending or masked.
- Taking a one-shot stops the timer, so it never comes twice. It changes no count, clock or lag, and starts no gap or spacing.
- A stopped timer's line is never pending, so it never interrupts or wakes its guest, and there's no deadline.
- As time passes, the timer's line becomes pending at `next_deadline()` and no sooner. While there's no deadline, passing time gives the guest nothing new to take.
- While a periodic timer owes a tick, any deadline is less than a period after the guest took the last. With a rate and a period of 100 ns or less it may be a whole period, but never more.

**Calls**
- No call panics on arguments that fit their types, however long the guest has run. Any `Int` fits a line number, a priority limit, a catch-up rate, or the period or time in a setting.
- A call is refused only if it names no line, raises or lowers the timer's, gives a limit outside 0 to 256, comes in the wrong state, has no handler to complete, turns time back, or gives a setting that's refused above. It then changes nothing. A `Config` is refused only if its timer has no level line, a gap that isn't shorter than the period, or a catch-up rate that's under merging or outside 101 to 10,000.
- The calls in the table from `resume` to `unmask`, and reading the trace, never allocate.

The proofs stop at the package's edge. Times are the ones given to `advance_to`, so the gap only holds on a real clock if the host calls that first, and a guest that woke only runs if the host resumes it. `Guest.new` and `loaded_slots` allocate, and can run out of memory.

## What's only tested
These are tested, and not proved:
- The trace, and the exits and their counts, including where the counts stop and that a setting takes exactly one.
- Whether an arrival that doesn't wake the guest returns `:kicked` or `:held`.
- That `resume`, and each exit which keeps the guest running, fills the slots, that the host leaves them alone between exits, and what `loaded_slots` reports.
- That there's no deadline while a periodic timer is masked, and the `merged` count in `tick_counts()`.
- Which `Refusal` or `ConfigError` is given.
- **That a guest makes up a pause.** What's proved is when a tick is offered. The limit of two owed ticks is only for a guest that has never been later than it allows.
- That a host which says `must not panic` can be released, and that the examples above print what's shown.

Most of these are checked by running generated steps against two slow models. One is a plain controller with no slots or bitmaps (tests/model.tests), and the other says exactly which trace entries, exits and slots each step should give (tests/host_model.tests). Other generated tests give the timer periods and times of every size (tests/timer_numbers.tests), and hosts that are late (tests/late_hosts.tests).

## Speed
bench/main.stet times an interrupt from `raise` to `complete`. With four slots, on one core of a shared x86-64 machine, that takes about 20 ns with up to 1,024 lines, 40 ns with 65,536 and 300 ns with a million. Tracing adds about 6 ns. An exit loads every slot again, so it takes longer when more are in use, and with as many slots as lines a backlog can take quadratic time. Counting missed ticks takes the same time however many there are, and setting a period takes about 10 ns however much is owed. A catch-up rate adds about 3 ns to that, and 2 ns to a tick.

## Where things are
| Place | What's there |
|-|-|
| virq.stet | Every call that a host can make, each with its claims. |
| guest/ | The rest of that module: `Config`, the errors, the claims that hold across all calls, and the words that the claims use. |
| core/ | The private pieces, such as the bitmaps, the slots and the timer. A piece's own tests are beside it. |
| tests/ | The tests of the calls, by subject, with their models and helpers. `stet test` runs them. |
| test/ | Shell scripts that build a program against the package. They're apart from tests/ because `stet test --scripts` looks for scripts here. |
| slow/ | A script that releases a host with claims of its own. It takes over a minute, so run it by hand, with `sh slow/importer.sh`. |
| proofs/ | Proofs that `stet prove` saved because they took a long search. |
| demo/, bench/ | A whole host, and the benchmark. |

A change has to pass `stet prove --thorough` and `stet test --thorough --scripts`. NOTES.md has the rules that must always hold, and some finer points of behavior.
