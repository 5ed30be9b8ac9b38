# virq
Interrupts for a sleeping guest. This package is the layer of a host kernel that holds a guest system's interrupts while the guest has no processor, loads the most urgent into a few hardware slots when it runs, decides what wakes it, and merges or repays the timer ticks that it missed. It's a simulation, which reads no clock and touches no hardware.

Add it to a Stet program with `stet add PATH_TO_THIS_FOLDER host/virq`.

```stet
import host/virq { Config, Guest, Line, Timer }

fn main() {
  var guest = Guest.new(Config {
    lines: [Line { priority: 0, trigger: :level }, Line { priority: 8 }],
    slot_count: 2,
    timer: Timer { line: 0, period: 1000, policy: :repay(250) },  // In nanoseconds.
  })

  // While the guest waits for a processor, three ticks elapse and a device raises line 1.
  guest.advance_to(3000)
  guest.raise(1)
  guest.resume()
  loop {
    while guest.acknowledge() is some(line) {
      Console.print("{guest.now}: line {line}, lag {guest.clock_lag()}")
      _ = guest.complete()
    }

    if guest.tick_counts().owed == 0 { break }
    guest.advance_to(guest.next_deadline() else break)
  }
}
```
```text
3000: line 0, lag 2000
3000: line 1, lag 2000
3250: line 0, lag 1000
3500: line 0, lag 0
```

A host can say `must not panic`, and make any of the package's calls.

demo/main.stet is a whole host to start from, with three guests and a scheduler. Build and run it with `stet build demo/main.stet -o tmp/demo && tmp/demo`.

## The calls
A `Guest` has one processor, and is running, runnable or asleep. Keep one for each guest, and schedule them as you like. It only knows the time that it was last given, so **call `advance_to` first whenever time has passed.**

| Who | Call | What it does |
|-|-|-|
| Host | `resume()`, `preempt()` | Gives the guest the processor, or takes it away. |
| Host | `advance_to(now)` | Counts ticks, and offers a tick or a one-shot that's due. |
| Host | `next_deadline()` | Says when the next tick or one-shot will be due. Ask again after you change the guest. |
| Device | `raise(line)`, `lower(line)` | Signals an edge line, or asserts and releases a level line. |
| Guest | `acknowledge()`, `complete()` | Takes the most urgent interrupt, and ends the innermost handler. |
| Guest | `set_priority_limit(limit)` | Holds back that priority and all that are less urgent. 0 holds back every line, and 256 none. |
| Guest | `set_timer(setting)` | Makes the timer `:periodic(period)`, `:one_shot(time)` or `:stopped`. |
| Guest | `halt()` | Falls asleep, unless there's an interrupt to take. |
| Either | `mask(line)`, `unmask(line)` | Holds one line back, and lets it through again. |
| Anyone | `clock()`, `timer_setting()` | Reads the guest's own clock, and the setting, which is none if it has no timer. |
| Anyone | `clock_lag()`, `tick_counts()` | Says how far behind the guest's clock is, and why. |
| Anyone | `exit_count(reason)`, `total_exits()` | Counts exits to the host, until the total is 2^63 - 1. Later ones still happen and are traced. |
| Anyone | `next_trace_entry()` | Reads the trace, if the `Config` has a `trace_capacity`. |
| Anyone | `loaded_slots()`, `is_pending(line)`, `is_active(line)`, `is_masked(line)` | Shows the slots and the bitmaps. |

`raise`, `unmask` and `advance_to` return `:woke` if you should put the guest on your run queue, `:kicked` if it was running and had to exit, and otherwise `:held`. A call fails with a `Refusal` if it names no line, gives a limit outside 0 to 256 or a setting that the timer can't have, comes in the wrong state or turns time back. So you can pass on any line number, limit or setting that a guest gives.

**A time for `advance_to`, or a number in a `Config`, that's outside its type's range isn't refused: it panics in your code.** A time runs from 0 to below 2^62, and a period or a count of slots from 1. So check one that comes from a guest or a file first, as in `Nanos.of(n) else …`.

Priorities run from 0, the most urgent, to 255, and are fixed when the guest is made. A tie goes to the lower line, and only a more urgent priority interrupts a handler. The timer's policy is `:merge`, which delivers missed ticks as one and so never makes up the lag, or `:repay(min_gap)`, which delivers them all.

Before you choose `:repay` and a gap, weigh two things:
- **Owed ticks have no cap.** A guest that's away for an hour, or masks its timer for that long, is owed the whole hour. If its handler takes as long as both the gap and any catch-up rate's spacing (see below), every less urgent line waits until all of that is repaid. With a gap of 0 and no rate, that's always so. With a gap of 0 and a rate of 200, a line waits for only one or two short handlers.
- **Repayment needn't catch up.** A guest gets at most one tick in each gap while it runs, so its lag keeps growing if its share of the processor is well below the gap divided by the period.

| Exit | When a running guest takes it |
|-|-|
| `arrival`, `tick` | An unmasked line becomes pending, unless it can wait for a refill or a resample that's already coming. A one-shot's exit is a `tick`. |
| `refill` | It empties its slots after some interrupts didn't fit. |
| `resample` | It completes a level line, including the timer's. |
| `unslotted_completion` | It completes an edge line that was pushed out of its slot. |
| `withdrawal` | A level line is lowered while it's pending in a slot. |
| `timer_change` | It gives its timer a setting, and that's accepted. |
| `mask_change`, `halt`, `preemption` | A line is masked or unmasked, it falls asleep, or it's preempted. |

## Choosing a catch-up rate
With only a gap, a guest that's behind gets a tick in every gap, so its clock races and its timeouts fire early. To slow that down, give a timer that repays a rate, as in `Timer { line: 0, period: 1000, policy: :repay(250), catch_up_rate: 200 }`. Each tick then waits for a *spacing*, which is the latest period times 100, divided by the rate. `Guest.new` refuses a rate under merging (`rate_with_merging`), and then any `Int` that isn't from 101 to 10,000 (`rate_out_of_range`).

A spacing begins where the last one ended, so a host that's a little late costs its guest no time. But it never begins more than one spacing before the last tick was taken, so a pause puts the guest at most one tick ahead of its rate. After a guest's very first tick, it begins when that was taken. The tick is offered at the spacing's end, rounded down to a nanosecond, and the fraction is kept for the next.

- **Choose the highest rate that the guest's timeouts can bear.** At 200 its clock runs twice as fast while it's behind, so they fire in half the time, and a minute's pause takes a minute to make up. At 110 they're 9% short, and it takes ten minutes.
- **A guest with too small a share of the processor won't catch up.** It only takes ticks while it runs, so if its slices last many periods, it needs a share of more than about 100 divided by the rate, which is half at 200.
- **A host that's later than the period minus the gap can still leave its guest ever further behind.** That's counted from a tick's deadline until the guest takes it, so it covers both a late `advance_to` and a wait for a processor. A guest that keeps one period, and always takes its ticks sooner than that, is never owed more than two.
- **The minimum gap still holds.** If the rate or a short period makes the spacing shorter than the gap, ticks come a gap apart, and the guest catches up more slowly than the rate says. With a gap of 0, only the rate counts.

## Setting the timer
A timer starts out periodic, unless it's declared with `starts_stopped: true`. A running guest can then give it any setting, even in a handler or with the line masked. This one ticks at 1000 Hz, and goes idle for a second on a one-shot:

```stet
import host/virq { Config, Guest, Line, Timer }

const millisecond = 1_000_000

fn main() {
  var guest = Guest.new(Config {
    lines: [Line { priority: 0, trigger: :level }],
    timer: Timer { line: 0, period: millisecond, policy: :repay(250) },
  })

  guest.resume()
  guest.set_timer(:one_shot(1000 * millisecond))  // This is a time on the host's clock.
  sleep_until_interrupt(edit guest)
  guest.set_timer(:periodic(millisecond))
  sleep_until_interrupt(edit guest)
}

fn sleep_until_interrupt(edit guest: Guest) {
  if guest.halt() {
    deadline = guest.next_deadline() else return
    if guest.advance_to(deadline) != :woke { return }
    guest.resume()
  }

  while guest.acknowledge() is some(line) {
    Console.print("{guest.now}: line {line}, clock {guest.clock()}, lag {guest.clock_lag()}")
    _ = guest.complete()
  }
}
```
```text
1000000000: line 0, clock 0, lag 0
1001000000: line 0, clock 1000000, lag 0
```

- **A one-shot** makes the line pending at its time, or at once if that has come. Taking it leaves the timer stopped. It isn't a tick, so it changes no count, clock or lag, and has nothing to do with the minimum gap or the spacing.
- **Ticks only elapse while the timer is periodic,** so the guest's clock leaves out the time that it wasn't. Ticks that were owed stay owed, and are offered once it's periodic again.
- **Under repayment, a new period keeps the guest's time.** The owed ticks and the part of a period that had passed are divided by it again, so the count of ticks elapsed may fall. With a catch-up rate it also changes the spacing's length at once, and leaves its beginning alone.
- **Under merging, a shorter period can put the guest's clock behind for good.** That time is divided in the same way, but all the ticks that it makes are delivered as one. A 100 Hz guest that sets 1000 Hz after 9 ms gets one tick and a lasting lag of 8 ms, though it was never away.
- **A setting is refused** with the first of these that applies: `wrong_state`, `no_timer`, `period_out_of_range` (below 1, or 2^62 or more), `period_within_gap` (no longer than the minimum gap) and `time_out_of_range` (below 0, or 2^62 or more).
- **Only the minimum gap limits how often a guest can ask to be interrupted.** Under merging, or with a gap of 0 and any catch-up rate or none, it can have a deadline every nanosecond, and one-shots can come that fast under any policy. If that would swamp your host, you can call `advance_to` less often than you're asked to, **but that can leave the guest ever further behind.** Each call repays at most one tick if there's a gap, and two if there's only a rate, unless its spacing is under a nanosecond. Given the time every 4 ms, a 1000 Hz guest is 7.5 s behind after 10 s with a gap of 250 µs, and 5 s behind with a gap of 0 and a rate of 200. Under merging, the ticks that it misses are lost for good. Only repayment with a gap of 0 and no rate keeps up however seldom you call.

## What's proved
These hold for every `Config` and every order of calls. A guest *could take* a line that's pending, isn't masked, and is more urgent than its limit and than every handler that it's in.

**Interrupts**
- A raised line is pending, whatever happens to the slots. An edge stays pending until the guest takes it, and a level line until it's lowered. Nothing else makes a device's line pending.
- `acknowledge` returns the most urgent line that the guest could take, with a tie going to the lower line, and none only if there's no such line. So a masked line is never delivered.
- `complete` ends the innermost handler. If that line is still pending, the guest could take it again at once, unless it's masked or the limit holds it back.
- A mask stays until it's removed, a handler until it's completed, and the limit until it's set again.
- A running guest's slots have the most urgent of the lines that are active, or pending and not masked. They're only empty if there are none, and no more than `slot_count` are used.

**Sleep**
- A sleeping guest has nothing that it could take. It wakes in the call that gives it something and in no other, so never for a masked line, and just that call returns `:woke`.
- `halt` puts a guest to sleep just if it has nothing to take.

**Ticks and the clock**
- A tick elapses for each period that passes while the timer is periodic. Setting a period divides the owed time by the new one, and the other settings freeze that time.
- While the timer is periodic, its line is pending just when a tick is owed, the minimum gap has passed since the guest took the last, and the time has reached the end of any spacing, rounded down. The first tick waits for neither.
- A spacing begins where "Choosing a catch-up rate" says, and only taking a tick moves that.
- Each tick that the guest takes counts as one delivered, and adds the period to its clock. Nothing else does either.
- Under repayment, ticks delivered plus ticks owed equal ticks elapsed, and no two are delivered closer together than the minimum gap, whatever settings come between.
- Lag is the owed ticks at the latest period, plus each merged tick at the period under which it was merged.
- A guest's clock plus its lag is never more than the time that its timer has spent periodic, and falls short of it by less than the latest period.
- A guest that keeps one period, and takes every tick less than that period minus its gap after it's offered, is never owed more than two ticks, with any rate or none.
- The catch-up rate stays as it was declared. From any tick to any later one, whatever periods are set, the clock gains less than the earlier tick's period plus what the rate allows in that time and one more nanosecond.

**Settings and deadlines**
- A setting stays until the guest gives another, or takes its one-shot.
- A one-shot's line is pending just when its time has come. That time is the deadline, unless the line is pending or masked.
- Taking a one-shot stops the timer, so it never comes twice. It changes no count, clock or lag, and starts no gap or spacing.
- A stopped timer's line is never pending, so it never interrupts or wakes its guest, and there's no deadline.
- As time passes, the timer's line becomes pending at `next_deadline()` and no sooner. While there's no deadline, passing time gives the guest nothing new to take.
- While a periodic timer owes a tick, any deadline is less than a period after the guest took the last. With a rate and a period of 100 ns or less it may be a whole period, but never more.

**Calls**
- No call panics on arguments that fit their types, however long the guest has run. Any `Int` fits a line number, a priority limit, a catch-up rate, or the period or time in a setting.
- A call is refused only if it names no line, raises or lowers the timer's, gives a limit outside 0 to 256, comes in the wrong state, has no handler to complete, turns time back, or gives a setting that's refused above. It then changes nothing. A `Config` is refused only if its timer has no level line, a gap that isn't shorter than the period, or a catch-up rate that's under merging or outside 101 to 10,000.
- The calls in the table from `resume` to `unmask`, and reading the trace, never allocate.

The proofs stop at the package's edge. Times are the ones given to `advance_to`, so the gap only holds on a real clock if the host calls that first, and a guest that woke only runs if the host resumes it. `Guest.new` and `loaded_slots` allocate, and can run out of memory.

**It's proved when a tick is offered, and not that a guest makes up a pause.** That's only tested, and depends on its share of the processor and how late its host is. The limit of two owed ticks is only for a guest that has never been later than it allows.

## What's only tested
- The trace, and the exits and their counts, including where the counts stop and that a setting takes exactly one.
- Whether an arrival that doesn't wake the guest returns `:kicked` or `:held`.
- That `resume`, and each exit which keeps the guest running, fills the slots, that the host leaves them alone between exits, and what `loaded_slots` reports.
- That there's no deadline while a periodic timer is masked, and the `merged` count in `tick_counts()`.
- Which `Refusal` or `ConfigError` is given.

Besides the examples, generated steps are run against a plain controller that has no slots or bitmaps (tests/model.tests). A model of the host (tests/host_model.tests) says exactly which trace entries, exits and slots each step should give. tests/timer_numbers.tests gives the timer periods and times of every size, with and without a catch-up rate, and tests/late_hosts.tests has hosts that are late. slow/importer.sh releases a program that imports the package, and slow/strict_host.sh one that makes every call under `must not panic`. Those two are run by hand. test/readme.sh runs the examples above under both policies, and checks what they print.

## Speed
bench/main.stet times an interrupt from `raise` to `complete`. With four slots, on one core of a shared x86-64 machine, that takes about 20 ns with up to 1,024 lines, 40 ns with 65,536 and 300 ns with a million. Tracing adds about 6 ns. An exit loads every slot again, so it takes longer when more are in use. Counting missed ticks takes the same time however many there are, and setting a period takes about 10 ns however much is owed. A catch-up rate adds about 3 ns to that, and 2 ns to a tick.
