# Notes

## Open questions
None.

## Rules that must always hold
1. No interrupt is lost. One that's pushed out of a slot, or arrives while its guest is away, stays pending until the guest takes it or its device withdraws it. The timer withdraws its own only when the guest gives it a setting.
2. A masked interrupt never wakes its guest, and a guest never sleeps through one that it could take.
3. A guest always gets its most urgent interrupt first, however few slots there are.
4. Under repayment, ticks delivered plus ticks owed equal ticks elapsed.
5. Repaid ticks never arrive closer together than the guest's declared minimum gap.
6. A line that's still asserted when its handler ends interrupts the guest again.
7. No line number, priority limit, period or time that a guest gives can stop its host, and neither can running for any length of time.
8. A call that's refused changes nothing.
9. Whatever settings a guest gives, its clock plus its lag is never more than the time that its timer has spent periodic, and is less than one period short of it.
10. A stopped timer never interrupts or wakes its guest, and a one-shot never comes early or twice.
11. A guest that's behind is offered its ticks at its declared catch-up rate, whatever period it has set, unless that would break rule 5.
12. A guest that keeps one period, and takes every tick less than that period minus its gap after it's offered, is never owed more than two ticks, whatever its rate. A tick counts as offered from its deadline, however late the host gives the time.
13. From any tick to any later one, whatever periods are set, the clock gains less than the earlier tick's period plus what the rate allows in that time and one more nanosecond. That nanosecond is the host's, so the rate applies to it too.
14. A host that says `must not panic` can be released. So no function in the package has a `proved require`, as the top of virq.stet explains.

## Other rules
- A new guest is runnable, with nothing pending or masked, and its first tick elapses one period after its `start`, unless its timer starts stopped.
- Edges that arrive before the guest has taken the first are delivered as one. Lowering an edge line does nothing.
- An active interrupt competes for a slot like a pending one, so handlers can nest deeper than there are slots.
- A guest that isn't running is refused a priority limit with `wrong_state`, even if the number is out of range too.
- A line that the priority limit holds back doesn't wake its guest, just as a masked one doesn't.
- A guest that halts inside a handler wakes only for something more urgent than that handler.
- A tick is delivered when the guest acknowledges it, and is owed until then. The minimum gap runs from that moment, whatever settings come between.
- Under repayment the minimum gap separates every two ticks, late or not, since a guest can't tell a repaid tick from a punctual one.
- A timer that repays may be declared with a catch-up rate, a whole percentage from 101 to 10,000, which never changes. Its spacing is the latest period times 100, divided by the rate, and isn't rounded.
- After a tick, the next spacing begins where that tick's own ended, or one spacing before it was taken, whichever is later. After a guest's very first tick, it begins when that was taken.
- With a rate, a periodic timer's tick is offered once it's owed, the gap has passed, and the time has reached the spacing's end, rounded down to a nanosecond. The fraction is kept for the next spacing. That's the deadline too, and goes for a punctual tick as well. The first tick waits for neither the gap nor a spacing.
- The gap wins over a shorter spacing, and nothing is refused for that.
- A new period changes the spacing's length at once, and leaves its beginning alone. So that setting may raise or lower the line.
- A guest is refused for the first of these: its timer's line isn't one of its lines, that line isn't level, the gap isn't shorter than the period, the timer has a rate and merges, or the rate is below 101 or above 10,000.
- A minimum gap that isn't shorter than the period is refused, since the guest's clock could never catch up. That goes for the declared period of a timer that starts stopped too, though nothing else uses that period.
- Owed ticks have no cap, since dropping any would break rule 4, and repayment needn't catch up.
- The timer's line has to be a level line, and devices can't raise or lower it.
- A guest's clock starts at 0, and each tick that it takes adds the period then in force.
- Lag is the owed ticks at the latest period, plus each merged tick at the period under which it was merged. So under merging a missed tick adds to it for good.
- A running guest can make its timer periodic, a one-shot or stopped, even in a handler or with the line masked. Each setting replaces the last, and takes exactly one exit, even if it changes nothing.
- Ticks elapse and are offered only while the timer is periodic. Leaving that setting freezes the ticks owed and the part of a period that had passed.
- Setting a period divides the owed ticks at the last period, plus that part, by the new one. The whole periods are owed (under merging one is, and the rest are merged), and the remainder counts toward the next tick. Ticks elapsed is restated as delivered plus owed plus merged, so it may fall.
- A one-shot is pending from its time until the guest takes it, which stops the timer, or gives another setting. It wakes, exits and is traced as a tick is, but changes no count, clock or lag, and neither waits for a gap or a spacing nor starts one.
- A setting is refused for the first of these: the guest isn't running, it has no timer, the period is below 1 or is 2^62 or more, the period isn't longer than the minimum gap, or the time is below 0 or is 2^62 or more.
- A guest with no timer has a clock of 0, and no setting, which isn't the same as a stopped one.
- `lowered` is only traced for a level line that was asserted, and `resampled` for one that still is. The timer's line is traced as `raised` when it becomes pending, at the time given to `advance_to`, as `lowered` when a setting ends that, and never as `coalesced`. So a tick that falls due while the line is pending has no `raised` of its own, and nor has a setting that leaves it pending. A setting's `raised` or `lowered` comes just before its exit.
- A full trace overwrites its oldest entries, and the reader gets one `lost` entry that counts them.
- A `lost` entry's count stops at 2^63 - 1, and starts again from 0 once it's read.
- Times are nanoseconds below 2^62, about 146 years. A deadline past that is reported as none.
