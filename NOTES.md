# Notes

## Open questions
None.

## Rules that must always hold
1. No interrupt is lost. One that's pushed out of a slot, or arrives while its guest is away, stays pending until the guest takes it or its device withdraws it. The timer withdraws its own only when the guest gives it a setting.
2. A masked interrupt never wakes its guest, and a guest never sleeps through one that it could take.
3. A guest always gets its most urgent interrupt first, however few slots there are.
4. Under repayment, ticks delivered plus ticks owed equal ticks elapsed.
5. Repaid ticks never arrive closer together than the guest's declared minimum gap.
6. A line that's still asserted when its handler ends interrupts the guest again.
7. No line number, priority limit, period or time that a guest gives can stop its host, and neither can running for any length of time.
8. A call that's refused changes nothing.
9. Whatever settings a guest gives, its clock plus its lag is never more than the time that its timer has spent periodic, and is less than one period short of it.
10. A stopped timer never interrupts or wakes its guest, and a one-shot never comes early or twice.
11. A guest that's behind is offered its ticks at its declared catch-up rate, whatever period it has set, unless that would break rule 5.
12. A guest that keeps one period, and takes every tick less than that period minus its gap after it's offered, is never owed more than two ticks, whatever its rate. A tick counts as offered from its deadline, however late the host gives the time.
13. From any tick to any later one, whatever periods are set, the clock gains less than the earlier tick's period plus what the rate allows in that time and one more nanosecond. That nanosecond is the host's, so the rate applies to it too.
14. A host that says `must not panic` can be released. So no function in the package has a `proved require`, as the top of virq.stet explains.

## Other rules
- A new guest is runnable, with nothing pending or masked, and its first tick elapses one period after its `start`, unless its timer starts stopped.
- A `Config` is refused for the first of these: its timer's line isn't one of its lines, that line isn't level, the gap isn't shorter than the period, the timer has a rate and merges, or the rate is out of range. The gap is checked even for a timer that starts stopped, though nothing else uses its declared period.
- A guest that isn't running is refused a priority limit with `wrong_state`, even if the number is out of range too.
- Edges that arrive before the guest has taken the first are delivered as one. Lowering an edge line does nothing.
- An active interrupt can be pushed out of its slot like a pending one, so handlers can nest deeper than there are slots.
- Ticks elapsed always equal those delivered, owed and merged. Under merging, at most one is owed.
- A guest with no timer has a clock, a lag and tick counts of 0.
- A deadline of 2^62 or later is reported as none.
- `lowered` is only traced for a level line that was asserted, and `resampled` for one that still is.
- The timer's line is traced as `raised` when a tick or a one-shot makes it pending, at the time given to `advance_to`, and never as `coalesced`. So a tick that falls due while the line is pending has no `raised` of its own.
- A setting that makes the timer's line pending, or ends that, is traced as `raised` or `lowered` just before its exit. One that leaves the line as it was has only its exit.
- A full trace overwrites its oldest entries, and the reader gets one `lost` entry that counts them. That count stops at 2^63 - 1, and starts again from 0 once it's read.
