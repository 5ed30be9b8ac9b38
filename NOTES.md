# Notes

## Open questions
None.

## Rules that must always hold
1. No interrupt is lost. One that's pushed out of a slot, or arrives while its guest is away, stays pending until the guest takes it or its device withdraws it.
2. A masked interrupt never wakes its guest, and a guest never sleeps through one that it could take.
3. A guest always gets its most urgent interrupt first, however few slots there are.
4. Under repayment, ticks delivered plus ticks owed equal ticks elapsed.
5. Repaid ticks never arrive closer together than the guest's declared minimum gap.
6. A line that's still asserted when its handler ends interrupts the guest again.
7. No line number or priority limit that a guest gives can stop its host, and neither can running for any length of time.
8. A call that's refused changes nothing.

## Other rules
- A new guest is runnable, with nothing pending or masked, and its first tick elapses one period after its `start`.
- Edges that arrive before the guest has taken the first are delivered as one. Lowering an edge line does nothing.
- An active interrupt competes for a slot like a pending one, so handlers can nest deeper than there are slots.
- A guest that isn't running is refused a priority limit with `wrong_state`, even if the number is out of range too.
- A line that the priority limit holds back doesn't wake its guest, just as a masked one doesn't.
- A guest that halts inside a handler wakes only for something more urgent than that handler.
- A tick is delivered when the guest acknowledges it, and is owed until then. The minimum gap runs from that moment.
- Under repayment the minimum gap separates every two ticks, late or not, since a guest can't tell a repaid tick from a punctual one.
- A minimum gap that isn't shorter than the period is refused, since the guest's clock could never catch up.
- Owed ticks have no cap, since dropping any would break rule 4, and repayment needn't catch up.
- The timer's line has to be a level line, and devices can't raise or lower it.
- Lag is the period times the ticks that weren't delivered, so under merging a missed tick adds to it for good.
- `lowered` is only traced for a level line that was asserted, and `resampled` for one that still is. The timer's line is traced as `raised` when it becomes pending, at the time given to `advance_to`, and never as `coalesced` or `lowered`. So a tick that falls due while the line is pending has no `raised` of its own.
- A full trace overwrites its oldest entries, and the reader gets one `lost` entry that counts them.
- A `lost` entry's count stops at 2^63 - 1, and starts again from 0 once it's read.
- Times are nanoseconds below 2^62, about 146 years. A deadline past that is reported as none.
