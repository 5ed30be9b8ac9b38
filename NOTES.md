# Notes

## Open questions
SPEC.md leaves these open. Each has the answer that the package gives today.

- **Does the minimum gap also hold back a tick that isn't late?** Yes. Under repayment it separates every two deliveries, since a guest can't tell a repaid tick from a punctual one.
- **What if the minimum gap isn't shorter than the period?** The guest is refused, since its clock could never catch up.
- **Is there a limit on the ticks that a guest can be owed?** No. Dropping any would break rule 4, so a guest that masks its timer for an hour is owed that hour.
- **Does "masked" include the guest's priority limit?** Yes. Neither a masked line nor one that the limit holds back wakes the guest.

## Rules that must always hold
1. No interrupt is lost. One that's pushed out of a slot, or arrives while its guest is away, stays pending until the guest takes it or its device withdraws it.
2. A masked interrupt never wakes its guest, and a guest never sleeps through one that it could take.
3. A guest always gets its most urgent interrupt first, however few slots there are.
4. Under repayment, ticks delivered plus ticks owed equal ticks elapsed.
5. Repaid ticks never arrive closer together than the guest's declared minimum gap.
6. A line that's still asserted when its handler ends interrupts the guest again.
