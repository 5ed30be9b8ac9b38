# Reviews

## 2027-01-09, at 5111030, after catch-up rates
**No bug found.**

### What was tried
- 7.4 million random calls from a program that imports the package, against a separate model of README.md and NOTES.md. Every result, refusal, deadline, count, slot, exit and trace entry agreed. The guests had 0 to 8,200 lines, many tied priorities, 1 to 2^63 - 1 slots, traces that overflowed, both policies, rates at and past each limit, and periods and times up to 2^62.
- Handlers nested 256 deep on one slot, and a minute's pause repaid at 101, 110, 200 and 10,000%, which took the times that README.md gives or implies.
- Sixteen hosts that say `must not panic` and make only one or two of the calls. Each was released.
- README.md's examples, the demo, and the benchmark, whose times are about as stated.

### For the owner to decide
Each of these follows the ticket or is a gap that the documents name, but could hurt a user. The worst is first.

1. **With a rate, a guest that has the whole processor can still fall behind for good.** The spacing runs from when a tick is taken, so a host's lateness is added to every spacing. README.md only warns of too small a share, and it suggests calling `advance_to` less often than asked. Should it warn of this, or should the spacing allow for lateness? With a gap of 0, after 60 s:
   - A 1000 Hz guest, whose host calls `advance_to` every 4 ms, is 45 s behind at a rate of 200 or 10,000. With no rate it isn't behind.
   - A 1000 Hz guest that takes each tick 50 µs after its deadline is 2.3 s behind at a rate of 101. With no rate it's at most one tick behind.
   - A 100 Hz guest at a rate of 110, whose host calls `advance_to` every 1 ms, has made up nothing of a 1 s pause but its first tick.
2. **The gap wins over the rate,** which is NOTES.md's open question. With a gap of 250 ns and a rate of 200, a 1 ms pause takes 1.7 ms to make up at a period of 400, and 250 ms at a period of 251. The rate alone would take 1 ms, and the host isn't told.
3. **A very short period escapes the rate,** since each spacing is rounded down. With a gap of 0 and a rate of 200, a period of 3 ns catches up at 300%, and at 1 ns the million ticks of a 1 ms pause all come at one instant. A guest can choose that period.
4. **Nothing limits one-shots.** With a gap of 250 µs and a rate of 200, a guest took 1,000 at one instant.
5. **Repayment can shut out other lines.** After a 60 s pause at 100 Hz with a gap of 0, a less urgent line waited 60 ms behind handlers of 10 µs with no rate, and 606 ms behind handlers of 100 µs at a rate of 10,000. README.md says that a gap of 0 always does this, which is now too strong: at a rate of 200 the line waited for one handler.
6. **Some of a host's own numbers stop it,** as README.md warns: a declared period of 0, a time of -1 or 2^62 for `advance_to`, and a `trace_capacity` of 2^55, which runs out of memory.
