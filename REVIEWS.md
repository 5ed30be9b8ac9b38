# Reviews

## 2027-01-09, at 5111030, after catch-up rates
**No bug found.**

### What was tried
- 7.4 million random calls from a program that imports the package, against a separate model of README.md and NOTES.md. Every result, refusal, deadline, count, slot, exit and trace entry agreed. The guests had 0 to 8,200 lines, many tied priorities, 1 to 2^63 - 1 slots, traces that overflowed, both policies, rates at and past each limit, and periods and times up to 2^62.
- Handlers nested 256 deep on one slot, and a minute's pause repaid at 101, 110, 200 and 10,000%, which took the times that README.md gives or implies.
- Sixteen hosts that say `must not panic` and make only one or two of the calls. Each was released.
- README.md's examples, the demo, and the benchmark, whose times are about as stated.

### For the owner to decide
Each of these follows the ticket or is a gap that the documents name, but could hurt a user. The worst is first.

1. **With a rate, a guest that has the whole processor can still fall behind for good.** The spacing runs from when a tick is taken, so a host's lateness is added to every spacing. README.md only warns of too small a share, and it suggests calling `advance_to` less often than asked. Should it warn of this, or should the spacing allow for lateness? With a gap of 0, after 60 s:
   - A 1000 Hz guest, whose host calls `advance_to` every 4 ms, is 45 s behind at a rate of 200 or 10,000. With no rate it isn't behind.
   - A 1000 Hz guest that takes each tick 50 µs after its deadline is 2.3 s behind at a rate of 101. With no rate it's at most one tick behind.
   - A 100 Hz guest at a rate of 110, whose host calls `advance_to` every 1 ms, has made up nothing of a 1 s pause but its first tick.
2. **The gap wins over the rate,** which is NOTES.md's open question. With a gap of 250 ns and a rate of 200, a 1 ms pause takes 1.7 ms to make up at a period of 400, and 250 ms at a period of 251. The rate alone would take 1 ms, and the host isn't told.
3. **A very short period escapes the rate,** since each spacing is rounded down. With a gap of 0 and a rate of 200, a period of 3 ns catches up at 300%, and at 1 ns the million ticks of a 1 ms pause all come at one instant. A guest can choose that period.
4. **Nothing limits one-shots.** With a gap of 250 µs and a rate of 200, a guest took 1,000 at one instant.
5. **Repayment can shut out other lines.** After a 60 s pause at 100 Hz with a gap of 0, a less urgent line waited 60 ms behind handlers of 10 µs with no rate, and 606 ms behind handlers of 100 µs at a rate of 10,000. README.md says that a gap of 0 always does this, which is now too strong: at a rate of 200 the line waited for one handler.
6. **Some of a host's own numbers stop it,** as README.md warns: a declared period of 0, a time of -1 or 2^62 for `advance_to`, and a `trace_capacity` of 2^55, which runs out of memory.

## 2027-01-09, at df5acca, where the review above didn't look
**No bug found.**

### What was tried
- The package from before the ticket (9b84222) against today's, with no rate. Two million random calls gave the same answers, slots, exits and traces, in optimized and development builds. The old benchmark's times were the same within noise, except that a setting may take about 0.3 ns more. The old demo and its tests pass against today's package.
- A copy of the guest before each of those calls, which always answered as the original did. Another 400,000 calls, many with a rate, gave the same answers natively and from a library built for Python. JavaScript and wasm libraries built, but weren't run.
- Backlogs of up to a million edge or level lines, with random, tied and reversed priorities and 1 to 64 slots, raised while the guest was away or running, and masked and unmasked. None took over 0.4 s.
- README.md's rule that a guest needs a share of 100 divided by the rate, at 110, 200 and 1,000%, with two periods and three lengths of slice. Every guest 5% above that share made up a 1 s pause within a minute.
- Other kinds of host: one that says `must not panic` and keeps its guests in a list and a map, one whose 10,000 tasks share a guest, and ones that read a `Config` from JSON, or from bytes saved before the ticket. A host can't write a guest's `now` or `state`, or reach its controller. `stet release`, slow/importer.sh and an importer's `stet prove deps` pass.

### For the owner to decide
These add to the list above. The worst is first.

1. **Under merging, a shorter period puts a punctual guest's clock behind for good.** A 100 Hz guest that sets 1000 Hz 9 ms after it starts gets one tick, and the other 8 ms are merged, though it was never away. One that switched like that every 10 ms had a clock of 12 s after a minute. NOTES.md gives this rule, but README.md says only that "a new period keeps the guest's time". Should it warn of this?
2. **A guest that sleeps between ticks can fall behind with a rate,** for the same reason as item 1 above. At 1000 Hz and 200%, with a gap of 0, one that waits 600 µs for a processor after each wake is 5.5 s behind after a minute. With no rate it's one tick behind.
3. **One kind of old host does need a change,** though the ticket says that none does. One that takes a timer apart, as in `Timer { line, period, policy, starts_stopped } = timer`, no longer compiles until the pattern ends with `..`. The compiler says so, and any new field would do the same.
4. **With as many slots as lines, a backlog takes quadratic time,** since each exit loads every slot, as README.md says. Handling 65,536 level lines took 1.1 s with that many slots, and 1.3 ms with four.
