# Reviews

## 2027-01-06, at b3e5a79: no bug found

### What was tried
The callers were built in a separate project that added the package with `stet add`, and aren't committed.

- **20,000 random jobs against an independent model,** which timed each of their 12 million pulses by textbook physics, to 40 digits. They mixed pushes, moves to nowhere, full queues, pauses, resumes, cancels and take-backs, with buffers of 1 to 256, on machines from the smallest numbers to the largest and at the bed's corners. Half ran with AVX-512 and half without. Every count and destination agreed, each axis and the pump kept within half a step, and each pulse within 1.01 ticks. The simulated gantry, running up to 500 pulses behind, raised no false alarm.
- **1,512 nearly straight jobs on the simulated gantry,** with moves of up to 9 million steps, buffers of up to 70,000 and the same interruptions. There was no fault in 533 million pulses.
- **The gantry with stricter limits than the planner's,** on a square and on lettering, with clocks from 8,000 to a billion ticks a second. It caught 1% too much acceleration or corner kick every time. It caught 1% too much speed on the square, and 5% on the lettering.
- **The lettering:** every glyph, by eye; heights from 1 to a billion; and 4,000 short texts around the bed's edges. The demo got empty text, and refused an accent, a carriage return and bytes that aren't UTF-8.
- **The ticket's cases 1 to 7, README.md's first example and both benchmarks.** While braking for a pause with a long queue, a `fill` of 16 took 0.3 µs, which is five times the usual.

### Gaps for the owner to decide
README.md or NOTES.md names each of these, so none is counted as a bug. The machine is the ticket's unless it says otherwise.

1. **A whole unwanted move can be iced for the sake of one braking pulse** (the open question in NOTES.md). Push the three sides, take 983 pulses, and take back 2. It reports 1, and all 1,000 steps of the second side are iced, though that side hadn't begun. The ticket's words call for 2. A cancel at the same pulse stops at (1000, 1).
2. **The simulated gantry passes a controller that ignores a pause.** Order a move to (100000, 0), run 100 pulses, and tell only the gantry of a pause. It accepts the other 99,900 pulses, and then `rest`. So it can't show that a pause button works.
3. **The simulated gantry passes a nozzle that dawdles,** which is one of the two harms in SPEC.md. The same move, iced, passes with every wait 100 times too long.
4. **The limits don't bind each motor's own steps.** While cruising to (3000, 2700), the gap between y steps jumps from 336 ticks to 673 and back. A motor that can't follow that could lose steps, and the gantry wouldn't say so.
5. **Rounding can slow a job more than README.md's trials found** (48% with an acceleration under 10, 4% under 100, and 0.2% from 10,000 up). Take a staircase of 64 one-step moves, along x and y by turns. With an acceleration of 1, it takes 128 s where the cornering rule allows 61 s. With a corner kick of 1, it takes 24% too long at an acceleration of 10, and 0.7% at 10,000.
6. **Small dots get no icing, with no warning.** At the demo's flow of 0.25, a full stop gets no pump step at a height of 30, and one at 40. That's within SPEC.md's one step.
