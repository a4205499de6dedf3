# Reviews

## 2027-01-06, at b3e5a79: no bug found

### What was tried
The callers were built in a separate project that added the package with `stet add`, and aren't committed.

- **20,000 random jobs against an independent model,** which timed each of their 12 million pulses by textbook physics, to 40 digits. They mixed pushes, moves to nowhere, full queues, pauses, resumes, cancels and take-backs, with buffers of 1 to 256, on machines from the smallest numbers to the largest and at the bed's corners. Half ran with AVX-512 and half without. Every count and destination agreed, each axis and the pump kept within half a step, and each pulse within 1.01 ticks. The simulated gantry, running up to 500 pulses behind, raised no false alarm.
- **1,512 nearly straight jobs on the simulated gantry,** with moves of up to 9 million steps, buffers of up to 70,000 and the same interruptions. There was no fault in 533 million pulses.
- **The gantry with stricter limits than the planner's,** on a square and on lettering, with clocks from 8,000 to a billion ticks a second. It caught 1% too much acceleration or corner kick every time. It caught 1% too much speed on the square, and 5% on the lettering.
- **The lettering:** every glyph, by eye; heights from 1 to a billion; and 4,000 short texts around the bed's edges. The demo got empty text, and refused an accent, a carriage return and bytes that aren't UTF-8.
- **The ticket's cases 1 to 7, README.md's first example and both benchmarks.** While braking for a pause with a long queue, a `fill` of 16 took 0.3 µs, which is five times the usual.

### Gaps for the owner to decide
README.md or NOTES.md names each of these, so none is counted as a bug. The machine is the ticket's unless it says otherwise.

1. **A whole unwanted move can be iced for the sake of one braking pulse** (the open question in NOTES.md). Push the three sides, take 983 pulses, and take back 2. It reports 1, and all 1,000 steps of the second side are iced, though that side hadn't begun. The ticket's words call for 2. A cancel at the same pulse stops at (1000, 1).
2. **The simulated gantry passes a controller that ignores a pause.** Order a move to (100000, 0), run 100 pulses, and tell only the gantry of a pause. It accepts the other 99,900 pulses, and then `rest`. So it can't show that a pause button works.
3. **The simulated gantry passes a nozzle that dawdles,** which is one of the two harms in SPEC.md. The same move, iced, passes with every wait 100 times too long.
4. **The limits don't bind each motor's own steps.** While cruising to (3000, 2700), the gap between y steps jumps from 336 ticks to 673 and back. A motor that can't follow that could lose steps, and the gantry wouldn't say so.
5. **Rounding can slow a job more than README.md's trials found** (48% with an acceleration under 10, 4% under 100, and 0.2% from 10,000 up). Take a staircase of 64 one-step moves, along x and y by turns. With an acceleration of 1, it takes 128 s where the cornering rule allows 61 s. With a corner kick of 1, it takes 24% too long at an acceleration of 10, and 0.7% at 10,000.
6. **Small dots get no icing, with no warning.** At the demo's flow of 0.25, a full stop gets no pump step at a height of 30, and one at 40. That's within SPEC.md's one step.

## 2027-01-06, at 905f0f6: two bugs in the simulated gantry

In both, the gantry passes pulses that break the machine's limits. No bug was found in the planner or the lettering.

### Bugs, worst first
The machine is the ticket's: 1,000,000 ticks a second, a top speed of 4,000, an acceleration of 40,000 and a corner kick of 400, starting at (0, 0). Each job goes to a new gantry by `order`, `run` and then `rest`.

1. **The gantry passes a dead stop from full speed, and an instant restart, if the stop lasts long enough.**
   - **Input:** take the planner's 1,000 pulses for a travel move to (1000, 0), and change the 500th wait from 250 ticks to 200,000. That's a controller which stalls for 0.2 s, or whose pause button just freezes its output.
   - **Right answer:** a fault, such as `too_abrupt`. The waits on both sides are 250, so the nozzle goes from 4,000 steps a second to rest and back within one step, where the limit needs 200 steps each way. A real motor would lose steps. README.md says that the gantry fails on too much acceleration, and gantry.stet offers it for checking pulses "that have been through your own controller". This isn't the known gap about dawdling, since no motion within the limits makes these pulses.
   - **What it did:** `run` and `rest` both passed, at (1000, 0) after 549,749 ticks. A shorter stall, of 100,000 ticks, fails with "it changed speed too quickly". Stalls start to pass at 198,700 ticks, or at 58,259 for an iced move at speed 1,200.
   - **In lettering:** in the demo's greeting, a stall of 0.25 s passed at every one of the 2,953 pulses where it was tried.
   - **At a start and a stop:** the move to (1000, 0) passes with no ramps at all, if its first and last waits are 200,000 and the other 998 are 250.

2. **The gantry passes twice the acceleration on a move of one step.**
   - **Input:** a move to (1, 0), and the one pulse `Pulse { wait: 7071, x: 1 }`. That's what a planner makes if it's wrongly given an acceleration of 80,000.
   - **Right answer:** a fault. One step from rest to rest takes at least 2 × √(1 / 40,000) s, or 10,000 ticks, which is what the planner gives on the right machine. README.md lets only "a brief excess of a few ticks" pass, and this is 2,929 ticks.
   - **What it did:** `run` and `rest` both passed. It fails only from 7,070 down.
   - **In a longer job:** a staircase of 1,000 one-step moves, along x and y by turns, passes when it's planned with an acceleration of 44,000. It takes 4,445,276 ticks, where the right machine's plan takes 4,662,226. With moves of two or three steps, even 40,400 is caught.

### What else was tried
The callers were built outside the project, and aren't committed. The six gaps above weren't tried again.

- **Other damage to one pulse,** at those 2,953 places in the greeting: dropped, doubled, a wrong x or y, an x of -128, a wait of 0 and a wait 30% short. The gantry caught them all.
- **Every sequence of seven calls** drawn from ten: four kinds of push, two sizes of `fill`, pause, resume, cancel and take back. That's 10 million on each of three machines. The gantry raised no fault, `point_reached` always agreed with it, and each job ended at its destination.
- **Flows of -0.0, the smallest float and 10⁻¹⁹,** between two iced moves, and taking back the largest Int.
- **A `send` that fails** at each of the greeting's 418 moves. `lettering.write` passed the failure on, and sent nothing more.
- **Memory,** which didn't grow between 200 interrupted greetings and 40,000, with the gantry checking them.
- **The demo,** with blank lines, an `&` and a line of 32,000 characters. It refuses a curly apostrophe, and the emoji form of ♥. For that one, the character that its message names is invisible (U+FE0F).
- **Other builds.** A `--dev` build, which keeps every guard, gives the digest in test/digest.sh, and `stet release` passes. A caller builds for aarch64, RISC-V, Wasm and JavaScript, but none of those four was run.

## 2027-01-07, at 7ef357b: one more bug in the simulated gantry

No bug was found in the planner or the lettering. The code hasn't changed since the review above, so its two bugs are still open.

### The bug
The machine is the ticket's, and each job goes to a new gantry by `order`, `run` and then `rest`.

1. **The gantry passes a nozzle that enters and leaves a slow move at nearly three times that move's `speed`.**
   - **Input:** order three moves with flow 0.3: to (1000, 0), to (1100, 0) with `speed: 100`, and to (2100, 0). Plan them twice, once as ordered and once with 280 in place of 100. Give the gantry the middle move's 100 pulses from the first plan, and the other 2,000 from the second. That's a controller which brakes too little for a slow move. On the demo's gantry, a speed of 100 is 5 mm a second.
   - **Right answer:** a fault, such as `too_fast`. To be down to 100 steps a second at (1000, 0), the step before takes at least (300 − 100) / 40,000 s, or 5,000 ticks, which is what the planner gives. Here it takes 2,949, and the step after the slow move takes 2,950. README.md says that the gantry fails on too much speed, and lets only "a brief excess of a few ticks" pass.
   - **What it did:** `run` and `rest` both passed, after 1,686,489 ticks. The fastest that the limits allow is 1,695,062. It passes with up to 300 in place of 280, and fails at 301. A move with a `speed` of 400 can be entered at 450, and one of 1,200 at 1,216.
   - **At a start and a stop:** a move to (100, 0) with `speed: 141` passes with no ramps at all, if every wait is 7,093. The first and the last need 8,854.
   - **How it differs from the two above:** the limit that's broken is the move's `speed`, and not the acceleration. If the middle move allowed 280, a motion within every limit could make these pulses.

### What else was tried
The callers were built outside the project, and aren't committed. The six gaps and two bugs above weren't tried again.

- **One thing changed in 5,000 random jobs,** on machines of every scale. With pauses, cancels and take-backs, the pulses were identical for buffers of one pulse or of random size and alignment, for a planner that was copied before each `fill`, and at a far corner of the bed. Nothing was written beyond the pulses returned. Without interruptions, all eight mirror images had the same waits and pump steps.
- **Known answers.** Five straight lines, cut into 2, 64 and 640 moves, took the same ticks and icing as when whole. So did the demo's greeting when it was run backward.
- **The builds that the last review didn't run.** Those jobs, and lettering checked by the gantry, gave the same digests as a native release, a Wasm release, with `--min` and with `--no-avx512`. The first 200 did as JavaScript, and under valgrind. Four threads calling a C library of the planner got the same answers as one. aarch64 and RISC-V still haven't been run.
- **18 arguments at or past their limits,** such as a flow of NaN, a field that's changed after its `Machine` was built, and an empty buffer. Each bad one panicked in the caller, as README.md says.
- **A controller's mistakes over the whole greeting:** waits a pulse early or late, a tick short, wrapped, capped or rounded to four ticks; swapped axes; and y or the pump a pulse late. The gantry caught them all. At top speeds of up to 400,000, it also caught 0.2% too much corner kick.
- **The demo,** with a newline or a tab inside an argument, arguments that look like options, and an output that can't be written.

### A fault in the toolchain
`stet run demo/main.stet --wasm` doesn't build. Stet says that `Segment`'s `where` "has no code", and that this is a bug in Stet. README.md's first example fails the same way, and so does a caller built with `--lib wasm --dev`. That example runs with `--wasm --release`, and that caller builds without `--dev`. It isn't counted as a bug here, but a user who develops for Wasm would meet it.
