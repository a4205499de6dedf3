# Notes

## Open questions
- **What is a stroke?** SPEC.md doesn't say. Here it's a run of moves with the pump on, and any move with the pump off ends it, even one that goes nowhere.
- **Do the limits bind each motor or the nozzle?** Here they bind the nozzle, along its path, and so no motor goes faster or gains speed faster on a straight. Turning has a limit of its own, so a motor that brakes in a curve can feel both at once, which is up to 1.414 times `acceleration`. Sharing one limit between the two would slow the curves.
- **Are a step in x and a step in y the same length?** Here they have to be, and there's no axis that lifts the nozzle.
- **Do very low accelerations matter?** Squared speeds are rounded down to whole numbers, which is safe but slow. In trials, a job took up to 48% longer than it had to with an `acceleration` under 10, 4% under 100, and 0.2% from 10,000 up. Keeping fractions would mend that, but would lower the largest rates that fit in 64 bits.

## Rules that must always hold
1. Every motor ends up exactly where I sent it.
2. The nozzle never goes faster, or speeds up or slows down harder, than I allowed, give or take a tick.
3. No corner is taken faster than its sharpness allows.
4. If I stop sending moves, at any moment, the gantry comes gently to rest at the end of the last one.
5. Each stroke gets the icing that its length calls for, to within one pump step.
6. The nozzle never dawdles: it goes as fast as the rules above allow, for the moves that are queued.
7. The planner's memory is fixed, however long the job.
8. The planner never panics on a valid move or buffer, since that would stop a moving gantry dead.
9. Pulses are at least two ticks apart, since a step pin needs a tick high and a tick low.

## Other rules
- Motors step together. The axis with further to go steps on every pulse, and the other axis and the pump step on the nearest ones, so their own gaps are uneven by up to a pulse.
- A move that has begun to brake speeds up again if another arrives in time. Pulses that were handed out never change.
- The size of the buffer doesn't change the pulses, as long as the moves arrive at the same points.
- A move to where the nozzle already is makes no pulses and no icing. A full queue still refuses it.
- Each stroke's icing is rounded to the nearest pump step by itself, so a stroke that calls for under half a step gets none.
- Text is checked before its first move, and refused whole if a character isn't in the font or the text might leave the range of coordinates.
