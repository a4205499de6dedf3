# Notes

## Rules that must always hold
1. Every motor ends up exactly where I sent it. If I cancel or take moves back, the gantry rests exactly where the planner said it would, and later moves end exactly where I send them.
2. The nozzle never goes faster, speeds up or slows down harder, or takes a corner faster than I allowed, give or take a tick. That includes every stop and restart.
3. If I stop sending moves, at any moment, the gantry comes gently to rest at the end of the last one. If I pause or cancel, it stops as soon as my limits allow.
4. The nozzle never dawdles: it goes as fast as the rules above allow, for the moves that are queued, or as far as the stop if I pause or cancel.
5. Each stroke gets the icing that its length calls for, to within one pump step. If a cancel or taking moves back cuts it short, that's the length that was travelled.
6. However I pause, resume or take moves back, the moves that stay make exactly the steps that they would have made, pump included, pulse for pulse. Only the waits differ. A move that I'm told was taken back never makes a step or gets any icing.
7. Pulses are at least two ticks apart, since a step pin needs a tick high and a tick low.
8. The planner's memory is fixed, however long the job.
9. The planner never panics on a valid move or buffer, or when I pause, resume, cancel or take moves back, since that would stop a moving gantry dead.
10. Rounding aside, the simulated gantry fails a nozzle that starts, stops, or enters or leaves a move faster than my limits allow, however long its waits, and however short or slow its moves.
11. The simulated gantry never fails the planner's own pulses, on any machine, if I tell it of all that happens.

## Other rules
- Any move with the pump off ends a stroke, even one that goes nowhere, and so does a cancel that drops nothing. A pause doesn't, and nor does a move that was refused.
- Each stroke's icing is rounded to the nearest pump step by itself, so a stroke that calls for under half a step gets none.
- Motors step together. The axis with further to go steps on every pulse, and the other axis and the pump step on the nearest ones, so their own gaps are uneven by up to a pulse.
- A move that has begun to brake speeds up again if another arrives in time.
- The pulses are the same for any size of buffer, as long as the moves arrive at the same points.
- A move to where the nozzle already is makes no pulses and no icing. It's never counted as unfinished or dropped, but a full queue still refuses it.
- The limit at a corner goes by the whole length of the move after it, even if the nozzle stops partway through that move.
- A move that a cancel cuts short is unfinished, and keeps its place in the queue, until its last braking pulse. Only the cancel that cut it reports it, and it can't be taken back.
- A pause lasts until a resume or a cancel, even if the moves run out. So a planner can be both idle and held.
- A pulse that comes after the simulated gantry has rested in a pause fails with `moved_while_held`, even if it's also beyond the pause's limit.
- Text is checked before its first move, and refused whole if a character isn't in the font or the text might leave the range of coordinates.
