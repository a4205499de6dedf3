# Notes

## Open questions
None.

## Rules that must always hold
1. Every motor ends up exactly where I sent it, unless I cancel the move or take it back.
2. The nozzle never goes faster, or speeds up or slows down harder, than I allowed, give or take a tick.
3. No corner is taken faster than its sharpness allows.
4. If I stop sending moves, at any moment, the gantry comes gently to rest at the end of the last one.
5. Each stroke gets the icing that its length calls for, to within one pump step. If a cancel or taking moves back cuts it short, that's the length that was travelled.
6. The nozzle never dawdles: it goes as fast as the rules above allow, for the moves that are queued, or as far as the stop if I pause or cancel.
7. The planner's memory is fixed, however long the job.
8. The planner never panics on a valid move or buffer, or when I pause, resume, cancel or take moves back, since that would stop a moving gantry dead.
9. Pulses are at least two ticks apart, since a step pin needs a tick high and a tick low.
10. However I pause and resume, the motors and the pump make exactly the same steps, pulse for pulse, as if I hadn't. Only the waits differ.
11. A pause or a cancel stops the nozzle as soon as my limits allow, and no stop or restart breaks them.
12. After a cancel, the gantry rests exactly where the planner said it would, and later moves end exactly where I send them.
13. A move that I'm told was taken back never makes a step or gets any icing.
14. When moves are taken back, those that stay make exactly the steps that they would have made, pump included, pulse for pulse.
15. Rounding aside, the simulated gantry fails a nozzle that starts, stops, or enters or leaves a move faster than my limits allow, however long its waits, and however short or slow its moves.
16. The simulated gantry never fails the planner's own pulses, on any machine, if I tell it of all that happens.

## Other rules
- A stroke is a run of moves with the pump on. Any move with the pump off ends it, even one that goes nowhere. A cancel ends it too, even one that drops nothing, and so does taking back at least one move. A pause doesn't.
- Motors step together. The axis with further to go steps on every pulse, and the other axis and the pump step on the nearest ones, so their own gaps are uneven by up to a pulse.
- A move that has begun to brake speeds up again if another arrives in time. Pulses that were handed out never change.
- The size of the buffer doesn't change the pulses, as long as the moves arrive at the same points.
- A move to where the nozzle already is makes no pulses and no icing. It's never counted as unfinished, dropped or taken back, but a full queue still refuses it.
- Each stroke's icing is rounded to the nearest pump step by itself, so a stroke that calls for under half a step gets none.
- A stop partway through a move doesn't change the limit at the corner before it, which still goes by the move's whole length.
- A move that a cancel cuts short is unfinished, and keeps its place in the queue, until its last braking pulse. Only the cancel that cut it reports it, and it can't be taken back.
- A pause lasts until a resume or a cancel, even if the moves run out. So a planner can be both idle and held.
- A pulse that comes after the simulated gantry has rested in a pause fails with `moved_while_held`, even if it's also beyond the pause's limit.
- Text is checked before its first move, and refused whole if a character isn't in the font or the text might leave the range of coordinates.
