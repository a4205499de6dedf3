# icing
A motion planner for a cake-icing gantry with two stepper axes and a pump. You queue straight moves, and it hands back step pulses timed in whole ticks. It looks up to 64 moves ahead, so the nozzle flows through curves and slows only as much as each corner needs. Its plan always ends at rest, so it's safe to stop sending moves at any time. You can also pause, resume or cancel a job at any pulse, or take back its latest moves, without losing a step.

A `Planner` is about 6 KB, and never allocates. All planners share 17 KB of constant tables. Pulses are worked out eight at a time, with vector instructions. Cruising ones take only adds, compares, shifts and masks, and those on or beside a slope add a square root and a multiplication.

## Try it

    stet build demo/main.stet -o tmp/demo
    tmp/demo "Happy Birthday," "Margaret! ♥" > tmp/cake.svg

    stet build bench/main.stet -o tmp/bench
    tmp/bench

    stet build bench/busy_run.stet -o tmp/busy_run
    time tmp/busy_run

The demo draws a bead for each pump step, fatter where the nozzle was slow. The first benchmark turns 3,000 greetings into 67 million steps. That takes about 0.1 s on one core, or 3 to 4 s with the simulated gantry checking every pulse. The second is a controller's run of 30,000 greetings and a billion steps. It takes 2.2 to 3.7 s on a shared machine with AVX-512, or about 14% longer with AVX2, and over a third of that is the controller's own reading of the pulses.

## Use it
Add the package with `stet add DIR bakery/icing`, where DIR is this folder.

```stet
import bakery/icing { Machine, Move, Planner, Point, Pulse }

// Distances are in motor steps, which have to be the same size on both axes.
const machine = Machine {
  ticks_per_second: 1_000_000,
  max_speed: 4000,  // Steps per second.
  acceleration: 40_000,  // Steps per second per second.
  corner_kick: 400,  // Steps per second.
}

fn send_some(edit planner: Planner) {
  var buffer = [Pulse {}; 256]
  count = planner.fill(edit buffer)
  for pulse in buffer[..count] {
    Console.print("wait {pulse.wait}, x {pulse.x}, y {pulse.y}, pump {pulse.pump}")
  }
}

fn main() {
  var planner = Planner(machine)
  for (x, y) in [(400, 0), (200, 300), (0, 0)] {
    // Keep the queue as full as you can, since the planner has to be ready to stop at its end.
    while planner.is_full() { send_some(edit planner) }
    planner.push(Move { to: Point { x, y }, flow: 0.25, speed: 1200 })
  }

  while not planner.is_idle() { send_some(edit planner) }
}
```

- **A pulse** says how many ticks to wait after the one before, and then which motors to step. Send pulses back to back, and ask for more before yours run out. You may only let them run out once the planner is idle or held and you've sent all that it gave you.
- **`fill`** stops at the end of each move, so that you can top up the queue. It returns 0 only when the planner is idle or held, and leaves the rest of the buffer as it was. Give it room for 16 pulses or more if you can, since it takes as long to make one as eight. Now and then a call takes longer, to plan the moves that have come since the last such call.
- **`flow`** is pump steps for each step of distance, up to 0.7. Leave it out to travel without icing.
- **`speed`** is optional, and is held to `max_speed`, which can be up to half of `ticks_per_second`.
- **Coordinates** go to ±1,000,000,000, and the machine's numbers from 1 to 1,000,000,000.
- **The limits bind the nozzle,** along its path, and turning has a limit of its own. So a motor that brakes in a curve can feel up to 1.414 times `acceleration`. A step in x has to be as long as one in y, and nothing lifts the nozzle.
- **Very low accelerations are slower than they need be,** since squared speeds are rounded down to whole numbers. In the worst trials, with one-step moves and a `corner_kick` as low as 1, a job took 111% longer with an `acceleration` of 1, 24% at 10, and 0.7% at 10,000.

There are two more modules, and demo/bakery.stet shows all three together.
- **`lettering.write`** turns text into moves. Its font has A to Z, a to z, the digits and `!?.,'-&♥`. Any other character is refused, with a message that ends in its code, such as `the font has no "ë" (U+00EB)`.
- **`gantry.Gantry`** is the simulated gantry. Give it your moves with `order` and your pulses with `run`, and call `rest` when they run out. It fails once the pulses show a lost step, wrong icing, an ignored pause, or too much speed, acceleration or cornering. [What it allows and misses](#what-the-gantry-allows-and-misses) is below.

## Pause, resume and cancel
You can call each of these at any moment. Pulses that were already handed out never change, so the fewer you keep in hand, the sooner the nozzle stops.

- **`pause`** brakes along the queued path, icing as it goes, to the first pulse where the nozzle can be at rest. That may be partway through a move. Keep calling `fill` for the braking pulses. The queue keeps its moves and takes more, which never shift the stop.
- **`resume`** goes on from the present speed, even while still braking. The steps are the same as with no pause, and only the waits differ.
- **`cancel`** stops in the same way, and drops all of the path beyond the stop, which becomes `destination` at once. It returns how many queued moves will now never be finished, counting one that's cut short. It ends any pause, and `resume` doesn't undo it. You can push moves straight away, which start from the stop, from rest, in a new stroke.
- **`point_reached`** is where the pulses that were handed out lead, and **`unfinished_moves`** counts the moves that still have pulses to come. **`is_held`** means that the planner is paused and has handed out all its braking pulses, while `is_idle` means that no moves are left.

While it brakes for a pause, each `fill` plans the stop afresh, on a copy of the queue that takes about 5 KB of stack. `point_reached` adds up the queued moves each time.

A held planner gives no pulses and frees no room, so the loops above would spin forever on one. A controller that pauses has to wait for its operator instead:

```stet
import bakery/icing { Move, Planner, Pulse }

type Button = pause | resume | cancel

// `poll` returns at once, with any button that has been pressed. `wait` sleeps until one is.
fn ice(
  edit planner: Planner,
  moves: [Move],
  poll: fn() -> Button?,
  wait: fn() -> Button,
  send: fn([Pulse]),
) {
  var buffer = [Pulse {}; 16], pushed = 0
  while pushed < moves.size or not planner.is_idle() {
    // While it's held, nothing can change until the operator acts.
    pressed: Button? = if planner.is_held() { wait() } else { poll() }
    if pressed is some(button) {
      match button {
        :pause => planner.pause()
        :resume => planner.resume()
        :cancel => {
          // The moves that haven't been pushed yet are yours to drop.
          dropped = planner.cancel() + moves.size - pushed
          pushed = moves.size
          stop = planner.destination
          Console.print("stopping at ({stop.x}, {stop.y}), with {dropped} moves left undone")
        }
      }
    }

    while pushed < moves.size and not planner.is_full() {
      planner.push(moves[pushed])
      pushed += 1
    }

    count = planner.fill(edit buffer)
    send(buffer[..count])
  }
}
```

Tell a simulated gantry of each one with `gantry.pause()`, `gantry.resume()` and `gantry.cancel(planner.destination, dropped)`, where `dropped` is what the planner's `cancel` returned. Call `rest` when the pulses run out in a pause, before you resume. The gantry then accepts the stop, checks it and the restart like any other, and holds a cancel to the very point that the planner gave.

The gantry can't know the best place to stop for a pause, so it has one simple rule. If pulses were handed out that it hasn't yet been given, say how many, as in `gantry.pause(500)`. After those, it accepts `max_speed`² / (2 × `acceleration`) more, rounded up, which is 200 on the machine above. A pulse beyond that fails with `ignored_pause`. A resume or a cancel lifts the limit, while another pause or taking moves back leaves it as it is.

## Take moves back
A cancel stops the nozzle wherever it is. To lose only the moves that are still to come, and let the others finish, call **`take_back(count)`** at any moment, with any count from 0 up. It takes back that many queued moves, newest first, and returns how many it really did. Moves that went nowhere don't count.

```stet
taken = planner.take_back(mistaken)
if taken < mistaken { Console.print("it's too late for {mistaken - taken} of those moves") }
```

- **Check the number that it returns,** since two kinds of move stay, and stay whole. One is a move that has begun, meaning that one of its pulses was handed out. The other is **a move that the nozzle needs for braking,** which is any as far as the one where a pause would stop. At speed, that can be many short moves, or a long one just after a corner. To lose as much as you can of those too, cancel.
- **Their room is free at once,** and `destination` goes back to where the earliest of them would have started. The nozzle comes to rest there, and moves that you push afterward start a new stroke.
- **A pause stays in force,** and stops where it would have.
- **If it returns 0, nothing has changed.**

Tell a simulated gantry with `gantry.take_back(taken)`, before you order any later move. It then expects none of those moves' pulses, and checks the new end like any other stop. It fails with `wrong_take_back` if fewer moves than that have yet to begin.

## The cornering rule
A corner's *sharpness* is 2 sin(θ/2) for a turn of θ: 0 for straight on, 1.414 for a right angle and 2 for a reversal. If the flow changes there by more than that, the sharpness is the change in flow. The speed v at the corner has two limits:

    v × sharpness  ≤ corner_kick
    v² × sharpness ≤ acceleration × the shorter move's length

The first limits the jolt. The second keeps a curve of many slight turns within the acceleration limit.

## What the gantry allows and misses
The gantry asks whether any motion within your limits could have made the pulses, and fails them only if none could. A move's speed binds from its very start to its very end. A long wait passes only if its one step is room enough to stop and to start again.

It allows this much for rounding:
- **One tick for a wait, and the same one tick for a whole stretch of waits,** however many moves are in it. So a step that needs 10,000 ticks passes with 9,999, and fails with 9,998. A stretch ends at a `rest`, or at the stop of a cancel or a take-back, and the next one may gain a tick of its own.
- **A few parts in a million** of each time, for floats.
- **Under one step** off the line on each axis, but none at a move's end, and **one pump step** in a stroke.
- **Nothing on the shortest wait,** which is two ticks.

It still can't notice:
- **A nozzle that's merely slow,** or that stops gently and waits, even though that leaves a blob.
- **A stop that's later than it could be.** A pause is allowed the steps that top speed needs, however slowly the nozzle was going, and a cancel is allowed the stop that you tell it.
- **An excess so slight or so brief that it moves the pulses by only a tick or two.** It doesn't try every stretch against every limit. It measures changes of speed over runs of 1, 4, 16 and so on up to 16 million pulses, and times each stretch with the braking for at least the next 256. A slow clock hides more, since its ticks are longer.
- **One motor's uneven steps,** since the limits bind the nozzle along its path.
- **A delay that isn't in the waits.** If your controller freezes, add that time to the next pulse's wait.

An excess that only shows over a stretch is reported as `too_abrupt`, even if it was at the corners, and up to 512 pulses late. So a job hasn't passed until `rest` has.

## What's proved
These hold for any `Machine`, however the planner's calls are mixed and whatever the buffer's size. They're the claims on its methods in icing.stet.

The planner chooses a speed for each pulse, and then turns those speeds into waits. **The rules on speed, acceleration, corners and stopping are proved of the planned speeds. That the waits really give those speeds is only tested.**

- **Both axes end exactly where they were sent,** or at the destination that `cancel` or `take_back` gave. On the way, they stay within 0.51 of a step of each move's line. A pulse's x and y are each -1, 0 or 1.
- **The pump is never more than half a step from what its stroke has called for,** and it doesn't step during travel. A pulse calls for its flow times its length, to a part in 10¹² and 10⁻¹⁸ of a step.
- **The planned speed is safe.** It never jumps, and it keeps within each move's top speed, the machine's acceleration and the cornering rule. It's zero when the moves run out or the planner is held. The top speed is exact. The other two limits hold to a part in 10¹², taking a corner's sharpness as floats work it out.
- **The planned speed doesn't hold back.** After each pulse, it's the highest that those limits allow for the queued moves, or in a pause for those up to the stop. Here and below, the limits are first rounded down to whole squared speeds, which matters at very low accelerations.
- **Every wait is at least two ticks,** so that a step pin gets one high and one low.
- **Rounding to whole ticks never adds up,** since what's left of a tick is carried to the next pulse.
- **A push is refused only when the queue is full,** and then changes nothing.
- **`fill` gives pulses unless the planner is idle or held,** and leaves the rest of the buffer as it was.
- **Pausing and resuming never change a step,** of either axis or of the pump.
- **A pause stops at the first pulse that it can.** Stopping a pulse sooner would break the limit on acceleration. Neither braking nor a push shifts that stop, and no pulse goes past it until a resume or a cancel.
- **A cancel keeps just the path up to that same stop,** makes it the destination, and counts the moves that it drops or cuts short. The next move starts from rest, in a new stroke.
- **`take_back` drops just the newest moves, and as many as it says.** That's as many as you ask for, unless it runs out of moves or comes to one that has begun or is needed for braking. The next move starts from rest, in a new stroke. If it returns 0, nothing changes.
- **A move that's taken back never makes a pulse,** and the moves that stay keep their steps, pump included. A pause stays in force, and stops where it would have.
- **`point_reached` is where the pulses that were handed out lead,** and `unfinished_moves` counts the moves with pulses still to come.
- **`push`, `fill`, `pause`, `resume`, `cancel`, `take_back` and `point_reached` always finish, never allocate, and never panic on valid arguments.**

A caller's mistake is checked at run time, and panics. That's an empty buffer, a negative count, or a `Machine`, `Point` or `Move` that's built with a number out of range, such as a `max_speed` over half of `ticks_per_second`.

## What's only tested
It's proved that each pulse is timed from its planned speeds by the formula in core/timing.stet, and that the formula's time is never over 0.1% shorter than the move's top speed allows. Two parts of turning speeds into waits are only tested:
- **That the formula is the right physics.** Each pulse is compared with the textbook trapezoid, for runs that start and end at rest or on the move.
- **That each time loses under a billionth of a tick** as `rows.whole_part` turns it from a float into an integer. The claims use that same function, and only the range of its result is proved. It's compared with `to_int`.

The simulated gantry also judges speed, acceleration, corners and stops, from the pulses alone. It runs generated moves on machines of every scale, and the benchmark's greetings, both with and without pauses, cancels and moves taken back.

These are also only tested:
- That every pulse is the same as a plain planner's, which sweeps after each push, and finds a stop and makes its pulses one at a time. test/digest.sh also checks that the built vector code makes the same pulses as the planner did before it was tuned.
- The controller's loop above that pauses, which test/readme_loop.sh runs.
- The lettering, which is compared with a plain version, and written right up to each edge of the bed. test/long_texts.stet tries the bottom and right edges with texts of millions of characters.
- The gantry itself. It has to fail generated jobs with stalls, ignored pauses, or pulses that are quicker than the planner's, and to pass the planner's own and random motions within the limits.

Those two modules aren't proved free of panics. Their ranges and overflows are checked at run time, and a gantry's count of ticks overflows after 292 simulated years of the fastest clock. `stet add` counts their checks along with some of the planner's, which its claims rule out. Of the five calls of `panic` that it reports, four are in the font's parser, which only runs during the build.

slow/longest_move.stet is a program that runs a move of two billion pulses on the gantry.
