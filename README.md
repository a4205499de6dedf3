# icing
This package plans the motion of a machine that writes on cakes. That machine is a gantry, with two stepper motors that move a nozzle and a third that pumps the icing. The nozzle leaves a blob wherever it dawdles, and the motors lose steps if they're hurried, so every step has to be well timed.

It's for someone who is writing such a gantry's controller, and it has three parts:
- **The lettering** turns text into straight moves.
- **The planner** turns moves into *pulses*, each of which says how long to wait and then which motors to step. It looks up to 64 moves ahead, so the nozzle slows only as much as each corner needs. You can pause, resume or cancel a job, or take back its latest moves, without losing a step.
- **The simulated gantry** checks pulses, so that you can try a controller without spoiling a cake.

## Ice a greeting
Start a project and add the package to it. Here, DIR is the full path of the folder that holds this file. The last command checks the package, which can take a minute or two.

    stet new greeting tool empty
    cd greeting
    stet add DIR bakery/icing

Put this program in src/main.stet. It turns a greeting into pulses, and checks them on the simulated gantry.

```stet
import bakery/icing { Machine, Planner, Point, Pulse }
import bakery/icing/gantry { Gantry }
import bakery/icing/lettering { Style }

// Distances are in motor steps, and time is in ticks of the controller's clock.
const machine = Machine {
  ticks_per_second: 1_000_000,
  max_speed: 4000,       // Steps per second.
  acceleration: 40_000,  // Steps per second per second.
  corner_kick: 400,      // The sudden change of velocity that a corner may cause.
}

// Capitals are 240 steps high, and the pump steps once for every four steps of a stroke.
const style = Style { height: 240, flow: 0.25, speed: 1200 }

// A real controller would send these pulses to its motors.
fn send_some(edit planner: Planner, edit gantry: Gantry) {
  var buffer = [Pulse {}; 256]
  count = planner.fill(edit buffer)
  gantry.run(buffer[..count])
}

fn main() {
  var planner = Planner(machine), gantry = Gantry(machine)
  lettering.write("Happy Birthday!", Point { x: 0, y: 0 }, style, move => {
    // Keep the queue as full as you can, since the planner has to be ready to stop at its end.
    while planner.is_full() { send_some(edit planner, edit gantry) }
    planner.push(move)
    gantry.order(move)
  })

  while not planner.is_idle() { send_some(edit planner, edit gantry) }
  gantry.rest()

  seconds = (F64(gantry.ticks) / F64(machine.ticks_per_second)).to_fixed(1)
  Console.print("The gantry passed all {gantry.pulses} pulses.")
  Console.print("They take {seconds} seconds, and step the pump {gantry.pump_steps} times.")
}
```

Run it with `stet run`, and it prints:

```text
The gantry passed all 11997 pulses.
They take 9.8 seconds, and step the pump 1800 times.
```

If a pulse had broken one of the machine's limits, the program would have failed, and named the pulse and the problem.

To see the cake, run the demo from this package's own folder. It draws a bead for each pump step, which is fatter where the nozzle was slow.

    stet build demo/main.stet -o tmp/demo
    tmp/demo "Happy Birthday," "Margaret! ♥" > tmp/cake.svg

## What is proved
These things are proved of the planner, for every machine and however you mix its calls. [The fine print](#the-fine-print-of-the-proofs) has the exact bounds.
- Both axes end exactly where you sent them, or where the planner said that they would after a cancel or a take-back.
- The pump stays within half a step of the icing that its stroke calls for, and never steps during travel.
- The planned speed keeps within your limits on speed, acceleration and cornering, and is as high as they allow. It comes down to zero if the moves run out.
- A pause or a cancel is planned to stop at the first pulse that it can. Pausing and resuming never change which steps are made.
- A move that is taken back never makes a pulse, and the moves that stay keep their steps.
- Pulses are at least two ticks apart, so a step pin gets one tick high and one low.
- Pushing a move, taking pulses, pausing, resuming, cancelling and taking back always finish, never allocate memory, and never panic on valid arguments.

## What is only tested
- The planner chooses a speed for each pulse, and then turns those speeds into waits. **That the waits really give the planned speeds is only tested,** against textbook physics and on the simulated gantry.
- The lettering is only tested. It's compared with a plain version, and written right up to each edge of the bed.
- The simulated gantry is only tested. It has to fail generated jobs with stalls, ignored pauses or hurried pulses, and to pass the planner's own pulses and random motions that keep the limits.

The rest of this page has the details that a controller's author needs.

## Moves and pulses
The planner is *idle* when no moves are left, and *held* when it's paused and has handed out all its braking pulses.

- **A pulse** says how many ticks to wait after the one before, and then which motors to step. Send pulses back to back, and ask for more before yours run out. You may only let them run out once the planner is idle or held and you've sent all that it gave you.
- **`fill`** stops at the end of each move, so that you can top up the queue. It returns 0 only when the planner is idle or held, and leaves the rest of the buffer as it was. Give it room for 16 pulses or more if you can, since it takes as long to make one as eight. Now and then a call takes longer, to plan the moves that have come since the last such call.
- **A move** goes straight from the end of the last one, as in `Move { to: Point { x: 400, y: 0 }, flow: 0.25, speed: 1200 }`. The plan always ends at rest, so it's safe to stop pushing moves at any time.
- **`flow`** is pump steps for each step of distance, up to 0.7. Leave it out to travel without icing. A *stroke* is a run of moves with the pump on.
- **`speed`** is optional, and is held to `max_speed`, which can be up to half of `ticks_per_second`.
- **Coordinates** go to ±1,000,000,000, and the machine's numbers from 1 to 1,000,000,000.
- **The limits bind the nozzle,** along its path, and turning has a limit of its own. So a motor that brakes in a curve can feel up to 1.414 times `acceleration`. A step in x has to be as long as one in y, and nothing lifts the nozzle.
- **Very low accelerations are slower than they need be,** since squared speeds are rounded down to whole numbers. In the worst trials, with one-step moves and a `corner_kick` as low as 1, a job took 111% longer with an `acceleration` of 1, 24% at 10, and 0.7% at 10,000.

A caller's mistake is checked at run time, and panics. That's an empty buffer, a negative count, or a `Machine`, `Point` or `Move` that's built with a number out of range, such as a `max_speed` over half of `ticks_per_second`.

## Lettering
`lettering.write` centers each line of the text, and the point that you give it is the middle of the first line's baseline. The font has A to Z, a to z, the digits and `!?.,'-&♥`. Any other character is refused, with a message that ends in its code, such as `the font has no "ë" (U+00EB)`.

## Pause, resume and cancel
You can call each of these at any moment. Pulses that were already handed out never change, so the fewer you keep in hand, the sooner the nozzle stops.

- **`pause`** brakes along the queued path, icing as it goes, to the first pulse where the nozzle can be at rest. That may be partway through a move. Keep calling `fill` for the braking pulses. The queue keeps its moves and takes more, which never shift the stop.
- **`resume`** goes on from the present speed, even while still braking. The steps are the same as with no pause, and only the waits differ.
- **`cancel`** stops in the same way, and drops all of the path beyond the stop, which becomes `destination` at once. It returns how many queued moves will now never be finished, counting one that's cut short. It ends any pause, and `resume` doesn't undo it. You can push moves straight away, which start from the stop, from rest, in a new stroke.
- **`point_reached`** is where the pulses that were handed out lead, and **`unfinished_moves`** counts the moves that still have pulses to come. **`is_held`** and **`is_idle`** say why the pulses have run out.

While it brakes for a pause, each `fill` plans the stop afresh, on a copy of the queue that takes about 5 KB of stack. `point_reached` adds up the queued moves each time.

A held planner gives no pulses and frees no room, so the greeting's loops would spin forever on one. A controller that pauses has to wait for its operator instead:

```stet
import bakery/icing { Move, Planner, Pulse }

type Button = pause | resume | cancel

// `poll` returns at once, with any button that has been pressed. `wait` sleeps until one is.
fn ice(
  edit planner: Planner,
  moves: [Move],
  poll: fn() -> Button?,
  wait: fn() -> Button,
  send: fn([Pulse]),
) {
  var buffer = [Pulse {}; 16], pushed = 0
  while pushed < moves.size or not planner.is_idle() {
    // While it's held, nothing can change until the operator acts.
    pressed: Button? = if planner.is_held() { wait() } else { poll() }
    if pressed is some(button) {
      match button {
        :pause => planner.pause()
        :resume => planner.resume()
        :cancel => {
          // The moves that haven't been pushed yet are yours to drop.
          dropped = planner.cancel() + moves.size - pushed
          pushed = moves.size
          stop = planner.destination
          Console.print("stopping at ({stop.x}, {stop.y}), with {dropped} moves left undone")
        }
      }
    }

    while pushed < moves.size and not planner.is_full() {
      planner.push(moves[pushed])
      pushed += 1
    }

    count = planner.fill(edit buffer)
    send(buffer[..count])
  }
}
```

Tell a simulated gantry of each one with `gantry.pause()`, `gantry.resume()` and `gantry.cancel(planner.destination, dropped)`, where `dropped` is what the planner's `cancel` returned. Call `rest` when the pulses run out in a pause, before you resume. The gantry then accepts the stop, checks it and the restart like any other, and holds a cancel to the very point that the planner gave.

The gantry can't know the best place to stop for a pause, so it has one simple rule. If pulses were handed out that it hasn't yet been given, say how many, as in `gantry.pause(500)`. After those, it accepts `max_speed`² / (2 × `acceleration`) more, rounded up, which is 200 on the machine above. A pulse beyond that fails with `ignored_pause`. A resume or a cancel lifts the limit, while another pause or taking moves back leaves it as it is.

## Take moves back
A cancel stops the nozzle wherever it is. To lose only the moves that are still to come, and let the others finish, call **`take_back(count)`** at any moment, with any count from 0 up. It takes back that many queued moves, newest first, and returns how many it really did. Moves that went nowhere don't count.

```stet
taken = planner.take_back(mistaken)
if taken < mistaken { Console.print("it's too late for {mistaken - taken} of those moves") }
```

- **Check the number that it returns,** since two kinds of move stay, and stay whole. One is a move that has begun, meaning that one of its pulses was handed out. The other is **a move that the nozzle needs for braking,** which is any as far as the one where a pause would stop. At speed, that can be many short moves, or a long one just after a corner. To lose as much as you can of those too, cancel.
- **Their room is free at once,** and `destination` goes back to where the earliest of them would have started. The nozzle comes to rest there, and moves that you push afterward start a new stroke.
- **A pause stays in force,** and stops where it would have.
- **If it returns 0, nothing has changed.**

Tell a simulated gantry with `gantry.take_back(taken)`, before you order any later move. It then expects none of those moves' pulses, and checks the new end like any other stop. It fails with `wrong_take_back` if fewer moves than that have yet to begin.

## The cornering rule
A corner's *sharpness* is 2 sin(θ/2) for a turn of θ: 0 for straight on, 1.414 for a right angle and 2 for a reversal. If the flow changes there by more than that, the sharpness is the change in flow. The speed v at the corner has two limits:

    v × sharpness  ≤ corner_kick
    v² × sharpness ≤ acceleration × the shorter move's length

The first limits the jolt. The second keeps a curve of many slight turns within the acceleration limit.

## What the gantry allows and misses
Give the simulated gantry your moves with `order` and your pulses with `run`, and call `rest` when they run out. It fails once the pulses show a lost step, wrong icing, an ignored pause, or too much speed, acceleration or cornering.

The gantry asks whether any motion within your limits could have made the pulses, and fails them only if none could. A move's speed binds from its very start to its very end. A long wait passes only if its one step is room enough to stop and to start again.

It allows this much for rounding:
- **One tick for a wait, and the same one tick for a whole stretch of waits,** however many moves are in it. So a step that needs 10,000 ticks passes with 9,999, and fails with 9,998. A stretch ends at a `rest`, or at the stop of a cancel or a take-back, and the next one may gain a tick of its own.
- **A few parts in a million** of each time, for floats.
- **Under one step** off the line on each axis, but none at a move's end, and **one pump step** in a stroke.
- **Nothing on the shortest wait,** which is two ticks.

It still can't notice:
- **A nozzle that's merely slow,** or that stops gently and waits, even though that leaves a blob.
- **A stop that's later than it could be.** A pause is allowed the steps that top speed needs, however slowly the nozzle was going, and a cancel is allowed the stop that you tell it.
- **An excess so slight or so brief that it moves the pulses by only a tick or two.** It doesn't try every stretch against every limit. It measures changes of speed over runs of 1, 4, 16 and so on up to 16 million pulses, and times each stretch with the braking for at least the next 256. A slow clock hides more, since its ticks are longer.
- **One motor's uneven steps,** since the limits bind the nozzle along its path.
- **A delay that isn't in the waits.** If your controller freezes, add that time to the next pulse's wait.

An excess that only shows over a stretch is reported as `too_abrupt`, even if it was at the corners, and up to 512 pulses late. So a job hasn't passed until `rest` has.

## Speed and memory
A `Planner` is about 6 KB, and never allocates. All planners share 17 KB of constant tables. Pulses are worked out eight at a time, with vector instructions. Cruising ones take only adds, compares, shifts and masks, and those on or beside a slope add a square root and a multiplication.

There are two benchmarks.

    stet build bench/main.stet -o tmp/bench
    tmp/bench

    stet build bench/busy_run.stet -o tmp/busy_run
    time tmp/busy_run

The first turns 3,000 greetings into 67 million steps. That takes about 0.1 s on one core, or 3 to 5 s with the simulated gantry checking every pulse. The second is a controller's run of 30,000 greetings and a billion steps. It takes 2.2 to 3.7 s on a shared machine with AVX-512, or about 14% longer with AVX2, and over a third of that is the controller's own reading of the pulses.

## The fine print of the proofs
The proved rules are the claims on the planner's methods in icing.stet, and they hold whatever the buffer's size. These are their exact bounds, and the smaller things that they also prove.

- **The axes** stay within 0.51 of a step of each move's line. A pulse's x and y are each -1, 0 or 1.
- **The icing** that a pulse calls for is its flow times its length, to a part in 10¹² and 10⁻¹⁸ of a step.
- **The planned speed** never jumps, and is zero when the planner is held. It keeps to each move's top speed exactly. It keeps the other two limits to a part in 10¹², taking a corner's sharpness as floats work it out.
- **"As high as they allow"** holds after each pulse, for the queued moves, or in a pause for those up to the stop. For this and for where a stop is, the limits are first rounded down to whole squared speeds, which matters at very low accelerations.
- **Rounding to whole ticks never adds up,** since what's left of a tick is carried to the next pulse.
- **A push is refused only when the queue is full,** and then changes nothing.
- **`fill` gives pulses unless the planner is idle or held,** and leaves the rest of the buffer as it was.
- **A pause's stop is the first that the limit on acceleration allows.** Neither braking nor a push shifts that stop, and no pulse goes past it until a resume or a cancel.
- **A cancel keeps just the path up to that same stop,** makes it the destination, and counts the moves that it drops or cuts short. The next move starts from rest, in a new stroke.
- **`take_back` drops just the newest moves, and as many as it says.** That's as many as you ask for, unless it runs out of moves or comes to one that has begun or is needed for braking. The next move starts from rest, in a new stroke. A pause stays in force, and stops where it would have. If it returns 0, nothing changes.
- **`point_reached` is where the pulses that were handed out lead,** and it too always finishes, and never allocates or panics. `unfinished_moves` counts the moves with pulses still to come.

It's proved that each pulse is timed from its planned speeds by the formula in core/timing.stet, and that the formula's time is never over 0.1% shorter than the move's top speed allows. Two parts of turning speeds into waits are only tested:
- **That the formula is the right physics.** Each pulse is compared with the textbook trapezoid, for runs that start and end at rest or on the move.
- **That each time loses under a billionth of a tick** as `rows.whole_part` turns it from a float into an integer. The claims use that same function, and only the range of its result is proved. It's compared with `to_int`.

The lettering and the simulated gantry aren't proved free of panics. Their ranges and overflows are checked at run time, and a gantry's count of ticks overflows after 292 simulated years of the fastest clock. `stet add` counts their checks along with some of the planner's, which its claims rule out. Of the five calls of `panic` that it reports, four are in the font's parser, which only runs during the build.

## Where the tests are
`stet prove` checks the proofs, and `stet test --scripts` runs the tests. A module's own tests are beside it, and these are the others:
- **tests/** has the planner's. They run generated jobs on the simulated gantry, on machines of every scale, with and without pauses, cancels and moves taken back. They also compare every pulse with that of a plain planner, which works one pulse at a time.
- **tests/gantry/** has the simulated gantry's, filed by what it checks.
- **test/** has scripts that try built programs, some of which are in **checks/**. They run thousands of greetings on the gantry, and check that the vector code makes the same pulses as the planner did before it was tuned. They also write texts of millions of characters at the bed's bottom and right edges, and run this page's greeting and its loop that pauses.
- **slow/longest_move.stet** is a program that runs a move of two billion pulses on the gantry. It takes a few minutes, so it's run by hand.
