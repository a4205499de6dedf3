// Ices greetings on the simulated gantry while an operator keeps interrupting, and then makes the
// longest stop that there can be.

import random
import ../demo/bakery { home, machine, style }
import ../gantry { Gantry }
import ../icing { Machine, Move, Planner, Point, Pulse, max_coordinate, max_rate, queue_capacity }
import ../lettering
import ./greetings { made_up_greeting }

const greeting_count = 500

type Rig { planner: Planner, gantry: Gantry, rng: random.Rng }

// Lets the operator act, and then sends a few pulses.
fn Rig.send_some(edit self) {
  match @rng.below(100) {
    0 => {
      dropped = @planner.cancel()
      @gantry.cancel(@planner.destination, dropped)
    }
    1..=15 => {
      @planner.pause()
      @gantry.pause()
    }
    16..=30 => {
      @planner.resume()
      @gantry.resume()
    }
    31 => {
      taken = @planner.take_back(@rng.below(queue_capacity + 1))
      @gantry.take_back(taken)
    }
    else => {}
  }

  var buffer = [Pulse {}; 40]
  count = @planner.fill(edit buffer[..1 + @rng.below(buffer.size)])
  @gantry.run(buffer[..count])
  if @planner.is_idle() or @planner.is_held() { @gantry.rest() }
  if @planner.point_reached() != (Point { x: @gantry.x, y: @gantry.y }) {
    panic("the gantry isn't where the planner says")
  }
}

fn Rig.make(edit self, move: Move) {
  while @planner.is_full() { @send_some() }
  @planner.push(move)
  @gantry.order(move)
}

// Speeds up for half of the bed's diagonal, less a pulse, and then pauses. It cancels halfway to
// the stop.
fn longest_stop() -> Point {
  slowest = Machine {
    ticks_per_second: max_rate,
    max_speed: max_rate / 2,
    acceleration: 1,
    corner_kick: 1,
  }

  var x = -max_coordinate, y = -max_coordinate, buffer = [Pulse {}; 999]
  var planner = Planner(slowest, Point { x, y })
  planner.push(Move { to: Point { x: max_coordinate, y: max_coordinate }, flow: 0.7 })
  while not planner.is_idle() {
    if planner.is_held() { panic("it stopped too soon") }
    count = planner.fill(edit buffer)
    for pulse in buffer[..count] {
      x += pulse.x
      y += pulse.y
    }

    if x == -1 { planner.pause() }
    if x == 999 * 500_000 - 1 { _ = planner.cancel() }
  }

  if planner.point_reached() != (Point { x, y }) { panic("the pulses led somewhere else") }
  Point { x, y }
}

fn main() {
  var rng = random.new(2027)
  var rig = Rig {
    planner: Planner(machine, home),
    gantry: Gantry(machine, home),
    rng: random.new(1),
  }

  for _ in 0..greeting_count {
    lettering.write(made_up_greeting(edit rng), home, style, move => rig.make(move))
  }

  while not rig.planner.is_idle() { rig.send_some() }
  Console.print("{rig.gantry.pulses} pulses in {rig.gantry.ticks} ticks, with no faults")

  stop = longest_stop()
  Console.print("the longest stop ends at ({stop.x}, {stop.y})")
}
