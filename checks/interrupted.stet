// Ices greetings on the simulated gantry while an operator keeps interrupting, and then makes the
// longest stop that there can be.
//
// test/interrupted.sh builds and runs it.

import random
import ../bench/greetings { made_up_greeting }
import ../demo/bakery { home, machine, style }
import ../icing { Machine, Move, Planner, Point, Pulse, max_coordinate, max_rate, queue_capacity }
import ../lettering
import ../tests/rig { Rig }

const greeting_count = 500

// Lets the operator act, and then sends a few pulses.
fn send_some(edit rig: Rig, edit operator: random.Rng) {
  match operator.below(100) {
    0 => { _ = rig.cancel() }
    1..=15 => rig.pause()
    16..=30 => rig.resume()
    31 => { _ = rig.take_back(operator.below(queue_capacity + 1)) }
    else => {}
  }

  rig.send_once(1 + operator.below(40))
}

// Speeds up for half of the bed's diagonal, less a pulse, and then pauses. It cancels halfway to
// the stop.
fn longest_stop() -> Point {
  slowest = Machine {
    ticks_per_second: max_rate,
    max_speed: max_rate / 2,
    acceleration: 1,
    corner_kick: 1,
  }

  var x = -max_coordinate, y = -max_coordinate, buffer = [Pulse {}; 999]
  var planner = Planner(slowest, Point { x, y })
  planner.push(Move { to: Point { x: max_coordinate, y: max_coordinate }, flow: 0.7 })
  while not planner.is_idle() {
    if planner.is_held() { panic("it stopped too soon") }
    count = planner.fill(edit buffer)
    for pulse in buffer[..count] {
      x += pulse.x
      y += pulse.y
    }

    if x == -1 { planner.pause() }
    if x == 999 * 500_000 - 1 { _ = planner.cancel() }
  }

  if planner.point_reached() != (Point { x, y }) { panic("the pulses led somewhere else") }
  Point { x, y }
}

fn main() {
  var rng = random.new(2027), operator = random.new(1), rig = Rig(machine, home)
  for _ in 0..greeting_count {
    lettering.write(made_up_greeting(edit rng), home, style, move => {
      while rig.planner.is_full() { send_some(edit rig, edit operator) }
      rig.push(move)
    })
  }

  while not rig.planner.is_idle() { send_some(edit rig, edit operator) }
  Console.print("{rig.gantry.pulses} pulses in {rig.gantry.ticks} ticks, with no faults")

  stop = longest_stop()
  Console.print("the longest stop ends at ({stop.x}, {stop.y})")
}
