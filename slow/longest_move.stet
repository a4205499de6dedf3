// Ices the longest move that there can be, two billion pulses, on the simulated gantry. It takes a
// few minutes when built, and exits with 0 if the gantry finds no fault.

import ../gantry { Gantry }
import ../icing { Machine, Move, Planner, Point, Pulse, max_coordinate, max_rate }

const machine = Machine {
  ticks_per_second: max_rate,
  max_speed: 7_000_003,
  acceleration: 100_003,
  corner_kick: 1,
}

fn main() {
  start = Point { x: -max_coordinate, y: max_coordinate }
  move = Move { to: Point { x: max_coordinate, y: 7 - max_coordinate }, flow: 0.7 }

  var planner = Planner(machine, start), gantry = Gantry(machine, start), buffer = [Pulse {}; 1024]
  planner.push(move)
  gantry.order(move)
  while not planner.is_idle() {
    count = planner.fill(edit buffer)
    gantry.run(buffer[..count])
  }

  gantry.rest()
  Console.print("at ({gantry.x}, {gantry.y}) after {gantry.pump_steps} pump steps")
}
