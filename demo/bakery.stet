// A gantry with 20 steps to the millimeter, and a controller for it.

import ../gantry { Gantry }
import ../icing { Machine, Move, Planner, Point, Pulse }
import ../lettering { Style }

pub const steps_per_mm = 20

pub const machine = Machine {
  ticks_per_second: 1_000_000,
  max_speed: 200 * steps_per_mm,
  acceleration: 2000 * steps_per_mm,
  corner_kick: 20 * steps_per_mm,
}

pub const style = Style { height: 12 * steps_per_mm, flow: 0.25, speed: 60 * steps_per_mm }
pub const home = Point { x: 0, y: 0 }

pub type Controller {
  planner: Planner = Planner(machine, home),
  buffer: [Pulse; 256] = [Pulse {}; 256],
}

pub fn Controller.new() -> Controller { Controller {} }

// Queues a move. Pulses are only sent to make room, so that the planner sees as far as it can.
pub fn Controller.push<E>(edit self, move: Move, send: fn([Pulse]) fails E) fails E {
  while @planner.is_full() { @send_some(send) }
  @planner.push(move) catch _ { panic("room was just made") }
}

// Sends all that's left, which brings the gantry to rest.
pub fn Controller.finish<E>(edit self, send: fn([Pulse]) fails E) fails E {
  while not @planner.is_idle() { @send_some(send) }
}

fn Controller.send_some<E>(edit self, send: fn([Pulse]) fails E) fails E {
  count = @planner.fill(edit @buffer)
  send(@buffer[..count])
}

// Ices a greeting on the simulated gantry, and goes home. `watch` sees each pulse that passes.
pub fn ice(edit controller: Controller, edit gantry: Gantry, text: Str, watch: fn([Pulse])) {
  lettering.write(text, home, style, move => make(edit controller, edit gantry, move, watch))
  make(edit controller, edit gantry, Move { to: home }, watch)
  controller.finish(pulses => {
    gantry.run(pulses)
    watch(pulses)
  })

  gantry.rest()
}

fn make(edit controller: Controller, edit gantry: Gantry, move: Move, watch: fn([Pulse])) {
  gantry.order(move)
  controller.push(move, pulses => {
    gantry.run(pulses)
    watch(pulses)
  })
}
