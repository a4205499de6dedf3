// Times a controller that ices 30,000 made-up greetings, about a billion steps, and reads every
// pulse. An argument gives another count of greetings.

import math { tau }
import random
import ../demo/bakery { Controller, home, steps_per_mm, style }
import ../icing { Move, Point, Pulse }
import ../lettering { Style }
import ./greetings { made_up_greeting }

const border_move_steps = 8.0

// What the motors were sent.
type Totals { pulses: Int = 0, ticks: Int = 0, steps: Int = 0, x: Int = 0, y: Int = 0 }

fn Totals.read(edit self, pulses: [Pulse]) {
  @pulses += pulses.size
  for pulse in pulses {
    @ticks += pulse.wait
    @steps += Int(pulse.x != 0) + Int(pulse.y != 0) + Int(pulse.pump)
    @x += pulse.x
    @y += pulse.y
  }
}

fn on_circle(radius: F64, angle: F64) -> Point {
  x = (radius * angle.cos()).round().to_int() else panic("a cake is finite")
  y = (radius * angle.sin()).round().to_int() else panic("a cake is finite")
  Point { x, y }
}

// The circle is wide enough for the longest line of a greeting.
fn ice_border(edit controller: Controller, edit totals: Totals, height: Int) {
  radius = 6.0 * F64(height)
  sides = (tau * radius / border_move_steps).to_int() else panic("a cake is finite")
  for side in 0..=sides {
    to = on_circle(radius, tau * F64(side) / F64(sides))
    move = if side == 0 { Move { to } } else { Move { to, flow: style.flow, speed: style.speed } }
    controller.push(move, pulses => totals.read(pulses))
  }
}

fn main() {
  count = match Env.args() {
    [argument] => argument.to_int() else panic("the argument is a count of greetings")
    else => 30_000
  }

  var rng = random.new(2027), controller = Controller(), totals = Totals {}
  for _ in 0..count {
    var text = made_up_greeting(edit rng)
    while text.char_count() - 1 is not 15..=35 { text = made_up_greeting(edit rng) }
    height = (5 + rng.below(26)) * steps_per_mm
    if rng.below(10) == 0 { ice_border(edit controller, edit totals, height) }

    lettering.write(text, home, Style { ..style, height }, move => {
      controller.push(move, pulses => totals.read(pulses))
    })

    controller.push(Move { to: home }, pulses => totals.read(pulses))
    controller.finish(pulses => totals.read(pulses))
  }

  Console.print("{totals.steps.with_commas()} steps in {totals.pulses.with_commas()} pulses")
  Console.print("{totals.ticks.with_commas()} ticks, ending at ({totals.x}, {totals.y})")
}
