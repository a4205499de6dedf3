// Ices a greeting on the simulated gantry, and prints a picture of the cake as SVG. Each argument
// is a line of the greeting.

import ../gantry { Gantry }
import ./bakery { Controller, home, machine }
import ./cake { Cake }

fn main() {
  lines = Env.args().map(line => "{line}")
  text: Text = if lines.is_empty() { "Happy Birthday,\nMargaret! ♥" } else { lines.join("\n") }

  var controller = Controller(), gantry = Gantry(machine, home), picture = Cake()
  bakery.ice(edit controller, edit gantry, text, pulses => picture.receive(pulses))
  Console.print(picture.svg())

  seconds = (F64(gantry.ticks) / F64(machine.ticks_per_second)).to_fixed(1)
  Log.line("{gantry.axis_steps} axis steps and {gantry.pump_steps} pump steps, in {seconds} s")
}
