// Ices a few thousand made-up greetings twice: once to time the planner, and once on the simulated
// gantry, which checks every pulse.

import random
import ../demo/bakery { Controller, home, machine, style }
import ../gantry { Gantry }
import ../icing { Move }
import ../lettering
import ./greetings { made_up_greeting }

const greeting_count = 3000

// Returns the ticks that the job takes, so that the compiler can't drop the work.
fn plan_only(greetings: [Text]) -> Int {
  var controller = Controller(), ticks = 0
  for text in greetings {
    lettering.write(text, home, style, move => {
      controller.push(move, pulses => { ticks += pulses.sum(pulse => Int(pulse.wait)) })
    })

    controller.push(Move { to: home }, pulses => { ticks += pulses.sum(pulse => Int(pulse.wait)) })
    controller.finish(pulses => { ticks += pulses.sum(pulse => Int(pulse.wait)) })
  }

  ticks
}

fn main() {
  var rng = random.new(2027)
  greetings = List.filled_by(greeting_count, _ => made_up_greeting(edit rng))

  start = Clock.monotonic()
  ticks = plan_only(greetings)
  planned = Clock.monotonic()

  var controller = Controller(), gantry = Gantry(machine, home)
  for text in greetings {
    bakery.ice(edit controller, edit gantry, text, _ => {})
  }

  checked = Clock.monotonic()
  if gantry.ticks != ticks { panic("the same greetings took different times") }

  steps = gantry.axis_steps + gantry.pump_steps
  hours = F64(ticks) / F64(machine.ticks_per_second) / 3600.0
  nanoseconds = (planned - start).float_seconds() * 1.0e9 / F64(gantry.pulses)
  Console.print(
    "{greeting_count} greetings: {steps.with_commas()} steps in {gantry.pulses.with_commas()} pulses"
  )
  Console.print("icing time: {hours.to_fixed(1)} hours")
  Console.print("planned in {(planned - start).ms()} ms, at {nanoseconds.to_fixed(1)} ns a pulse")
  Console.print("planned and checked in {(checked - planned).ms()} ms, with no faults")
}
