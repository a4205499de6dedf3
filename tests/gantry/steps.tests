// The gantry's checks of where the motors and the pump step, whatever the waits.
//
// A checker that passed everything would be no use, so the tests in this folder mostly give it
// pulses that are wrong.

import ../../gantry { Gantry }
import ../../icing { Pulse }
import ../jobs { move_to, nimble, planned, problem }
import ./samples { hook }

test "good pulses pass, and are counted" {
  var gantry = Gantry(nimble)
  for move in hook { gantry.order(move) }
  gantry.run(planned(hook, nimble))
  gantry.rest()
  expect (gantry.x, gantry.y) == (0, 0)
  expect (gantry.pulses, gantry.axis_steps, gantry.pump_steps) == (1100, 1400, 140)
}

test "a lost step is noticed" {
  var pulses = planned(hook, nimble)
  pulses[each(0, 299, 500, 1099)] = Pulse { wait: 9000 }
  expect problem(hook, pulses, nimble) == :off_line
}

test "a move that ends one step to the side is noticed" {
  // Only the steps are changed, since another line's timing would be a second problem.
  var pulses = planned([move_to(300, 7)], nimble)
  pulses[299].y = each(-1, 1)
  expect problem([move_to(300, 7)], pulses, nimble) == :off_line
}

test "a motor that dithers is noticed, though it stays near the line" {
  var pulses = planned([move_to(300, 1)], nimble)
  pulses[100].y = 1
  pulses[101].y = -1
  expect problem([move_to(300, 1)], pulses, nimble) == :off_line
}

test "too many pulses or too few are noticed" {
  expect problem(hook[..2], planned(hook, nimble), nimble) == :unordered
  expect problem(hook, planned(hook[..2], nimble), nimble) == :stopped_short
}

test "too much icing, too little and a drip are noticed" {
  expect problem([move_to(300, 0, 0.2)], planned([move_to(300, 0, 0.207)], nimble), nimble)
    == :wrong_icing
  expect problem([move_to(300, 0, 0.2)], planned([move_to(300, 0, 0.193)], nimble), nimble)
    == :wrong_icing
  expect problem([move_to(300, 0)], planned([move_to(300, 0, 0.002)], nimble), nimble)
    == :wrong_icing
}
