// Pulses from other controllers, which the gantry has to fail just if they break the limits.

import ../icing { Pulse }
import ./jobs { planned, problem, travel }

const line = [travel(1000, 0)]

test "a dead stop from full speed fails, however long it lasts" {
  var pulses = planned(line)
  expect pulses[499].wait == 250 and problem(line, pulses) is none

  pulses[499].wait = each(100_000, 200_000, 4_294_967_295)
  expect problem(line, pulses) == :too_abrupt
}

test "a long wait doesn't make up for a start or a stop with no ramp" {
  var pulses = List.filled(1000, Pulse { wait: 250, x: 1 })
  pulses[0].wait = 200_000
  pulses[999].wait = 200_000
  expect problem(line, pulses) == :too_abrupt
}

test "a gentle stop, a long wait and a gentle start pass" {
  var pulses = planned([travel(500, 0)]) + planned([travel(500, 0)])
  pulses[500].wait = 200_000
  expect problem(line, pulses) is none
}
