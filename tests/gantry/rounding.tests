// The gantry allows one tick for rounding, in a wait and in a whole stretch of waits.

import ../../gantry { Fault, Gantry }
import ../../icing { Machine, Pulse }
import ../jobs { machine, move_to, planned, problem, ticks }
import ./samples { Nudge, Percent, Ramp, machine_with, moves_by, rounding, staircase, ticks_gained }

test "one step from rest to rest has to take 10,000 ticks, less one for rounding" {
  step = [move_to(1, 0)]
  expect problem(step, [Pulse { wait: each(10_000, 9999), x: 1 }]) is none
  expect problem(step, [Pulse { wait: each(9998, 9900, 7071), x: 1 }]) == :not_at_rest
}

test "each stretch between rests may gain a tick of its own, and no more" {
  var gantry = Gantry(machine)
  gantry.order(move_to(1, 0))
  gantry.run([Pulse { wait: 9999, x: 1 }])
  gantry.rest()
  gantry.order(move_to(2, 0))

  var hurried = copy gantry
  gantry.run([Pulse { wait: 9999, x: 1 }])
  expect gantry.rest() succeeds
  hurried.run([Pulse { wait: 9998, x: 1 }])
  expect hurried.rest() fails Fault { problem: :not_at_rest, pulse: 2 }
}

test "a hurried staircase fails, though a slow clock hides the excess in each of its moves" {
  stairs = staircase(each(1, 2, 3))
  coarse = Machine { ..machine, ticks_per_second: 8000 }
  hurried = planned(stairs, Machine { ..coarse, acceleration: 40_400 })
  expect problem(stairs, planned(stairs, coarse), coarse) is none
  expect problem(stairs, hurried, coarse) is not none
}

test "an excess that only shows over a stretch is reported at pulse 512, or else at the rest" {
  coarse = Machine { ..machine, ticks_per_second: 8000 }
  looser = Machine { ..coarse, acceleration: 40_400 }
  stairs = staircase(1)
  var long = Gantry(coarse), short = Gantry(coarse)
  for move in stairs { long.order(move) }
  for move in stairs[..100] { short.order(move) }

  (all, first) = (planned(stairs, looser), planned(stairs[..100], looser))
  expect ticks(all) == 37_112 and ticks(first) == 3750
  expect long.run(all) fails Fault { problem: :too_abrupt, pulse: 512 }
  short.run(first)
  expect short.rest() fails Fault { problem: :too_abrupt, pulse: 100 }
}

type Coarse = Int where 2 <= it <= 50

test "no stretch of a job may gain on the planner, however little each pulse does" (
  offsets: List<(Nudge, Nudge)>,
  ramp: Ramp,
  gap: Coarse,
  excess: Percent,
) {
  (moves, on) = (moves_by(offsets, scale: each(1, 3, 40)), machine_with(ramp, gap))
  looser = each(
    Machine { ..on, acceleration: on.acceleration * (1000 + excess) / 1000 },
    Machine { ..on, corner_kick: on.corner_kick * (100 + excess) / 100 },
  )

  (quickest, hurried) = (planned(moves, on), planned(moves, looser))
  expect problem(moves, quickest, on) is none

  var gained = 0.0, most_gained = 0.0
  for at, pulse in hurried {
    gained = max(0.0, gained + ticks_gained(pulse, quickest[at]))
    most_gained = max(most_gained, gained)
  }

  expect most_gained <= rounding or problem(moves, hurried, on) is not none
}

test "moves that are each planned and rounded afresh pass, with or without a rest between" (
  ramp: Ramp,
  gap: Coarse,
  steps: Ramp,
) {
  (on, rests) = (machine_with(ramp, gap), each(true, false))
  pulses = planned([move_to(steps - 1, 0)], on)
  var gantry = Gantry(on)
  for lot in 1..=20 {
    gantry.order(move_to(lot * pulses.size, 0))
    gantry.run(pulses)
    if rests { gantry.rest() }
  }

  expect gantry.rest() succeeds
}
