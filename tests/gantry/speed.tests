// The gantry's limits on speed: the machine's, each move's and each corner's.

import ../../icing { Machine, Move, Pulse, Rate }
import ../jobs { move_to, nimble, planned, problem }
import ./samples { Gap, Nudge, Percent, hook, line, machine_with, rounding, ticks_gained }

test "half a percent too much speed is noticed" {
  expect problem(hook, planned(hook, Machine { ..nimble, max_speed: 2010 }), nimble) == :too_fast

  gentle = [move_to(300, 0, speed: 1000)]
  expect problem(gentle, planned([move_to(300, 0, speed: 1005)], nimble), nimble) == :too_fast
}

test "a pulse that leaves a step pin only one tick is noticed" {
  flat_out = Machine { ..nimble, ticks_per_second: 2 * nimble.max_speed }
  var pulses = planned([move_to(300, 0)], flat_out)
  expect problem([move_to(300, 0)], pulses, flat_out) is none

  pulses[150].wait -= 1
  pulses[151].wait += 1
  expect problem([move_to(300, 0)], pulses, flat_out) == :too_fast
}

test "a nozzle that's merely slow passes" {
  factor: u32 = each(2, 100, 100_000)
  slow = planned(line).map(pulse => Pulse { ..pulse, wait: pulse.wait * factor })
  expect problem(line, slow) is none
}

fn slow_middle(speed: Rate) -> List<Move> {
  [move_to(1000, 0, 0.3), move_to(1100, 0, 0.3, speed), move_to(2100, 0, 0.3)]
}

test "a slow move fails if it's entered or left too fast" {
  moves = slow_middle(100)
  good = planned(moves)
  expect (good[999].wait, good[1100].wait) == (5000, 5000) and problem(moves, good) is none

  (speed, waits) = each((280, (2949, 2950)), (110, (4837, 4837)))
  hurried = planned(slow_middle(speed))
  expect (hurried[999].wait, hurried[1100].wait) == waits
  (before, after) = each((hurried, hurried), (hurried, good), (good, hurried))
  expect problem(moves, before[..1000] + good[1000..1100] + after[1100..]) == :too_fast
}

test "a slow move fails if it has no ramps" {
  slow = [move_to(100, 0, speed: 141)]
  good = planned(slow)
  expect (good[0].wait, good[99].wait) == (8854, 8854) and problem(slow, good) is none

  level = List.filled(100, Pulse { wait: 7093, x: 1 })
  pulses = each(level, level[..50] + good[50..], good[..50] + level[50..])
  expect problem(slow, pulses) == :not_at_rest
}

type Crawl = Int where 50 <= it <= 1000

test "a move's speed binds from its very start to its very end" (
  steps: List<(Nudge, Crawl?)>,
  gap: Gap,
  excess: Percent,
) {
  on = machine_with(ramp: 200, gap)
  var moves = List<Move>(), looser = List<Move>(), at_cruise = List<Int>(), x = 0
  for (nudge, crawl) in steps.first_items(12) {
    (length, speed) = (1 + nudge * nudge, crawl else on.max_speed)
    x += length
    moves.push(move_to(x, 0, speed: speed))
    looser.push(move_to(x, 0, speed: speed * (100 + excess) / 100))
    at_cruise.grow_by(length, on.ticks_per_second.ceil_div(speed))
  }

  // Every step keeps to its move's speed on average, so only the ends can give it away.
  var pulses = planned(looser, on)
  for at, edit pulse in pulses { pulse.wait = max(pulse.wait, u32(at_cruise[at])) }

  quickest = planned(moves, on)
  expect problem(moves, quickest, on) is none
  for at, pulse in pulses {
    if ticks_gained(pulse, quickest[at]) <= rounding { continue }
    expect problem(moves, pulses, on) is not none
  }
}

test "a percent too much speed at a corner is noticed" {
  hurried = planned(hook, Machine { ..nimble, corner_kick: 202 })
  expect problem(hook, hurried, nimble) == :cornered_too_fast
}

test "jolting the pump is noticed" {
  straight_on = [move_to(300, 0), move_to(600, 0, 0.5)]
  hurried = planned(straight_on, Machine { ..nimble, corner_kick: 210 })
  expect problem(straight_on, hurried, nimble) == :cornered_too_fast
}

test "a tight curve that's taken as if it were straight is noticed" {
  curve = [move_to(200, 0), move_to(203, 0), move_to(403, 15)]
  var pulses = planned(curve, nimble)
  for at, straight in planned([move_to(403, 0)], Machine { ..nimble, max_speed: 1900 }) {
    pulses[at].wait = straight.wait
  }

  expect problem(curve, pulses, nimble) == :cornered_too_fast
}
