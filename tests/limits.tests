// Pulses from other controllers, which the gantry has to fail just if they break the limits.

import random
import ../gantry { Fault, Gantry }
import ../icing { Machine, Move, Pulse, Rate, queue_capacity }
import ./jobs { lasts, machine, move_to, planned, problem, ticks }

const line = [move_to(1000, 0)]

test "a dead stop from full speed fails, however long it lasts" {
  var pulses = planned(line)
  expect pulses[499].wait == 250 and problem(line, pulses) is none

  pulses[499].wait = each(100_000, 200_000, 4_294_967_295)
  expect problem(line, pulses) == :too_abrupt
}

test "a long wait doesn't make up for a start or a stop with no ramp" {
  var pulses = List.filled(1000, Pulse { wait: 250, x: 1 })
  pulses[0].wait = 200_000
  pulses[999].wait = 200_000
  expect problem(line, pulses) == :too_abrupt
}

test "a gentle stop, a long wait and a gentle start pass" {
  var pulses = planned([move_to(500, 0)]) + planned([move_to(500, 0)])
  pulses[500].wait = 200_000
  expect problem(line, pulses) is none
}

type Ramp = Int where 2 <= it <= 300
type Gap = Int where 10 <= it <= 100_000

// A machine that takes `ramp` steps to reach its top speed, where pulses are `gap` ticks apart.
fn machine_with(ramp: Int, gap: Int) -> Machine {
  Machine {
    ..machine,
    ticks_per_second: gap * machine.max_speed,
    acceleration: machine.max_speed.pow(2) / (2 * ramp),
  }
}

test "a long wait passes just if the nozzle has room to stop and to start again" (
  ramp: Ramp,
  gap: Gap,
  longer: u32,
) {
  on = machine_with(ramp, gap)
  gentle = planned([move_to(2 * ramp + 4, 0)], on)
  wait = max(2 * gentle[0].wait, longer)

  // These many steps of braking and of speeding up are left out. Leaving out the whole move puts
  // the long wait at the job's start or end.
  unbraked = each(0, 1, 2, ramp + 2, gentle.size)
  unramped = each(0, 1, 2, ramp + 2, gentle.size)
  pulses = gentle[..gentle.size - unbraked] + [Pulse { wait, x: 1 }] + gentle[unramped..]

  // The long wait's own step is all the room that there is.
  has_room = unbraked % gentle.size + unramped % gentle.size <= 1
  expect (problem([move_to(pulses.size, 0)], pulses, on) is none) == has_room
}

// Makes the pulses of a random motion along x, from rest to rest. Each step has two random halves,
// at a steady acceleration within the limits, and the nozzle may linger wherever it comes to rest.
fn any_gentle_motion(edit rng: random.Rng, steps: Int, top_speed: Int, on: Machine) -> List<Pulse> {
  var pulses = List<Pulse>(), squared_speed = 0.0, due = rng.float(), push = 1.0
  (acceleration, clock) = (F64(on.acceleration), F64(on.ticks_per_second))
  for halves_left in reverse 0..2 * steps {
    if rng.below(8) == 0 {
      push = [-1.0, 1.0, 1.0, 2.0 * rng.float() - 1.0][rng.below(4)]
    }

    // It has to move in every half, so it can't be at rest at both ends of one.
    if squared_speed == 0.0 { push = 1.0 }
    lowest = if halves_left == 1 { acceleration / 2.0 } else { 0.0 }
    highest = min(F64(top_speed.pow(2)), acceleration * F64(halves_left))
    next = min(max(squared_speed + push * acceleration, lowest), highest)

    if squared_speed == 0.0 { due += F64(rng.below(1 << rng.below(31))) }
    due += clock / (squared_speed.sqrt() + next.sqrt())
    squared_speed = if next < 1.0e-3 { 0.0 } else { next }
    if halves_left % 2 == 0 {
      pulses.push(Pulse { wait: u32(due.floor().to_int() else panic("it's finite")), x: 1 })
      due -= due.floor()
    }
  }

  pulses
}

test "any motion within the limits passes, however it dawdles" (seed: u32) {
  var rng = random.new(u64(seed))
  on = machine_with(1 + rng.below(1 << rng.below(10)), 2 + rng.below(1 << rng.below(15)))
  (steps, speed) = (1 + rng.below(1 << rng.below(11)), on.max_speed >> rng.below(6))
  pulses = any_gentle_motion(edit rng, steps, speed, on)
  expect problem([move_to(steps, 0, speed: speed)], pulses, on) is none
}

test "one step from rest to rest has to take 10,000 ticks, less one for rounding" {
  step = [move_to(1, 0)]
  expect problem(step, [Pulse { wait: each(10_000, 9999), x: 1 }]) is none
  expect problem(step, [Pulse { wait: each(9998, 9900, 7071), x: 1 }]) == :not_at_rest
}

test "each stretch between rests may gain a tick of its own, and no more" {
  var gantry = Gantry(machine)
  gantry.order(move_to(1, 0))
  gantry.run([Pulse { wait: 9999, x: 1 }])
  gantry.rest()
  gantry.order(move_to(2, 0))

  var hurried = copy gantry
  gantry.run([Pulse { wait: 9999, x: 1 }])
  expect gantry.rest() succeeds
  hurried.run([Pulse { wait: 9998, x: 1 }])
  expect hurried.rest() fails Fault { problem: :not_at_rest, pulse: 2 }
}

// A thousand moves of this many steps, along x and y by turns.
fn staircase(steps: Int) -> List<Move> {
  List.filled_by(1000, at => move_to(steps * (at / 2 + 1), steps * ((at + 1) / 2)))
}

test "a staircase of single steps fails with a tenth too much acceleration" {
  stairs = staircase(1)
  (good, hurried) = (planned(stairs), planned(stairs, Machine { ..machine, acceleration: 44_000 }))
  expect lasts(good, 4_662_226) and problem(stairs, good) is none
  expect lasts(hurried, 4_445_276) and problem(stairs, hurried) is not none
}

type Nudge = Int where -2 <= it <= 2
type Percent = Int where 1 <= it <= 100

// As many of these as fit in the queue, so that the planner sees them all.
fn moves_by(offsets: [(Nudge, Nudge)], scale: Int = 1) -> List<Move> {
  var x = 0, y = 0, moves = List<Move>()
  for (dx, dy) in offsets.first_items(queue_capacity) {
    (x, y) = (x + scale * dx, y + scale * dy)
    moves.push(move_to(x, y))
  }

  moves
}

// The planner's pulses are the quickest that the limits allow, give or take a tick, and under a
// thousandth for its whole squared speeds. So this returns how far a pulse is sure to be too soon.
fn ticks_gained(pulse: Pulse, quickest: Pulse) -> F64 {
  0.999 * F64(quickest.wait) - F64(pulse.wait)
}

// The gantry allows one tick, and the planner's rounding can hide another.
const rounding = 2.0

test "however short the moves, no pulse may come sooner than the acceleration allows" (
  offsets: List<(Nudge, Nudge)>,
  ramp: Ramp,
  gap: Gap,
  excess: Percent,
) {
  (moves, on) = (moves_by(offsets), machine_with(ramp, gap))
  quickest = planned(moves, on)
  hurried = planned(moves, Machine { ..on, acceleration: on.acceleration * (100 + excess) / 100 })
  expect problem(moves, quickest, on) is none
  for at, pulse in hurried {
    if ticks_gained(pulse, quickest[at]) <= rounding { continue }
    var pulses = copy quickest
    pulses[at] = pulse
    expect problem(moves, pulses, on) is not none
  }
}

fn slow_middle(speed: Rate) -> List<Move> {
  [move_to(1000, 0, 0.3), move_to(1100, 0, 0.3, speed), move_to(2100, 0, 0.3)]
}

test "a slow move fails if it's entered or left too fast" {
  moves = slow_middle(100)
  good = planned(moves)
  expect (good[999].wait, good[1100].wait) == (5000, 5000) and problem(moves, good) is none

  (speed, waits) = each((280, (2949, 2950)), (110, (4837, 4837)))
  hurried = planned(slow_middle(speed))
  expect (hurried[999].wait, hurried[1100].wait) == waits
  (before, after) = each((hurried, hurried), (hurried, good), (good, hurried))
  expect problem(moves, before[..1000] + good[1000..1100] + after[1100..]) == :too_fast
}

test "a slow move fails if it has no ramps" {
  slow = [move_to(100, 0, speed: 141)]
  good = planned(slow)
  expect (good[0].wait, good[99].wait) == (8854, 8854) and problem(slow, good) is none

  level = List.filled(100, Pulse { wait: 7093, x: 1 })
  pulses = each(level, level[..50] + good[50..], good[..50] + level[50..])
  expect problem(slow, pulses) == :not_at_rest
}

type Crawl = Int where 50 <= it <= 1000

test "a move's speed binds from its very start to its very end" (
  steps: List<(Nudge, Crawl?)>,
  gap: Gap,
  excess: Percent,
) {
  on = machine_with(ramp: 200, gap)
  var moves = List<Move>(), looser = List<Move>(), at_cruise = List<Int>(), x = 0
  for (nudge, crawl) in steps.first_items(12) {
    (length, speed) = (1 + nudge * nudge, crawl else on.max_speed)
    x += length
    moves.push(move_to(x, 0, speed: speed))
    looser.push(move_to(x, 0, speed: speed * (100 + excess) / 100))
    at_cruise.grow_by(length, on.ticks_per_second.ceil_div(speed))
  }

  // Every step keeps to its move's speed on average, so only the ends can give it away.
  var pulses = planned(looser, on)
  for at, edit pulse in pulses { pulse.wait = max(pulse.wait, u32(at_cruise[at])) }

  quickest = planned(moves, on)
  expect problem(moves, quickest, on) is none
  for at, pulse in pulses {
    if ticks_gained(pulse, quickest[at]) <= rounding { continue }
    expect problem(moves, pulses, on) is not none
  }
}

test "a hurried staircase fails, though a slow clock hides the excess in each of its moves" {
  stairs = staircase(each(1, 2, 3))
  coarse = Machine { ..machine, ticks_per_second: 8000 }
  hurried = planned(stairs, Machine { ..coarse, acceleration: 40_400 })
  expect problem(stairs, planned(stairs, coarse), coarse) is none
  expect problem(stairs, hurried, coarse) is not none
}

test "an excess that only shows over a stretch is reported at pulse 512, or else at the rest" {
  coarse = Machine { ..machine, ticks_per_second: 8000 }
  looser = Machine { ..coarse, acceleration: 40_400 }
  stairs = staircase(1)
  var long = Gantry(coarse), short = Gantry(coarse)
  for move in stairs { long.order(move) }
  for move in stairs[..100] { short.order(move) }

  (all, first) = (planned(stairs, looser), planned(stairs[..100], looser))
  expect ticks(all) == 37_112 and ticks(first) == 3750
  expect long.run(all) fails Fault { problem: :too_abrupt, pulse: 512 }
  short.run(first)
  expect short.rest() fails Fault { problem: :too_abrupt, pulse: 100 }
}

type Coarse = Int where 2 <= it <= 50

test "no stretch of a job may gain on the planner, however little each pulse does" (
  offsets: List<(Nudge, Nudge)>,
  ramp: Ramp,
  gap: Coarse,
  excess: Percent,
) {
  (moves, on) = (moves_by(offsets, scale: each(1, 3, 40)), machine_with(ramp, gap))
  looser = each(
    Machine { ..on, acceleration: on.acceleration * (1000 + excess) / 1000 },
    Machine { ..on, corner_kick: on.corner_kick * (100 + excess) / 100 },
  )

  (quickest, hurried) = (planned(moves, on), planned(moves, looser))
  expect problem(moves, quickest, on) is none

  var gained = 0.0, most_gained = 0.0
  for at, pulse in hurried {
    gained = max(0.0, gained + ticks_gained(pulse, quickest[at]))
    most_gained = max(most_gained, gained)
  }

  expect most_gained <= rounding or problem(moves, hurried, on) is not none
}

test "a nozzle that's merely slow passes" {
  factor: u32 = each(2, 100, 100_000)
  slow = planned(line).map(pulse => Pulse { ..pulse, wait: pulse.wait * factor })
  expect problem(line, slow) is none
}

test "moves that are each planned and rounded afresh pass, with or without a rest between" (
  ramp: Ramp,
  gap: Coarse,
  steps: Ramp,
) {
  (on, rests) = (machine_with(ramp, gap), each(true, false))
  pulses = planned([move_to(steps - 1, 0)], on)
  var gantry = Gantry(on)
  for lot in 1..=20 {
    gantry.order(move_to(lot * pulses.size, 0))
    gantry.run(pulses)
    if rests { gantry.rest() }
  }

  expect gantry.rest() succeeds
}
