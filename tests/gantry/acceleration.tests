// The gantry's limit on acceleration, which a start, a stop or a stall can break too.

import random
import ../../icing { Machine, Pulse }
import ../jobs { lasts, machine, move_to, nimble, planned, problem }
import ./samples {
  Gap, Nudge, Percent, Ramp, hook, line, machine_with, moves_by, rounding, staircase, ticks_gained,
}

test "a percent too much acceleration is noticed" {
  hurried = planned(hook, Machine { ..nimble, acceleration: 50_500 })
  expect problem(hook, hurried, nimble) == :not_at_rest

  // With the start as it should be, it's the slope that gives it away.
  expect problem(hook, planned(hook, nimble)[..150] + hurried[150..], nimble) == :too_abrupt
}

test "twice the acceleration is noticed, even when pulses are only a few ticks apart" {
  fast = Machine { ..nimble, max_speed: 200_000, acceleration: 400_000 }
  long = [move_to(100_000, 0)]
  hurried = planned([move_to(68_000, 0)], Machine { ..fast, acceleration: 800_000 })

  // They reach 160,000 steps a second after 32,000 pulses and 16,000. Only the rest of the way up
  // to top speed, and back down, is hurried.
  good = planned(long, fast)
  expect problem(long, good, fast) is none
  expect problem(long, good[..32_000] + hurried[16_000..52_000] + good[68_000..], fast)
    == :too_abrupt
}

test "a stumble at full speed is noticed" {
  var pulses = planned(hook, nimble)
  pulses[150].wait += 20
  expect problem(hook, pulses, nimble) == :too_abrupt
}

test "starting or stopping at speed is noticed" {
  pulses = planned([move_to(600, 0)], nimble)
  expect problem([move_to(300, 0)], pulses[..300], nimble) == :not_at_rest
  expect problem([move_to(599, 0)], pulses[..599], nimble) == :not_at_rest
  expect problem([move_to(599, 0)], pulses[1..], nimble) == :not_at_rest
}

test "a dead stop from full speed fails, however long it lasts" {
  var pulses = planned(line)
  expect pulses[499].wait == 250 and problem(line, pulses) is none

  pulses[499].wait = each(100_000, 200_000, 4_294_967_295)
  expect problem(line, pulses) == :too_abrupt
}

test "a long wait doesn't make up for a start or a stop with no ramp" {
  var pulses = List.filled(1000, Pulse { wait: 250, x: 1 })
  pulses[0].wait = 200_000
  pulses[999].wait = 200_000
  expect problem(line, pulses) == :too_abrupt
}

test "a gentle stop, a long wait and a gentle start pass" {
  var pulses = planned([move_to(500, 0)]) + planned([move_to(500, 0)])
  pulses[500].wait = 200_000
  expect problem(line, pulses) is none
}

test "a long wait passes just if the nozzle has room to stop and to start again" (
  ramp: Ramp,
  gap: Gap,
  longer: u32,
) {
  on = machine_with(ramp, gap)
  gentle = planned([move_to(2 * ramp + 4, 0)], on)
  wait = max(2 * gentle[0].wait, longer)

  // These many steps of braking and of speeding up are left out. Leaving out the whole move puts
  // the long wait at the job's start or end.
  unbraked = each(0, 1, 2, ramp + 2, gentle.size)
  unramped = each(0, 1, 2, ramp + 2, gentle.size)
  pulses = gentle[..gentle.size - unbraked] + [Pulse { wait, x: 1 }] + gentle[unramped..]

  // The long wait's own step is all the room that there is.
  has_room = unbraked % gentle.size + unramped % gentle.size <= 1
  expect (problem([move_to(pulses.size, 0)], pulses, on) is none) == has_room
}

// Makes the pulses of a random motion along x, from rest to rest. Each step has two random halves,
// at a steady acceleration within the limits, and the nozzle may linger wherever it comes to rest.
fn any_gentle_motion(edit rng: random.Rng, steps: Int, top_speed: Int, on: Machine) -> List<Pulse> {
  var pulses = List<Pulse>(), squared_speed = 0.0, due = rng.float(), push = 1.0
  (acceleration, clock) = (F64(on.acceleration), F64(on.ticks_per_second))
  for halves_left in reverse 0..2 * steps {
    if rng.below(8) == 0 {
      push = [-1.0, 1.0, 1.0, 2.0 * rng.float() - 1.0][rng.below(4)]
    }

    // It has to move in every half, so it can't be at rest at both ends of one.
    if squared_speed == 0.0 { push = 1.0 }
    lowest = if halves_left == 1 { acceleration / 2.0 } else { 0.0 }
    highest = min(F64(top_speed.pow(2)), acceleration * F64(halves_left))
    next = min(max(squared_speed + push * acceleration, lowest), highest)

    if squared_speed == 0.0 { due += F64(rng.below(1 << rng.below(31))) }
    due += clock / (squared_speed.sqrt() + next.sqrt())
    squared_speed = if next < 1.0e-3 { 0.0 } else { next }
    if halves_left % 2 == 0 {
      pulses.push(Pulse { wait: u32(due.floor().to_int() else panic("it's finite")), x: 1 })
      due -= due.floor()
    }
  }

  pulses
}

test "any motion within the limits passes, however it dawdles" (seed: u32) {
  var rng = random.new(u64(seed))
  on = machine_with(1 + rng.below(1 << rng.below(10)), 2 + rng.below(1 << rng.below(15)))
  (steps, speed) = (1 + rng.below(1 << rng.below(11)), on.max_speed >> rng.below(6))
  pulses = any_gentle_motion(edit rng, steps, speed, on)
  expect problem([move_to(steps, 0, speed: speed)], pulses, on) is none
}

test "a staircase of single steps fails with a tenth too much acceleration" {
  stairs = staircase(1)
  (good, hurried) = (planned(stairs), planned(stairs, Machine { ..machine, acceleration: 44_000 }))
  expect lasts(good, 4_662_226) and problem(stairs, good) is none
  expect lasts(hurried, 4_445_276) and problem(stairs, hurried) is not none
}

test "however short the moves, no pulse may come sooner than the acceleration allows" (
  offsets: List<(Nudge, Nudge)>,
  ramp: Ramp,
  gap: Gap,
  excess: Percent,
) {
  (moves, on) = (moves_by(offsets), machine_with(ramp, gap))
  quickest = planned(moves, on)
  hurried = planned(moves, Machine { ..on, acceleration: on.acceleration * (100 + excess) / 100 })
  expect problem(moves, quickest, on) is none
  for at, pulse in hurried {
    if ticks_gained(pulse, quickest[at]) <= rounding { continue }
    var pulses = copy quickest
    pulses[at] = pulse
    expect problem(moves, pulses, on) is not none
  }
}
