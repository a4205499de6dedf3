// What the gantry expects of a pause: a gentle stop, soon enough, and no pulse until it's over.

import ../../gantry { Fault, Gantry }
import ../../icing { Machine, Point, Pulse }
import ../jobs { machine, move_to, nimble, planned, queued }
import ../rig { Rig }
import ./samples { half_way }

// Returns a gantry that's been told of a pause, and given these pulses of a longer move.
fn paused_after(pulses: [Pulse]) -> Gantry {
  var gantry = Gantry(nimble)
  gantry.order(move_to(600, 0))
  gantry.pause(in_hand: pulses.size)
  gantry.run(pulses)
  gantry
}

test "a pause allows a stop partway, until it's over" {
  var gantry = paused_after(planned(half_way, nimble))
  gantry.rest()
  gantry.resume()
  gantry.run(planned([move_to(100, 0)], nimble))
  expect gantry.rest() fails Fault { problem: :stopped_short, pulse: 400 }
}

test "a jolt in stopping for a pause is noticed" {
  var gantry = paused_after(planned(half_way, nimble)[..299])
  expect gantry.rest() fails Fault { problem: :not_at_rest, pulse: 299 }
}

test "a percent too much acceleration after a pause is noticed" {
  var gantry = paused_after(planned(half_way, nimble))
  gantry.rest()
  gantry.resume()
  hurried = planned(half_way, Machine { ..nimble, acceleration: 50_500 })
  expect gantry.run(hurried) fails Fault { problem: :not_at_rest, pulse: 301 }
}

test "a restart that's much too quick is still reported as a jolt" {
  var gantry = paused_after(planned(half_way, nimble))
  gantry.rest()
  gantry.resume()
  hurried = planned(half_way, Machine { ..nimble, acceleration: 100_000 })
  expect gantry.run(hurried) fails Fault { problem: :not_at_rest, pulse: 301 }
}

test "a pulse that comes while it's held is noticed" {
  var gantry = paused_after(planned(half_way, nimble))
  gantry.rest()
  if each(false, true) { gantry.pause() }
  expect gantry.run(planned(half_way, nimble)) fails Fault {
    problem: :moved_while_held,
    pulse: 301,
  }
}

test "a cancel ends a pause, so a later stop partway is noticed" {
  var gantry = paused_after(planned(half_way, nimble))
  gantry.rest()
  gantry.cancel(Point { x: 300, y: 0 }, 1)
  gantry.order(move_to(900, 0))
  gantry.run(planned(half_way, nimble))
  expect gantry.rest() fails Fault { problem: :stopped_short, pulse: 600 }
}

test "taking a move back doesn't end a pause" {
  var gantry = paused_after(planned(half_way, nimble))
  gantry.rest()
  gantry.order(move_to(0, 0))
  gantry.take_back(1)
  expect gantry.run(planned(half_way, nimble)) fails Fault {
    problem: :moved_while_held,
    pulse: 301,
  }
}

test "the gantry fails a pause with no braking" {
  var rig = queued([move_to(10_000, 0, 0.25, speed: 1200)])
  _ = rig.send(1002)
  rig.pause()
  expect rig.gantry.rest() fails Fault { problem: :not_at_rest, pulse: 1002 }
}

test "the gantry fails a stop partway that it wasn't told of" {
  var rig = queued([move_to(10_000, 0, 0.25, speed: 1200)])
  _ = rig.send(1002)
  rig.planner.pause()
  expect rig.send() fails Fault { problem: :stopped_short, pulse: 1020 }
}

// A rig that's at top speed, 1,000 pulses into a long move.
fn under_way() -> Rig {
  var rig = queued([move_to(100_000, 0)])
  _ = rig.send(1000)
  rig
}

test "the planner's braking for a pause passes" {
  var rig = under_way()
  rig.pause()
  expect rig.send().size == 200 and rig.is_at(1200, 0)
}

test "a controller that ignores a pause fails, even if it's paused again" {
  var rig = under_way()
  rig.gantry.pause()
  _ = rig.send(100)
  if each(false, true) { rig.gantry.pause() }
  expect rig.send() fails Fault { problem: :ignored_pause, pulse: 1201 }
}

test "a step beyond a pause's limit is reported as a restart, if the gantry had rested" {
  var rig = under_way(), unrested = copy rig.gantry
  rig.pause()
  unrested.pause()
  unrested.run(rig.send())

  one_more = [Pulse { wait: 7071, x: 1 }]
  expect rig.gantry.run(one_more) fails Fault { problem: :moved_while_held, pulse: 1201 }
  expect unrested.run(one_more) fails Fault { problem: :ignored_pause, pulse: 1201 }
}

test "a resume lifts the limit" {
  var rig = under_way()
  rig.gantry.pause()
  _ = rig.send(100)
  rig.gantry.resume()
  _ = rig.send()
  expect rig.is_at(100_000, 0)
}

test "the pulses that were in hand at a pause come before the braking ones" {
  var rig = queued([move_to(100_000, 0)])
  _ = rig.send(500)
  var told = copy rig.gantry, told_too_few = copy rig.gantry
  _ = rig.send(500)
  rig.pause()
  _ = rig.send()

  told.pause(500)
  told.run(rig.sent[500..])
  told.rest()

  told_too_few.pause(499)
  expect told_too_few.run(rig.sent[500..]) fails Fault { problem: :ignored_pause, pulse: 1200 }
}

test "the fault says that the nozzle didn't stop" {
  fault = Fault { problem: :ignored_pause, pulse: 1201 }
  expect "{fault}" == "the gantry failed at pulse 1201: it didn't stop for a pause"
}

type Speed = Int where 1 <= it <= 4000
type Acceleration = Int where 10_000 <= it <= 1_000_000
type Few = Int where 0 <= it <= 300
type Event = send(Few) | pause(Few) | resume | cancel | take_back

test "a controller that never pauses fails at the first pulse beyond a stop from top speed" (
  max_speed: Speed,
  acceleration: Acceleration,
  events: List<Event>,
) {
  on = Machine { ..machine, max_speed, acceleration }
  var braking = 0
  while 2 * acceleration * braking < max_speed * max_speed { braking += 1 }

  // How many more pulses the gantry should accept, if it's paused.
  var rig = Rig(on), left: Int? = none
  for event in events.first_items(40) + [:pause(0), :send(300), :send(300), :send(300)] {
    while rig.planner.unfinished_moves() < 3 {
      rig.push(move_to(rig.planner.destination.x + 1000, 0))
    }

    match event {
      :send(count) => {
        if left is some(most) and count > most {
          pulse = rig.sent.size + most + 1
          expect rig.send(count) fails Fault { problem: :ignored_pause, pulse: (pulse) }
          return
        }

        _ = rig.send(count)
        left = left.map(most => most - count)
      }
      :pause(in_hand) => {
        rig.gantry.pause(in_hand)
        left = left else (in_hand + braking)
      }
      :resume => {
        rig.gantry.resume()
        left = none
      }
      :cancel => {
        _ = rig.cancel()
        left = none
      }
      :take_back => { _ = rig.take_back(1) }
    }
  }
}
