// The gantry's limit on how far a nozzle may go on after a pause.

import ../gantry { Fault, Gantry }
import ../icing { Machine, Planner, Pulse }
import ./jobs { machine, move_to, queued }
import ./rig { Rig }

// A rig that's at top speed, 1,000 pulses into a long move.
fn under_way() -> Rig {
  var rig = queued([move_to(100_000, 0)])
  _ = rig.send(1000)
  rig
}

test "the planner's braking for a pause passes" {
  var rig = under_way()
  rig.pause()
  expect rig.send().size == 200 and rig.is_at(1200, 0)
}

test "a controller that ignores a pause fails, even if it's paused again" {
  var rig = under_way()
  rig.gantry.pause()
  _ = rig.send(100)
  if each(false, true) { rig.gantry.pause() }
  expect rig.send() fails Fault { problem: :ignored_pause, pulse: 1201 }
}

test "a step beyond a pause's limit is reported as a restart, if the gantry had rested" {
  var rig = under_way(), unrested = copy rig.gantry
  rig.pause()
  unrested.pause()
  unrested.run(rig.send())

  one_more = [Pulse { wait: 7071, x: 1 }]
  expect rig.gantry.run(one_more) fails Fault { problem: :moved_while_held, pulse: 1201 }
  expect unrested.run(one_more) fails Fault { problem: :ignored_pause, pulse: 1201 }
}

test "a resume lifts the limit" {
  var rig = under_way()
  rig.gantry.pause()
  _ = rig.send(100)
  rig.gantry.resume()
  _ = rig.send()
  expect rig.is_at(100_000, 0)
}

test "the pulses that were in hand at a pause come before the braking ones" {
  var rig = queued([move_to(100_000, 0)])
  _ = rig.send(500)
  var told = copy rig.gantry, told_too_few = copy rig.gantry
  _ = rig.send(500)
  rig.pause()
  _ = rig.send()

  told.pause(500)
  told.run(rig.sent[500..])
  told.rest()

  told_too_few.pause(499)
  expect told_too_few.run(rig.sent[500..]) fails Fault { problem: :ignored_pause, pulse: 1200 }
}

test "the fault says that the nozzle didn't stop" {
  fault = Fault { problem: :ignored_pause, pulse: 1201 }
  expect "{fault}" == "the gantry failed at pulse 1201: it didn't stop for a pause"
}

type Speed = Int where 1 <= it <= 4000
type Acceleration = Int where 10_000 <= it <= 1_000_000
type Few = Int where 0 <= it <= 300
type Event = send(Few) | pause(Few) | resume | cancel | take_back

test "a controller that never pauses fails at the first pulse beyond a stop from top speed" (
  max_speed: Speed,
  acceleration: Acceleration,
  events: List<Event>,
) {
  on = Machine { ..machine, max_speed, acceleration }
  var braking = 0
  while 2 * acceleration * braking < max_speed * max_speed { braking += 1 }

  // How many more pulses the gantry should accept, if it's paused.
  var rig = Rig(on), left: Int? = none
  for event in events.first_items(40) + [:pause(0), :send(300), :send(300), :send(300)] {
    while rig.planner.unfinished_moves() < 3 {
      rig.push(move_to(rig.planner.destination.x + 1000, 0))
    }

    match event {
      :send(count) => {
        if left is some(most) and count > most {
          pulse = rig.sent.size + most + 1
          expect rig.send(count) fails Fault { problem: :ignored_pause, pulse: (pulse) }
          return
        }

        _ = rig.send(count)
        left = left.map(most => most - count)
      }
      :pause(in_hand) => {
        rig.gantry.pause(in_hand)
        left = left else (in_hand + braking)
      }
      :resume => {
        rig.gantry.resume()
        left = none
      }
      :cancel => {
        _ = rig.cancel()
        left = none
      }
      :take_back => { _ = rig.take_back(1) }
    }
  }
}
