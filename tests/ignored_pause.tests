// The gantry's limit on how far a nozzle may go on after a pause.

import ../gantry { Fault, Gantry }
import ../icing { Machine, Planner }
import ./jobs { Job, machine, travel }

// A job that's at top speed, 1,000 pulses into a long move.
fn under_way() -> Job {
  var job = Job([travel(100_000, 0)])
  _ = job.send(1000)
  job
}

test "the planner's braking for a pause passes" {
  var job = under_way()
  job.pause()
  expect job.send().size == 200 and job.is_at(1200, 0)
}

test "a controller that ignores a pause fails, even if it's paused again" {
  var job = under_way()
  job.gantry.pause()
  _ = job.send(100)
  if each(false, true) { job.gantry.pause() }
  expect job.send() fails Fault { pulse: 1201, .. }
}

test "a resume lifts the limit" {
  var job = under_way()
  job.gantry.pause()
  _ = job.send(100)
  job.gantry.resume()
  _ = job.send()
  expect job.is_at(100_000, 0)
}

type Speed = Int where 1 <= it <= 4000
type Acceleration = Int where 10_000 <= it <= 1_000_000
type Few = Int where 0 <= it <= 300
type Event = send(Few) | pause | resume | cancel | take_back

test "a controller that never pauses fails at the first pulse beyond a stop from top speed" (
  max_speed: Speed,
  acceleration: Acceleration,
  events: List<Event>,
) {
  on = Machine { ..machine, max_speed, acceleration }
  var braking = 0
  while 2 * acceleration * braking < max_speed * max_speed { braking += 1 }

  // How many more pulses the gantry should accept, if it's paused.
  var job = Job { planner: Planner(on), gantry: Gantry(on) }, left: Int? = none
  for event in events.first_items(40) + [:pause, :send(300), :send(300), :send(300)] {
    while job.planner.unfinished_moves() < 3 {
      job.push(travel(job.planner.destination.x + 1000, 0))
    }

    match event {
      :send(count) => {
        if left is some(most) and count > most {
          pulse = job.sent.size + most + 1
          expect job.send(count) fails Fault { pulse: (pulse), .. }
          return
        }

        _ = job.send(count)
        left = left.map(most => most - count)
      }
      :pause => {
        job.gantry.pause()
        left = left else braking
      }
      :resume => {
        job.gantry.resume()
        left = none
      }
      :cancel => {
        _ = job.cancel()
        left = none
      }
      :take_back => { _ = job.take_back(1) }
    }
  }
}
