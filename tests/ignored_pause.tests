// The gantry's limit on how far a nozzle may go on after a pause.

import ../gantry { Fault }
import ./jobs { Job, travel }

// A job that's at top speed, 1,000 pulses into a long move.
fn under_way() -> Job {
  var job = Job([travel(100_000, 0)])
  _ = job.send(1000)
  job
}

test "the planner's braking for a pause passes" {
  var job = under_way()
  job.pause()
  expect job.send().size == 200 and job.is_at(1200, 0)
}

test "a controller that ignores a pause fails, even if it's paused again" {
  var job = under_way()
  job.gantry.pause()
  _ = job.send(100)
  if each(false, true) { job.gantry.pause() }
  expect job.send() fails Fault { pulse: 1201, .. }
}

test "a resume lifts the limit" {
  var job = under_way()
  job.gantry.pause()
  _ = job.send(100)
  job.gantry.resume()
  _ = job.send()
  expect job.is_at(100_000, 0)
}
