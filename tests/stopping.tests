// Worked examples of pausing, resuming and cancelling, and the rules that tie them together.

import ../gantry { Fault }
import ../icing { Coordinate, Flow, Move, Point, QueueFull }
import ./jobs { lasts, move_to, planned, pump_steps, queued, short_hops, steps, ticks }

const long_line = [move_to(10_000, 0, 0.25, speed: 1200)]

test "left alone, the long line takes its usual time" {
  var job = queued(long_line)
  expect job.send().size == 10_000 and lasts(job.sent, 8_363_333) and pump_steps(job.sent) == 2500
}

test "a pause stops partway through a move, and a resume finishes it" {
  var job = queued(long_line)
  _ = job.send(1002)
  job.pause()
  expect not job.planner.is_held()

  braking = job.send()
  expect braking.size == 18 and lasts(braking, 30_000)
  expect job.planner.is_held() and not job.planner.is_idle() and job.is_at(1020, 0)
  expect job.planner.unfinished_moves() == 1 and pump_steps(job.sent) == 255

  job.resume()
  expect job.send().size == 8980 and job.is_at(10_000, 0)
  expect pump_steps(job.sent) == 2500 and lasts(job.sent, 8_393_333)
}

test "a resume while braking speeds up again without a stop" {
  var job = queued(long_line)
  _ = job.send(1002)
  job.pause()
  for _ in 0..9 { expect job.send(1).size == 1 and not job.planner.is_held() }
  job.resume()

  // At 1,200 steps a second, a pulse takes 833.3 ticks.
  expect job.send(9).all(pulse => pulse.wait > 834)
  expect job.send(100).all(pulse => pulse.wait is 833..=834)
  _ = job.send()
  expect job.is_at(10_000, 0) and lasts(job.sent, 8_365_907)
}

test "a pause brakes through as many moves as it takes, and a cancel then drops the rest" {
  var job = queued(short_hops)
  _ = job.send(510)
  job.pause()
  braking = job.send()
  expect braking.size == 200 and lasts(braking, 100_000)
  expect job.planner.is_held() and job.is_at(710, 0) and job.planner.unfinished_moves() == 29

  expect job.cancel() == 29 and job.planner.is_idle() and not job.planner.is_held()
  expect job.planner.destination == Point { x: 710, y: 0 }
}

test "a pause brakes round a corner" {
  var job = queued([move_to(1000, 0, 0.25, speed: 1200), move_to(1000, 1000, 0.25, speed: 1200)])
  _ = job.send(990)
  job.pause()
  expect job.send().size == 11
  expect job.planner.is_held() and job.is_at(1000, 1) and job.planner.unfinished_moves() == 1
}

test "a cancel says at once where it will stop, and later moves go on from there" {
  var job = queued([move_to(3000, 1100, 0.25, speed: 1200), move_to(3000, 0, 0.25, speed: 1200)])
  _ = job.send(900)
  expect job.is_at(900, 330)
  expect job.cancel() == 2 and job.planner.destination == Point { x: 917, y: 336 }

  job.push(move_to(0, 0))
  expect job.send(17).size == 17 and job.is_at(917, 336) and pump_steps(job.sent) == 244
  going_home = job.send()
  expect going_home.size == 917 and pump_steps(going_home) == 0 and job.is_at(0, 0)
}

test "a cancel stops even if the next move is straight ahead, and a resume doesn't undo it" {
  var job = queued(long_line)
  _ = job.send(1002)
  expect job.cancel() == 1
  job.push(move_to(2020, 0, 0.25, speed: 1200))
  if each(false, true) { job.resume() }
  expect lasts(job.send(18), 30_000) and job.is_at(1020, 0)

  later = job.send()
  expect later.size == 1000 and lasts(later, 863_333) and pump_steps(later) == 250
}

test "a cancel can stop at a point that it has yet to leave and come back to" {
  var job = queued([move_to(1000, 0, 0.25, speed: 1200), move_to(0, 0, 0.25, speed: 1200)])
  _ = job.send(999)
  expect job.cancel() == 1 and job.planner.destination == job.planner.point_reached()
  expect job.send().size == 2 and job.is_at(999, 0)
}

test "the gantry can be told of a cancel while it's behind the planner" {
  var job = queued(short_hops)
  var behind = copy job.gantry
  _ = job.send(510)
  behind.cancel(Point { x: 710, y: 0 }, job.cancel())
  _ = job.send()
  behind.run(job.sent)
  behind.rest()
}

test "a new planner that's paused fills its queue, and later runs as if it hadn't been" {
  var job = queued([]), unpaused = queued(short_hops)
  job.pause()
  for move in short_hops { job.push(move) }
  expect job.push(move_to(0, 0)) fails QueueFull {}
  expect job.send().is_empty() and job.planner.is_held() and job.is_at(0, 0)

  job.resume()
  expect job.send() == unpaused.send()
}

test "a pause outlasts the moves, and holds those that come later" {
  var job = queued([move_to(1000, 0)])
  _ = job.send(900)
  job.pause()
  expect job.send().size == 100 and job.planner.is_idle() and job.planner.is_held()

  job.push(move_to(2000, 0))
  expect job.planner.is_held() and not job.planner.is_idle() and job.send().is_empty()

  job.resume()
  later = job.send()
  expect later.size == 1000 and ticks(later) == 350_000
}

test "a stop just after a corner doesn't lower that corner's limit" {
  moves = [move_to(1000, 0), move_to(1000, 1000)]
  var job = queued(moves)
  _ = job.send(900)
  job.pause()
  expect job.send().size == 101 and job.planner.is_held() and job.is_at(1000, 1)
  expect ticks(job.sent) == 350_250 and job.sent[..1000] == planned(moves)[..1000]
}

test "a second pause, and moves that come while braking, don't shift the stop" {
  var job = queued([move_to(1020, 0, 0.25, speed: 1200)])
  _ = job.send(1002)
  var left_alone = copy job
  job.pause()
  _ = job.send(each(0..=18))
  job.pause()
  job.push(move_to(2000, 0, 0.25, speed: 1200))
  _ = job.send()
  _ = left_alone.send()
  expect job.sent == left_alone.sent and job.planner.is_held()
}

test "a resume with no pause changes nothing" {
  var job = queued(short_hops), left_alone = queued(short_hops)
  _ = job.send(510)
  job.resume()
  _ = job.send()
  expect job.sent == left_alone.send()
}

test "the gantry fails a pause with no braking" {
  var job = queued(long_line)
  _ = job.send(1002)
  job.pause()
  expect job.gantry.rest() fails Fault { problem: :not_at_rest, pulse: 1002 }
}

test "the gantry fails a stop partway that it wasn't told of" {
  var job = queued(long_line)
  _ = job.send(1002)
  job.planner.pause()
  expect job.send() fails Fault { problem: :stopped_short, pulse: 1020 }
}

type Nearby = Int where -60 <= it <= 60
type Few = Int where 0 <= it <= 40

test "however a job is paused and resumed, only its waits differ" (
  points: List<(Nearby, Nearby, Flow)>,
  turns: List<(Few, Few)>,
) {
  moves = points.first_items(64).map(((x, y, flow)) => move_to(x, y, flow))
  var job = queued(moves), left_alone = queued(moves)
  for (running, paused) in turns {
    _ = job.send(running)
    job.pause()
    _ = job.send(paused)
    job.resume()
  }

  _ = job.send()
  expect steps(job.sent) == steps(left_alone.send())
}

test "a cancel stops with the very pulses that a pause would" (
  points: List<(Nearby, Nearby, Flow)>,
  running: u8,
) {
  var job = queued(points.first_items(64).map(((x, y, flow)) => move_to(x, y, flow)))
  _ = job.send(running)
  var paused = copy job
  paused.pause()
  braking = paused.send()
  expect job.cancel() == paused.planner.unfinished_moves()
  expect job.planner.destination == paused.planner.point_reached()
  expect job.send() == braking
}
