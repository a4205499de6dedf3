// Worked examples of pausing, resuming and cancelling, and the rules that tie them together.

import ../icing { Flow, Point, QueueFull }
import ./jobs { lasts, move_to, planned, pump_steps, queued, short_hops, steps, ticks }

const long_line = [move_to(10_000, 0, 0.25, speed: 1200)]

test "left alone, the long line takes its usual time" {
  var rig = queued(long_line)
  expect rig.send().size == 10_000 and lasts(rig.sent, 8_363_333) and pump_steps(rig.sent) == 2500
}

test "a pause stops partway through a move, and a resume finishes it" {
  var rig = queued(long_line)
  _ = rig.send(1002)
  rig.pause()
  expect not rig.planner.is_held()

  braking = rig.send()
  expect braking.size == 18 and lasts(braking, 30_000)
  expect rig.planner.is_held() and not rig.planner.is_idle() and rig.is_at(1020, 0)
  expect rig.planner.unfinished_moves() == 1 and pump_steps(rig.sent) == 255

  rig.resume()
  expect rig.send().size == 8980 and rig.is_at(10_000, 0)
  expect pump_steps(rig.sent) == 2500 and lasts(rig.sent, 8_393_333)
}

test "a resume while braking speeds up again without a stop" {
  var rig = queued(long_line)
  _ = rig.send(1002)
  rig.pause()
  for _ in 0..9 { expect rig.send(1).size == 1 and not rig.planner.is_held() }
  rig.resume()

  // At 1,200 steps a second, a pulse takes 833.3 ticks.
  expect rig.send(9).all(pulse => pulse.wait > 834)
  expect rig.send(100).all(pulse => pulse.wait is 833..=834)
  _ = rig.send()
  expect rig.is_at(10_000, 0) and lasts(rig.sent, 8_365_907)
}

test "a pause brakes through as many moves as it takes, and a cancel then drops the rest" {
  var rig = queued(short_hops)
  _ = rig.send(510)
  rig.pause()
  braking = rig.send()
  expect braking.size == 200 and lasts(braking, 100_000)
  expect rig.planner.is_held() and rig.is_at(710, 0) and rig.planner.unfinished_moves() == 29

  expect rig.cancel() == 29 and rig.planner.is_idle() and not rig.planner.is_held()
  expect rig.planner.destination == Point { x: 710, y: 0 }
}

test "a pause brakes round a corner" {
  var rig = queued([move_to(1000, 0, 0.25, speed: 1200), move_to(1000, 1000, 0.25, speed: 1200)])
  _ = rig.send(990)
  rig.pause()
  expect rig.send().size == 11
  expect rig.planner.is_held() and rig.is_at(1000, 1) and rig.planner.unfinished_moves() == 1
}

test "a cancel says at once where it will stop, and later moves go on from there" {
  var rig = queued([move_to(3000, 1100, 0.25, speed: 1200), move_to(3000, 0, 0.25, speed: 1200)])
  _ = rig.send(900)
  expect rig.is_at(900, 330)
  expect rig.cancel() == 2 and rig.planner.destination == Point { x: 917, y: 336 }

  rig.push(move_to(0, 0))
  expect rig.send(17).size == 17 and rig.is_at(917, 336) and pump_steps(rig.sent) == 244
  going_home = rig.send()
  expect going_home.size == 917 and pump_steps(going_home) == 0 and rig.is_at(0, 0)
}

test "a cancel stops even if the next move is straight ahead, and a resume doesn't undo it" {
  var rig = queued(long_line)
  _ = rig.send(1002)
  expect rig.cancel() == 1
  rig.push(move_to(2020, 0, 0.25, speed: 1200))
  if each(false, true) { rig.resume() }
  expect lasts(rig.send(18), 30_000) and rig.is_at(1020, 0)

  later = rig.send()
  expect later.size == 1000 and lasts(later, 863_333) and pump_steps(later) == 250
}

test "a cancel can stop at a point that it has yet to leave and come back to" {
  var rig = queued([move_to(1000, 0, 0.25, speed: 1200), move_to(0, 0, 0.25, speed: 1200)])
  _ = rig.send(999)
  expect rig.cancel() == 1 and rig.planner.destination == rig.planner.point_reached()
  expect rig.send().size == 2 and rig.is_at(999, 0)
}

test "a new planner that's paused fills its queue, and later runs as if it hadn't been" {
  var rig = queued([]), unpaused = queued(short_hops)
  rig.pause()
  for move in short_hops { rig.push(move) }
  expect rig.push(move_to(0, 0)) fails QueueFull {}
  expect rig.send().is_empty() and rig.planner.is_held() and rig.is_at(0, 0)

  rig.resume()
  expect rig.send() == unpaused.send()
}

test "a pause outlasts the moves, and holds those that come later" {
  var rig = queued([move_to(1000, 0)])
  _ = rig.send(900)
  rig.pause()
  expect rig.send().size == 100 and rig.planner.is_idle() and rig.planner.is_held()

  rig.push(move_to(2000, 0))
  expect rig.planner.is_held() and not rig.planner.is_idle() and rig.send().is_empty()

  rig.resume()
  later = rig.send()
  expect later.size == 1000 and ticks(later) == 350_000
}

test "a stop just after a corner doesn't lower that corner's limit" {
  moves = [move_to(1000, 0), move_to(1000, 1000)]
  var rig = queued(moves)
  _ = rig.send(900)
  rig.pause()
  expect rig.send().size == 101 and rig.planner.is_held() and rig.is_at(1000, 1)
  expect ticks(rig.sent) == 350_250 and rig.sent[..1000] == planned(moves)[..1000]
}

test "a second pause, and moves that come while braking, don't shift the stop" {
  var rig = queued([move_to(1020, 0, 0.25, speed: 1200)])
  _ = rig.send(1002)
  var left_alone = copy rig
  rig.pause()
  _ = rig.send(each(0..=18))
  rig.pause()
  rig.push(move_to(2000, 0, 0.25, speed: 1200))
  _ = rig.send()
  _ = left_alone.send()
  expect rig.sent == left_alone.sent and rig.planner.is_held()
}

test "a resume with no pause changes nothing" {
  var rig = queued(short_hops), left_alone = queued(short_hops)
  _ = rig.send(510)
  rig.resume()
  _ = rig.send()
  expect rig.sent == left_alone.send()
}

type Nearby = Int where -60 <= it <= 60
type Few = Int where 0 <= it <= 40

test "however a job is paused and resumed, only its waits differ" (
  points: List<(Nearby, Nearby, Flow)>,
  turns: List<(Few, Few)>,
) {
  moves = points.first_items(64).map(((x, y, flow)) => move_to(x, y, flow))
  var rig = queued(moves), left_alone = queued(moves)
  for (running, paused) in turns {
    _ = rig.send(running)
    rig.pause()
    _ = rig.send(paused)
    rig.resume()
  }

  _ = rig.send()
  expect steps(rig.sent) == steps(left_alone.send())
}

test "a cancel stops with the very pulses that a pause would" (
  points: List<(Nearby, Nearby, Flow)>,
  running: u8,
) {
  var rig = queued(points.first_items(64).map(((x, y, flow)) => move_to(x, y, flow)))
  _ = rig.send(running)
  var paused = copy rig
  paused.pause()
  braking = paused.send()
  expect rig.cancel() == paused.planner.unfinished_moves()
  expect rig.planner.destination == paused.planner.point_reached()
  expect rig.send() == braking
}
