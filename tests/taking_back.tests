// Worked examples of taking moves back, and the rules that tie them together.

import ../gantry { Fault }
import ../icing { Coordinate, Flow, Move, Point, QueueFull }
import ./jobs { lasts, move_to, pump_steps, queued, short_hops, steps }
import ./rig { Rig }

const three_sides = [
  move_to(1000, 0, 0.3, speed: 1200),
  move_to(1000, 1000, 0.3, speed: 1200),
  move_to(0, 1000, 0.3, speed: 1200),
]

fn is_bound_for(job: Rig, x: Coordinate, y: Coordinate) -> Bool {
  job.planner.destination == Point { x, y }
}

// Takes the rest of the pulses, and checks the whole job's totals.
fn finish(edit job: Rig, pulses: Size, ticks: Int, pumped: Size) {
  _ = job.send()
  expect job.sent.size == pulses and lasts(job.sent, ticks) and pump_steps(job.sent) == pumped
}

test "the latest move is taken back, and the others finish" {
  var job = queued(three_sides)
  _ = job.send(100)
  expect job.take_back(1) == 1
  expect job.planner.unfinished_moves() == 2 and is_bound_for(job, 1000, 1000)
  finish(edit job, pulses: 2000, ticks: 1_714_191, pumped: 600)
  expect job.is_at(1000, 1000)
}

test "a move that has begun stays, however many are asked for" {
  var job = queued(three_sides)
  _ = job.send(100)
  expect job.take_back(each(1000, Int.max_value())) == 2
  expect job.planner.unfinished_moves() == 1 and is_bound_for(job, 1000, 0)
  finish(edit job, pulses: 1000, ticks: 863_333, pumped: 300)
}

test "the room of moves that are taken back is free at once" {
  var job = queued(short_hops)
  expect job.take_back(10) == 10 and is_bound_for(job, 1080, 0)
  for n in 1..=10 { job.push(move_to(1080, 20 * n)) }
  expect job.push(move_to(1080, 220)) fails QueueFull {}

  expect job.take_back(100) == 64 and job.planner.is_idle() and is_bound_for(job, 0, 0)
  expect job.send().is_empty()
}

test "a later move starts from rest in a new stroke, even if it's straight ahead" {
  var job = queued([move_to(1001, 0, 0.3, speed: 1200), move_to(1001, 500, 0.3, speed: 1200)])
  _ = job.send(100)
  expect job.take_back(1) == 1
  job.push(move_to(2002, 0, 0.3, speed: 1200))
  finish(edit job, pulses: 2002, ticks: 1_728_333, pumped: 600)
  expect pump_steps(job.sent[..1001]) == 300
}

test "taking back no move changes nothing" {
  var job = queued([move_to(1001, 0, 0.3, speed: 1200)])
  expect job.take_back(0) == 0
  _ = job.send(100)
  expect job.take_back(1) == 0
  job.push(move_to(2002, 0, 0.3, speed: 1200))
  finish(edit job, pulses: 2002, ticks: 1_698_333, pumped: 601)
}

test "a pause stays in force" {
  var job = queued(three_sides)
  _ = job.send(100)
  job.pause()
  expect job.send().size == 18 and job.take_back(3) == 2
  expect job.planner.is_held() and job.is_at(118, 0) and is_bound_for(job, 1000, 0)
  job.resume()
  finish(edit job, pulses: 1000, ticks: 893_333, pumped: 300)
}

test "a move that went nowhere doesn't count" {
  var job = queued(three_sides)
  job.push(move_to(0, 1000))
  expect job.take_back(1) == 1 and is_bound_for(job, 1000, 1000)
  finish(edit job, pulses: 2000, ticks: 1_714_191, pumped: 600)
}

test "the gantry fails if it isn't told that moves were taken back" {
  var job = queued(three_sides)
  _ = job.send(100)
  expect job.planner.take_back(1000) == 2
  expect job.send() fails Fault { problem: :stopped_short, pulse: 1000 }
}

test "the gantry fails the pulses of moves that it was told were taken back" {
  var job = queued(three_sides)
  job.gantry.take_back(2)
  expect job.send() fails Fault { problem: :not_at_rest, pulse: 1000 }
}

test "the moves that the nozzle needs for braking stay, and stay whole" {
  // From top speed, it takes 200 pulses to stop.
  (sent, taken, end) = each((510, 28, 720), (520, 28, 720), (521, 27, 740), (1061, 0, 1280))
  var job = queued(short_hops)
  _ = job.send(sent)
  expect job.take_back(64) == taken and is_bound_for(job, end, 0)
  _ = job.send()
  expect job.is_at(end, 0)
}

test "the move after a corner stays once it's too late to stop at the corner" {
  (sent, taken, y) = each((982, 2, 0), (983, 1, 1000), (1000, 1, 1000))
  var job = queued(three_sides)
  _ = job.send(sent)
  expect job.take_back(2) == taken
  _ = job.send()
  expect job.is_at(1000, y)
}

test "a planner that's held between two moves can take back the next one" {
  var job = queued(short_hops)
  _ = job.send(520)
  job.pause()
  _ = job.send()
  expect job.take_back(64) == 28 and job.planner.is_idle() and job.planner.is_held()
  expect job.is_at(720, 0) and is_bound_for(job, 720, 0)
}

test "a move that a cancel cut short isn't taken back, though later ones are" {
  var job = queued(short_hops)
  _ = job.send(510)
  expect job.cancel() == 29
  job.push(move_to(2000, 0))
  _ = job.send(each(0, 1, 190, 199, 200))
  expect job.take_back(64) == 1 and is_bound_for(job, 710, 0)
  _ = job.send()
  expect job.is_at(710, 0)
}

test "the gantry can be told that moves were taken back while it's behind the planner" {
  var job = queued(short_hops)
  var behind = copy job.gantry
  _ = job.send(510)
  behind.take_back(job.take_back(64))
  _ = job.send()
  behind.run(job.sent)
  behind.rest()
}

type Nearby = Int where -60 <= it <= 60
type Few = Int where 0 <= it <= 10

test "the moves that stay make the steps that they would have, and the others make none" (
  points: List<(Nearby, Nearby, Flow)>,
  running: u8,
  count: Few,
) {
  var job = queued([]), lengths = List<Int>()
  for (x, y, flow) in points.first_items(64) {
    from = job.planner.destination
    pulses = max((x - from.x).abs(), (y - from.y).abs())
    if pulses > 0 { lengths.push(pulses) }
    job.push(move_to(x, y, flow))
  }

  _ = job.send(running)
  var left_alone = copy job
  taken = job.take_back(count)
  _ = job.send()
  _ = left_alone.send()
  expect steps(job.sent) == steps(left_alone.sent[..lengths[..lengths.size - taken].sum()])
  expect taken > 0 or job.sent == left_alone.sent
}
