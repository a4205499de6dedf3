// Worked examples of taking moves back, and the rules that tie them together.

import ../icing { Coordinate, Flow, Point, QueueFull }
import ./jobs { lasts, move_to, pump_steps, queued, short_hops, steps, three_sides }
import ./rig { Rig }

fn is_bound_for(rig: Rig, x: Coordinate, y: Coordinate) -> Bool {
  rig.planner.destination == Point { x, y }
}

// Takes the rest of the pulses, and checks the whole job's totals.
fn finish(edit rig: Rig, pulses: Size, ticks: Int, pumped: Size) {
  _ = rig.send()
  expect rig.sent.size == pulses and lasts(rig.sent, ticks) and pump_steps(rig.sent) == pumped
}

test "the latest move is taken back, and the others finish" {
  var rig = queued(three_sides)
  _ = rig.send(100)
  expect rig.take_back(1) == 1
  expect rig.planner.unfinished_moves() == 2 and is_bound_for(rig, 1000, 1000)
  finish(edit rig, pulses: 2000, ticks: 1_714_191, pumped: 600)
  expect rig.is_at(1000, 1000)
}

test "a move that has begun stays, however many are asked for" {
  var rig = queued(three_sides)
  _ = rig.send(100)
  expect rig.take_back(each(1000, Int.max_value())) == 2
  expect rig.planner.unfinished_moves() == 1 and is_bound_for(rig, 1000, 0)
  finish(edit rig, pulses: 1000, ticks: 863_333, pumped: 300)
}

test "the room of moves that are taken back is free at once" {
  var rig = queued(short_hops)
  expect rig.take_back(10) == 10 and is_bound_for(rig, 1080, 0)
  for n in 1..=10 { rig.push(move_to(1080, 20 * n)) }
  expect rig.push(move_to(1080, 220)) fails QueueFull {}

  expect rig.take_back(100) == 64 and rig.planner.is_idle() and is_bound_for(rig, 0, 0)
  expect rig.send().is_empty()
}

test "a later move starts from rest in a new stroke, even if it's straight ahead" {
  var rig = queued([move_to(1001, 0, 0.3, speed: 1200), move_to(1001, 500, 0.3, speed: 1200)])
  _ = rig.send(100)
  expect rig.take_back(1) == 1
  rig.push(move_to(2002, 0, 0.3, speed: 1200))
  finish(edit rig, pulses: 2002, ticks: 1_728_333, pumped: 600)
  expect pump_steps(rig.sent[..1001]) == 300
}

test "taking back no move changes nothing" {
  var rig = queued([move_to(1001, 0, 0.3, speed: 1200)])
  expect rig.take_back(0) == 0
  _ = rig.send(100)
  expect rig.take_back(1) == 0
  rig.push(move_to(2002, 0, 0.3, speed: 1200))
  finish(edit rig, pulses: 2002, ticks: 1_698_333, pumped: 601)
}

test "a pause stays in force" {
  var rig = queued(three_sides)
  _ = rig.send(100)
  rig.pause()
  expect rig.send().size == 18 and rig.take_back(3) == 2
  expect rig.planner.is_held() and rig.is_at(118, 0) and is_bound_for(rig, 1000, 0)
  rig.resume()
  finish(edit rig, pulses: 1000, ticks: 893_333, pumped: 300)
}

test "a move that went nowhere doesn't count" {
  var rig = queued(three_sides)
  rig.push(move_to(0, 1000))
  expect rig.take_back(1) == 1 and is_bound_for(rig, 1000, 1000)
  finish(edit rig, pulses: 2000, ticks: 1_714_191, pumped: 600)
}

test "the moves that the nozzle needs for braking stay, and stay whole" {
  // From top speed, it takes 200 pulses to stop.
  (sent, taken, end) = each((510, 28, 720), (520, 28, 720), (521, 27, 740), (1061, 0, 1280))
  var rig = queued(short_hops)
  _ = rig.send(sent)
  expect rig.take_back(64) == taken and is_bound_for(rig, end, 0)
  _ = rig.send()
  expect rig.is_at(end, 0)
}

test "the move after a corner stays once it's too late to stop at the corner" {
  (sent, taken, y) = each((982, 2, 0), (983, 1, 1000), (1000, 1, 1000))
  var rig = queued(three_sides)
  _ = rig.send(sent)
  expect rig.take_back(2) == taken
  _ = rig.send()
  expect rig.is_at(1000, y)
}

test "a planner that's held between two moves can take back the next one" {
  var rig = queued(short_hops)
  _ = rig.send(520)
  rig.pause()
  _ = rig.send()
  expect rig.take_back(64) == 28 and rig.planner.is_idle() and rig.planner.is_held()
  expect rig.is_at(720, 0) and is_bound_for(rig, 720, 0)
}

test "a move that a cancel cut short isn't taken back, though later ones are" {
  var rig = queued(short_hops)
  _ = rig.send(510)
  expect rig.cancel() == 29
  rig.push(move_to(2000, 0))
  _ = rig.send(each(0, 1, 190, 199, 200))
  expect rig.take_back(64) == 1 and is_bound_for(rig, 710, 0)
  _ = rig.send()
  expect rig.is_at(710, 0)
}

type Nearby = Int where -60 <= it <= 60
type Few = Int where 0 <= it <= 10

test "the moves that stay make the steps that they would have, and the others make none" (
  points: List<(Nearby, Nearby, Flow)>,
  running: u8,
  count: Few,
) {
  var rig = queued([]), lengths = List<Int>()
  for (x, y, flow) in points.first_items(64) {
    from = rig.planner.destination
    pulses = max((x - from.x).abs(), (y - from.y).abs())
    if pulses > 0 { lengths.push(pulses) }
    rig.push(move_to(x, y, flow))
  }

  _ = rig.send(running)
  var left_alone = copy rig
  taken = rig.take_back(count)
  _ = rig.send()
  _ = left_alone.send()
  expect steps(rig.sent) == steps(left_alone.sent[..lengths[..lengths.size - taken].sum()])
  expect taken > 0 or rig.sent == left_alone.sent
}
