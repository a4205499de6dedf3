import ./tests/jobs { move_to, nimble, planned, pump_steps, queued, ticks }

type Nearby = Int where -60 <= it <= 60
type Room = Int where 1 <= it <= 20

test "a move takes its length at its speed, plus the time to get up to that speed" {
  expect ticks(planned([move_to(1000, 0)], nimble)) is 539_999..=540_000
  expect ticks(planned([move_to(1000, 0, speed: 500)], nimble)) is 2_009_999..=2_010_000
}

test "a line that's cut into many moves is no slower" {
  expect ticks(planned(List.filled_by(500, at => move_to(2 * (at + 1), 0)), nimble))
    is 539_999..=540_000
}

test "the motors add up to the last move's end" (points: List<(Nearby, Nearby)>) {
  pulses = planned(points.map(((x, y)) => move_to(x, y)) + [move_to(7, -9)], nimble)
  expect pulses.sum(pulse => Int(pulse.x)) == 7 and pulses.sum(pulse => Int(pulse.y)) == -9
}

test "the buffer's size changes nothing" (points: List<(Nearby, Nearby, Flow)>, room: Room) {
  moves = points.map(((x, y, flow)) => move_to(x, y, flow))
  expect planned(moves, nimble, room) == planned(moves, nimble)
}

test "each stroke's icing is rounded by itself" {
  expect pump_steps(planned([move_to(4, 0, 0.1), move_to(8, 0, 0.1)], nimble)) == 1
  expect pump_steps(planned([move_to(4, 0, 0.1), move_to(4, 0, 0.1), move_to(8, 0, 0.1)], nimble))
    == 1
  expect pump_steps(planned([move_to(4, 0, 0.1), move_to(4, 0), move_to(8, 0, 0.1)], nimble)) == 0
  expect pump_steps(planned([move_to(4, 0, 0.1), move_to(4, 9), move_to(8, 9, 0.1)], nimble)) == 0
}

test "a step pin gets two ticks, even when a pulse's time rounds to just under that" {
  // The first two moves leave no fraction of a tick to make up for the third's rounding.
  flat_out = Machine {
    ticks_per_second: 40_042,
    max_speed: 20_021,
    acceleration: 200_420_220,
    corner_kick: 1,
  }

  var planner = Planner(flat_out), buffer = [Pulse {}; 8], waits = List<Int>()
  for (x, speed) in [(1, 8848), (2, 12_398), (7, 20_021)] {
    planner.push(move_to(x, 0, speed: speed))
    count = planner.fill(edit buffer)
    for pulse in buffer[..count] { waits.push(pulse.wait) }
  }

  expect waits == [6, 5, 5, 2, 2, 2, 4]
}

test "a full queue refuses a move, and has room again once a move is done" {
  var planner = Planner(nimble), buffer = [Pulse {}; 100]
  for n in 1..=queue_capacity { planner.push(move_to(3 * n, 0)) }
  expect planner.push(move_to(0, 5)) fails QueueFull {}
  expect planner.destination == Point { x: 3 * queue_capacity, y: 0 }
  expect planner.fill(edit buffer) == 3
  planner.push(move_to(0, 5))
}

test "a full queue refuses even a travel to nowhere, which then doesn't end the stroke" {
  var rig = queued(List.filled_by(64, at => move_to(at + 1, 0, 0.1)))
  expect rig.push(move_to(64, 0)) fails QueueFull {}
  expect "{QueueFull {}}" == "the planner already holds 64 moves"

  _ = rig.send(1)
  rig.push(move_to(68, 0, 0.1))
  _ = rig.send()
  expect rig.sent.size == 68 and pump_steps(rig.sent) == 7
}

test "a move that goes nowhere makes no pulses" {
  var planner = Planner(nimble, Point { x: 5, y: 5 }), buffer = [Pulse {}; 4]
  planner.push(move_to(5, 5, 0.5))
  expect planner.is_idle() and planner.fill(edit buffer) == 0
}

test "the planner says where its pulses have led, and how many moves are unfinished" {
  var planner = Planner(nimble, Point { x: 5, y: 5 }), buffer = [Pulse {}; 6]
  planner.push(move_to(-4, 8))
  planner.push(move_to(-4, 8))
  expect planner.point_reached() == Point { x: 5, y: 5 } and planner.unfinished_moves() == 1

  expect planner.fill(edit buffer) == 6
  planner.push(move_to(-4, 6))
  expect planner.point_reached() == Point { x: -1, y: 7 } and planner.unfinished_moves() == 2

  expect planner.fill(edit buffer) == 3
  expect planner.point_reached() == Point { x: -4, y: 8 } and planner.unfinished_moves() == 1

  expect planner.fill(edit buffer) == 2
  expect planner.point_reached() == Point { x: -4, y: 6 } and planner.unfinished_moves() == 0
}

test "a cancel frees the queue, and reports each move that it drops only once" {
  var planner = Planner(nimble), buffer = [Pulse {}; 100]
  expect planner.cancel() == 0
  for n in 1..=queue_capacity { planner.push(move_to(1000 * n, 0)) }
  expect planner.fill(edit buffer) == 100
  expect planner.cancel() == queue_capacity and planner.unfinished_moves() == 1
  expect planner.destination == Point { x: 140, y: 0 }
  expect planner.cancel() == 0

  for n in 1..queue_capacity { planner.push(move_to(0, n)) }
  expect planner.is_full() and planner.cancel() == queue_capacity - 1
  expect planner.destination == Point { x: 140, y: 0 }
}

test "a cancel doesn't count a move that ends right at the stop" {
  var planner = Planner(nimble), buffer = [Pulse {}; 100]
  planner.push(move_to(140, 0))
  planner.push(move_to(200, 0))
  expect planner.fill(edit buffer) == 100 and planner.cancel() == 1
  expect planner.destination == Point { x: 140, y: 0 }
}

// Does `between` between two moves that each call for 0.4 of a pump step.
fn pump_steps_around(between: fn(edit Planner)) -> Int {
  var planner = Planner(nimble), buffer = [Pulse {}; 8]
  planner.push(move_to(4, 0, 0.1))
  expect planner.fill(edit buffer[..4]) == 4
  between(edit planner)
  planner.resume()
  planner.push(move_to(8, 0, 0.1))
  expect planner.fill(edit buffer[4..]) == 4
  pump_steps(buffer)
}

test "a cancel ends a stroke, and a pause doesn't" {
  expect pump_steps_around(planner => planner.pause()) == 1
  expect pump_steps_around(planner => { _ = planner.cancel() }) == 0
}
