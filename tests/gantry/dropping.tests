// What the gantry expects when moves are dropped, by a cancel or by taking them back.

import ../../gantry { Fault, Gantry, Problem }
import ../../icing { Move, Point, Pulse }
import ../jobs { move_to, nimble, planned, queued, short_hops, three_sides }
import ./samples { half_way, hook }

// What the gantry is told, with the arguments of its method.
type Drop = cancel(Point, Size) | take_back(Size)

// Orders the moves, and drops some after `sent` of the pulses. Then it orders `later`.
fn problem_with(moves: [Move], sent: Size, drop: Drop, later: [Move], pulses: [Pulse]) -> Problem? {
  var gantry = Gantry(nimble)
  for move in moves { gantry.order(move) }
  {
    gantry.run(pulses[..sent])
    match drop {
      :cancel(stop, dropped) => gantry.cancel(stop, dropped)
      :take_back(taken) => gantry.take_back(taken)
    }

    for move in later { gantry.order(move) }
    gantry.run(pulses[sent..])
    gantry.rest()
  } catch fault {
    return fault.problem
  }

  none
}

const there_and_back = [move_to(600, 0), move_to(0, 0)]

test "a cancel's stop has to be just where it was said to be" {
  pulses = planned(half_way, nimble)
  expect problem_with(there_and_back, 200, :cancel(Point { x: 300, y: 0 }, 2), [], pulses) is none
  expect problem_with(there_and_back, 200, :cancel(Point { x: 301, y: 0 }, 2), [], pulses)
    == :stopped_short
  expect problem_with(there_and_back, 200, :cancel(Point { x: 299, y: 0 }, 2), [], pulses)
    == :not_at_rest

  (x, y) = each((300, 1), (199, 0), (600, 0), (-300, 0))
  expect problem_with(there_and_back, 200, :cancel(Point { x, y }, 2), [], pulses) == :wrong_stop
}

test "a cancel's count of moves has to be right" {
  (stop, pulses) = (Point { x: 300, y: 0 }, planned(half_way, nimble))
  expect problem_with(there_and_back, 200, :cancel(stop, each(0, 1)), [], pulses) == :stopped_short
  expect problem_with(there_and_back, 200, :cancel(stop, 3), [], pulses) == :wrong_stop
}

test "going straight through a cancel's stop is noticed" {
  later = [move_to(600, 0)]
  stopping = planned(half_way, nimble) + planned(half_way, nimble)
  stop = Point { x: 300, y: 0 }
  (moves, dropped) = each((there_and_back[..], 2), (half_way[..], 0))
  expect problem_with(moves, 200, :cancel(stop, dropped), later, stopping) is none
  expect problem_with(moves, 200, :cancel(stop, dropped), later, planned(later, nimble))
    == :not_at_rest
}

test "a cancel with no braking is noticed" {
  stop = Point { x: 200, y: 0 }
  expect problem_with(there_and_back, 200, :cancel(stop, 2), [], planned(half_way, nimble)[..200])
    == :not_at_rest
}

test "the gantry can be told of a cancel while it's behind the planner" {
  var rig = queued(short_hops)
  var behind = copy rig.gantry
  _ = rig.send(510)
  behind.cancel(Point { x: 710, y: 0 }, rig.cancel())
  _ = rig.send()
  behind.run(rig.sent)
  behind.rest()
}

test "the pulses have to be those of just the moves that weren't taken back" {
  pulses = planned(hook[..1], nimble)
  expect problem_with(hook, 200, :take_back(2), [], pulses) is none
  expect problem_with(hook, 200, :take_back(each(0, 1)), [], pulses) == :stopped_short

  too_many = pulses + planned([move_to(0, 400, 0.2)], nimble)
  expect problem_with(hook, 200, :take_back(2), [], too_many) == :unordered
}

test "taking back a move that has begun, or was never ordered, is noticed" {
  expect problem_with(hook, 0, :take_back(3), [], []) is none

  (sent, taken) = each((0, 4), (1, 3), (300, 3), (301, 2))
  expect problem_with(hook, sent, :take_back(taken), [], planned(hook, nimble)) == :wrong_take_back
}

test "taking back a move that was needed for braking is noticed" {
  moves = [move_to(300, 0), move_to(600, 0)]
  expect problem_with(moves, each(299, 300), :take_back(1), [], planned(moves, nimble)[..300])
    == :not_at_rest
}

test "going straight through the new end is noticed, unless nothing was taken back" {
  moves = [move_to(300, 0), move_to(0, 0)]
  later = [move_to(600, 0)]
  stopping = planned(half_way, nimble) + planned(half_way, nimble)
  expect problem_with(moves, 200, :take_back(1), later, stopping) is none
  expect problem_with(moves, 200, :take_back(1), later, planned(later, nimble)) == :not_at_rest
  expect problem_with(half_way, 200, :take_back(0), later, planned(later, nimble)) is none
}

test "the gantry fails if it isn't told that moves were taken back" {
  var rig = queued(three_sides)
  _ = rig.send(100)
  expect rig.planner.take_back(1000) == 2
  expect rig.send() fails Fault { problem: :stopped_short, pulse: 1000 }
}

test "the gantry fails the pulses of moves that it was told were taken back" {
  var rig = queued(three_sides)
  rig.gantry.take_back(2)
  expect rig.send() fails Fault { problem: :not_at_rest, pulse: 1000 }
}

test "the gantry can be told that moves were taken back while it's behind the planner" {
  var rig = queued(short_hops)
  var behind = copy rig.gantry
  _ = rig.send(510)
  behind.take_back(rig.take_back(64))
  _ = rig.send()
  behind.run(rig.sent)
  behind.rest()
}
