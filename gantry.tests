// A checker that passed everything would be no use, so these give it pulses that are wrong.

import ./tests/jobs { move_to, nimble, planned, problem }
import ./tests/gantry/samples { half_way, hook }

test "good pulses pass, and are counted" {
  var gantry = Gantry(nimble)
  for move in hook { gantry.order(move) }
  gantry.run(planned(hook, nimble))
  gantry.rest()
  expect (gantry.x, gantry.y) == (0, 0)
  expect (gantry.pulses, gantry.axis_steps, gantry.pump_steps) == (1100, 1400, 140)
}

test "a lost step is noticed" {
  var pulses = planned(hook, nimble)
  pulses[each(0, 299, 500, 1099)] = Pulse { wait: 9000 }
  expect problem(hook, pulses, nimble) == :off_line
}

test "a move that ends one step to the side is noticed" {
  // Only the steps are changed, since another line's timing would be a second problem.
  var pulses = planned([move_to(300, 7)], nimble)
  pulses[299].y = each(-1, 1)
  expect problem([move_to(300, 7)], pulses, nimble) == :off_line
}

test "a motor that dithers is noticed, though it stays near the line" {
  var pulses = planned([move_to(300, 1)], nimble)
  pulses[100].y = 1
  pulses[101].y = -1
  expect problem([move_to(300, 1)], pulses, nimble) == :off_line
}

test "too many pulses or too few are noticed" {
  expect problem(hook[..2], planned(hook, nimble), nimble) == :unordered
  expect problem(hook, planned(hook[..2], nimble), nimble) == :stopped_short
}

test "too much icing, too little and a drip are noticed" {
  expect problem([move_to(300, 0, 0.2)], planned([move_to(300, 0, 0.207)], nimble), nimble)
    == :wrong_icing
  expect problem([move_to(300, 0, 0.2)], planned([move_to(300, 0, 0.193)], nimble), nimble)
    == :wrong_icing
  expect problem([move_to(300, 0)], planned([move_to(300, 0, 0.002)], nimble), nimble)
    == :wrong_icing
}

// Orders the moves, and cancels after the first 200 of the pulses. Then it orders `later`.
fn problem_with_cancel(
  moves: [Move],
  stop: Point,
  dropped: Size,
  later: [Move],
  pulses: [Pulse],
) -> Problem? {
  var gantry = Gantry(nimble)
  for move in moves { gantry.order(move) }
  {
    gantry.run(pulses[..200])
    gantry.cancel(stop, dropped)
    for move in later { gantry.order(move) }
    gantry.run(pulses[200..])
    gantry.rest()
  } catch fault {
    return fault.problem
  }

  none
}

const there_and_back = [move_to(600, 0), move_to(0, 0)]

test "a cancel's stop has to be just where it was said to be" {
  pulses = planned(half_way, nimble)
  expect problem_with_cancel(there_and_back, Point { x: 300, y: 0 }, 2, [], pulses) is none
  expect problem_with_cancel(there_and_back, Point { x: 301, y: 0 }, 2, [], pulses)
    == :stopped_short
  expect problem_with_cancel(there_and_back, Point { x: 299, y: 0 }, 2, [], pulses) == :not_at_rest

  (x, y) = each((300, 1), (199, 0), (600, 0), (-300, 0))
  expect problem_with_cancel(there_and_back, Point { x, y }, 2, [], pulses) == :wrong_stop
}

test "a cancel's count of moves has to be right" {
  (stop, pulses) = (Point { x: 300, y: 0 }, planned(half_way, nimble))
  expect problem_with_cancel(there_and_back, stop, each(0, 1), [], pulses) == :stopped_short
  expect problem_with_cancel(there_and_back, stop, 3, [], pulses) == :wrong_stop
}

test "going straight through a cancel's stop is noticed" {
  later = [move_to(600, 0)]
  stopping = planned(half_way, nimble) + planned(half_way, nimble)
  stop = Point { x: 300, y: 0 }
  (moves, dropped) = each((there_and_back[..], 2), (half_way[..], 0))
  expect problem_with_cancel(moves, stop, dropped, later, stopping) is none
  expect problem_with_cancel(moves, stop, dropped, later, planned(later, nimble)) == :not_at_rest
}

test "a cancel with no braking is noticed" {
  stop = Point { x: 200, y: 0 }
  expect problem_with_cancel(there_and_back, stop, 2, [], planned(half_way, nimble)[..200])
    == :not_at_rest
}

// Orders the moves, and takes some back after `sent` of the pulses. Then it orders `later`.
fn problem_with_take_back(
  moves: [Move],
  sent: Size,
  taken: Size,
  later: [Move],
  pulses: [Pulse],
) -> Problem? {
  var gantry = Gantry(nimble)
  for move in moves { gantry.order(move) }
  {
    gantry.run(pulses[..sent])
    gantry.take_back(taken)
    for move in later { gantry.order(move) }
    gantry.run(pulses[sent..])
    gantry.rest()
  } catch fault {
    return fault.problem
  }

  none
}

test "the pulses have to be those of just the moves that weren't taken back" {
  pulses = planned(hook[..1], nimble)
  expect problem_with_take_back(hook, 200, 2, [], pulses) is none
  expect problem_with_take_back(hook, 200, each(0, 1), [], pulses) == :stopped_short
  expect problem_with_take_back(hook, 200, 2, [], pulses + planned([move_to(0, 400, 0.2)], nimble))
    == :unordered
}

test "taking back a move that has begun, or was never ordered, is noticed" {
  expect problem_with_take_back(hook, 0, 3, [], []) is none

  (sent, taken) = each((0, 4), (1, 3), (300, 3), (301, 2))
  expect problem_with_take_back(hook, sent, taken, [], planned(hook, nimble)) == :wrong_take_back
}

test "taking back a move that was needed for braking is noticed" {
  moves = [move_to(300, 0), move_to(600, 0)]
  expect problem_with_take_back(moves, each(299, 300), 1, [], planned(moves, nimble)[..300])
    == :not_at_rest
}

test "going straight through the new end is noticed, unless nothing was taken back" {
  moves = [move_to(300, 0), move_to(0, 0)]
  later = [move_to(600, 0)]
  stopping = planned(half_way, nimble) + planned(half_way, nimble)
  expect problem_with_take_back(moves, 200, 1, later, stopping) is none
  expect problem_with_take_back(moves, 200, 1, later, planned(later, nimble)) == :not_at_rest
  expect problem_with_take_back(half_way, 200, 0, later, planned(later, nimble)) is none
}
