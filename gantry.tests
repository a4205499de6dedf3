// A checker that passed everything would be no use, so these give it pulses that are wrong.

import ./icing { Coordinate, Flow, Planner }

const machine = Machine {
  ticks_per_second: 1_000_000,
  max_speed: 2000,
  acceleration: 50_000,
  corner_kick: 200,
}

fn move_to(x: Coordinate, y: Coordinate, flow: Flow = 0.0) -> Move {
  Move { to: Point { x, y }, flow }
}

fn planned(moves: [Move], by: Machine = machine) -> List<Pulse> {
  var planner = Planner(by), buffer = [Pulse {}; 256], pulses = List<Pulse>()
  for move in moves { planner.push(move) }
  while not planner.is_idle() {
    count = planner.fill(edit buffer)
    pulses.extend(buffer[..count])
  }

  pulses
}

fn problem(moves: [Move], pulses: [Pulse]) -> Problem? {
  var gantry = Gantry(machine)
  for move in moves { gantry.order(move) }
  gantry.run(pulses) catch fault { return fault.problem }
  gantry.rest() catch fault { return fault.problem }
  none
}

const hook = [move_to(300, 0, 0.2), move_to(300, 400, 0.2), move_to(0, 0)]

test "good pulses pass, and are counted" {
  var gantry = Gantry(machine)
  for move in hook { gantry.order(move) }
  gantry.run(planned(hook))
  gantry.rest()
  expect (gantry.x, gantry.y) == (0, 0)
  expect (gantry.pulses, gantry.axis_steps, gantry.pump_steps) == (1100, 1400, 140)
}

test "a lost step is noticed" {
  var pulses = planned(hook)
  pulses[each(0, 299, 500, 1099)] = Pulse { wait: 9000 }
  expect problem(hook, pulses) == :off_line
}

test "a move that ends one step to the side is noticed" {
  expect problem([move_to(300, 7)], planned([move_to(300, each(6, 8))])) == :off_line
}

test "too many pulses or too few are noticed" {
  expect problem(hook[..2], planned(hook)) == :unordered
  expect problem(hook, planned(hook[..2])) == :stopped_short
}

test "too much icing, too little and a drip are noticed" {
  expect problem([move_to(300, 0, 0.2)], planned([move_to(300, 0, 0.207)])) == :wrong_icing
  expect problem([move_to(300, 0, 0.2)], planned([move_to(300, 0, 0.193)])) == :wrong_icing
  expect problem([move_to(300, 0)], planned([move_to(300, 0, 0.002)])) == :wrong_icing
}
