// The machine and the helpers that the worked examples share.

import ../gantry { Gantry, Problem }
import ../icing { Coordinate, Machine, Move, Planner, Point, Pulse }
import ./rig { Rig }

pub const machine = Machine {
  ticks_per_second: 1_000_000,
  max_speed: 4000,
  acceleration: 40_000,
  corner_kick: 400,
}

pub fn travel(x: Coordinate, y: Coordinate) -> Move { Move { to: Point { x, y } } }

pub const short_hops: List<Move> = List.filled_by(64, at => travel(20 * (at + 1), 0))

// The planner's pulses for these moves, with its queue kept full.
pub fn planned(moves: [Move], by: Machine = machine) -> List<Pulse> {
  var planner = Planner(by), buffer = [Pulse {}; 256], pulses = List<Pulse>(), pushed = 0
  while pushed < moves.size or not planner.is_idle() {
    while pushed < moves.size and not planner.is_full() {
      planner.push(moves[pushed])
      pushed += 1
    }

    count = planner.fill(edit buffer)
    pulses.extend(buffer[..count])
  }

  pulses
}

// What a new gantry finds wrong with these pulses, as the whole of a job.
pub fn problem(moves: [Move], pulses: [Pulse], on: Machine = machine) -> Problem? {
  var gantry = Gantry(on)
  for move in moves { gantry.order(move) }
  gantry.run(pulses) catch fault { return fault.problem }
  gantry.rest() catch fault { return fault.problem }
  none
}

// A rig that has been given these moves, and has yet to send a pulse.
pub fn queued(moves: [Move]) -> Rig {
  var rig = Rig(machine)
  for move in moves { rig.push(move) }
  rig
}

pub fn ticks(pulses: [Pulse]) -> Int { pulses.sum(pulse => Int(pulse.wait)) }

// Times are good to two ticks.
pub fn lasts(pulses: [Pulse], expected: Int) -> Bool { (ticks(pulses) - expected).abs() <= 2 }

pub fn pump_steps(pulses: [Pulse]) -> Int { pulses.count(pulse => pulse.pump) }

pub fn steps(pulses: [Pulse]) -> List<Pulse> { pulses.map(pulse => Pulse { ..pulse, wait: 0 }) }
