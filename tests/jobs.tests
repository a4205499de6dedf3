// The machines and the helpers that the planner's tests and the gantry's share.

import ../gantry { Gantry, Problem }
import ../icing { Coordinate, Flow, Machine, Move, Planner, Point, Pulse, Rate, max_rate }
import ./rig { Rig }

pub const machine = Machine {
  ticks_per_second: 1_000_000,
  max_speed: 4000,
  acceleration: 40_000,
  corner_kick: 400,
}

// This one is at top speed after 40 steps, and not 200, so even short moves get to cruise.
pub const nimble = Machine {
  ticks_per_second: 1_000_000,
  max_speed: 2000,
  acceleration: 50_000,
  corner_kick: 200,
}

pub fn move_to(x: Coordinate, y: Coordinate, flow: Flow = 0.0, speed: Rate = max_rate) -> Move {
  Move { to: Point { x, y }, flow, speed }
}

pub const short_hops: List<Move> = List.filled_by(64, at => move_to(20 * (at + 1), 0))

pub const three_sides = [
  move_to(1000, 0, 0.3, speed: 1200),
  move_to(1000, 1000, 0.3, speed: 1200),
  move_to(0, 1000, 0.3, speed: 1200),
]

// The planner's pulses for these moves, with its queue kept full and a buffer of `room`.
pub fn planned(moves: [Move], by: Machine = machine, room: Size = 256) -> List<Pulse> {
  var planner = Planner(by), buffer = List.filled(room, Pulse {})
  var pulses = List<Pulse>(), pushed = 0
  while pushed < moves.size or not planner.is_idle() {
    while pushed < moves.size and not planner.is_full() {
      planner.push(moves[pushed])
      pushed += 1
    }

    count = planner.fill(edit buffer)
    pulses.extend(buffer[..count])
  }

  pulses
}

// What a new gantry finds wrong with these pulses, as the whole of a job.
pub fn problem(moves: [Move], pulses: [Pulse], on: Machine = machine) -> Problem? {
  var gantry = Gantry(on)
  for move in moves { gantry.order(move) }
  gantry.run(pulses) catch fault { return fault.problem }
  gantry.rest() catch fault { return fault.problem }
  none
}

// A rig that has been given these moves, and has yet to send a pulse.
pub fn queued(moves: [Move]) -> Rig {
  var rig = Rig(machine)
  for move in moves { rig.push(move) }
  rig
}

pub fn ticks(pulses: [Pulse]) -> Int { pulses.sum(pulse => Int(pulse.wait)) }

// Times are good to two ticks.
pub fn lasts(pulses: [Pulse], expected: Int) -> Bool { (ticks(pulses) - expected).abs() <= 2 }

pub fn pump_steps(pulses: [Pulse]) -> Int { pulses.count(pulse => pulse.pump) }

pub fn steps(pulses: [Pulse]) -> List<Pulse> { pulses.map(pulse => Pulse { ..pulse, wait: 0 }) }
