// The machine and the helpers that the worked examples share.

import ../gantry { Gantry, Problem }
import ../icing { Coordinate, Machine, Move, Planner, Point, Pulse }

pub const machine = Machine {
  ticks_per_second: 1_000_000,
  max_speed: 4000,
  acceleration: 40_000,
  corner_kick: 400,
}

pub fn travel(x: Coordinate, y: Coordinate) -> Move { Move { to: Point { x, y } } }

pub const short_hops: List<Move> = List.filled_by(64, at => travel(20 * (at + 1), 0))

// The planner's pulses for these moves, with its queue kept full.
pub fn planned(moves: [Move], by: Machine = machine) -> List<Pulse> {
  var planner = Planner(by), buffer = [Pulse {}; 256], pulses = List<Pulse>(), pushed = 0
  while pushed < moves.size or not planner.is_idle() {
    while pushed < moves.size and not planner.is_full() {
      planner.push(moves[pushed])
      pushed += 1
    }

    count = planner.fill(edit buffer)
    pulses.extend(buffer[..count])
  }

  pulses
}

// What a new gantry finds wrong with these pulses, as the whole of a job.
pub fn problem(moves: [Move], pulses: [Pulse], on: Machine = machine) -> Problem? {
  var gantry = Gantry(on)
  for move in moves { gantry.order(move) }
  gantry.run(pulses) catch fault { return fault.problem }
  gantry.rest() catch fault { return fault.problem }
  none
}

// A planner, and all the pulses that it has handed out. The gantry checks them as they come.
pub data Job {
  planner: Planner = Planner(machine),
  gantry: Gantry = Gantry(machine),
  sent: List<Pulse> = [],
}

pub fn Job.new(moves: [Move]) -> Job {
  var job = Job {}
  for move in moves { job.push(move) }
  job
}

pub fn Job.push(edit self, move: Move) {
  @planner.push(move)
  @gantry.order(move)
}

pub fn Job.pause(edit self) {
  @planner.pause()
  @gantry.pause()
}

pub fn Job.resume(edit self) {
  @planner.resume()
  @gantry.resume()
}

pub fn Job.cancel(edit self) -> Size {
  dropped = @planner.cancel()
  @gantry.cancel(@planner.destination, dropped)
  dropped
}

pub fn Job.take_back(edit self, count: Int) -> Size {
  taken = @planner.take_back(count)
  @gantry.take_back(taken)
  taken
}

// Takes pulses until it has `most` or they run out, and returns them.
pub fn Job.send(edit self, most: Size = 100_000) -> List<Pulse> {
  var buffer = [Pulse {}; 256], pulses = List<Pulse>()
  while pulses.size < most {
    count = @planner.fill(edit buffer[..min(buffer.size, most - pulses.size)])
    if count == 0 { break }
    pulses.extend(buffer[..count])
  }

  @gantry.run(pulses)
  if pulses.size < most { @gantry.rest() }
  @sent.extend(pulses)
  pulses
}

pub fn Job.is_at(self, x: Coordinate, y: Coordinate) -> Bool {
  @planner.point_reached() == Point { x, y } and (@gantry.x, @gantry.y) == (x, y)
}

pub fn ticks(pulses: [Pulse]) -> Int { pulses.sum(pulse => Int(pulse.wait)) }

// Times are good to two ticks.
pub fn lasts(pulses: [Pulse], expected: Int) -> Bool { (ticks(pulses) - expected).abs() <= 2 }

pub fn pump_steps(pulses: [Pulse]) -> Int { pulses.count(pulse => pulse.pump) }

pub fn steps(pulses: [Pulse]) -> List<Pulse> { pulses.map(pulse => Pulse { ..pulse, wait: 0 }) }
