// Describes a plan, which is what's left of each move that has been pushed, for the planner's
// claims. None of this is built.

part proofs/plans, proofs/stops

import ../icing { Machine, Pulse, max_coordinate }
import ./leg { Leg }
import ./line { Stretch }
import ./lookahead
import ./ramp { Ramp, Run, SpeedSquared }
import ./timing

// What's left of a plan after some pulses of its first move.
pub spec fn after(plan: [Leg], pulses: Int) -> [Leg] {
  require plan.size > 0, 0 <= pulses <= plan[0].ramp.pulses

  if pulses == plan[0].ramp.pulses {
    plan[1..]
  } else {
    plan.with_item_at(0, plan[0].after(pulses))
  }
}

// How far a plan goes in x and in y.
pub spec fn offset(plan: [Leg]) -> (Int, Int) {
  (plan.sum(leg => leg.x_left()), plan.sum(leg => leg.y_left()))
}

// A plan as far as the first pulse where it can be at rest, from a squared speed of `speed`.
pub spec fn until_stop(plan: [Leg], speed: Int) -> [Leg] {
  decreases plan.size
  claim is_start_of(result, plan)

  if speed <= 0 or plan.size == 0 { return [] }
  ramp = plan[0].ramp
  if speed <= ramp.reach() { return [plan[0].cut(speed.ceil_div(ramp.gain))] }
  [plan[0]] + until_stop(plan[1..], speed - ramp.reach())
}

// How much squared speed can be shed along a plan.
pub spec fn reach(plan: [Leg]) -> Int {
  claim result >= 0

  plan.sum(leg => leg.ramp.reach())
}

// Whether the job is long enough to brake from this squared speed, and a pulse less wouldn't be.
pub spec fn is_just_enough(job: [Leg], speed: Int) -> Bool {
  if job.size == 0 { return speed == 0 }
  0 <= reach(job) - job[job.size - 1].ramp.gain < speed <= reach(job)
}

// Whether `job` is the plan's first moves, of which only the last may be cut short.
pub spec fn is_start_of(job: [Leg], plan: [Leg]) -> Bool {
  job.size <= plan.size and every at, leg in job {
    leg.ramp.pulses <= plan[at].ramp.pulses
      and identical(leg, plan[at].cut(leg.ramp.pulses))
      and (at == job.size - 1 or leg.ramp.pulses == plan[at].ramp.pulses)
  }
}

// How many of the plan's moves are whole in a job that's the start of it.
pub spec fn moves_finished(job: [Leg], plan: [Leg]) -> Int {
  require job.size <= plan.size

  last = job.size - 1
  if last >= 0 and job[last].ramp.pulses < plan[last].ramp.pulses { last } else { job.size }
}

// The fastest that a move can start, and still meet every later limit and stop at the plan's end.
pub spec fn fastest_entry(plan: [Leg], at: Int) -> Int {
  require at >= 0
  decreases plan.size - at
  claim result >= 0

  if at >= plan.size { return 0 }
  min(plan[at].limit, fastest_entry(plan, at + 1) + plan[at].ramp.pulses * plan[at].ramp.gain)
}

// The plan's next pulses at their fastest, from a squared speed of `speed`.
pub spec fn fastest_run(plan: [Leg], speed: SpeedSquared, room: Size) -> Run {
  require plan.size > 0

  ramp = Ramp { ..plan[0].ramp, entry: speed }
  exit = min(fastest_entry(plan, 1), speed + ramp.pulses * ramp.gain)
  Run { ramp, exit, pulses: min(room, ramp.pulses) }
}

// No other choice of speeds starts any move faster, if it keeps each limit and can brake in time.
pub proof fn nothing_safe_is_faster(plan: [Leg], entries: [Int], at: Int) {
  require 0 <= at <= plan.size, entries.size == plan.size + 1, entries[plan.size] == 0
  require every i in at..plan.size {
    entries[i] <= plan[i].limit
      and entries[i] <= entries[i + 1] + plan[i].ramp.pulses * plan[i].ramp.gain
  }

  decreases plan.size - at
  claim entries[at] <= fastest_entry(plan, at)

  if at < plan.size { nothing_safe_is_faster(plan, entries, at + 1) }
}

// Whether a leg's numbers are in the ranges that any move on this machine has.
pub spec fn is_in_range(leg: Leg, machine: Machine) -> Bool {
  leg.ramp.pulses <= leg.line.pulses
    and 2 * machine.acceleration <= leg.ramp.gain <= 3 * machine.acceleration
    and timing.is_pace_of(leg.pace, leg.ramp)
}

// The need to stop at the plan's end keeps speeds low enough for the timers.
pub proof fn speed_is_bounded(plan: [Leg], machine: Machine, at: Int) {
  require 0 <= at <= plan.size, every leg in plan { is_in_range(leg, machine) }
  decreases plan.size - at
  claim fastest_entry(plan, at) <= (plan.size - at) * 6 * max_coordinate * machine.acceleration

  if at < plan.size { speed_is_bounded(plan, machine, at + 1) }
}

pub proof fn run_is_bounded(plan: [Leg], machine: Machine, speed: SpeedSquared, room: Size) {
  require 0 < plan.size <= lookahead.capacity, every leg in plan { is_in_range(leg, machine) }

  spec run = fastest_run(plan, speed, room)
  claim run.exit + run.ramp.reach() <= timing.most_gains * run.ramp.gain

  speed_is_bounded(plan, machine, 1)
}

pub proof fn stop_is_in_range(plan: [Leg], machine: Machine, speed: Int) {
  require every leg in plan { is_in_range(leg, machine) }
  claim every leg in until_stop(plan, speed) { is_in_range(leg, machine) }
}

// A move's next pulses go as far as the move would if it were cut short after them.
pub proof fn pulses_add_up(leg: Leg, stretch: Stretch, pulses: [Pulse]) {
  require stretch.line == leg.line, stretch.done == leg.line.pulses - leg.ramp.pulses
  require pulses.size <= leg.ramp.pulses, every at, pulse in pulses { stretch.has_steps(at, pulse) }
  claim pulses.sum(pulse => Int(pulse.x)) == leg.cut(pulses.size).x_left()
  claim pulses.sum(pulse => Int(pulse.y)) == leg.cut(pulses.size).y_left()

  stretch.steps_add_up(pulses)
}

// Whether a plan that starts at (x, y) keeps within the range of coordinates.
pub spec fn is_on_bed(plan: [Leg], x: Int, y: Int) -> Bool {
  decreases plan.size

  is_point(x, y)
    and (plan.size == 0 or is_on_bed(plan[1..], x + plan[0].x_left(), y + plan[0].y_left()))
}

pub spec fn is_point(x: Int, y: Int) -> Bool { max(x.abs(), y.abs()) <= max_coordinate }
