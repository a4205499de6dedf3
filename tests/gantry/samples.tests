// The moves, machines and measures that the gantry's tests share.

import ../../icing { Machine, Move, Pulse, queue_capacity }
import ../jobs { machine, move_to }

pub const hook = [move_to(300, 0, 0.2), move_to(300, 400, 0.2), move_to(0, 0)]
pub const half_way = [move_to(300, 0)]
pub const line = [move_to(1000, 0)]

// A thousand moves of this many steps, along x and y by turns.
pub fn staircase(steps: Int) -> List<Move> {
  List.filled_by(1000, at => move_to(steps * (at / 2 + 1), steps * ((at + 1) / 2)))
}

pub type Ramp = Int where 2 <= it <= 300
pub type Gap = Int where 10 <= it <= 100_000

// A machine that takes `ramp` steps to reach its top speed, where pulses are `gap` ticks apart.
pub fn machine_with(ramp: Int, gap: Int) -> Machine {
  Machine {
    ..machine,
    ticks_per_second: gap * machine.max_speed,
    acceleration: machine.max_speed.pow(2) / (2 * ramp),
  }
}

pub type Nudge = Int where -2 <= it <= 2
pub type Percent = Int where 1 <= it <= 100

// As many of these as fit in the queue, so that the planner sees them all.
pub fn moves_by(offsets: [(Nudge, Nudge)], scale: Int = 1) -> List<Move> {
  var x = 0, y = 0, moves = List<Move>()
  for (dx, dy) in offsets.first_items(queue_capacity) {
    (x, y) = (x + scale * dx, y + scale * dy)
    moves.push(move_to(x, y))
  }

  moves
}

// The planner's pulses are the quickest that the limits allow, give or take a tick, and under a
// thousandth for its whole squared speeds. So this returns how far a pulse is sure to be too soon.
pub fn ticks_gained(pulse: Pulse, quickest: Pulse) -> F64 {
  0.999 * F64(quickest.wait) - F64(pulse.wait)
}

// The gantry allows one tick, and the planner's rounding can hide another.
pub const rounding = 2.0
