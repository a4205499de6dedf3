// The cornering rule, which caps the speed where two moves meet.
//
// A corner's sharpness is the distance between the two unit headings: 0 for straight on, 1.414 for
// a right angle and 2 for a reversal. If the flow changes by more than that, it's the change in
// flow. At speed v, the nozzle's velocity or the pump's jumps by v times the sharpness.
//
// 1. That jump may be no more than the machine's kick.
// 2. Many slight turns close together are a curve, whose kicks add up. So the jump, spread over
//    the time that the shorter move takes at that speed, may be no more than the acceleration.

import ../icing { Machine, max_rate }
import ./ramp { SpeedSquared }
import ./rows { Lane, Row, lanes }

// A corner that's this slight allows more than any machine's speed, as straight on does.
pub const slightest = 1.0e-20

// A move's heading, length and flow.
pub data Course { x: F64 = 1.0, y: F64 = 0.0, length: F64 = 1.0, flow: F64 = 0.0 }

pub spec fn Course.new(dx: F64, dy: F64, flow: F64) -> Course {
  length = (dx * dx + dy * dy).sqrt()
  Course { x: dx / length, y: dy / length, length, flow }
}

// The same for eight moves in a row.
pub data Courses { x: Row<F64>, y: Row<F64>, length: Row<F64>, flow: Row<F64> }

pub inline fn Courses.new(dx: Row<F64>, dy: Row<F64>, flow: Row<F64>) -> Courses {
  claim every k in 0..lanes { identical(result.at(k), Course(dx[k], dy[k], flow[k])) }

  length = rows.of(k => (dx[k] * dx[k] + dy[k] * dy[k]).sqrt())
  Courses { x: rows.of(k => dx[k] / length[k]), y: rows.of(k => dy[k] / length[k]), length, flow }
}

pub inline fn Courses.at(self, lane: Lane) -> Course {
  Course { x: @x[lane], y: @y[lane], length: @length[lane], flow: @flow[lane] }
}

// Returns the squared top speed where each move starts. `earlier` is the move before them.
pub inline fn speed_limits(earlier: Course, after: Courses, machine: Machine) -> Row<SpeedSquared> {
  claim result[0] == speed_limit(earlier, after.at(0), machine)
  claim every k in 1..lanes {
    result[k] == speed_limit(after.at(k - 1), after.at(k), machine)
  }

  before = Courses {
    x: rows.follow([earlier.x; lanes], after.x),
    y: rows.follow([earlier.y; lanes], after.y),
    length: rows.follow([earlier.length; lanes], after.length),
    flow: rows.follow([earlier.flow; lanes], after.flow),
  }

  // Without AVX-512, the rounding goes a lane at a time, so it has a loop to itself.
  unrounded = rows.of(k => unrounded_limit(before.at(k), after.at(k), machine))
  rows.of(k => round_down(unrounded[k]))
}

pub spec fn speed_limit(before: Course, after: Course, machine: Machine) -> SpeedSquared {
  round_down(unrounded_limit(before, after, machine))
}

inline fn round_down(limit: F64) -> SpeedSquared { limit.to_int_clamped(0, max_rate * max_rate) }

inline fn unrounded_limit(before: Course, after: Course, machine: Machine) -> F64 {
  (turn_x, turn_y) = (after.x - before.x, after.y - before.y)
  sharpness = max((turn_x * turn_x + turn_y * turn_y).sqrt(), (after.flow - before.flow).abs())
  divisor = max(sharpness, slightest)
  for_kick = F64(machine.corner_kick) / divisor
  for_curve = F64(machine.acceleration) * min(before.length, after.length) / divisor
  min(for_kick * for_kick, for_curve)
}
