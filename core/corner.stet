// The cornering rule, which caps the speed where two moves meet.
//
// A corner's sharpness is the distance between the two unit headings: 0 for straight on, 1.414 for
// a right angle and 2 for a reversal. If the flow changes by more than that, it's the change in
// flow. At speed v, the nozzle's velocity or the pump's jumps by v times the sharpness.
//
// 1. That jump may be no more than the machine's kick.
// 2. Many slight turns close together are a curve, whose kicks add up. So the jump, spread over
//    the time that the shorter move takes at that speed, may be no more than the acceleration.

import ../icing { Machine, max_rate }
import ./rows { Lane, Row, lanes }

// A move's heading, length and flow.
pub data Course { x: F64 = 1.0, y: F64 = 0.0, length: F64 = 1.0, flow: F64 = 0.0 }

// The same for eight moves in a row.
pub data Courses { x: Row<F64>, y: Row<F64>, length: Row<F64>, flow: Row<F64> }

pub inline fn Courses.new(dx: Row<F64>, dy: Row<F64>, flow: Row<F64>) -> Courses {
  length = rows.of(k => (dx[k] * dx[k] + dy[k] * dy[k]).sqrt())
  Courses { x: rows.of(k => dx[k] / length[k]), y: rows.of(k => dy[k] / length[k]), length, flow }
}

pub inline fn Courses.at(self, lane: Lane) -> Course {
  Course { x: @x[lane], y: @y[lane], length: @length[lane], flow: @flow[lane] }
}

// Returns the squared top speed where each move starts. `earlier` is the move before them.
pub inline fn speed_limits(earlier: Course, after: Courses, machine: Machine) -> Row<Int> {
  before = Courses {
    x: rows.follow([earlier.x; lanes], after.x),
    y: rows.follow([earlier.y; lanes], after.y),
    length: rows.follow([earlier.length; lanes], after.length),
    flow: rows.follow([earlier.flow; lanes], after.flow),
  }

  rows.truncate_any(rows.of(k => {
    turn_x = after.x[k] - before.x[k]
    turn_y = after.y[k] - before.y[k]
    flow_change = (after.flow[k] - before.flow[k]).abs()
    sharpness = max((turn_x * turn_x + turn_y * turn_y).sqrt(), flow_change)

    // Dividing by zero gives infinity, which is no limit.
    for_kick = F64(machine.corner_kick) / sharpness
    for_curve = F64(machine.acceleration) * min(before.length[k], after.length[k]) / sharpness
    min(min(for_kick * for_kick, for_curve), F64(max_rate * max_rate))
  }))
}
