// The cornering rule, which caps the speed where two moves meet.
//
// A corner's sharpness is the distance between the two unit headings: 0 for straight on, 1.414 for
// a right angle and 2 for a reversal. If the flow changes by more than that, it's the change in
// flow. At speed v, the nozzle's velocity or the pump's jumps by v times the sharpness.
//
// 1. That jump may be no more than the machine's kick.
// 2. Many slight turns close together are a curve, whose kicks add up. So the jump, spread over
//    the time that the shorter move takes at that speed, may be no more than the acceleration.

import ../icing { Flow, Machine, Point, max_rate }
import ./ramp { SpeedSquared }

pub data Course { x: F64 = 1.0, y: F64 = 0.0, length: F64 = 1.0, flow: Flow = 0.0 }

pub fn Course.new(from: Point, to: Point, flow: Flow) -> Course {
  require from != to

  dx = F64(to.x - from.x)
  dy = F64(to.y - from.y)
  length = (dx * dx + dy * dy).sqrt()
  Course { x: dx / length, y: dy / length, length, flow }
}

pub fn speed_limit(before: Course, after: Course, machine: Machine) -> SpeedSquared {
  turn_x = after.x - before.x
  turn_y = after.y - before.y
  sharpness = max((turn_x * turn_x + turn_y * turn_y).sqrt(), (after.flow - before.flow).abs())

  // Dividing by zero gives infinity, which is no limit.
  for_kick = F64(machine.corner_kick) / sharpness
  for_curve = F64(machine.acceleration) * min(before.length, after.length) / sharpness
  min(for_kick * for_kick, for_curve).to_int_clamped(0, max_rate * max_rate)
}
