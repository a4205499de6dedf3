// The cornering rule, which caps the speed where two moves meet.
//
// A turn's sharpness is the distance between the two unit headings: 0 for straight on, 1.414 for a
// right angle and 2 for a reversal. At speed v, the velocity jumps by v times that.
//
// 1. That jump may be no more than the machine's kick. Nor may the jump in the pump's speed.
// 2. Many slight turns close together are a curve, whose kicks add up. So the jump, spread over
//    the time that the shorter move takes at that speed, may be no more than the acceleration.

import ../icing { Flow, Machine, Point, max_rate }
import ./ramp { SpeedSquared }

pub data Course { x: F64 = 1.0, y: F64 = 0.0, length: F64 = 1.0, flow: Flow = 0.0 }

pub fn Course.new(from: Point, to: Point, flow: Flow) -> Course {
  require from != to

  dx = F64(to.x - from.x)
  dy = F64(to.y - from.y)
  length = (dx * dx + dy * dy).sqrt()
  Course { x: dx / length, y: dy / length, length, flow }
}

pub fn speed_limit(before: Course, after: Course, machine: Machine) -> SpeedSquared {
  turn_x = after.x - before.x
  turn_y = after.y - before.y
  sharpness = (turn_x * turn_x + turn_y * turn_y).sqrt()

  // Dividing by zero gives infinity, which is no limit.
  for_kick = F64(machine.corner_kick) / max(sharpness, (after.flow - before.flow).abs())
  for_curve = F64(machine.acceleration) * min(before.length, after.length) / sharpness
  min(for_kick * for_kick, for_curve).to_int_clamped(0, max_rate * max_rate)
}
