// What one move becomes in the queue. The Inbox works that out for eight moves at once, and is
// proved to agree with this.

import ../icing { Flow, Machine, Move, Point, Rate }
import ./corner { Course }
import ./line { Line, Offset, Span }
import ./lookahead { Leg }
import ./ramp { Ramp, gain_per_pulse }
import ./timer { Pace }

// A move, measured from where the last one ended.
pub spec data Segment { dx: Offset, dy: Offset, flow: Flow, speed: Rate, starts_stroke: Bool }
  where dx != 0 or dy != 0

pub spec fn Segment.new(from: Point, move: Move, starts_stroke: Bool) -> Segment {
  require move.to != from

  (dx, dy) = (i32(move.to.x - from.x), i32(move.to.y - from.y))
  Segment { dx, dy, flow: move.flow, speed: move.speed, starts_stroke }
}

pub spec fn Segment.course(self) -> Course { Course(F64(@dx), F64(@dy), @flow) }

pub spec fn Segment.top_speed(self, machine: Machine) -> Rate { min(@speed, machine.max_speed) }

pub spec fn Segment.cruise(self, machine: Machine) -> Int {
  @top_speed(machine) * @top_speed(machine)
}

// `before` is the course of the move before, and `cruise_before` is its squared top speed.
pub spec fn Segment.leg(self, before: Course, cruise_before: Int, machine: Machine) -> Leg {
  opaque

  require cruise_before >= 0
  claim result.x_left() == @dx and result.y_left() == @dy
  claim result.ramp.cruise == @cruise(machine)

  span = Span(@dx, @dy)
  pump = line.pump_share(@flow, span.stride())
  gain = gain_per_pulse(machine.acceleration, span.stride())
  at_corner = corner.speed_limit(before, @course(), machine)
  proof line.line_ends_at(@dx, @dy, pump, @starts_stroke)
  Leg {
    line: Line(span, pump, @starts_stroke),
    pace: Pace(span.stride(), F64(@top_speed(machine)), machine.ticks_per_second),
    ramp: Ramp { pulses: span.main, cruise: @cruise(machine), gain },
    limit: min(at_corner, min(cruise_before, @cruise(machine))),
  }
}
