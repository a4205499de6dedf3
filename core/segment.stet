// What one move becomes in the queue. The Inbox works that out for eight moves at once, and is
// proved to agree with this.

part proofs/segment

import ../icing { Flow, Machine, Move, Point, Rate, max_rate }
import ./corner { Course }
import ./leg { Leg }
import ./line { Line, Offset, Span, whole_step }
import ./plans
import ./ramp { Ramp, SpeedSquared, gain_per_pulse }
import ./timer { Pace, whole_tick }
import ./timing

// A move, measured from where the last one ended.
pub spec data Segment { dx: Offset, dy: Offset, flow: Flow, speed: Rate, starts_stroke: Bool }
  where dx != 0 or dy != 0

pub spec fn Segment.new(from: Point, move: Move, starts_stroke: Bool) -> Segment {
  require move.to != from

  (dx, dy) = (i32(move.to.x - from.x), i32(move.to.y - from.y))
  Segment { dx, dy, flow: move.flow, speed: move.speed, starts_stroke }
}

// Stands in for the move before the first. That starts from rest, so its corner doesn't matter.
pub spec fn before_any() -> Segment {
  Segment { dx: 1, dy: 0, flow: 0.0, speed: 1, starts_stroke: false }
}

pub spec fn Segment.course(self) -> Course { Course(F64(@dx), F64(@dy), @flow) }

pub spec fn Segment.top_speed(self, machine: Machine) -> Rate { min(@speed, machine.max_speed) }

pub spec fn Segment.cruise(self, machine: Machine) -> Int {
  @top_speed(machine) * @top_speed(machine)
}

// `before` is the course of the move before, and `cruise_before` is its squared top speed.
pub spec fn Segment.leg(self, before: Course, cruise_before: Int, machine: Machine) -> Leg {
  opaque

  require cruise_before >= 0
  claim result.x_left() == @dx and result.y_left() == @dy
  claim result.ramp.cruise == @cruise(machine)

  span = Span(@dx, @dy)
  pump = line.pump_share(@flow, span.stride())
  gain = gain_per_pulse(machine.acceleration, span.stride())
  at_corner = corner.speed_limit(before, @course(), machine)
  proof line.line_ends_at(@dx, @dy, pump, @starts_stroke)
  Leg {
    line: Line(span, pump, @starts_stroke),
    pace: Pace(span.stride(), F64(@top_speed(machine)), machine.ticks_per_second),
    ramp: Ramp { pulses: span.main, cruise: @cruise(machine), gain },
    limit: min(at_corner, min(cruise_before, @cruise(machine))),
  }
}

// The rest says what a leg's numbers have to be, from the move's geometry and the machine's limits.

// This allows for the rounding of floats.
const slack = 1.0e-12

spec fn is_about(value: F64, exact: F64) -> Bool { (value - exact).abs() <= slack * exact }

// Whether `whole` is `exact` with its fraction dropped.
spec fn is_rounded_down(whole: F64, exact: F64) -> Bool {
  whole <= exact * (1.0 + slack) and exact * (1.0 - slack) <= whole + 1.0
}

spec fn Segment.length(self) -> F64 { (F64(@dx) * F64(@dx) + F64(@dy) * F64(@dy)).sqrt() }

spec fn Segment.pulses(self) -> Int { max(@dx.abs(), @dy.abs()) }

// The distance that one pulse covers.
spec fn Segment.stride(self) -> F64 { @length() / F64(@pulses()) }

// Whether the leg is all of this move, and keeps to its straight line.
pub spec fn Segment.has_line(self, leg: Leg) -> Bool {
  leg.line.pulses == @pulses() and leg.ramp.pulses == @pulses() and every done in 0..=@pulses() {
    line.is_close(leg.line.x_after(done), @dx, done, @pulses())
      and line.is_close(leg.line.y_after(done), @dy, done, @pulses())
  }
}

// Whether the leg has this move's speed and the machine's acceleration, and no less.
pub spec fn Segment.has_caps(self, leg: Leg, machine: Machine) -> Bool {
  speed = min(@speed, machine.max_speed)
  slow = @stride() * F64(machine.ticks_per_second) * F64(whole_tick)
  leg.ramp.cruise == speed * speed
    and is_rounded_down(F64(leg.ramp.gain), 2.0 * F64(machine.acceleration) * @stride())
    and is_about(leg.pace.slow, slow)
    and is_about(leg.pace.cruise, slow / F64(speed))
}

// Whether the leg's pump share gives this move's icing.
pub spec fn Segment.has_icing(self, leg: Leg) -> Bool {
  is_rounded_down(F64(leg.line.pump), @flow * @stride() * F64(whole_step))
    and leg.line.starts_stroke == @starts_stroke
    and (@flow > 0.0 or leg.line.pump == 0)
}

spec fn Segment.sharpness(self, before: Segment) -> F64 {
  turn_x = F64(@dx) / @length() - F64(before.dx) / before.length()
  turn_y = F64(@dy) / @length() - F64(before.dy) / before.length()
  max((turn_x * turn_x + turn_y * turn_y).sqrt(), (@flow - before.flow).abs())
}

// Whether `limit` is the highest squared speed that the cornering rule and both moves allow.
pub spec fn Segment.has_corner(
  self,
  limit: SpeedSquared,
  before: Segment,
  machine: Machine,
) -> Bool {
  cruise = min(before.cruise(machine), @cruise(machine))
  room = F64(machine.acceleration) * min(before.length(), @length())
  is_fastest_turn(limit, cruise, @sharpness(before), F64(machine.corner_kick), room)
}

spec fn is_fastest_turn(
  limit: SpeedSquared,
  cruise: Int,
  sharpness: F64,
  kick: F64,
  room: F64,
) -> Bool {
  (low, high) = (F64(limit) * (1.0 - slack), (F64(limit) + 1.0) * (1.0 + slack))
  limit <= cruise
    and low * sharpness * sharpness <= kick * kick
    and low * sharpness <= room
    and (limit == cruise or high * sharpness * sharpness >= kick * kick or high * sharpness >= room)
}

pub proof fn Segment.leg_is_right(self, before: Segment, cruise_before: Int, machine: Machine) {
  require cruise_before >= 0

  spec leg = @leg(before.course(), cruise_before, machine)
  claim @has_line(leg) and @has_caps(leg, machine) and @has_icing(leg)
  claim plans.is_in_range(leg, machine)
  claim if cruise_before == before.cruise(machine) { @has_corner(leg.limit, before, machine) }

  spec stride = Span(@dx, @dy).stride()
  spec speed = @top_speed(machine)
  @stride_is_right()
  gain_is_right(stride, @stride(), machine.acceleration)
  pace_is_right(stride, @stride(), speed, machine.ticks_per_second)
  pace_is_in_range(stride, speed, machine.ticks_per_second)
  pump_share_is_right(stride, @stride(), @flow)
  line.line_keeps_close(@dx, @dy, line.pump_share(@flow, stride), @starts_stroke)
  @corner_is_right(before, machine)
}
