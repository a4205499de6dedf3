// Shows that the rounding of floats doesn't spoil a move's caps.

part of segment

// Whether a stride as the planner works it out is near enough to the one from the move's length.
spec fn is_stride(stride: F64, exact: F64) -> Bool {
  1.0 <= stride <= 1.4143 and (stride - exact).abs() <= 1.0e-13
}

proof fn Segment.stride_is_right(self) {
  claim is_stride(Span(@dx, @dy).stride(), @stride())

  spec span = Span(@dx, @dy)
  prove span.main == @pulses() and span.side == min(@dx.abs(), @dy.abs())
  if @dx.abs() >= @dy.abs() {
    stride_from_slope(F64(span.main), F64(span.side), F64(@dx), F64(@dy), @length())
  } else {
    stride_from_slope(F64(span.main), F64(span.side), F64(@dy), F64(@dx), @length())
  }
}

proof fn stride_from_slope(main: F64, side: F64, far: F64, near: F64, length: F64) {
  require 1.0 <= main <= 2.0e9, 0.0 <= side <= main
  require far == main or far == -main, near == side or near == -side
  require length == (far * far + near * near).sqrt()

  spec slope = side / main
  claim is_stride((1.0 + slope * slope).sqrt(), length / main)
}

proof fn gain_is_right(stride: F64, exact: F64, acceleration: Rate) {
  require is_stride(stride, exact)
  claim is_rounded_down(F64(gain_per_pulse(acceleration, stride)), 2.0 * F64(acceleration) * exact)
  claim 2 * acceleration <= gain_per_pulse(acceleration, stride) <= 3 * acceleration

  prove F64(2 * acceleration) * stride >= F64(2 * acceleration)
}

proof fn pace_is_right(stride: F64, exact: F64, speed: Rate, ticks_per_second: Rate) {
  require is_stride(stride, exact)

  spec pace = Pace(stride, F64(speed), ticks_per_second)
  spec slow = exact * F64(ticks_per_second) * F64(whole_tick)
  claim is_about(pace.slow, slow) and is_about(pace.cruise, slow / F64(speed))
}

proof fn pace_is_in_range(stride: F64, speed: Rate, ticks_per_second: Rate) {
  require 1.0 <= stride <= 1.4143, 2 * speed <= ticks_per_second

  spec pace = Pace(stride, F64(speed), ticks_per_second)
  claim 2.0e9 <= pace.cruise <= 1.6e18 and 2.0e9 <= pace.slow <= 1.6e18
  claim (pace.cruise * F64(speed * speed).sqrt() - pace.slow).abs() <= 1.0e-9 * pace.slow
}

proof fn pump_share_is_right(stride: F64, exact: F64, flow: Flow) {
  require is_stride(stride, exact)
  claim is_rounded_down(F64(line.pump_share(flow, stride)), flow * exact * F64(whole_step))
  claim flow > 0.0 or line.pump_share(flow, stride) == 0
}

proof fn Segment.corner_is_right(self, before: Segment, machine: Machine) {
  spec cruise = min(before.cruise(machine), @cruise(machine))
  spec limit = min(corner.speed_limit(before.course(), @course(), machine), cruise)
  claim @has_corner(limit, before, machine)

  @course_is_in_range()
  before.course_is_in_range()
  spec room = F64(machine.acceleration) * min(before.length(), @length())
  prove 0.0 <= @sharpness(before) <= 4.0 and 0.5 <= room <= 1.0e19
  turn_is_fastest(limit, cruise, @sharpness(before), F64(machine.corner_kick), room)
}

proof fn Segment.course_is_in_range(self) {
  claim 0.9 <= @length() <= 3.0e9 and @course().x.abs() <= 1.1 and @course().y.abs() <= 1.1
}

proof fn turn_is_fastest(limit: SpeedSquared, cruise: Int, sharpness: F64, kick: F64, room: F64) {
  require 0.0 <= sharpness <= 4.0, 1.0 <= kick <= 1.0e9, 0.5 <= room <= 1.0e19
  require cruise <= max_rate * max_rate

  spec divisor = max(sharpness, corner.slightest)
  spec unrounded = min((kick / divisor) * (kick / divisor), room / divisor)

  require limit == min(unrounded.to_int_clamped(0, max_rate * max_rate), cruise)

  claim is_fastest_turn(limit, cruise, sharpness, kick, room)

  if sharpness < corner.slightest {
    prove unrounded >= 1.0e19
    prove limit == cruise
    prove is_fastest_turn(limit, cruise, sharpness, kick, room)
  } else {
    spec for_kick = (kick / divisor) * (kick / divisor)
    spec for_curve = room / divisor
    spec low = F64(limit) * (1.0 - slack)
    spec high = (F64(limit) + 1.0) * (1.0 + slack)
    spec above = (F64(limit) + 1.0) * (1.0 + 1.0e-14)
    prove 0.0 <= unrounded <= 1.0e40
    rounds_down(unrounded, limit, cruise)
    prove F64(limit) <= for_kick * (1.0 + 1.0e-14) and F64(limit) <= for_curve * (1.0 + 1.0e-14)
    prove low * sharpness * sharpness <= kick * kick
    prove low * sharpness <= room
    prove if above >= for_kick { high * sharpness * sharpness >= kick * kick }
    prove if above >= for_curve { high * sharpness >= room }
  }
}

proof fn rounds_down(unrounded: F64, limit: SpeedSquared, cruise: Int) {
  require 0.0 <= unrounded <= 1.0e40, cruise <= max_rate * max_rate
  require limit == min(unrounded.to_int_clamped(0, max_rate * max_rate), cruise)
  claim F64(limit) <= unrounded
  claim limit == cruise or (F64(limit) + 1.0) * (1.0 + 1.0e-14) >= unrounded
}
