// A move's trapezoid of speeds: speed up, cruise, and brake.
//
// Speeds are kept squared. At a steady acceleration the square changes by the same amount on every
// pulse, so the whole plan is exact integer arithmetic.

import ../icing { Rate, max_rate }
import ./line { PulseCount, StoredCount }

// In (steps per second)².
pub type SpeedSquared = Int where 0 <= it <= max_rate * max_rate

// The most that one pulse may change a SpeedSquared by.
pub type Gain = u32 where 1 <= it <= 3 * max_rate

// v² = u² + 2as, rounded down so that the limit isn't passed.
pub inline fn gain_per_pulse(acceleration: Rate, stride: F64) -> Gain {
  u32((F64(2 * acceleration) * stride).to_int_clamped(1, 3 * max_rate))
}

// What's left of a move. The speed to end at isn't kept here, since it rises as more moves arrive.
pub data Ramp {
  pulses: StoredCount = 0,
  entry: SpeedSquared = 0,  // The speed before the first of those pulses.
  cruise: SpeedSquared = 1,
  gain: Gain = 1,
}

// How much squared speed can be gained, or shed, in what's left of the move.
pub fn Ramp.reach(self) -> Int { @pulses * @gain }

// Pulses from the front of a ramp that ends at `exit`. Each is as fast as it can be.
pub data Run { ramp: Ramp, exit: SpeedSquared, pulses: PulseCount } where pulses <= ramp.pulses

// Takes `room` pulses off the front, or all of them if there are fewer.
pub inline fn Ramp.take_run(edit self, exit: SpeedSquared, room: Size) -> Run {
  require @pulses > 0, room > 0

  claim result.pulses == min(room, old @pulses) and @pulses == old @pulses - result.pulses
  claim result.ramp == old self and result.exit == exit
  claim @cruise == old @cruise and @gain == old @gain
  claim @entry == result.speed_after(result.pulses)

  run = Run { ramp: self, exit, pulses: min(room, @pulses) }
  @pulses -= u32(run.pulses)
  @entry = run.speed_after(run.pulses)
  run
}

// The lowest of the trapezoid's three lines.
pub inline fn Run.speed_after(self, pulses: PulseCount) -> SpeedSquared {
  require pulses <= @ramp.pulses

  rising = @ramp.entry + pulses * @ramp.gain
  falling = @exit + (@ramp.pulses - pulses) * @ramp.gain
  min(rising, min(@ramp.cruise, falling))
}

// Whether every pulse is at the cruising speed.
pub inline fn Run.is_level(self) -> Bool { min(@ramp.entry, @speed_after(@pulses)) == @ramp.cruise }

// The run carries on from the speed before it, keeps within the limits, and leaves room to brake.
pub spec fn Run.is_safe(self) -> Bool {
  @speed_after(0) == @ramp.entry and @speed_after(@ramp.pulses) == @exit and every n in 0..@pulses {
    (@speed_after(n + 1) - @speed_after(n)).abs() <= @ramp.gain
      and max(@speed_after(n), @speed_after(n + 1)) <= @ramp.cruise
  }
}

// No other speeds are faster after any pulse, if they keep the same limits and end no faster.
pub proof fn Run.nothing_safe_is_faster(self, speeds: [Int]) {
  require speeds.size == @ramp.pulses + 1, speeds[0] == @ramp.entry, speeds[@ramp.pulses] <= @exit
  require every speed in speeds { speed <= @ramp.cruise }
  require every n in 0..@ramp.pulses { (speeds[n + 1] - speeds[n]).abs() <= @ramp.gain }
  claim every n in 0..speeds.size { speeds[n] <= @speed_after(n) }
}
