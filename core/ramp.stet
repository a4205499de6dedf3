// A move's trapezoid of speeds: speed up, cruise, and brake.
//
// Speeds are kept squared. At a steady acceleration the square changes by the same amount on every
// pulse, so the whole plan is exact integer arithmetic.

import ../icing { Rate, max_rate }
import ./line { Line, PulseCount }

// In (steps per second)².
pub type SpeedSquared = Int where 0 <= it <= max_rate * max_rate

// The most that one pulse may change a SpeedSquared by.
pub type Gain = Int where 1 <= it <= 3 * max_rate

// What's left of a move. The speed to end at isn't kept here, since it rises as more moves arrive.
pub data Ramp {
  pulses: PulseCount = 0,
  entry: SpeedSquared = 0,  // The speed before the first of those pulses.
  cruise: SpeedSquared = 1,
  gain: Gain = 1,
}

// A rounded pulse is one that has a corner of the trapezoid inside it.
pub type Shape = sloped | level | rounded

// Pulses in a row that each change the speed by the same amount.
pub data Run { shape: Shape, pulses: PulseCount, from: SpeedSquared, change: Int }

// Returns a ramp that starts at rest.
pub fn Ramp.new(line: Line, speed: Rate, acceleration: Rate) -> Ramp {
  // v² = u² + 2as, rounded down so that the limit isn't passed.
  gain = (2.0 * F64(acceleration) * line.stride).to_int(1, 3 * max_rate)
    else panic("a stride is from 1 to 1.414 steps")

  Ramp { pulses: line.pulses, cruise: speed * speed, gain }
}

// How much squared speed can be gained, or shed, in what's left of the move.
pub fn Ramp.reach(self) -> Int { @pulses * @gain }

// Takes at most `room` pulses off the front, as fast as they can go and still slow to `exit`.
pub fn Ramp.take_run(edit self, exit: SpeedSquared, room: Size) -> Run {
  require @pulses > 0, room > 0
  require @entry <= @cruise, exit <= @cruise, @entry <= exit + @reach()

  claim 1 <= result.pulses <= room and @pulses == old @pulses - result.pulses
  claim @cruise == old @cruise and @gain == old @gain

  // The run carries on from the speed before it, within the limits, and leaves room to brake.
  claim result.from == old @entry and @entry == result.from + result.pulses * result.change
  claim -@gain <= result.change <= @gain
  claim @entry <= @cruise and @entry <= exit + @reach()

  // It couldn't have ended any faster.
  claim @entry == min(old @entry + result.pulses * @gain, min(@cruise, exit + @reach()))

  whole = @first_run(exit)
  run = Run { ..whole, pulses: min(whole.pulses, room) }
  @pulses -= run.pulses
  @entry += run.pulses * run.change
  run
}

fn Ramp.first_run(self, exit: SpeedSquared) -> Run {
  from = @entry

  // This is how far the speed is below the one at which braking has to start. A level pulse uses up
  // one gain of it, and a pulse that speeds up uses two.
  spare = exit + @reach() - from
  if spare == 0 {
    return Run { shape: :sloped, pulses: @pulses, from, change: -@gain }
  }

  if from == @cruise and spare >= @gain {
    return Run { shape: :level, pulses: spare / @gain, from, change: 0 }
  }

  climb = min(@cruise - from, spare / 2)
  if climb >= @gain {
    return Run { shape: :sloped, pulses: min(climb / @gain, @pulses), from, change: @gain }
  }

  Run { shape: :rounded, pulses: 1, from, change: min(@cruise - from, spare - @gain) }
}
