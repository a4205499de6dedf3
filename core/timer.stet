// Turns a run's speeds into waits of whole ticks.
//
// A cruising pulse takes an add, a shift and a mask. One on a slope adds a square root and a
// multiplication. Neither divides.

import ../icing { Pulse, Rate }
import ./line { Line }
import ./ramp { Ramp, Run }

const fraction_bits = 30
const whole_tick = 1 << fraction_bits

// A time in fractions of a tick. The longest pulse, a lone diagonal step from rest to rest at the
// lowest limits, takes under three seconds.
type Interval = Int where 0 <= it < 0xffff_ffff * whole_tick

// Each pulse is sent on the last tick that isn't after its exact time. The fraction that's left
// over goes into the next wait, so that rounding never adds up.
pub type Timer { ticks_per_second: Rate, fraction: Int = 0 } where 0 <= fraction < whole_tick

pub fn Timer.new(ticks_per_second: Rate) -> Timer { Timer { ticks_per_second } }

// Sets the waits of a run that was taken from this line's ramp.
pub fn Timer.time(edit self, run: Run, line: Line, ramp: Ramp, edit pulses: [Pulse]) {
  require pulses.size == run.pulses

  // A pulse takes this long at one step per second.
  pace = line.stride * F64(@ticks_per_second) * F64(whole_tick)
  match run.shape {
    :level => @time_evenly(pace / F64(run.from).sqrt(), edit pulses)
    :rounded => @time_evenly(pace * mean_slowness(run, ramp), edit pulses)
    :sloped => @time_slope(run, 2.0 * pace / F64(run.change), edit pulses)
  }
}

fn Timer.time_evenly(edit self, time: F64, edit pulses: [Pulse]) {
  each_pulse = interval(time)
  for edit pulse in pulses { pulse.wait = @wait(each_pulse) }
}

// At a steady acceleration, the time that passes is in proportion to the change in speed.
fn Timer.time_slope(edit self, run: Run, time_per_speed: F64, edit pulses: [Pulse]) {
  var squared: Int = run.from, speed = F64(run.from).sqrt()
  for edit pulse in pulses {
    squared += run.change
    next = F64(squared).sqrt()
    pulse.wait = @wait(interval((next - speed) * time_per_speed))
    speed = next
  }
}

// Returns the seconds per step of a pulse that speeds up, cruises and brakes, or does two of those.
// Just averaging the speeds at its ends would dawdle, and would never finish a pulse between stops.
fn mean_slowness(run: Run, ramp: Ramp) -> F64 {
  to = run.from + run.change
  twice_peak = min(2 * ramp.cruise, run.from + to + ramp.gain)
  peak = (F64(twice_peak) / 2.0).sqrt()

  // The three parts' lengths, which add up to twice the gain.
  rising = twice_peak - 2 * run.from
  falling = twice_peak - 2 * to
  level = 2 * ramp.gain - rising - falling

  rise = F64(rising) / (F64(run.from).sqrt() + peak)
  fall = F64(falling) / (F64(to).sqrt() + peak)
  (rise + F64(level) / (2.0 * peak) + fall) / F64(ramp.gain)
}

fn interval(time: F64) -> Interval {
  time.to_int(0, 0xffff_ffff * whole_tick - 1) else panic("a pulse takes under three seconds")
}

fn Timer.wait(edit self, time: Interval) -> u32 {
  due = @fraction + time
  @fraction = due & (whole_tick - 1)
  u32(due >> fraction_bits)
}
