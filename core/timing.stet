// Says when each pulse is due, one pulse at a time and from the run's own speeds. The timers are
// proved to agree with this, and none of it is built.

part proofs/timing

import ../icing { Pulse }
import ./ramp { Ramp, Run, SpeedSquared }
import ./rows
import ./timer { Pace, whole_tick }

// A run, and the fraction of a tick that was left over before it.
pub spec data Timing { run: Run, pace: Pace, fraction: Int }

// Whether these are the waits of the run's first pulses, which leave `fraction` over. Together they
// take exactly their time, and none is due much sooner than the move's top speed allows.
pub spec fn Timing.has_waits(self, pulses: [Pulse], fraction: Int) -> Bool {
  pulses.size <= @run.ramp.pulses
    and fraction == @fraction_after(pulses.size)
    and pulses.sum(pulse => Int(pulse.wait)) * whole_tick + fraction
      == @fraction + range_list(0, pulses.size).sum(at => @interval(at))
    and every at, pulse in pulses {
      pulse.wait == @wait(at) and @time(at) >= 0.999 * @pace.cruise
    }
}

// The ticks from the pulse before to the one that follows `at` others.
pub spec fn Timing.wait(self, at: Int) -> Int { (@fraction_after(at) + @interval(at)) / whole_tick }

pub spec fn Timing.fraction_after(self, pulses: Int) -> Int {
  claim 0 <= result < whole_tick

  if pulses <= 0 { return @fraction.floor_mod(whole_tick) }
  (@fraction_after(pulses - 1) + @interval(pulses - 1)).floor_mod(whole_tick)
}

// In whole fractions of a tick.
pub spec fn Timing.interval(self, at: Int) -> Int {
  opaque

  if 0 <= at < @run.ramp.pulses { in_fractions(@time(at)) } else { 0 }
}

// No pulse takes less than two ticks.
pub spec fn in_fractions(time: F64) -> Int { rows.whole_part(max(time, F64(2 * whole_tick))) }

pub spec fn Timing.time(self, at: Int) -> F64 {
  require 0 <= at < @run.ramp.pulses

  pulse_time(@run.speed_after(at), @run.speed_after(at + 1), @run.ramp, @pace)
}

// How long a pulse takes to go from one squared speed to the next, in fractions of a tick.
pub spec fn pulse_time(from: SpeedSquared, to: SpeedSquared, ramp: Ramp, pace: Pace) -> F64 {
  opaque

  if from == ramp.cruise and to == ramp.cruise { return pace.cruise }
  if (to - from).abs() == ramp.gain { return slope_time(from, to, ramp.gain, pace) }

  // It speeds up to a peak, may cruise there, and brakes.
  twice_peak = min(2 * ramp.cruise, from + to + ramp.gain)
  peak = (F64(twice_peak) / 2.0).sqrt()
  (rising, falling) = (twice_peak - 2 * from, twice_peak - 2 * to)
  rise = F64(rising) / (F64(from).sqrt() + peak)
  level = F64(2 * ramp.gain - rising - falling) / (2.0 * peak)
  fall = F64(falling) / (F64(to).sqrt() + peak)
  pace.slow * ((rise + level + fall) / F64(ramp.gain))
}

// At a steady acceleration, the time that passes is in proportion to the change in speed.
pub spec fn slope_time(from: SpeedSquared, to: SpeedSquared, gain: u32, pace: Pace) -> F64 {
  (F64(to).sqrt() - F64(from).sqrt()).abs() * (2.0 * pace.slow / F64(gain))
}

// A slope is timed by the difference of two square roots, which rounding would swamp if a squared
// speed were too many gains. A full queue of the longest moves can't brake from more than this.
pub const most_gains = 200_000_000_000

// Whether the pace is that of the ramp's top speed, on a machine that's within range.
pub spec fn is_pace_of(pace: Pace, ramp: Ramp) -> Bool {
  ramp.gain >= 2
    and ramp.cruise >= 1
    and 2.0e9 <= pace.cruise <= 1.6e18
    and 2.0e9 <= pace.slow <= 1.6e18
    and (pace.cruise * F64(ramp.cruise).sqrt() - pace.slow).abs() <= 1.0e-9 * pace.slow
}

pub spec fn can_time(run: Run, pace: Pace) -> Bool {
  run.is_safe()
    and run.pulses > 0
    and is_pace_of(pace, run.ramp)
    and run.exit + run.ramp.reach() <= most_gains * run.ramp.gain
}

// Rounding can't make a pulse quicker than its move's top speed by more than a part in a thousand,
// and no pulse takes over four seconds of the fastest clock.
pub proof fn time_is_in_range(from: SpeedSquared, to: SpeedSquared, ramp: Ramp, pace: Pace) {
  require is_pace_of(pace, ramp), (to - from).abs() <= ramp.gain
  require max(from, to) <= ramp.cruise, max(from, to) <= most_gains * ramp.gain
  claim 0.999 * pace.cruise <= pulse_time(from, to, ramp, pace) <= 4.0e18

  if from == ramp.cruise and to == ramp.cruise { return }
  if (to - from).abs() == ramp.gain {
    slope_is_in_range(from, to, ramp, pace)
  } else {
    peak_is_in_range(from, to, ramp, pace)
  }
}

pub proof fn Timing.is_in_range(self, at: Int) {
  require can_time(@run, @pace), 0 <= at < @run.ramp.pulses
  claim 0.999 * @pace.cruise <= @time(at) <= 4.0e18
  claim @interval(at) == in_fractions(@time(at))
  claim 2 * whole_tick <= @interval(at) <= 4_000_000_000_000_000_000 and @wait(at) >= 2

  time_is_in_range(@run.speed_after(at), @run.speed_after(at + 1), @run.ramp, @pace)
  unfold @interval(at)
}

// Pulses that all take as long as each other can be timed without going through them.
pub proof fn Timing.adds_evenly(self, start: Int, count: Int, interval: Int) {
  require start >= 0, count >= 0, every at in start..start + count { @interval(at) == interval }
  claim @fraction_after(start + count)
    == (@fraction_after(start) + count * interval).floor_mod(whole_tick)

  if count > 0 { @adds_evenly(start, count - 1, interval) }
}

pub proof fn Timing.cruises(self, start: Int, end: Int) {
  require 0 <= start <= end <= @run.ramp.pulses
  require @run.speed_after(start) == @run.ramp.cruise, @run.speed_after(end) == @run.ramp.cruise
  claim every at in start..end { identical(@time(at), @pace.cruise) }
}

pub proof fn Timing.waits_add_up(self, pulses: [Pulse]) {
  require can_time(@run, @pace), pulses.size <= @run.ramp.pulses, 0 <= @fraction < whole_tick
  require every at, pulse in pulses { pulse.wait == @wait(at) }
  decreases pulses.size
  claim @has_waits(pulses, @fraction_after(pulses.size))
  claim every pulse in pulses { pulse.wait >= 2 }

  if pulses.size > 0 {
    @waits_add_up(pulses[..pulses.size - 1])
    @is_in_range(pulses.size - 1)
  }
}
