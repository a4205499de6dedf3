// Shows that the rounding of floats leaves each pulse's time in range.

part of timing

proof fn slope_is_in_range(from: SpeedSquared, to: SpeedSquared, ramp: Ramp, pace: Pace) {
  require is_pace_of(pace, ramp), (to - from).abs() == ramp.gain
  require max(from, to) <= ramp.cruise, max(from, to) <= most_gains * ramp.gain
  claim 0.999 * pace.cruise <= slope_time(from, to, ramp.gain, pace) <= 4.0e18

  spec gain = F64(ramp.gain)
  spec top = F64(ramp.cruise).sqrt()
  spec change = (F64(to).sqrt() - F64(from).sqrt()).abs()
  roots_differ(from, to, ramp.gain, ramp.cruise)
  scales(change, gain, top, pace)
}

proof fn roots_differ(from: SpeedSquared, to: SpeedSquared, gain: u32, cruise: SpeedSquared) {
  require gain >= 2, (to - from).abs() == gain
  require max(from, to) <= cruise, max(from, to) <= most_gains * gain

  spec change = (F64(to).sqrt() - F64(from).sqrt()).abs()
  claim 0.0 <= change <= 0.75 * F64(gain)
  claim 2.0 * change * F64(cruise).sqrt() >= 0.9995 * F64(gain)

  spec sum = F64(to).sqrt() + F64(from).sqrt()
  if from < to { squares_differ(from, gain) } else { squares_differ(to, gain) }
  prove (change * sum - F64(gain)).abs() <= 0.00045 * F64(gain)
  root_rises(from, cruise)
  divides(change, sum, F64(gain), F64(cruise).sqrt())
}

proof fn squares_differ(low: SpeedSquared, gain: u32) {
  require gain >= 2, low + gain <= most_gains * gain, low + gain <= 1_000_000_000_000_000_000

  spec a = F64(low).sqrt()
  spec b = F64(low + gain).sqrt()
  claim ((b - a).abs() * (b + a) - F64(gain)).abs() <= 0.00045 * F64(gain)
  claim ((a - b).abs() * (a + b) - F64(gain)).abs() <= 0.00045 * F64(gain)
}

proof fn divides(change: F64, sum: F64, gain: F64, top: F64) {
  require 0.0 <= change <= 1.1e9, 2.0 <= gain <= 5.0e9, 1.0 <= top <= 1.1e9
  require 1.4 <= sum <= 2.00001 * top, (change * sum - gain).abs() <= 0.00045 * gain
  claim change <= 0.75 * gain
  claim 2.0 * change * top >= 0.9995 * gain
}

proof fn root_rises(low: SpeedSquared, high: SpeedSquared) {
  require low <= high, high >= 1
  claim 0.0 <= F64(low).sqrt() <= 1.000001 * F64(high).sqrt()
}

proof fn root_of_half(twice_peak: Int, below: SpeedSquared, cruise: SpeedSquared) {
  require 2 <= twice_peak <= 2 * cruise, 2 * below <= twice_peak

  spec peak = (F64(twice_peak) / 2.0).sqrt()
  claim 0.999999 <= peak <= 1.000001 * F64(cruise).sqrt()
  claim 0.0 <= F64(below).sqrt() <= 1.000001 * peak
}

proof fn scales(change: F64, gain: F64, top: F64, pace: Pace) {
  require 2.0 <= gain <= 5.0e9, 1.0 <= top <= 1.1e9, 0.0 <= change <= 0.75 * gain
  require 2.0 * change * top >= 0.9995 * gain
  require 2.0e9 <= pace.cruise <= 1.6e18, 2.0e9 <= pace.slow <= 1.6e18
  require (pace.cruise * top - pace.slow).abs() <= 1.0e-9 * pace.slow

  spec time = change * (2.0 * pace.slow / gain)
  claim 0.999 * pace.cruise <= time <= 4.0e18

  prove time * top >= 0.9994 * pace.slow
}

proof fn peak_is_in_range(from: SpeedSquared, to: SpeedSquared, ramp: Ramp, pace: Pace) {
  require is_pace_of(pace, ramp), (to - from).abs() < ramp.gain, max(from, to) <= ramp.cruise
  require from != ramp.cruise or to != ramp.cruise
  claim 0.999 * pace.cruise <= pulse_time(from, to, ramp, pace) <= 4.0e18

  spec twice_peak = min(2 * ramp.cruise, from + to + ramp.gain)
  spec peak = (F64(twice_peak) / 2.0).sqrt()
  spec top = F64(ramp.cruise).sqrt()
  spec rising = twice_peak - 2 * from
  spec falling = twice_peak - 2 * to
  spec level = 2 * ramp.gain - rising - falling
  root_of_half(twice_peak, from, ramp.cruise)
  root_of_half(twice_peak, to, ramp.cruise)
  parts_add_up(
    rising,
    level,
    falling,
    ramp.gain,
    F64(from).sqrt() + peak,
    2.0 * peak,
    F64(to).sqrt() + peak,
    top,
  )
  spec parts = F64(rising) / (F64(from).sqrt() + peak)
    + F64(level) / (2.0 * peak)
    + F64(falling) / (F64(to).sqrt() + peak)
  scales_parts(parts, F64(ramp.gain), top, pace)
}

// `a`, `b` and `c` are each twice the mean speed of one part of a pulse.
proof fn parts_add_up(
  rising: Int,
  level: Int,
  falling: Int,
  gain: u32,
  a: F64,
  b: F64,
  c: F64,
  top: F64,
) {
  require rising >= 0, level >= 0, falling >= 0, rising + level + falling == 2 * gain, gain >= 2
  require 1.0 <= top <= 1.1e9
  require 0.9999 <= a <= 2.00001 * top, 0.9999 <= b <= 2.00001 * top, 0.9999 <= c <= 2.00001 * top

  spec parts = F64(rising) / a + F64(level) / b + F64(falling) / c
  claim 0.0 <= parts <= 2.1 * F64(gain)
  claim parts * top >= 0.9999 * F64(gain)

  part_is_in_range(F64(level), b, top)
  part_is_in_range(F64(falling), c, top)
}

proof fn part_is_in_range(length: F64, speeds: F64, top: F64) {
  require 0.0 <= length <= 1.0e10, 1.0 <= top <= 1.1e9, 0.9999 <= speeds <= 2.00001 * top
  claim 0.0 <= length / speeds <= 1.01 * length + 1.0e-9
  claim length / speeds * top >= 0.49999 * length - 1.0e-9
}

proof fn scales_parts(parts: F64, gain: F64, top: F64, pace: Pace) {
  require 2.0 <= gain <= 5.0e9, 1.0 <= top <= 1.1e9, 0.0 <= parts <= 2.1 * gain
  require parts * top >= 0.9999 * gain
  require 2.0e9 <= pace.cruise <= 1.6e18, 2.0e9 <= pace.slow <= 1.6e18
  require (pace.cruise * top - pace.slow).abs() <= 1.0e-9 * pace.slow

  spec time = pace.slow * (parts / gain)
  claim 0.999 * pace.cruise <= time <= 4.0e18

  prove time * top >= 0.9994 * pace.slow
}
