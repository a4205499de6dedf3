// Shows that a Shape gives each pulse the time that its speeds call for.

part of timer

spec fn is_trapezoid(run: Run, twice_peak: Int, rises: Int, falls: Int) -> Bool {
  ramp = run.ramp
  max(ramp.entry, run.exit) <= ramp.cruise
    and (ramp.entry - run.exit).abs() <= ramp.reach()
    and twice_peak == min(2 * ramp.cruise, ramp.entry + run.exit + ramp.reach())
    and rises >= 0
    and falls >= 0
    and 0 <= twice_peak - 2 * (ramp.entry + rises * ramp.gain) < 2 * ramp.gain
    and 0 <= twice_peak - 2 * (run.exit + falls * ramp.gain) < 2 * ramp.gain
}

proof fn top_is_between_slopes(run: Run, twice_peak: Int, rises: Int, falls: Int) {
  require is_trapezoid(run, twice_peak, rises, falls)

  spec ramp = run.ramp
  spec from = ramp.entry + rises * ramp.gain
  spec to = run.exit + falls * ramp.gain
  claim rises + falls <= ramp.pulses
  claim if rises + falls + 1 == ramp.pulses {
    twice_peak == min(2 * ramp.cruise, from + to + ramp.gain)
  }

  claim if rises + falls + 1 < ramp.pulses { twice_peak == 2 * ramp.cruise }
}

proof fn corner_times(
  ramp: Ramp,
  pace: Pace,
  from: SpeedSquared,
  to: SpeedSquared,
  twice_peak: Int,
  both: Int,
  first: F64,
  last: F64,
) {
  require timing.is_pace_of(pace, ramp), 0 <= both <= 1, 2 <= twice_peak <= 2 * ramp.cruise

  spec rising = twice_peak - 2 * from
  spec falling = twice_peak - 2 * to

  require 0 <= rising < 2 * ramp.gain, 0 <= falling < 2 * ramp.gain

  spec peak = (F64(twice_peak) / 2.0).sqrt()
  spec rise = F64(rising) / (F64(from).sqrt() + peak)
  spec fall = F64(falling) / (F64(to).sqrt() + peak)
  spec sloping = rising * both + falling

  require identical(first, rise + F64(2 * ramp.gain - rising) / (2.0 * peak))
  require identical(last, rise * F64(both) + F64(2 * ramp.gain - sloping) / (2.0 * peak) + fall)

  spec first_time = if rising == 0 { pace.cruise } else { pace.slow * (first / F64(ramp.gain)) }
  spec last_time = if sloping == 0 { pace.cruise } else { pace.slow * (last / F64(ramp.gain)) }
  claim if twice_peak == 2 * ramp.cruise {
    identical(pulse_time(from, ramp.cruise, ramp, pace), first_time)
  }

  claim if twice_peak == 2 * ramp.cruise and both == 0 {
    identical(pulse_time(ramp.cruise, to, ramp, pace), last_time)
  }

  claim if twice_peak == min(2 * ramp.cruise, from + to + ramp.gain) and both == 1 {
    identical(pulse_time(from, to, ramp, pace), last_time)
  }

  part_is_finite(rising, from, twice_peak)
  if twice_peak == 2 * ramp.cruise { first_corner(ramp, pace, from) }
  if twice_peak == 2 * ramp.cruise and both == 0 { last_corner(ramp, pace, to, rise) }
  if twice_peak == min(2 * ramp.cruise, from + to + ramp.gain) and both == 1 {
    both_corners(ramp, pace, from, to)
  }
}

proof fn part_is_finite(length: Int, speed: SpeedSquared, twice_peak: Int) {
  require 0 <= length <= 10_000_000_000, 2 <= twice_peak <= 2 * max_rate * max_rate

  spec peak = (F64(twice_peak) / 2.0).sqrt()
  spec part = F64(length) / (F64(speed).sqrt() + peak)
  claim 0.9 <= peak <= 1.1e9 and 0.0 <= part <= 1.0e11
  claim if length == 0 { part == 0.0 } else { part >= 1.0e-10 }
}

proof fn adds_nothing(zero: F64, number: F64) {
  require zero == 0.0, 1.0e-11 <= number <= 1.0e12
  claim identical(zero + number, number)
}

proof fn first_corner(ramp: Ramp, pace: Pace, from: SpeedSquared) {
  spec rising = 2 * ramp.cruise - 2 * from

  require timing.is_pace_of(pace, ramp), 0 <= rising < 2 * ramp.gain

  spec peak = (F64(2 * ramp.cruise) / 2.0).sqrt()
  spec first = F64(rising) / (F64(from).sqrt() + peak) + F64(2 * ramp.gain - rising) / (2.0 * peak)
  claim identical(
    pulse_time(from, ramp.cruise, ramp, pace),
    if rising == 0 { pace.cruise } else { pace.slow * (first / F64(ramp.gain)) },
  )

  part_is_finite(0, ramp.cruise, 2 * ramp.cruise)
  prove identical(first + F64(0) / (F64(ramp.cruise).sqrt() + peak), first)
}

proof fn last_corner(ramp: Ramp, pace: Pace, to: SpeedSquared, rise: F64) {
  spec falling = 2 * ramp.cruise - 2 * to

  require timing.is_pace_of(pace, ramp), 0 <= falling < 2 * ramp.gain, 0.0 <= rise <= 1.0e11

  spec peak = (F64(2 * ramp.cruise) / 2.0).sqrt()
  spec level = F64(2 * ramp.gain - falling) / (2.0 * peak)
  spec last = rise * F64(0) + level + F64(falling) / (F64(to).sqrt() + peak)
  claim identical(
    pulse_time(ramp.cruise, to, ramp, pace),
    if falling == 0 { pace.cruise } else { pace.slow * (last / F64(ramp.gain)) },
  )

  part_is_finite(0, ramp.cruise, 2 * ramp.cruise)
  prove 1.0 <= F64(2 * ramp.gain - falling) <= 1.0e10
  adds_nothing(rise * F64(0), level)
}

proof fn both_corners(ramp: Ramp, pace: Pace, from: SpeedSquared, to: SpeedSquared) {
  spec twice_peak = min(2 * ramp.cruise, from + to + ramp.gain)
  spec rising = twice_peak - 2 * from
  spec falling = twice_peak - 2 * to

  require timing.is_pace_of(pace, ramp), 0 <= rising < 2 * ramp.gain, 0 <= falling < 2 * ramp.gain

  spec peak = (F64(twice_peak) / 2.0).sqrt()
  spec rise = F64(rising) / (F64(from).sqrt() + peak)
  spec level = F64(2 * ramp.gain - rising - falling) / (2.0 * peak)
  spec last = rise * F64(1) + level + F64(falling) / (F64(to).sqrt() + peak)
  claim identical(
    pulse_time(from, to, ramp, pace),
    if rising + falling == 0 { pace.cruise } else { pace.slow * (last / F64(ramp.gain)) },
  )
}

proof fn shape_is_right(
  shape: Shape,
  run: Run,
  pace: Pace,
  twice_peak: Int,
  rises: Int,
  falls: Int,
) {
  require is_trapezoid(run, twice_peak, rises, falls)

  spec ramp = run.ramp
  spec from = ramp.entry + rises * ramp.gain
  spec to = run.exit + falls * ramp.gain

  require shape.top_start == rises, shape.top_end == ramp.pulses - falls
  require identical(shape.cruise_time, pace.cruise)
  require if rises + falls + 1 == ramp.pulses {
    identical(shape.last_time, pulse_time(from, to, ramp, pace))
  }

  require if rises + falls + 1 < ramp.pulses {
    identical(shape.first_time, pulse_time(from, ramp.cruise, ramp, pace))
      and identical(shape.last_time, pulse_time(ramp.cruise, to, ramp, pace))
  }

  claim every at in 0..ramp.pulses {
    identical(
      pulse_time(run.speed_after(at), run.speed_after(at + 1), ramp, pace),
      shape.time(run, pace, at),
    )
  }
}

proof fn wrapping_is_harmless(before: Int, interval: Int) {
  spec after = before +% interval
  spec wait = u32.wrap(after >> fraction_bits) -% u32.wrap(before >> fraction_bits)

  require Int.min_value() <= before <= Int.max_value(),
    Int.min_value() <= interval <= Int.max_value()

  claim is_carried(before, interval, wait, after)
}
