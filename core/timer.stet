// Turns a run's speeds into waits of whole ticks, for a block of pulses at a time.
//
// Each pulse is sent on the last tick that isn't after its exact time. The fraction that's left
// over goes into the next wait, so that rounding never adds up. A cruising pulse takes only adds,
// shifts and masks. One on a slope adds a square root and a multiplication. Neither divides.

part proofs/timer

import ../icing { Rate, max_coordinate, max_rate }
import ./line { PulseCount }
import ./ramp { Ramp, Run, SpeedSquared }
import ./rows { Row, lanes }
import ./timing { Timing, pulse_time, slope_time }

const fraction_bits = 30
pub const whole_tick = 1 << fraction_bits

// Times are in fractions of a tick.
pub type Fraction = Int where 0 <= it < whole_tick

// How long one of a move's pulses takes, at one step per second and at its cruising speed.
pub data Pace { slow: F64 = 1.0, cruise: F64 = 1.0 }

// `stride` is the distance that one pulse covers.
pub inline fn Pace.new(stride: F64, speed: F64, ticks_per_second: Rate) -> Pace {
  slow = stride * F64(ticks_per_second) * F64(whole_tick)
  Pace { slow, cruise: slow / speed }
}

// A step pin needs a tick high and a tick low. No machine's top speed asks for less, but a time
// that's right at that limit can round to just under it.
const shortest_time = F64(2 * whole_tick)

// Turns a pulse's time into whole fractions of a tick.
inline fn interval_of(time: F64) -> Int {
  claim if 0.0 <= time <= 4.0e18 { result == timing.in_fractions(time) }

  rows.whole_part(if time > shortest_time { time } else { shortest_time })
}

// Times pulses that all take as long as each other.
pub type EvenTimer {
  ticks: u32,
  part: u32,
  clock: Row<u32>,  // Its low bits are the fraction that's left over before each pulse.
}
  claim @ticks < u32.max_value() and @part < whole_tick
  claim every k in 0..lanes {
    @clock[k] % whole_tick == (@clock[0] + k * @part) % whole_tick
  }

// Returns a timer for `count` pulses, and moves the fraction past them.
pub inline fn EvenTimer.new(time: F64, count: PulseCount, edit fraction: Fraction) -> EvenTimer {
  proved require 2.0e9 <= time <= 4.0e18
  claim result.interval() == timing.in_fractions(time) and result.fraction_after(0) == old fraction
  claim fraction == result.fraction_after(count)

  interval = interval_of(time)
  part = u32(interval & (whole_tick - 1))
  clock = rows.of(k => u32(fraction) +% u32(k) *% part)
  fraction = (fraction + count * part) & (whole_tick - 1)
  EvenTimer { ticks: u32(interval >> fraction_bits), part, clock }
}

pub inline fn EvenTimer.next(edit self) -> Row<u32> {
  claim every k in 0..lanes {
    result[k] == ((old self).fraction_after(k) + @interval()) / whole_tick
  }

  claim @interval() == (old self).interval()
    and @fraction_after(0) == (old self).fraction_after(lanes)

  waits = rows.of(k => @ticks + (((@clock[k] & (whole_tick - 1)) + @part) >> fraction_bits))
  @clock = rows.of(k => @clock[k] +% lanes *% @part)
  waits
}

// How long a trapezoid's pulses take. Its top is the pulses between its two slopes. The first and
// last of those can have a corner of the trapezoid inside them, and the others cruise.
pub data Shape {
  top_start: PulseCount,
  top_end: PulseCount,
  first_time: F64,
  cruise_time: F64,
  last_time: F64,

  // At a steady acceleration, the time that passes is in proportion to the change in speed.
  time_per_speed: F64,
}

// A pulse with a corner in it is timed in parts, which speed up, cruise and brake. Just averaging
// the speeds at its ends would dawdle, and would never finish a pulse between stops.
pub inline fn Shape.new(run: Run, pace: Pace) -> Shape {
  proved require timing.can_time(run, pace)
  claim result.is_shape_of(run, pace)

  ramp = run.ramp
  twice_peak = min(2 * ramp.cruise, ramp.entry + run.exit + ramp.reach())
  rises = (twice_peak / 2 - ramp.entry) / ramp.gain
  falls = (twice_peak / 2 - run.exit) / ramp.gain
  (from, to) = (ramp.entry + rises * ramp.gain, run.exit + falls * ramp.gain)
  proof top_is_between_slopes(run, twice_peak, rises, falls)

  // These are the lengths of the parts, where a whole pulse is twice the gain.
  (rising, falling) = (twice_peak - 2 * from, twice_peak - 2 * to)
  peak = (F64(twice_peak) / 2.0).sqrt()
  rise = F64(rising) / (F64(from).sqrt() + peak)
  fall = F64(falling) / (F64(to).sqrt() + peak)

  // If the top is just one pulse, that's the last, and it has both corners.
  both = Int(rises + falls + 1 == ramp.pulses)
  sloping = rising * both + falling
  first = rise + F64(2 * Int(ramp.gain) - rising) / (2.0 * peak)
  last = rise * F64(both) + F64(2 * Int(ramp.gain) - sloping) / (2.0 * peak) + fall

  proof corner_times(ramp, pace, from, to, twice_peak, both, first, last)

  // Indexing picks a time without a branch, which would be hard to predict.
  times = [pace.cruise, pace.slow * (first / F64(ramp.gain)), pace.slow * (last / F64(ramp.gain))]
  shape = Shape {
    top_start: rises,
    top_end: ramp.pulses - falls,
    first_time: times[Int(rising != 0)],
    cruise_time: pace.cruise,
    last_time: times[2 * Int(sloping != 0)],
    time_per_speed: 2.0 * pace.slow / F64(ramp.gain),
  }

  proof shape_is_right(shape, run, pace, twice_peak, rises, falls)
  shape
}

// What up to a block of pulses can add to a squared speed.
type BlockGain = Int where 0 <= it <= lanes * 3 * max_rate

// Times any of a run's pulses.
pub type SlopeTimer {
  gains: Row<BlockGain>,
  speeds: Row<F64>,  // After each pulse of the latest block.
  clock: Clock,
}

// Returns a timer for the pulses that follow the run's first `done`.
pub inline fn SlopeTimer.new(run: Run, done: PulseCount, fraction: Fraction) -> SlopeTimer {
  proved require done <= run.ramp.pulses
  claim result.is_at(run, done) and result.fraction(lanes - 1) == fraction

  SlopeTimer {
    gains: rows.of(k => BlockGain((k + 1) * run.ramp.gain)),
    speeds: [F64(run.speed_after(done)).sqrt(); lanes],
    clock: Clock { due: [Int(fraction); lanes] },
  }
}

// Returns the next block's waits. Those past the end of the move mean nothing.
pub inline fn SlopeTimer.next(
  edit self,
  run: Run,
  shape: Shape,
  done: PulseCount,
  plain: ProofOnly<Timing>,
) -> Row<u32> {
  proved require plain.run == run,
    timing.can_time(run, plain.pace),
    shape.is_shape_of(run, plain.pace)
  proved require done < run.ramp.pulses,
    @is_at(run, done),
    @fraction(lanes - 1) == plain.fraction_after(done)
  claim every k in 0..min(lanes, run.ramp.pulses - done) {
    result[k] == plain.wait(done + k) and @fraction(k) == plain.fraction_after(done + k + 1)
  }

  claim if done + lanes <= run.ramp.pulses { @is_at(run, done + lanes) }

  times = @next_times(run, shape, done, proof_only(plain.pace))
  intervals = rows.of(k => interval_of(times[k]))
  prove every k in 0..min(lanes, run.ramp.pulses - done) {
    intervals[k] == plain.interval(done + k) and 0 <= intervals[k] <= 4_000_000_000_000_000_000
  } by {
    plain.is_in_range(done + k)
  }

  waits = @clock.advance(intervals)

  waits
}

type Gained = Int where 0 <= it <= (2 * max_coordinate + lanes) * 3 * max_rate

inline fn SlopeTimer.next_times(
  edit self,
  run: Run,
  shape: Shape,
  done: PulseCount,
  pace: ProofOnly<Pace>,
) -> Row<F64> {
  proved require identical(shape.time_per_speed, 2.0 * pace.slow / F64(run.ramp.gain))
  proved require done < run.ramp.pulses, @is_at(run, done)
  claim every k in 0..min(lanes, run.ramp.pulses - done) {
    identical(result[k], shape.time(run, pace, done + k))
  }

  claim if done + lanes <= run.ramp.pulses { @is_at(run, done + lanes) }
  claim @clock == old @clock

  ramp = run.ramp

  // A pulse's number times the gain gives its speed, and also stands for the number.
  gained = rows.of(k => Gained(done * ramp.gain + @gains[k]))
  speeds = rows.of(k => {
    falling = run.exit + ramp.reach() - gained[k]
    F64(min(ramp.entry + gained[k], min(ramp.cruise, falling))).sqrt()
  })

  before = rows.follow(@speeds, speeds)
  @speeds = speeds
  (first, last) = ((shape.top_start + 1) * ramp.gain, shape.top_end * ramp.gain)
  prove every k in 0..min(lanes, ramp.pulses - done) {
    identical(speeds[k], F64(run.speed_after(done + k + 1)).sqrt())
  }

  prove every k in 0..min(lanes, ramp.pulses - done) {
    identical(before[k], F64(run.speed_after(done + k)).sqrt())
  }

  prove every k in 0..lanes {
    (gained[k] < first) == (done + k < shape.top_start)
      and (gained[k] == first) == (done + k == shape.top_start)
      and (gained[k] > last) == (done + k >= shape.top_end)
      and (gained[k] == last) == (done + k + 1 == shape.top_end)
  }

  rows.of(k => {
    sloped = (speeds[k] - before[k]).abs() * shape.time_per_speed
    var top = if gained[k] == first { shape.first_time } else { shape.cruise_time }
    top = if gained[k] == last { shape.last_time } else { top }
    if (gained[k] < first) | (gained[k] > last) { sloped } else { top }
  })
}

// Returns what's left over after the run's first `done` pulses, which end in the latest block.
pub inline fn SlopeTimer.fraction_after(self, done: PulseCount) -> Fraction {
  claim result == @fraction((done + lanes - 1) % lanes)

  due = @clock.due
  due[(done + lanes - 1) % lanes] & (whole_tick - 1)
}

// When each pulse of the latest block is due. It wraps, as only the differences matter.
type Clock {
  due: Row<Int>,
  ticks: Row<u32> = [u32(0); lanes],  // The same without the fractions.
}
  claim @ticks[lanes - 1] == u32.wrap(@due[lanes - 1] >> fraction_bits)

// Returns the waits of the next block, whose pulses take these times.
inline fn Clock.advance(edit self, intervals: Row<Int>) -> Row<u32> {
  claim every k in 0..lanes {
    is_carried(
      if k == 0 { old @due[lanes - 1] } else { @due[k - 1] },
      intervals[k],
      result[k],
      @due[k],
    )
  }

  totals = rows.running_totals(intervals)
  due = rows.of(k => @due[lanes - 1] +% totals[k])
  ticks = rows.of(k => u32.wrap(due[k] >> fraction_bits))
  ticks_before = rows.follow(@ticks, ticks)
  prove every k in 0..lanes {
    is_carried(
      if k == 0 { @due[lanes - 1] } else { due[k - 1] },
      intervals[k],
      ticks[k] -% ticks_before[k],
      due[k],
    )
  } by {
    wrapping_is_harmless(if k == 0 { @due[lanes - 1] } else { due[k - 1] }, intervals[k])
  }

  (@due, @ticks) = (due, ticks)
  rows.of(k => ticks[k] -% ticks_before[k])
}

// The claims above are written in terms of these definitions.

// Whether the shape gives each pulse the time that the speeds at its two ends call for.
pub spec fn Shape.is_shape_of(self, run: Run, pace: Pace) -> Bool {
  identical(@time_per_speed, 2.0 * pace.slow / F64(run.ramp.gain))
    and identical(@cruise_time, pace.cruise)
    and @top_end <= run.ramp.pulses
    and every at in 0..run.ramp.pulses {
      identical(
        pulse_time(run.speed_after(at), run.speed_after(at + 1), run.ramp, pace),
        @time(run, pace, at),
      )
    }
}

spec fn Shape.time(self, run: Run, pace: Pace, at: PulseCount) -> F64 {
  require at < run.ramp.pulses

  if at < @top_start or at >= @top_end {
    slope_time(run.speed_after(at), run.speed_after(at + 1), run.ramp.gain, pace)
  } else if at == @top_end - 1 {
    @last_time
  } else if at == @top_start {
    @first_time
  } else {
    @cruise_time
  }
}

pub spec fn EvenTimer.interval(self) -> Int { @ticks * whole_tick + @part }

pub spec fn EvenTimer.fraction_after(self, pulses: Int) -> Int {
  (@clock[0] % whole_tick + pulses * @interval()).floor_mod(whole_tick)
}

// Whether the timer is ready for the pulses that follow the run's first `done`.
pub spec fn SlopeTimer.is_at(self, run: Run, done: Int) -> Bool {
  0 <= done <= run.ramp.pulses
    and identical(@speeds[lanes - 1], F64(run.speed_after(done)).sqrt())
    and every k in 0..lanes { @gains[k] == (k + 1) * run.ramp.gain }
}

// What's left over after one pulse of the latest block.
pub spec fn SlopeTimer.fraction(self, lane: rows.Lane) -> Int {
  @clock.due[lane].floor_mod(whole_tick)
}

// Whether the wait has the whole ticks of an interval and the fraction before it, and the clock
// keeps the rest.
spec fn is_carried(before: Int, interval: Int, wait: Int, after: Int) -> Bool {
  due = before.floor_mod(whole_tick) + interval
  after.floor_mod(whole_tick) == due.floor_mod(whole_tick)
    and if 0 <= interval <= 4_000_000_000_000_000_000 { wait == due / whole_tick }
}
