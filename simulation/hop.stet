// What a nozzle can do between one pulse and the next, if it keeps the limits and never goes back.
// Everything here is in steps and ticks.

// This allows for the rounding of floats, here and in the planner.
pub const slack = 1.0e-6

pub data Hop { length: F64, acceleration: F64, top_speed: F64 }

// The most that the squared speed can change by, however long the hop takes.
pub fn Hop.gain(self) -> F64 { 2.0 * @acceleration * @length * (1.0 + slack) }

// The least time from one speed to another that's within its reach. That's the time at its peak
// speed, and what it loses by starting and ending below that.
pub inline fn Hop.least_ticks(self, entry: F64, exit: F64) -> F64 {
  peak = min(@top_speed, ((entry * entry + exit * exit + @gain()) / 2.0).sqrt())
  (rise, fall) = (peak - entry, peak - exit)
  (@length + (rise * rise + fall * fall) / (2.0 * @acceleration)) / peak * (1.0 - slack)
}

// The highest speed at the end, if it starts at `entry` or faster, and takes `ticks` or longer.
// That's minus infinity if it can't take so long.
pub inline fn Hop.fastest_exit(self, entry: F64, ticks: F64) -> F64 {
  mean = @length / ticks * (1.0 + slack)
  highest_end(entry, mean, change: @acceleration * ticks, floor: 0.0)
}

// The lowest speed at the end, if it starts at `entry` or slower, and takes `ticks` or less. That's
// infinity if it can't be so quick. It's the same question as above, with every speed negated.
pub inline fn Hop.slowest_exit(self, entry: F64, ticks: F64) -> F64 {
  mean = @length / ticks * (1.0 - slack)
  -highest_end(-entry, -mean, change: @acceleration * ticks, floor: -@top_speed)
}

// To end as fast as it can for its mean speed, a nozzle brakes first and speeds up last. `change`
// is how far its speed could change in the whole time, and it never goes below `floor`.
inline fn highest_end(least_start: F64, mean: F64, change: F64, floor: F64) -> F64 {
  // From any slower start, it couldn't reach that mean at all.
  start = max(least_start, mean - change / 2.0)
  spare = mean - start + change / 2.0
  if spare < 0.0 { return -F64.infinity() }

  rise = (change * spare).sqrt()
  trough = start - change + rise
  if trough >= floor { return trough + rise }

  // It stays on the floor for a while, and speeds up over whatever distance is left.
  squared_rise = 2.0 * change * (mean - floor) - (start - floor) * (start - floor)
  if squared_rise < 0.0 { -F64.infinity() } else { floor + squared_rise.sqrt() }
}
