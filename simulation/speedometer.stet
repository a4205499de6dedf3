// Judges the nozzle's speed from nothing but when its pulses come.
//
// A pulse is up to a tick from its exact time, so no one gap gives the speed. Each check asks
// whether any motion within the limits could have made these pulses, and fails only if none could.
// Runs of pulses bound the speed through the rounding, each hop carries those bounds to the next
// pulse, and a follower adds up what's too slight for either. Speeds here are in steps per tick.

import ../gantry { Problem }
import ../icing { Machine }
import ./follower { Follower }
import ./hop { Hop, slack }

// Runs of this many pulses are measured. Short ones catch a jolt, and long ones a slight excess.
const spans = [1, 4, 16, 64]
const history_size = 128

// When pulses are only a few ticks apart, it takes longer runs than those for an excess to show
// through the rounding. These are measured end to end, so that each needs only one mark.
const long_spans = [1 << 8, 1 << 10, 1 << 12, 1 << 14, 1 << 16, 1 << 18, 1 << 20, 1 << 22, 1 << 24]

// Distances start again from 0 once they pass this, so that floats stay fine enough for one pulse.
const longest_distance = 1.0e5

// A pulse, and what's known about the speed as it was sent.
data Mark {
  tick: Int = 0,
  distance: F64 = 0.0,
  at_least: F64 = 0.0,
  at_most: F64 = F64.infinity(),

  // The lowest limit there, of a stop, a corner or the move on either side, and what to report.
  allowed: F64 = F64.infinity(),
  if_over: Problem = :not_at_rest,

  // The most that the pulses before leave possible. It's kept apart from `at_most`, so that a speed
  // that's also over a limit is reported as that.
  reachable: F64 = F64.infinity(),
}

pub type Speedometer {
  ticks_per_second: F64,
  acceleration: F64,

  // This is a List because an array here is copied on every pulse.
  marks: List<Mark> = List.filled(history_size, Mark { allowed: 0.0 }),
  long_marks: List<Mark> = List.filled(long_spans.size, Mark {}),
  count: Size = 0,

  // By how many ticks the pulses are ahead of a nozzle whose only limit is its top speed. So this
  // shows at the very pulse that the speed was at fault, and no stop resets it.
  lead_on_top_speed: F64 = 0.0,

  // The follower counts the pulses' lead on a nozzle that keeps every limit. That catches far more,
  // but can't replace the count above, as it's hundreds of pulses late and can't name the limit.
  follower: Follower = Follower(),
}

pub fn Speedometer.new(machine: Machine) -> Speedometer {
  ticks_per_second = F64(machine.ticks_per_second)
  acceleration = F64(machine.acceleration) / (ticks_per_second * ticks_per_second)
  Speedometer { ticks_per_second, acceleration }
}

// Records a pulse that covered `stride` steps, with `speed_limit` in steps per second.
//
// One bad pulse often fails several checks, and the first of them names the problem. So their order
// matters. Those that need only the wait come first, and always say :too_fast. The runs then bound
// the speeds that the hop is judged by, and the hop bounds the speed that the follower is given.
// The follower comes last, since it can't tell which limit was broken.
pub fn Speedometer.record(edit self, wait: u32, stride: F64, speed_limit: F64) -> Problem? {
  if check_step_pin(wait) is some(problem) { return problem }
  if @check_top_speed(wait, stride, speed_limit) is some(problem) { return problem }

  top_speed = speed_limit / @ticks_per_second
  hop = Hop { length: stride, acceleration: @acceleration, top_speed }
  last = @count % history_size
  @marks[last].limit(top_speed, :too_fast)
  @count += 1
  var now = @marks[last].after(hop, wait)

  if @check_short_runs(edit now) is some(problem) { return problem }
  if @check_long_runs(edit now) is some(problem) { return problem }
  if now.reach_from(@marks[last], hop) is some(problem) { return problem }
  if @follower.add(hop, wait, @marks[last].ceiling()) is some(problem) { return problem }

  @marks[@count % history_size] = now
  if now.distance > longest_distance { @measure_from(now.distance) }
  none
}

// Checks that the nozzle could be down to `speed` steps per second at the latest pulse.
pub fn Speedometer.check_corner(edit self, speed: F64) -> Problem? {
  @limit_latest(speed / @ticks_per_second, :cornered_too_fast)
}

// Checks that the nozzle could be at rest at the latest pulse, and ends the stretch there. The
// follower judges all the pulses that it had yet to, and the next stretch may gain a tick afresh.
pub fn Speedometer.end_stretch_at_rest(edit self) -> Problem? {
  @limit_latest(0.0, :not_at_rest) else @follower.end_stretch()
}

inline fn Speedometer.limit_latest(edit self, speed: F64, if_over: Problem) -> Problem? {
  edit latest = @marks[@count % history_size]
  latest.limit(speed, if_over)
  latest.problem()
}

// A step pin needs a tick high and a tick low, so this limit has no allowance for rounding.
fn check_step_pin(wait: u32) -> Problem? {
  if wait < 2 { :too_fast } else { none }
}

inline fn Speedometer.check_top_speed(
  edit self,
  wait: u32,
  stride: F64,
  speed_limit: F64,
) -> Problem? {
  shortest_wait = stride * @ticks_per_second / speed_limit * (1.0 - slack)
  @lead_on_top_speed = max(0.0, @lead_on_top_speed + shortest_wait - F64(wait))
  if @lead_on_top_speed > 1.0 { :too_fast } else { none }
}

// Measures the runs that end at `now`, and judges the speed at the start of each.
inline fn Speedometer.check_short_runs(edit self, edit now: Mark) -> Problem? {
  for span in spans {
    if span > @count { break }
    edit then = @marks[(@count - span) % history_size]
    measure_run(edit then, edit now, @acceleration)
    if then.problem() is some(problem) { return problem }
  }

  none
}

// Does the same for each long run that ends at `now`, and starts the next one there.
inline fn Speedometer.check_long_runs(edit self, edit now: Mark) -> Problem? {
  for at, span in long_spans {
    if @count % span != 0 { break }
    edit then = @long_marks[at]
    measure_run(edit then, edit now, @acceleration)
    if then.problem() is some(problem) { return problem }
    then = now
  }

  none
}

fn Speedometer.measure_from(edit self, distance: F64) {
  for edit mark in @marks { mark.distance -= distance }
  for edit mark in @long_marks { mark.distance -= distance }
}

// The speed at either end of a run is within half the run's greatest change of its mean.
inline fn measure_run(edit first: Mark, edit last: Mark, acceleration: F64) {
  ticks = F64(last.tick - first.tick)
  distance = last.distance - first.distance
  half_change = acceleration * (ticks + 1.0) / 2.0
  at_least = distance / (ticks + 1.0) * (1.0 - slack) - half_change
  at_most = distance / (ticks - 1.0) * (1.0 + slack) + half_change
  first.narrow(at_least, at_most)
  last.narrow(at_least, at_most)
}

// The mark at the end of the next hop, where nothing is known yet but the move's limit.
inline fn Mark.after(self, hop: Hop, wait: u32) -> Mark {
  Mark {
    tick: @tick + wait,
    distance: @distance + hop.length,
    allowed: hop.top_speed,
    if_over: :too_fast,
  }
}

// Keeps just the speeds that one hop can lead to, from those that the pulse before could have.
inline fn Mark.reach_from(edit self, last: Mark, hop: Hop) -> Problem? {
  (ticks, ceiling) = (F64(@tick - last.tick), last.ceiling())
  on_time = hop.slowest_exit(ceiling, ticks + 1.0)

  // If only a faster start would do, then the limit on that start is the one that was broken.
  if on_time == F64.infinity() and ceiling == last.allowed { return last.if_over }

  braked = max(0.0, last.at_least * last.at_least - hop.gain()).sqrt()
  flat_out = (ceiling * ceiling + hop.gain()).sqrt()
  @at_least = max(@at_least, max(on_time, braked))
  @reachable = min(flat_out, hop.fastest_exit(last.at_least, ticks - 1.0))
  @problem()
}

fn Mark.ceiling(self) -> F64 { min(@reachable, min(@at_most, @allowed)) }

fn Mark.limit(edit self, speed: F64, if_over: Problem) {
  if speed < @allowed { (@allowed, @if_over) = (speed, if_over) }
}

fn Mark.narrow(edit self, at_least: F64, at_most: F64) {
  if at_least > @at_least { @at_least = at_least }
  if at_most < @at_most { @at_most = at_most }
}

fn Mark.problem(self) -> Problem? {
  if @at_least > @at_most { return :too_abrupt }
  if @at_least > @allowed { return @if_over }
  if @at_least > @reachable { :too_abrupt } else { none }
}
