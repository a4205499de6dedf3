// The planner written plainly, to check the fast one against. It sweeps the whole queue after each
// push and makes one pulse at a time. It shares no code with the real one, but does its float
// arithmetic in the same order, so the two have to agree on every tick.

import ../icing { Machine, Move, Point, Pulse, max_rate }

const whole_step = 1 << 60
const whole_tick = 1 << 30

data Course { x: F64 = 1.0, y: F64 = 0.0, length: F64 = 1.0, flow: F64 = 0.0 }

// A motor gains `share` on each pulse, and steps when its phase carries.
data Motor { share: Int, phase: Int = whole_step / 2 }

fn Motor.step(edit self) -> i8 {
  sum = @phase + @share
  @phase = sum.floor_mod(whole_step)
  i8(sum.floor_div(whole_step))
}

// What's left of a move. Its speeds are squared.
data Leg {
  from: Point,
  pulses: Int,
  stride: F64,
  x: Motor,
  y: Motor,
  pump_share: Int,
  starts_stroke: Bool,
  gain: Int,
  cruise: Int,
  limit: Int,
  entry: Int = 0,
  has_begun: Bool = false,
}

pub type PlainPlanner {
  machine: Machine,
  pub readonly destination: Point,
  pub readonly reached: Point,
  course: Course = Course {},
  is_in_stroke: Bool = false,
  must_stop: Bool = false,  // Before the next move.
  legs: List<Leg> = [],
  pump: Motor = Motor { share: 0 },
  fraction: Int = 0,
  until_held: Int? = none,  // In a pause, how many pulses are still to come.
}

pub fn PlainPlanner.new(machine: Machine, start: Point) -> PlainPlanner {
  PlainPlanner { machine, destination: start, reached: start }
}

pub fn PlainPlanner.size(self) -> Int { @legs.size }

pub fn PlainPlanner.is_held(self) -> Bool { @until_held == 0 }

pub fn PlainPlanner.pause(edit self) {
  if @until_held is none { @until_held = @pulses_to_stop() }
  @sweep()
}

pub fn PlainPlanner.resume(edit self) {
  @until_held = none
  @sweep()
}

pub fn PlainPlanner.cancel(edit self) -> Int {
  @pause()
  var ahead = copy self
  while not ahead.is_held() { _ = ahead.fill(1000) }

  due = List.filled_by(@legs.size, at => @pulses_due(at))
  for at, pulses in due { @legs[at].pulses = pulses }
  @legs.retain(leg => leg.pulses > 0)
  @destination = ahead.reached
  @is_in_stroke = false
  @must_stop = true
  @resume()
  ahead.size()
}

// Takes back one move at a time, for as long as the others leave room to stop.
pub fn PlainPlanner.take_back(edit self, count: Int) -> Int {
  to_stop = @pulses_to_stop()
  for taken in 0..count {
    last = @legs.last() else return taken
    if last.has_begun or @legs.sum(leg => leg.pulses) - last.pulses < to_stop { return taken }
    @destination = last.from
    @legs.pop()
    @is_in_stroke = false
    @must_stop = true
    @sweep()
  }

  count
}

// Brakes as hard as it may, a pulse at a time.
fn PlainPlanner.pulses_to_stop(self) -> Int {
  var speed = @entry(0), pulses = 0
  for at, leg in @legs {
    expect at == 0 or speed <= leg.limit
    for _ in 0..leg.pulses {
      if speed <= 0 { return pulses }
      speed -= leg.gain
      pulses += 1
    }
  }

  expect speed <= 0
  pulses
}

// How many of a move's pulses are to be made, which is none of those beyond a pause's stop.
fn PlainPlanner.pulses_due(self, at: Int) -> Int {
  to_come = @until_held else return @legs[at].pulses
  (to_come - @legs[..at].sum(leg => leg.pulses)).clamp(0, @legs[at].pulses)
}

pub fn PlainPlanner.push(edit self, move: Move) {
  if move.flow == 0.0 { @is_in_stroke = false }
  if move.to == @destination { return }

  dx = move.to.x - @destination.x
  dy = move.to.y - @destination.y
  pulses = max(dx.abs(), dy.abs())
  slope = F64(min(dx.abs(), dy.abs())) / F64(pulses)
  stride = (1.0 + slope * slope).sqrt()
  length = (F64(dx) * F64(dx) + F64(dy) * F64(dy)).sqrt()
  course = Course { x: F64(dx) / length, y: F64(dy) / length, length, flow: move.flow }
  cruise = min(move.speed, @machine.max_speed).pow(2)

  cruise_before = if @must_stop { 0 } else { @legs.last()?.cruise else 0 }
  @legs.push(Leg {
    from: @destination,
    pulses,
    stride,
    x: Motor { share: Int(i128(dx) * whole_step / pulses) },
    y: Motor { share: Int(i128(dy) * whole_step / pulses) },
    pump_share: whole(move.flow * stride * F64(whole_step)),
    starts_stroke: not @is_in_stroke,
    gain: whole(2.0 * F64(@machine.acceleration) * stride),
    cruise,
    limit: min(corner_limit(@course, course, @machine), min(cruise_before, cruise)),
  })

  @sweep()
  @destination = move.to
  @course = course
  @must_stop = false
  @is_in_stroke = move.flow > 0.0
}

fn whole(number: F64) -> Int { number.to_int() else panic("it's finite") }

fn corner_limit(before: Course, after: Course, machine: Machine) -> Int {
  (turn_x, turn_y) = (after.x - before.x, after.y - before.y)
  sharpness = max((turn_x * turn_x + turn_y * turn_y).sqrt(), (after.flow - before.flow).abs())
  for_kick = F64(machine.corner_kick) / sharpness
  for_curve = F64(machine.acceleration) * min(before.length, after.length) / sharpness
  min(for_kick * for_kick, for_curve).to_int_clamped(0, max_rate * max_rate)
}

fn PlainPlanner.entry(self, at: Int) -> Int { @legs.get(at)?.entry else 0 }

fn PlainPlanner.sweep(edit self) {
  for at in reverse 1..@legs.size {
    leg = @legs[at]
    @legs[at].entry = min(leg.limit, @entry(at + 1) + @pulses_due(at) * leg.gain)
  }

  for at in 1..@legs.size {
    before = @legs[at - 1]
    @legs[at].entry = min(@entry(at), before.entry + before.pulses * before.gain)
  }
}

// Returns the next pulses of the front move.
pub fn PlainPlanner.fill(edit self, room: Size) -> List<Pulse> {
  var pulses = List<Pulse>()
  if @legs.is_empty() { return pulses }
  for _ in 0..min(room, @pulses_due(0)) { pulses.push(@next_pulse()) }
  pulses
}

fn PlainPlanner.next_pulse(edit self) -> Pulse {
  exit = @entry(1)
  pulses_after = @pulses_due(0) - 1
  @until_held = @until_held.map(to_come => to_come - 1)
  edit leg = @legs[0]
  if leg.starts_stroke { @pump.phase = whole_step / 2 }
  leg.starts_stroke = false
  @pump.share = leg.pump_share

  leg.has_begun = true
  leg.pulses -= 1
  speed = min(leg.entry + leg.gain, min(leg.cruise, exit + pulses_after * leg.gain))
  due = @fraction + max(2 * whole_tick, whole(pulse_time(leg, speed, @machine.ticks_per_second)))
  @fraction = due % whole_tick
  leg.entry = speed

  x = leg.x.step()
  y = leg.y.step()
  @reached = Point { x: @reached.x + x, y: @reached.y + y }
  if leg.pulses == 0 { _ = @legs.remove(0) }
  Pulse { wait: u32(due / whole_tick), x, y, pump: @pump.step() != 0 }
}

// In fractions of a tick, for a pulse that goes from the leg's entry speed to `to`.
fn pulse_time(leg: Leg, to: Int, ticks_per_second: Int) -> F64 {
  from = leg.entry
  pace = leg.stride * F64(ticks_per_second) * F64(whole_tick)
  if from == leg.cruise and to == leg.cruise { return pace / F64(from).sqrt() }
  if (to - from).abs() == leg.gain {
    return (F64(to).sqrt() - F64(from).sqrt()) * (2.0 * pace / F64(to - from))
  }

  twice_peak = min(2 * leg.cruise, from + to + leg.gain)
  peak = (F64(twice_peak) / 2.0).sqrt()
  (rising, falling) = (twice_peak - 2 * from, twice_peak - 2 * to)
  level = 2 * leg.gain - rising - falling
  rise = F64(rising) / (F64(from).sqrt() + peak)
  fall = F64(falling) / (F64(to).sqrt() + peak)
  pace * ((rise + F64(level) / (2.0 * peak) + fall) / F64(leg.gain))
}
