const machine = Machine {
  ticks_per_second: 1_000_000,
  max_speed: 4000,
  acceleration: 40_000,
  corner_kick: 400,
}

// Returns a speedometer that's at rest after a job of this many billions of steps. Each billion is
// given as one pulse, to save the hours that its pulses would take.
fn after_job(billions: Int) -> Speedometer {
  var meter = Speedometer(machine)
  for _ in 0..billions { expect meter.record(1_000_000_000, 1.0e9, 2.0e6) is none }
  expect meter.end_stretch_at_rest() is none
  meter
}

// Speeds up from rest along a line, and returns the first problem and the pulse that showed it.
fn Speedometer.speed_up(edit self, acceleration: F64, stride: F64, pulses: Int) -> (Problem, Int)? {
  var last = 0
  for pulse in 1..=pulses {
    seconds = (2.0 * F64(pulse) * stride / acceleration).sqrt()
    tick = (seconds * @ticks_per_second).to_int() else panic("it's finite")
    if @record(u32(tick - last), stride, 1.0e9) is some(problem) { return (problem, pulse) }
    last = tick
  }

  none
}

test "good pulses still pass after a very long job" {
  var meter = after_job(10_000)
  expect meter.speed_up(40_000.0, 1.3, 150) is none
}

type Billions = Int where 0 <= it <= 50_000
type Stride = F64 where 1.0 <= it <= 1.414

test "however long the job has been, a thousandth tells good pulses from hurried ones" (
  billions: Billions,
  stride: Stride,
) {
  var good = after_job(billions), hurried = after_job(billions)
  expect good.speed_up(40_000.0, stride, 150) is none
  expect hurried.speed_up(40_040.0, stride, 150) == (:not_at_rest, 1)
}

type Gap = Int where 4 <= it <= 1000
type RunUp = Int where 4000 <= it <= 40_000

// Speeds up at the limit for `run_up` pulses, until they're `gap` ticks apart, and then by `factor`
// times the limit for half as many again.
fn problem_at_speed(gap: Gap, run_up: RunUp, factor: F64) -> Problem? {
  acceleration = (machine.ticks_per_second / gap).pow(2) / (2 * run_up)
  var meter = Speedometer(Machine { ..machine, acceleration })
  var squared_speed = 0.0, seconds = 0.0, last = 0
  for pulse in 0..run_up * 3 / 2 {
    next = squared_speed + 2.0 * F64(acceleration) * if pulse < run_up { 1.0 } else { factor }
    seconds += 2.0 / (squared_speed.sqrt() + next.sqrt())
    tick = (seconds * F64(machine.ticks_per_second)).to_int() else panic("it's finite")
    if meter.record(u32(tick - last), 1.0, 1.0e9) is some(problem) { return problem }
    (squared_speed, last) = (next, tick)
  }

  none
}

test "at any speed, a quarter too much speeding up or braking is noticed" (
  gap: Gap,
  run_up: RunUp,
) {
  sign = each(1.0, -1.0)
  expect problem_at_speed(gap, run_up, sign) is none
  expect problem_at_speed(gap, run_up, 1.25 * sign) == :too_abrupt
}
