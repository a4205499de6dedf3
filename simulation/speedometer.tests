const machine = Machine {
  ticks_per_second: 1_000_000,
  max_speed: 4000,
  acceleration: 40_000,
  corner_kick: 400,
}

// Returns a speedometer that's at rest after a job of this many billions of steps. Each billion is
// given as one pulse, to save the hours that its pulses would take.
fn after_job(billions: Int) -> Speedometer {
  var meter = Speedometer(machine)
  for _ in 0..billions { expect meter.record(1_000_000_000, 1.0e9, 2.0e6) is none }
  expect meter.limit_latest(0.0) is none
  meter
}

// Speeds up from rest along a line, and returns the first problem and the pulse that showed it.
fn Speedometer.speed_up(edit self, acceleration: F64, stride: F64, pulses: Int) -> (Problem, Int)? {
  var last = 0
  for pulse in 1..=pulses {
    seconds = (2.0 * F64(pulse) * stride / acceleration).sqrt()
    tick = (seconds * @ticks_per_second).to_int() else panic("it's finite")
    if @record(u32(tick - last), stride, 1.0e9) is some(problem) { return (problem, pulse) }
    last = tick
  }

  none
}

test "good pulses still pass after a very long job" {
  var meter = after_job(10_000)
  expect meter.speed_up(40_000.0, 1.3, 150) is none
}

type Billions = Int where 0 <= it <= 50_000
type Stride = F64 where 1.0 <= it <= 1.414

test "however long the job has been, a thousandth tells good pulses from hurried ones" (
  billions: Billions,
  stride: Stride,
) {
  var good = after_job(billions), hurried = after_job(billions)
  expect good.speed_up(40_000.0, stride, 150) is none
  expect hurried.speed_up(40_040.0, stride, 150) == (:not_at_rest, 1)
}
