// Shows that the stop is the first pulse where the nozzle can be at rest, and that nothing shifts
// it while the nozzle brakes.

part of plans

pub proof fn stop_is_first(plan: [Leg], speed: Int) {
  require 0 <= speed <= reach(plan)
  decreases plan.size
  claim is_just_enough(until_stop(plan, speed), speed)

  if speed > 0 and speed > plan[0].ramp.reach() {
    stop_is_first(plan[1..], speed - plan[0].ramp.reach())
  }
}

pub proof fn push_keeps_stop(plan: [Leg], speed: Int, leg: Leg) {
  require speed <= reach(plan)
  decreases plan.size
  claim identical(until_stop(plan + [leg], speed), until_stop(plan, speed))

  if speed > 0 and speed > plan[0].ramp.reach() {
    push_keeps_stop(plan[1..], speed - plan[0].ramp.reach(), leg)
  }
}

pub proof fn take_back_keeps_stop(plan: [Leg], speed: Int, kept: Int) {
  require speed <= reach(plan), until_stop(plan, speed).size <= kept <= plan.size
  decreases plan.size
  claim speed <= reach(plan[..kept])
  claim identical(until_stop(plan[..kept], speed), until_stop(plan, speed))

  if speed > 0 and speed > plan[0].ramp.reach() {
    take_back_keeps_stop(plan[1..], speed - plan[0].ramp.reach(), kept - 1)
  }
}

// A run may brake less hard than it could, but never so much less that the stop shifts.
pub proof fn braking_keeps_stop(plan: [Leg], speed: SpeedSquared, room: Size) {
  require 0 < speed <= reach(plan), plan[0].ramp.pulses > 0, room > 0

  spec job = until_stop(plan, speed)
  spec run = fastest_run(job, speed, room)

  require run.is_safe()

  claim identical(
    until_stop(after(plan, run.pulses), run.speed_after(run.pulses)),
    after(job, run.pulses),
  )

  spec slowest = speed - run.pulses * run.ramp.gain
  spec rest = after(job, run.pulses)
  hardest_braking_keeps_stop(plan, speed, run.pulses)
  entry_is_in_reach(job, 1)
  prove slowest <= run.speed_after(run.pulses) <= reach(rest)
  spare_reach_keeps_stop(after(plan, run.pulses), slowest, run.speed_after(run.pulses))
}

proof fn hardest_braking_keeps_stop(plan: [Leg], speed: Int, pulses: Int) {
  spec job = until_stop(plan, speed)

  require job.size > 0, 0 < pulses <= job[0].ramp.pulses

  spec gain = plan[0].ramp.gain
  claim identical(until_stop(after(plan, pulses), speed - pulses * gain), after(job, pulses))

  prove (speed - pulses * gain).ceil_div(gain) == speed.ceil_div(gain) - pulses
}

proof fn spare_reach_keeps_stop(plan: [Leg], speed: Int, faster: Int) {
  require speed <= faster <= reach(until_stop(plan, speed))
  decreases plan.size
  claim identical(until_stop(plan, faster), until_stop(plan, speed))

  if speed <= 0 or plan.size == 0 { return }
  spec ramp = plan[0].ramp
  if speed > ramp.reach() {
    spare_reach_keeps_stop(plan[1..], speed - ramp.reach(), faster - ramp.reach())
  }
}

proof fn entry_is_in_reach(plan: [Leg], at: Int) {
  require 0 <= at <= plan.size
  decreases plan.size - at
  claim fastest_entry(plan, at) <= reach(plan[at..])

  if at < plan.size { entry_is_in_reach(plan, at + 1) }
}
