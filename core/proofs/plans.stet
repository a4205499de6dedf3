// Shows that the whole path keeps within the range of coordinates, so any place on it is a Point.

part of plans

pub proof fn push_stays_on_bed(plan: [Leg], x: Int, y: Int, leg: Leg) {
  require is_on_bed(plan, x, y)
  require is_point(x + offset(plan).0 + leg.x_left(), y + offset(plan).1 + leg.y_left())
  decreases plan.size
  claim is_on_bed(plan + [leg], x, y)

  if plan.size > 0 {
    push_stays_on_bed(plan[1..], x + plan[0].x_left(), y + plan[0].y_left(), leg)
  }
}

pub proof fn pulses_stay_on_bed(plan: [Leg], x: Int, y: Int, pulses: Int) {
  require is_on_bed(plan, x, y), plan.size > 0, 0 <= pulses <= plan[0].ramp.pulses

  spec made = plan[0].cut(pulses)
  claim is_on_bed(after(plan, pulses), x + made.x_left(), y + made.y_left())
  claim offset(plan).0 == made.x_left() + offset(after(plan, pulses)).0
  claim offset(plan).1 == made.y_left() + offset(after(plan, pulses)).1

  spec line = plan[0].line
  spec done = line.pulses - plan[0].ramp.pulses
  line.never_turns_back(done, done + pulses, line.pulses)
  unfold is_on_bed(plan, x, y) 2
  if pulses < plan[0].ramp.pulses { prove identical(after(plan, pulses)[1..], plan[1..]) }
}

pub proof fn start_is_on_bed(plan: [Leg], x: Int, y: Int, kept: Int) {
  require is_on_bed(plan, x, y), 0 <= kept <= plan.size
  decreases plan.size

  spec start = plan[..kept]
  claim is_on_bed(start, x, y) and is_point(x + offset(start).0, y + offset(start).1)

  if kept > 0 {
    start_is_on_bed(plan[1..], x + plan[0].x_left(), y + plan[0].y_left(), kept - 1)
  }
}

pub proof fn stop_is_on_bed(plan: [Leg], x: Int, y: Int, speed: Int) {
  require is_on_bed(plan, x, y)
  decreases plan.size

  spec job = until_stop(plan, speed)
  claim is_on_bed(job, x, y) and is_point(x + offset(job).0, y + offset(job).1)

  if speed <= 0 or plan.size == 0 { return }
  spec ramp = plan[0].ramp
  if speed <= ramp.reach() {
    pulses_stay_on_bed(plan, x, y, speed.ceil_div(ramp.gain))
    unfold is_on_bed(job, x, y) 2
  } else {
    stop_is_on_bed(plan[1..], x + plan[0].x_left(), y + plan[0].y_left(), speed - ramp.reach())
    prove identical(job[1..], until_stop(plan[1..], speed - ramp.reach()))
  }
}
