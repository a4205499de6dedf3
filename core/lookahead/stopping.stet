// Braking for a pause, and dropping moves for a cancel or a take-back.
//
// The first pulse where the nozzle can be at rest is the *stop*. Braking toward it doesn't shift
// it, and nor does a new move, so a pause has nothing to remember and finds it again for each run.

part of lookahead

// Takes the run that would come next if the moves ended at the stop, but keeps the path beyond it.
// The line is the one that the run is from, which ends at the stop if it gets that far.
pub fn Lookahead.take_braking_run(
  edit self,
  room: Size,
  plan: ProofOnly<List<Leg>>,
) -> (Line, Run) {
  require not @is_at_rest(), room > 0
  proved require @starts(plan)
  spec job = plans.until_stop(plan, (old self).speed())
  claim job.size > 0 and result.0 == job[0].line
  claim result.1 == plans.fastest_run(job, (old self).speed(), room) and result.1.is_safe()
  claim @speed() == result.1.speed_after(result.1.pulses) and @is_cut == old @is_cut
  claim if result.1.pulses < plan[0].ramp.pulses {
    @size() == (old self).size()
      and @leg(0).is_same_move((old self).leg(0).after(result.1.pulses))
      and every at in 1..@size() { @leg(at).is_same_move((old self).leg(at)) }
  } else {
    @size() == (old self).size() - 1
      and (@size() == 0 or @speed() <= @leg(0).limit)
      and every at in 0..@size() { @leg(at).is_same_move((old self).leg(at + 1)) }
  }

  var braking = copy self
  _ = braking.cut_at_stop(plan)
  braking.settle()
  prove braking.ring.is_start_of(@ring)
  proof braking.exit_is_fastest(job)
  line = braking.leg(0).line
  run = braking.take_run(room)

  @ring.skip(run.pulses)

  // The old speeds may now be out of reach. These are safe, and the sweeps raise them on a resume.
  prove braking.ring.is_start_of(@ring)
  prove every at in 0..@ring.size { @ring.has_caps_in_order(at) }
  spec before = @ring
  @ring.copy_entries(braking.ring)
  proof @ring.copied_entries_are_safe(before, braking.ring)
  @firm = 0
  @is_swept = false
  (line, run)
}

// Drops all of the path beyond the stop, and returns how many moves were dropped or cut short.
pub fn Lookahead.cut_at_stop(edit self, plan: ProofOnly<List<Leg>>) -> MoveCount {
  proved require @starts(plan)
  spec job = plans.until_stop(plan, (old self).speed())
  claim @starts(job) and @size() == job.size <= (old self).size()
  claim @speed() == (old self).speed() and @is_cut and not @is_front_firm()
  claim result == (old self).size() - plans.moves_finished(job, plan)

  @mark_cut()

  // The plan could slow down for every corner, so braking as hard as possible does too.
  var speed: Int = @ring.entry(0), kept: MoveCount = 0, dropped = @ring.size
  while speed > 0 {
    invariant kept <= @ring.size and speed <= (old @ring).entry(kept)
    invariant kept <= job.size and identical(job[kept..], plans.until_stop(plan[kept..], speed))
    invariant every at in kept..@ring.size { identical(@ring.leg(at), (old @ring).leg(at)) }
    invariant every at in 0..kept {
      job[at].is_same_move(@ring.leg(at)) and @ring.is_drivable(at)
    }

    invariant every at in 1..kept { @ring.can_brake(at - 1) }
    invariant if kept == 0 {
      speed == (old self).speed()
    } else {
      @ring.entry(0) == (old self).speed()
        and speed == @ring.entry(kept - 1) - @ring.leg(kept - 1).ramp.reach()
    }

    invariant dropped
      == @ring.size
        - kept
        + Int(kept > 0 and job[kept - 1].ramp.pulses < plan[kept - 1].ramp.pulses)
    invariant speed <= 0 or dropped == @ring.size - kept
    decreases @ring.size - kept

    edit leg = @ring.legs[@ring.slot(kept)]
    needed = speed.ceil_div(leg.ramp.gain)
    prove job[kept].ramp.pulses == min(needed, plan[kept].ramp.pulses)
    if needed < leg.ramp.pulses { leg = leg.cut(needed) } else { dropped -= 1 }
    leg.ramp.entry = speed
    speed -= leg.ramp.reach()
    kept += 1
  }

  @ring.size = kept
  dropped
}

// How many moves can't be taken back, since they've begun or the nozzle needs them to brake.
pub fn Lookahead.committed_moves(self, plan: ProofOnly<List<Leg>>) -> MoveCount {
  proved require @starts(plan)
  spec job = plans.until_stop(plan, @speed())
  claim result == max(job.size, Int(@size() > 0 and not plan[0].is_untouched())) <= @size()

  var speed: Int = @ring.entry(0), braking: MoveCount = 0
  while speed > 0 {
    invariant braking <= @size() and speed <= @ring.entry(braking)
    invariant job.size == braking + plans.until_stop(plan[braking..], speed).size
    decreases @size() - braking

    speed -= @leg(braking).ramp.reach()
    braking += 1
  }

  max(braking, Int(@size() > 0 and @leg(0).has_begun()))
}

// Drops all but the first `kept` moves, which have to leave room to brake.
pub fn Lookahead.truncate(edit self, kept: MoveCount, plan: ProofOnly<List<Leg>>) {
  proved require kept <= @size(), @starts(plan), @speed() <= plans.reach(plan[..kept])
  claim @size() == kept and @starts(plan[..kept])
  claim @speed() == (old self).speed() and @is_cut

  @mark_cut()

  // The old speeds may be too fast for the new end. The hardest braking is safe, and the sweeps
  // raise the speeds from there.
  var speed = @ring.entry(0)
  for at in 0..kept {
    invariant speed <= (old @ring).entry(at) and speed <= plans.reach(plan[at..kept])
    invariant every i in at..@ring.size { identical(@ring.leg(i), (old @ring).leg(i)) }
    invariant every i in 0..at { plan[i].is_same_move(@ring.leg(i)) and @ring.is_drivable(i) }
    invariant every i in 1..at { @ring.can_brake(i - 1) }
    invariant @ring.entry(0) == (old self).speed()
    invariant if at == 0 {
      speed == (old self).speed()
    } else {
      speed >= @ring.entry(at - 1) - @ring.leg(at - 1).ramp.reach()
    }

    edit ramp = @ring.legs[@ring.slot(at)].ramp
    ramp.entry = speed
    speed = max(speed - ramp.reach(), 0)
  }

  @ring.size = kept
}

// Readies the queue to lose its last moves. The next one will start from rest, and no speed is
// settled until the sweeps have seen the new end. This has to come before the moves are changed,
// since a method can only be called while the queue's claims hold.
inline fn Lookahead.mark_cut(edit self) {
  @firm = 0
  @is_swept = false
  @is_cut = true
}
