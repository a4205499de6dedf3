// The queue of moves, and the sweeps that settle how fast each one starts.
//
// The plan always ends at rest, so running out of moves is an ordinary stop. The front move is the
// one under way. Its ramp is only what's left of it, so a new move can still spare it from braking.
//
// A new move seldom changes the speeds near the front. So the sweeps wait until it could change the
// speed that the front move ends at, and then settle all the moves that have come since.
//
// The first pulse where the nozzle can be at rest is the *stop*. Braking toward it doesn't shift
// it, and nor does a new move, so a pause has nothing to remember and finds it again for each run.

part proofs/lookahead

import ../icing { max_coordinate }
import ./leg { Leg }
import ./line { Line, PulseCount }
import ./plans { fastest_entry }
import ./ramp { Ramp, Run, SpeedSquared }
import ./stops
import ./timer { Pace }

pub const capacity = 64

type Slot = Int where 0 <= it < capacity
pub type MoveCount = Int where 0 <= it <= capacity

pub type Lookahead {
  ring: Ring = Ring {},
  firm: MoveCount = 0,  // No new move can change the entries of this many after the front one.
  pub readonly is_swept: Bool = true,  // Whether the sweeps have seen every move.
  pub readonly is_cut: Bool = false,  // Whether the last move ends at a stop, whatever follows it.
}
  // The plan is always safe. Where it has been settled, no move could start any faster.
  claim every at in 0..@ring.size { @ring.is_drivable(at) and @ring.can_brake(at) }
  claim @firm == 0 or (@firm < @ring.size and @ring.is_firm(@firm))
  claim every at in 1..@ring.size {
    if @is_swept or at <= @firm { @ring.is_settled(at) }
  }

pub fn Lookahead.new() -> Lookahead {
  claim result.size() == 0

  Lookahead {}
}

pub fn Lookahead.size(self) -> MoveCount { @ring.size }

// Whether the speed that the front move ends at is known, whatever moves come later.
pub fn Lookahead.is_front_firm(self) -> Bool { @firm > 0 }

pub fn Lookahead.is_at_rest(self) -> Bool {
  claim result == (@speed() == 0)

  @ring.entry(0) == 0
}

// Returns the move that has `at` others ahead of it.
pub fn Lookahead.leg(self, at: MoveCount) -> read Leg {
  require at < @size()

  @ring.leg(at)
}

// The speed after the latest pulse. With no moves, the gantry is at rest.
pub spec fn Lookahead.speed(self) -> SpeedSquared { @ring.entry(0) }

// The speed that the front move is planned to end at.
pub spec fn Lookahead.exit(self) -> SpeedSquared { @ring.entry(1) }

// How far the moves still have to go in x and in y.
pub fn Lookahead.offset_left(self, plan: ProofOnly<List<Leg>>) -> (Int, Int) {
  proved require @starts(plan)
  claim result == plans.offset(plan[..@size()])
  claim max(result.0.abs(), result.1.abs()) <= @size() * 4 * max_coordinate

  var x = 0, y = 0
  for at in 0..@size() {
    invariant (x, y) == plans.offset(plan[..at])
    invariant max(x.abs(), y.abs()) <= at * 4 * max_coordinate

    leg = @leg(at)
    from = leg.line.offset_after(leg.line.pulses - leg.ramp.pulses)
    to = leg.line.offset_after(leg.line.pulses)
    x += to.0 - from.0
    y += to.1 - from.1
  }

  (x, y)
}

// Whether the queue holds the first moves of this plan.
pub spec fn Lookahead.starts(self, plan: [Leg]) -> Bool {
  @size() <= plan.size and every at in 0..@size() { plan[at].is_same_move(@leg(at)) }
}

// The last move's top speed. After no move or a cut, the next starts from rest.
pub fn Lookahead.last_cruise(self) -> SpeedSquared {
  if @ring.size == 0 or @is_cut { 0 } else { @ring.leg(@ring.size - 1).ramp.cruise }
}

// Adds a move, which may be entered no faster than `corner`.
pub inline fn Lookahead.push(edit self, line: Line, pace: Pace, ramp: Ramp, corner: SpeedSquared) {
  require @size() < capacity, 0 < ramp.pulses <= line.pulses, ramp.entry == 0
  claim @size() == (old self).size() + 1 and @speed() == (old self).speed() and not @is_cut
  claim every at in 0..(old self).size() { @leg(at).is_same_move((old self).leg(at)) }
  claim @leg(@size() - 1).limit == min(corner, min((old self).last_cruise(), ramp.cruise))
  claim @leg(@size() - 1).is_same_move(Leg { line, pace, ramp, limit: @leg(@size() - 1).limit })

  limit = min(corner, min(@last_cruise(), ramp.cruise))
  @ring.legs[@ring.slot(@ring.size)] = Leg { line, pace, ramp, limit }
  @ring.size += 1
  @is_swept = false
  @is_cut = false
}

// Makes sure that the speed which the front move ends at allows for every move in the queue.
pub inline fn Lookahead.settle(edit self) {
  require @size() > 0
  claim @size() == (old self).size() and @speed() == (old self).speed()
  claim every at in 0..@size() { @leg(at).is_same_move((old self).leg(at)) }
  claim @is_front_firm() or (@is_swept and not (old self).is_front_firm())

  if @firm == 0 and not @is_swept { @sweep() }
}

// Takes at most `room` pulses off the front move, and drops that move if they're its last.
pub inline fn Lookahead.take_run(edit self, room: Size) -> Run {
  require @size() > 0, room > 0
  proved require @is_front_firm() or @is_swept
  spec ramp = old @ring.leg(0).ramp

  // The speed never jumps, even from one move to the next, or to rest when the moves run out.
  claim result.ramp == ramp and result.is_safe()
  claim @speed() == result.speed_after(result.pulses)

  claim result.pulses == min(room, ramp.pulses) and result.exit == (old self).exit()
  claim if result.pulses < ramp.pulses {
    @size() == (old self).size()
      and @leg(0).is_same_move((old self).leg(0).after(result.pulses))
      and every at in 1..@size() { @leg(at).is_same_move((old self).leg(at)) }
  } else {
    @size() == (old self).size() - 1
      and (@size() == 0 or @speed() <= @leg(0).limit)
      and every at in 0..@size() { @leg(at).is_same_move((old self).leg(at + 1)) }
  }

  exit = @ring.entry(1)
  run = @ring.legs[@ring.front].ramp.take_run(exit, room)
  if run.pulses == run.ramp.pulses {
    @ring.drop_front()
    @firm = max(@firm - 1, 0)
  }

  run
}

// Takes the run that would come next if the moves ended at the stop, but keeps the path beyond it.
// The line is the one that the run is from, which ends at the stop if it gets that far.
pub fn Lookahead.take_braking_run(
  edit self,
  room: Size,
  plan: ProofOnly<List<Leg>>,
) -> (Line, Run) {
  require not @is_at_rest(), room > 0
  proved require @starts(plan)
  spec job = plans.until_stop(plan, (old self).speed())
  claim job.size > 0 and result.0 == job[0].line
  claim result.1 == plans.fastest_run(job, (old self).speed(), room) and result.1.is_safe()
  claim @speed() == result.1.speed_after(result.1.pulses) and @is_cut == old @is_cut
  claim if result.1.pulses < plan[0].ramp.pulses {
    @size() == (old self).size()
      and @leg(0).is_same_move((old self).leg(0).after(result.1.pulses))
      and every at in 1..@size() { @leg(at).is_same_move((old self).leg(at)) }
  } else {
    @size() == (old self).size() - 1
      and (@size() == 0 or @speed() <= @leg(0).limit)
      and every at in 0..@size() { @leg(at).is_same_move((old self).leg(at + 1)) }
  }

  var braking = copy self
  _ = braking.cut_at_stop(plan)
  braking.settle()
  prove braking.ring.is_start_of(@ring)
  proof braking.exit_is_fastest(job)
  line = braking.leg(0).line
  run = braking.take_run(room)

  @ring.skip(run.pulses)

  // The old speeds may now be out of reach. These are safe, and the sweeps raise them on a resume.
  prove braking.ring.is_start_of(@ring)
  prove every at in 0..@ring.size { @ring.has_caps_in_order(at) }
  spec before = @ring
  @ring.copy_entries(braking.ring)
  proof @ring.copied_entries_are_safe(before, braking.ring)
  @firm = 0
  @is_swept = false
  (line, run)
}

// Drops all of the path beyond the stop, and returns how many moves were dropped or cut short.
pub fn Lookahead.cut_at_stop(edit self, plan: ProofOnly<List<Leg>>) -> MoveCount {
  proved require @starts(plan)
  spec job = plans.until_stop(plan, (old self).speed())
  claim @starts(job) and @size() == job.size <= (old self).size()
  claim @speed() == (old self).speed() and @is_cut and not @is_front_firm()
  claim result == (old self).size() - plans.moves_finished(job, plan)

  // The plan could slow down for every corner, so braking as hard as possible does too.
  var speed: Int = @ring.entry(0), kept: MoveCount = 0, dropped = @ring.size
  while speed > 0 {
    invariant kept <= @ring.size and speed <= (old @ring).entry(kept)
    invariant kept <= job.size and identical(job[kept..], plans.until_stop(plan[kept..], speed))
    invariant every at in kept..@ring.size { identical(@ring.leg(at), (old @ring).leg(at)) }
    invariant every at in 0..kept {
      job[at].is_same_move(@ring.leg(at)) and @ring.is_drivable(at)
    }

    invariant every at in 1..kept { @ring.can_brake(at - 1) }
    invariant if kept == 0 {
      speed == (old self).speed()
    } else {
      @ring.entry(0) == (old self).speed()
        and speed == @ring.entry(kept - 1) - @ring.leg(kept - 1).ramp.reach()
    }

    invariant dropped
      == @ring.size
        - kept
        + Int(kept > 0 and job[kept - 1].ramp.pulses < plan[kept - 1].ramp.pulses)
    invariant speed <= 0 or dropped == @ring.size - kept
    decreases @ring.size - kept

    edit leg = @ring.legs[@ring.slot(kept)]
    needed = speed.ceil_div(leg.ramp.gain)
    prove job[kept].ramp.pulses == min(needed, plan[kept].ramp.pulses)
    if needed < leg.ramp.pulses { leg = leg.cut(needed) } else { dropped -= 1 }
    leg.ramp.entry = speed
    speed -= leg.ramp.reach()
    kept += 1
  }

  @ring.size = kept
  @firm = 0
  @is_swept = false
  @is_cut = true
  dropped
}

// How many moves can't be taken back, since they've begun or the nozzle needs them to brake.
pub fn Lookahead.committed_moves(self, plan: ProofOnly<List<Leg>>) -> MoveCount {
  proved require @starts(plan)
  spec job = plans.until_stop(plan, @speed())
  claim result == max(job.size, Int(@size() > 0 and not plan[0].is_untouched())) <= @size()

  var speed: Int = @ring.entry(0), braking: MoveCount = 0
  while speed > 0 {
    invariant braking <= @size() and speed <= @ring.entry(braking)
    invariant job.size == braking + plans.until_stop(plan[braking..], speed).size
    decreases @size() - braking

    speed -= @leg(braking).ramp.reach()
    braking += 1
  }

  max(braking, Int(@size() > 0 and @leg(0).has_begun()))
}

// Drops all but the first `kept` moves, which have to leave room to brake.
pub fn Lookahead.truncate(edit self, kept: MoveCount, plan: ProofOnly<List<Leg>>) {
  proved require kept <= @size(), @starts(plan), @speed() <= stops.reach(plan[..kept])
  claim @size() == kept and @starts(plan[..kept])
  claim @speed() == (old self).speed() and @is_cut

  // The old speeds may be too fast for the new end. The hardest braking is safe, and the sweeps
  // raise the speeds from there.
  var speed = @ring.entry(0)
  for at in 0..kept {
    invariant speed <= (old @ring).entry(at) and speed <= stops.reach(plan[at..kept])
    invariant every i in at..@ring.size { identical(@ring.leg(i), (old @ring).leg(i)) }
    invariant every i in 0..at { plan[i].is_same_move(@ring.leg(i)) and @ring.is_drivable(i) }
    invariant every i in 1..at { @ring.can_brake(i - 1) }
    invariant @ring.entry(0) == (old self).speed()
    invariant if at == 0 {
      speed == (old self).speed()
    } else {
      speed >= @ring.entry(at - 1) - @ring.leg(at - 1).ramp.reach()
    }

    edit ramp = @ring.legs[@ring.slot(at)].ramp
    ramp.entry = speed
    speed = max(speed - ramp.reach(), 0)
  }

  @ring.size = kept
  @firm = 0
  @is_swept = false
  @is_cut = true
}

// Works out how fast each move starts.
fn Lookahead.sweep(edit self) {
  proved require @size() >= 1
  claim @is_swept and @size() == (old self).size() and @speed() == (old self).speed()
  claim every at in 0..@size() { @leg(at).is_same_move((old self).leg(at)) }

  @ring.sweep_backward()
  @firm = @ring.sweep_forward()
  @is_swept = true
}

type Ring { legs: [Leg; capacity] = [Leg {}; capacity], front: Slot = 0, size: MoveCount = 0 }

fn Ring.slot(self, at: MoveCount) -> Slot { (@front + at) % capacity }

fn Ring.leg(self, at: MoveCount) -> read Leg { @legs[@slot(at)] }

inline fn Ring.drop_front(edit self) {
  require @size > 0

  @front = @slot(1)
  @size -= 1
}

// Takes pulses off the front move, and drops that move if they're its last.
fn Ring.skip(edit self, pulses: PulseCount) {
  proved require @size > 0, pulses <= @leg(0).ramp.pulses
  claim if pulses < (old self).leg(0).ramp.pulses {
    @size == old @size
      and @leg(0).is_same_move((old self).leg(0).after(pulses))
      and every at in 1..@size { @leg(at).is_same_move((old self).leg(at)) }
  } else {
    @size == old @size - 1
      and every at in 0..@size { @leg(at).is_same_move((old self).leg(at + 1)) }
  }

  @legs[@front].ramp.pulses -= u32(pulses)
  if @leg(0).ramp.pulses == 0 { @drop_front() }
}

// Starts each move at the speed that it has in `other`, or at rest if that has ended by then.
fn Ring.copy_entries(edit self, other: Ring) {
  claim @size == old @size
  claim every at in 0..@size {
    @leg(at).is_same_move((old self).leg(at)) and @entry(at) == other.entry(at)
  }

  for at in 0..@size { @legs[@slot(at)].ramp.entry = other.entry(at) }
}

// The speed that a move starts at, and so the one that the move before it ends at.
fn Ring.entry(self, at: MoveCount) -> SpeedSquared {
  if at < @size { @leg(at).ramp.entry } else { 0 }
}

// Raises each entry to the fastest that can still brake for what follows.
fn Ring.sweep_backward(edit self) {
  proved require @size >= 1
  proved require every at in 0..@size { @is_drivable(at) and @can_brake(at) }
  claim @size == old @size and @front == old @front and @entry(0) == (old self).entry(0)
  claim every at in 0..@size { @leg(at).is_same_move((old self).leg(at)) and @can_brake(at) }
  claim every at in 1..@size { @entry(at) == @ceiling(at) }

  var exit: SpeedSquared = 0
  for at in reverse 1..@size {
    invariant exit == @entry(at)
    invariant every i in 0..@size { @leg(i).is_same_move((old self).leg(i)) }

    // A new move never lowers an entry, so the one that's under way can still brake for it.
    invariant every i in at..@size {
      @entry(i) == @ceiling(i) and @entry(i) >= (old self).entry(i)
    }

    edit leg = @legs[@slot(at)]
    exit = min(leg.limit, exit + leg.ramp.reach())
    leg.ramp.entry = exit
  }
}

// Lowers each entry to the fastest that the move before it can get up to. Returns the position of
// the last firm move, or 0 if there's none.
fn Ring.sweep_forward(edit self) -> MoveCount {
  proved require @size >= 1
  claim @size == old @size and @front == old @front and @entry(0) == (old self).entry(0)
  claim every at in 0..@size { @leg(at).is_same_move((old self).leg(at)) }
  claim every at in 1..@size { @entry(at) == min((old self).entry(at), @attainable(at)) }
  claim result == 0 or (result < @size and @is_firm(result))

  var attainable = @leg(0).ramp.entry + @leg(0).ramp.reach(), firm: MoveCount = 0
  for at in 1..@size {
    invariant attainable == @entry(at - 1) + @leg(at - 1).ramp.reach()
    invariant firm == 0 or (firm < at and @is_firm(firm))
    invariant every i in 0..@size {
      @entry(i)
        == if 1 <= i < at { min((old self).entry(i), @attainable(i)) } else { (old self).entry(i) }
    }

    edit leg = @legs[@slot(at)]
    entry = min(leg.ramp.entry, attainable)
    firm = if entry == min(leg.limit, attainable) { at } else { firm }
    leg.ramp.entry = entry
    attainable = entry + leg.ramp.reach()
  }

  firm
}

// The claims above are written in terms of these definitions.

// A move has pulses left, and both its ends are within its own speed and the limit at its corner.
spec fn Ring.is_drivable(self, at: MoveCount) -> Bool {
  leg = @leg(at)
  leg.ramp.pulses > 0
    and leg.ramp.entry <= leg.ramp.cruise
    and leg.limit <= leg.ramp.cruise
    and (at == 0 or (leg.ramp.entry <= leg.limit and leg.limit <= @leg(at - 1).ramp.cruise))
}

spec fn Ring.can_brake(self, at: Slot) -> Bool {
  @entry(at) <= @entry(at + 1) + @leg(at).ramp.reach()
}

// Whether these are the first moves of `whole`, of which only the last may be cut short.
spec fn Ring.is_start_of(self, whole: Ring) -> Bool {
  @size <= whole.size and every at in 0..@size {
    @leg(at).limit == whole.leg(at).limit
      and @leg(at).ramp.cruise == whole.leg(at).ramp.cruise
      and @leg(at).ramp.gain == whole.leg(at).ramp.gain
      and @leg(at).ramp.pulses <= whole.leg(at).ramp.pulses
      and (at == @size - 1 or @leg(at).ramp.pulses == whole.leg(at).ramp.pulses)
  }
}

spec fn Ring.has_caps_in_order(self, at: MoveCount) -> Bool {
  leg = @leg(at)
  leg.ramp.pulses > 0
    and leg.limit <= leg.ramp.cruise
    and (at == 0 or leg.limit <= @leg(at - 1).ramp.cruise)
}

// A move's entry is held down by its limit, by what follows it, or by what comes before it.
spec fn Ring.is_settled(self, at: Slot) -> Bool { @entry(at) == min(@ceiling(at), @attainable(at)) }

// A move's entry isn't held down by what follows it, so no later move can raise it.
spec fn Ring.is_firm(self, at: Slot) -> Bool { @entry(at) == min(@leg(at).limit, @attainable(at)) }

spec fn Ring.ceiling(self, at: Slot) -> Int {
  min(@leg(at).limit, @entry(at + 1) + @leg(at).ramp.reach())
}

spec fn Ring.attainable(self, at: Slot) -> Int {
  if at == 0 { 0 } else { @entry(at - 1) + @leg(at - 1).ramp.reach() }
}
