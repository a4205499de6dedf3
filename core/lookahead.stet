// The queue of moves, and the speed that each one is planned to start at.
//
// The plan always ends at rest, so running out of moves is an ordinary stop. The front move is the
// one under way. Its ramp is only what's left of it, so a new move can still spare it from braking.

part lookahead/ring, lookahead/sweeps, lookahead/stopping, proofs/lookahead

import ../icing { max_coordinate }
import ./leg { Leg }
import ./line { Line, PulseCount }
import ./plans { fastest_entry }
import ./ramp { Ramp, Run, SpeedSquared }
import ./timer { Pace }

pub const capacity = 64

type Slot = Int where 0 <= it < capacity
pub type MoveCount = Int where 0 <= it <= capacity

pub type Lookahead {
  ring: Ring = Ring {},
  firm: MoveCount = 0,  // No new move can change the entries of this many after the front one.
  pub readonly is_swept: Bool = true,  // Whether the sweeps have seen every move.
  pub readonly is_cut: Bool = false,  // Whether the last move ends at a stop, whatever follows it.
}
  // The plan is always safe. Where it has been settled, no move could start any faster.
  claim every at in 0..@ring.size { @ring.is_drivable(at) and @ring.can_brake(at) }
  claim @firm == 0 or (@firm < @ring.size and @ring.is_firm(@firm))
  claim every at in 1..@ring.size {
    if @is_swept or at <= @firm { @ring.is_settled(at) }
  }

pub fn Lookahead.new() -> Lookahead {
  claim result.size() == 0

  Lookahead {}
}

pub fn Lookahead.size(self) -> MoveCount { @ring.size }

// Whether the speed that the front move ends at is known, whatever moves come later.
pub fn Lookahead.is_front_firm(self) -> Bool { @firm > 0 }

pub fn Lookahead.is_at_rest(self) -> Bool {
  claim result == (@speed() == 0)

  @ring.entry(0) == 0
}

// Returns the move that has `at` others ahead of it.
pub fn Lookahead.leg(self, at: MoveCount) -> read Leg {
  require at < @size()

  @ring.leg(at)
}

// The speed after the latest pulse. With no moves, the gantry is at rest.
pub spec fn Lookahead.speed(self) -> SpeedSquared { @ring.entry(0) }

// The speed that the front move is planned to end at.
pub spec fn Lookahead.exit(self) -> SpeedSquared { @ring.entry(1) }

// How far the moves still have to go in x and in y.
pub fn Lookahead.offset_left(self, plan: ProofOnly<List<Leg>>) -> (Int, Int) {
  proved require @starts(plan)
  claim result == plans.offset(plan[..@size()])
  claim max(result.0.abs(), result.1.abs()) <= @size() * 4 * max_coordinate

  var x = 0, y = 0
  for at in 0..@size() {
    invariant (x, y) == plans.offset(plan[..at])
    invariant max(x.abs(), y.abs()) <= at * 4 * max_coordinate

    leg = @leg(at)
    from = leg.line.offset_after(leg.line.pulses - leg.ramp.pulses)
    to = leg.line.offset_after(leg.line.pulses)
    x += to.0 - from.0
    y += to.1 - from.1
  }

  (x, y)
}

// Whether the queue holds the first moves of this plan.
pub spec fn Lookahead.starts(self, plan: [Leg]) -> Bool {
  @size() <= plan.size and every at in 0..@size() { plan[at].is_same_move(@leg(at)) }
}

// The last move's top speed. After no move or a cut, the next starts from rest.
pub fn Lookahead.last_cruise(self) -> SpeedSquared {
  if @ring.size == 0 or @is_cut { 0 } else { @ring.leg(@ring.size - 1).ramp.cruise }
}

// Adds a move, which may be entered no faster than `corner`.
pub inline fn Lookahead.push(edit self, line: Line, pace: Pace, ramp: Ramp, corner: SpeedSquared) {
  require @size() < capacity, 0 < ramp.pulses <= line.pulses, ramp.entry == 0
  claim @size() == (old self).size() + 1 and @speed() == (old self).speed() and not @is_cut
  claim every at in 0..(old self).size() { @leg(at).is_same_move((old self).leg(at)) }
  claim @leg(@size() - 1).limit == min(corner, min((old self).last_cruise(), ramp.cruise))
  claim @leg(@size() - 1).is_same_move(Leg { line, pace, ramp, limit: @leg(@size() - 1).limit })

  limit = min(corner, min(@last_cruise(), ramp.cruise))
  @ring.legs[@ring.slot(@ring.size)] = Leg { line, pace, ramp, limit }
  @ring.size += 1
  @is_swept = false
  @is_cut = false
}

// Takes at most `room` pulses off the front move, and drops that move if they're its last.
pub inline fn Lookahead.take_run(edit self, room: Size) -> Run {
  require @size() > 0, room > 0
  proved require @is_front_firm() or @is_swept
  spec ramp = old @ring.leg(0).ramp

  // The speed never jumps, even from one move to the next, or to rest when the moves run out.
  claim result.ramp == ramp and result.is_safe()
  claim @speed() == result.speed_after(result.pulses)

  claim result.pulses == min(room, ramp.pulses) and result.exit == (old self).exit()
  claim if result.pulses < ramp.pulses {
    @size() == (old self).size()
      and @leg(0).is_same_move((old self).leg(0).after(result.pulses))
      and every at in 1..@size() { @leg(at).is_same_move((old self).leg(at)) }
  } else {
    @size() == (old self).size() - 1
      and (@size() == 0 or @speed() <= @leg(0).limit)
      and every at in 0..@size() { @leg(at).is_same_move((old self).leg(at + 1)) }
  }

  exit = @ring.entry(1)
  run = @ring.legs[@ring.front].ramp.take_run(exit, room)
  if run.pulses == run.ramp.pulses {
    @ring.drop_front()
    @firm = max(@firm - 1, 0)
  }

  run
}
