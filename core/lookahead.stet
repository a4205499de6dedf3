// The queue of moves, and the sweeps that settle how fast each one starts.
//
// The plan always ends at rest, so running out of moves is an ordinary stop. The front move is the
// one under way. Its ramp is only what's left of it, so a new move can still spare it from braking.

import ./line { Line }
import ./ramp { Ramp, Run, SpeedSquared }

pub const capacity = 64

type Slot = Int where 0 <= it < capacity
pub type MoveCount = Int where 0 <= it <= capacity

// `limit` is the fastest that the move may start, for its corner and the speeds on either side.
pub data Leg { line: Line = Line {}, ramp: Ramp = Ramp {}, limit: SpeedSquared = 0 }

pub type Lookahead {
  legs: [Leg; capacity] = [Leg {}; capacity],
  front: Slot = 0,
  pub readonly size: MoveCount = 0,
}

pub fn Lookahead.new() -> Lookahead { Lookahead {} }

fn Lookahead.slot(self, position: MoveCount) -> Slot { (@front + position) % capacity }

// Returns the move that has `position` others ahead of it.
pub fn Lookahead.leg(self, position: MoveCount) -> read Leg {
  require position < @size

  @legs[@slot(position)]
}

// The speed that a move ends at, which is the one that the next starts at.
fn Lookahead.exit(self, position: MoveCount) -> SpeedSquared {
  if position + 1 < @size { @leg(position + 1).ramp.entry } else { 0 }
}

// Adds a move, which may be entered no faster than `corner`.
pub fn Lookahead.push(edit self, line: Line, ramp: Ramp, corner: SpeedSquared) {
  require @size < capacity, ramp.pulses > 0, ramp.entry == 0

  before = if @size == 0 { 0 } else { @leg(@size - 1).ramp.cruise }
  @legs[@slot(@size)] = Leg { line, ramp, limit: min(corner, min(before, ramp.cruise)) }
  @size += 1
  @sweep_forward(@sweep_backward())
}

// Raises each entry to the fastest that can still brake for what follows. It stops at a move that
// gains nothing, since none before it can either, and returns the position after that one.
fn Lookahead.sweep_backward(edit self) -> MoveCount {
  for position in reverse 1..@size {
    leg = @leg(position)
    fastest = min(leg.limit, @exit(position) + leg.ramp.reach())
    if fastest == leg.ramp.entry { return position + 1 }
    @legs[@slot(position)].ramp.entry = fastest
  }

  1
}

// Lowers each entry to the fastest that the move before it can get up to.
fn Lookahead.sweep_forward(edit self, first: MoveCount) {
  for position in first..@size {
    before = @leg(position - 1).ramp
    edit ramp = @legs[@slot(position)].ramp
    ramp.entry = min(ramp.entry, before.entry + before.reach())
  }
}

// Takes at most `room` pulses off the front move, and drops that move if they're its last.
pub fn Lookahead.take_run(edit self, room: Size) -> Run {
  require @size > 0, room > 0

  exit = @exit(0)
  run = @legs[@front].ramp.take_run(exit, room)
  if @legs[@front].ramp.pulses == 0 {
    @front = @slot(1)
    @size -= 1
  }

  run
}
