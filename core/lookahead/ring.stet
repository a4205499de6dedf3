// The fixed array that holds the queue's moves, and wraps around.

part of lookahead

type Ring { legs: [Leg; capacity] = [Leg {}; capacity], front: Slot = 0, size: MoveCount = 0 }

fn Ring.slot(self, at: MoveCount) -> Slot { (@front + at) % capacity }

fn Ring.leg(self, at: MoveCount) -> read Leg { @legs[@slot(at)] }

inline fn Ring.drop_front(edit self) {
  require @size > 0

  @front = @slot(1)
  @size -= 1
}

// Takes pulses off the front move, and drops that move if they're its last.
fn Ring.skip(edit self, pulses: PulseCount) {
  proved require @size > 0, pulses <= @leg(0).ramp.pulses
  claim if pulses < (old self).leg(0).ramp.pulses {
    @size == old @size
      and @leg(0).is_same_move((old self).leg(0).after(pulses))
      and every at in 1..@size { @leg(at).is_same_move((old self).leg(at)) }
  } else {
    @size == old @size - 1
      and every at in 0..@size { @leg(at).is_same_move((old self).leg(at + 1)) }
  }

  @legs[@front].ramp.pulses -= u32(pulses)
  if @leg(0).ramp.pulses == 0 { @drop_front() }
}

// Starts each move at the speed that it has in `other`, or at rest if that has ended by then.
fn Ring.copy_entries(edit self, other: Ring) {
  claim @size == old @size
  claim every at in 0..@size {
    @leg(at).is_same_move((old self).leg(at)) and @entry(at) == other.entry(at)
  }

  for at in 0..@size { @legs[@slot(at)].ramp.entry = other.entry(at) }
}

// The speed that a move starts at, and so the one that the move before it ends at.
fn Ring.entry(self, at: MoveCount) -> SpeedSquared {
  if at < @size { @leg(at).ramp.entry } else { 0 }
}

// The queue's claims are written in terms of these definitions.

// A move has pulses left, and both its ends are within its own speed and the limit at its corner.
spec fn Ring.is_drivable(self, at: MoveCount) -> Bool {
  leg = @leg(at)
  leg.ramp.pulses > 0
    and leg.ramp.entry <= leg.ramp.cruise
    and leg.limit <= leg.ramp.cruise
    and (at == 0 or (leg.ramp.entry <= leg.limit and leg.limit <= @leg(at - 1).ramp.cruise))
}

spec fn Ring.can_brake(self, at: Slot) -> Bool {
  @entry(at) <= @entry(at + 1) + @leg(at).ramp.reach()
}

// Whether these are the first moves of `whole`, of which only the last may be cut short.
spec fn Ring.is_start_of(self, whole: Ring) -> Bool {
  @size <= whole.size and every at in 0..@size {
    @leg(at).limit == whole.leg(at).limit
      and @leg(at).ramp.cruise == whole.leg(at).ramp.cruise
      and @leg(at).ramp.gain == whole.leg(at).ramp.gain
      and @leg(at).ramp.pulses <= whole.leg(at).ramp.pulses
      and (at == @size - 1 or @leg(at).ramp.pulses == whole.leg(at).ramp.pulses)
  }
}

spec fn Ring.has_caps_in_order(self, at: MoveCount) -> Bool {
  leg = @leg(at)
  leg.ramp.pulses > 0
    and leg.limit <= leg.ramp.cruise
    and (at == 0 or leg.limit <= @leg(at - 1).ramp.cruise)
}
