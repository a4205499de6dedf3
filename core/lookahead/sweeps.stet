// The sweeps that settle how fast each move starts.
//
// A new move seldom changes the speeds near the front. So the sweeps wait until it could change the
// speed that the front move ends at, and then settle all the moves that have come since.

part of lookahead

// Makes sure that the speed which the front move ends at allows for every move in the queue.
pub inline fn Lookahead.settle(edit self) {
  require @size() > 0
  claim @size() == (old self).size() and @speed() == (old self).speed()
  claim every at in 0..@size() { @leg(at).is_same_move((old self).leg(at)) }
  claim @is_front_firm() or (@is_swept and not (old self).is_front_firm())

  if @firm == 0 and not @is_swept { @sweep() }
}

// Works out how fast each move starts.
fn Lookahead.sweep(edit self) {
  proved require @size() >= 1
  claim @is_swept and @size() == (old self).size() and @speed() == (old self).speed()
  claim every at in 0..@size() { @leg(at).is_same_move((old self).leg(at)) }

  @ring.sweep_backward()
  @firm = @ring.sweep_forward()
  @is_swept = true
}

// Raises each entry to the fastest that can still brake for what follows.
fn Ring.sweep_backward(edit self) {
  proved require @size >= 1
  proved require every at in 0..@size { @is_drivable(at) and @can_brake(at) }
  claim @size == old @size and @front == old @front and @entry(0) == (old self).entry(0)
  claim every at in 0..@size { @leg(at).is_same_move((old self).leg(at)) and @can_brake(at) }
  claim every at in 1..@size { @entry(at) == @ceiling(at) }

  var exit: SpeedSquared = 0
  for at in reverse 1..@size {
    invariant exit == @entry(at)
    invariant every i in 0..@size { @leg(i).is_same_move((old self).leg(i)) }

    // A new move never lowers an entry, so the one that's under way can still brake for it.
    invariant every i in at..@size {
      @entry(i) == @ceiling(i) and @entry(i) >= (old self).entry(i)
    }

    edit leg = @legs[@slot(at)]
    exit = min(leg.limit, exit + leg.ramp.reach())
    leg.ramp.entry = exit
  }
}

// Lowers each entry to the fastest that the move before it can get up to. Returns the position of
// the last firm move, or 0 if there's none.
fn Ring.sweep_forward(edit self) -> MoveCount {
  proved require @size >= 1
  claim @size == old @size and @front == old @front and @entry(0) == (old self).entry(0)
  claim every at in 0..@size { @leg(at).is_same_move((old self).leg(at)) }
  claim every at in 1..@size { @entry(at) == min((old self).entry(at), @attainable(at)) }
  claim result == 0 or (result < @size and @is_firm(result))

  var attainable = @leg(0).ramp.entry + @leg(0).ramp.reach(), firm: MoveCount = 0
  for at in 1..@size {
    invariant attainable == @entry(at - 1) + @leg(at - 1).ramp.reach()
    invariant firm == 0 or (firm < at and @is_firm(firm))
    invariant every i in 0..@size {
      @entry(i)
        == if 1 <= i < at { min((old self).entry(i), @attainable(i)) } else { (old self).entry(i) }
    }

    edit leg = @legs[@slot(at)]
    entry = min(leg.ramp.entry, attainable)
    firm = if entry == min(leg.limit, attainable) { at } else { firm }
    leg.ramp.entry = entry
    attainable = entry + leg.ramp.reach()
  }

  firm
}

// The claims on the sweeps are written in terms of these definitions.

// A move's entry is held down by its limit, by what follows it, or by what comes before it.
spec fn Ring.is_settled(self, at: Slot) -> Bool { @entry(at) == min(@ceiling(at), @attainable(at)) }

// A move's entry isn't held down by what follows it, so no later move can raise it.
spec fn Ring.is_firm(self, at: Slot) -> Bool { @entry(at) == min(@leg(at).limit, @attainable(at)) }

spec fn Ring.ceiling(self, at: Slot) -> Int {
  min(@leg(at).limit, @entry(at + 1) + @leg(at).ramp.reach())
}

spec fn Ring.attainable(self, at: Slot) -> Int {
  if at == 0 { 0 } else { @entry(at - 1) + @leg(at - 1).ramp.reach() }
}
