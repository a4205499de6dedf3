// Shows that putting the sweeps off never holds the front move back.

part of lookahead

// The plan may have more moves than the queue, so long as the front move is firm.
pub proof fn Lookahead.exit_is_fastest(self, plan: [Leg]) {
  require @size() > 0, @starts(plan), @is_front_firm() or (@is_swept and plan.size == @size())
  claim @exit() == min(fastest_entry(plan, 1), @speed() + @leg(0).ramp.reach())

  if @size() > 1 { @entry_is_fastest(plan, 1) }
}

proof fn Lookahead.entry_is_fastest(self, plan: [Leg], at: Int) {
  require 1 <= at < @size(), @starts(plan)
  require at <= @firm or (@firm == 0 and @is_swept and plan.size == @size())
  decreases @size() - at
  claim @ring.entry(at) == min(fastest_entry(plan, at), @ring.attainable(at))

  @entry_is_safe(plan, at)
  if at != @firm and at + 1 < @size() { @entry_is_fastest(plan, at + 1) }
}

proof fn Lookahead.entry_is_safe(self, plan: [Leg], at: Int) {
  require 1 <= at <= @size(), @starts(plan)
  decreases @size() - at
  claim @ring.entry(at) <= fastest_entry(plan, at)

  if at < @size() { @entry_is_safe(plan, at + 1) }
}
