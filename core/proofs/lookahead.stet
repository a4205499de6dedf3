// Shows that putting the sweeps off never holds the front move back.

part of lookahead

// The plan may have more moves than the queue, so long as the front move is firm.
pub proof fn Lookahead.exit_is_fastest(self, plan: [Leg]) {
  require @size() > 0, @starts(plan), @is_front_firm() or (@is_swept and plan.size == @size())
  claim @exit() == min(fastest_entry(plan, 1), @speed() + @leg(0).ramp.reach())

  if @size() > 1 { @entry_is_fastest(plan, 1) }
}

proof fn Lookahead.entry_is_fastest(self, plan: [Leg], at: Int) {
  require 1 <= at < @size(), @starts(plan)
  require at <= @firm or (@firm == 0 and @is_swept and plan.size == @size())
  decreases @size() - at
  claim @ring.entry(at) == min(fastest_entry(plan, at), @ring.attainable(at))

  @entry_is_safe(plan, at)
  if at != @firm and at + 1 < @size() { @entry_is_fastest(plan, at + 1) }
}

proof fn Lookahead.entry_is_safe(self, plan: [Leg], at: Int) {
  require 1 <= at <= @size(), @starts(plan)
  decreases @size() - at
  claim @ring.entry(at) <= fastest_entry(plan, at)

  if at < @size() { @entry_is_safe(plan, at + 1) }
}

pub proof fn Lookahead.can_stop(self, plan: [Leg]) {
  require @starts(plan)
  claim @speed() <= plans.reach(plan)

  if @size() > 0 { @entry_is_safe(plan, 1) }
}

// Speeds that are safe for the start of a plan are safe for all of it, if the rest wait at rest.
proof fn Ring.copied_entries_are_safe(self, before: Ring, start: Ring) {
  require @size == before.size, start.is_start_of(before)
  require every at in 0..start.size { start.is_drivable(at) and start.can_brake(at) }
  require every at in 0..@size {
    before.has_caps_in_order(at)
      and @leg(at).is_same_move(before.leg(at))
      and @entry(at) == start.entry(at)
  }

  claim every at in 0..@size { @is_drivable(at) and @can_brake(at) }
}
