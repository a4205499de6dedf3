// Describes a plan, which is what's left of each move that has been pushed, for the planner's
// claims. None of this is built.

import ./lookahead { Leg }

// What's left of a plan after some pulses of its first move.
pub spec fn after(plan: [Leg], pulses: Int) -> [Leg] {
  require plan.size > 0, 0 <= pulses <= plan[0].ramp.pulses

  if pulses == plan[0].ramp.pulses {
    plan[1..]
  } else {
    plan.with_item_at(0, plan[0].after(pulses))
  }
}
