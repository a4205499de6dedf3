// What's left of one move, in the form that the queue and the planner's claims both use.

import ./line { Line, PulseCount }
import ./ramp { Ramp, SpeedSquared }
import ./timer { Pace }

// `limit` is the fastest that the move may start, for its corner and the speeds on either side.
pub data Leg {
  line: Line = Line {},
  pace: Pace = Pace {},
  ramp: Ramp = Ramp {},
  limit: SpeedSquared = 0,
} where ramp.pulses <= line.pulses

// The same move, if it ended after this many more pulses. It keeps its slope, its flow and its
// caps.
pub fn Leg.cut(self, pulses: PulseCount) -> Leg {
  require pulses <= @ramp.pulses
  claim result.ramp == Ramp { ..@ramp, pulses: u32(pulses) }
  claim result.line == Line { ..@line, pulses: result.line.pulses }
  claim identical(result.pace, @pace) and result.limit == @limit

  // It goes on from the same place in its line, so its steps are the ones that would have come.
  claim result.line.pulses - pulses == @line.pulses - @ramp.pulses

  line = Line { ..@line, pulses: u32(@line.pulses - @ramp.pulses + pulses) }
  Leg { ..self, line, ramp: Ramp { ..@ramp, pulses: u32(pulses) } }
}

pub fn Leg.has_begun(self) -> Bool { @ramp.pulses < @line.pulses }

// The steps that are still to be made.
pub spec fn Leg.x_left(self) -> Int {
  @line.x_after(@line.pulses) - @line.x_after(@line.pulses - @ramp.pulses)
}

pub spec fn Leg.y_left(self) -> Int {
  @line.y_after(@line.pulses) - @line.y_after(@line.pulses - @ramp.pulses)
}

// Whether all of its pulses are still to come.
pub spec fn Leg.is_untouched(self) -> Bool { @ramp.pulses == @line.pulses }

pub spec fn Leg.is_new_stroke(self) -> Bool { @line.starts_stroke and @ramp.pulses == @line.pulses }

// What's left after some more pulses.
pub spec fn Leg.after(self, pulses: Int) -> Leg {
  require 0 <= pulses <= @ramp.pulses

  Leg { ..self, ramp: Ramp { ..@ramp, pulses: u32(@ramp.pulses - pulses) } }
}

// Whether two legs differ only in the speed that they start at.
pub spec fn Leg.is_same_move(self, other: Leg) -> Bool {
  identical(@line, other.line)
    and identical(@pace, other.pace)
    and @limit == other.limit
    and @ramp.pulses == other.ramp.pulses
    and @ramp.gain == other.ramp.gain
    and @ramp.cruise == other.ramp.cruise
}
