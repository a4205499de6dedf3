// Decides which motors step on each pulse of a straight move.
//
// The axis that has further to go steps on every pulse. Each motor gains a fixed fraction of a step
// per pulse, and steps when that carries, which takes an add, a shift and a mask.

import ../icing { Flow, Point, Pulse, max_coordinate }

const fraction_bits = 60
const whole_step = 1 << fraction_bits
const half_step = whole_step / 2

pub type PulseCount = Int where 0 <= it <= 2 * max_coordinate

// How far a motor goes on each pulse, in fractions of a step.
pub type Share = Int where -whole_step <= it <= whole_step

// How far a motor is toward its next step. It starts at a half, so that steps round to the nearest.
pub type Phase = Int where 0 <= it < whole_step

pub data Line {
  from: Point = Point { x: 0, y: 0 },
  pulses: PulseCount = 0,
  stride: F64 = 1.0,  // The distance that one pulse covers, from 1 to 1.414 steps.
  x: Share = 0,
  y: Share = 0,
  pump: Share = 0,
  starts_stroke: Bool = false,
}

pub fn Line.new(from: Point, to: Point, flow: Flow, starts_stroke: Bool = false) -> Line {
  require from != to
  claim result.from == from and result.ends_at(to) and result.pulses > 0

  dx = to.x - from.x
  dy = to.y - from.y
  pulses = max(dx.abs(), dy.abs())
  slope = F64(min(dx.abs(), dy.abs())) / F64(pulses)
  stride = (1.0 + slope * slope).sqrt()
  pump = (flow * stride * F64(whole_step)).to_int(0, whole_step)
    else panic("a Flow is under one pump step per pulse")

  Line { from, pulses, stride, x: share(dx, pulses), y: share(dy, pulses), pump, starts_stroke }
}

// Rounding loses less than one fraction per pulse, which over any move is far under half a step.
fn share(steps: Int, pulses: PulseCount) -> Share {
  require pulses > 0, -pulses <= steps <= pulses
  claim steps_after(pulses, result) == steps

  Int(i128(steps) * whole_step / pulses)
}

// The pump keeps its fraction from one line of a stroke to the next, so that rounding doesn't add
// up.
pub data Pump { phase: Phase = half_step }

// Sets the steps of the pulses that follow the line's first `done`, and leaves their waits alone.
pub fn Line.step(self, done: PulseCount, edit pump: Pump, edit pulses: [Pulse]) {
  claim @x_after(done + pulses.size) == @x_after(done) + pulses.sum(pulse => Int(pulse.x))
  claim @y_after(done + pulses.size) == @y_after(done) + pulses.sum(pulse => Int(pulse.y))

  if done == 0 and @starts_stroke { pump = Pump {} }
  var x: Phase = phase_after(done, @x), y: Phase = phase_after(done, @y)
  for at in 0..pulses.size {
    invariant (steps_after(done, @x) + pulses[..at].sum(pulse => Int(pulse.x))) * whole_step + x
      == half_step + (done + at) * @x
    invariant (steps_after(done, @y) + pulses[..at].sum(pulse => Int(pulse.y))) * whole_step + y
      == half_step + (done + at) * @y

    edit pulse = pulses[at]
    pulse.x = advance(edit x, @x)
    pulse.y = advance(edit y, @y)
    pulse.pump = advance(edit pump.phase, @pump) != 0
  }
}

fn phase_after(pulses: PulseCount, each: Share) -> Phase {
  claim steps_after(pulses, each) * whole_step + result == half_step + pulses * each

  Int((i128(pulses) * each + half_step).floor_mod(whole_step))
}

fn advance(edit phase: Phase, by: Share) -> i8 {
  claim result * whole_step + phase == old phase + by

  sum = phase + by
  phase = sum & (whole_step - 1)
  i8(sum >> fraction_bits)
}

// The claims above are written in terms of these definitions.

spec fn steps_after(pulses: Int, each: Share) -> Int {
  (half_step + pulses * each).floor_div(whole_step)
}

pub spec fn Line.x_after(self, pulses: Int) -> Int { @from.x + steps_after(pulses, @x) }
pub spec fn Line.y_after(self, pulses: Int) -> Int { @from.y + steps_after(pulses, @y) }

pub spec fn Line.ends_at(self, end: Point) -> Bool {
  @x_after(@pulses) == end.x and @y_after(@pulses) == end.y
}
