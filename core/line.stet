// Decides which motors step on each pulse of a straight move.
//
// The axis that has further to go steps on every pulse. Each motor gains a fixed fraction of a step
// per pulse, and steps when that carries, which takes an add, a shift and a mask.

import ../icing { Flow, Point, Pulse, max_coordinate }

const fraction_bits = 60
const whole_step = 1 << fraction_bits
const half_step = whole_step / 2

pub type PulseCount = Int where 0 <= it <= 2 * max_coordinate

// How far a motor goes on each pulse, in fractions of a step.
pub type Share = Int where -whole_step <= it <= whole_step

// How far a motor is toward its next step. It starts at a half, so that steps round to the nearest.
type Phase = Int where 0 <= it < whole_step

pub data Line {
  pulses: PulseCount = 0,
  stride: F64 = 1.0,  // The distance that one pulse covers, from 1 to 1.414 steps.
  x: Share = 0,
  y: Share = 0,
  pump: Share = 0,
  starts_stroke: Bool = false,
}

pub fn Line.new(from: Point, to: Point, flow: Flow, starts_stroke: Bool = false) -> Line {
  require from != to

  dx = to.x - from.x
  dy = to.y - from.y
  pulses = max(dx.abs(), dy.abs())
  slope = F64(min(dx.abs(), dy.abs())) / F64(pulses)
  stride = (1.0 + slope * slope).sqrt()
  pump = (flow * stride * F64(whole_step)).to_int(0, whole_step)
    else panic("a Flow is under one pump step per pulse")

  Line { pulses, stride, x: share(dx, pulses), y: share(dy, pulses), pump, starts_stroke }
}

// Rounding loses less than one fraction per pulse, which over any move is far under half a step.
fn share(steps: Int, pulses: PulseCount) -> Share {
  require pulses > 0, -pulses <= steps <= pulses

  Int(i128(steps) * whole_step / pulses)
}

pub type Motors { x: Phase = half_step, y: Phase = half_step, pump: Phase = half_step }

pub fn Motors.new() -> Motors { Motors {} }

// Within a stroke the pump keeps its fraction, so that rounding doesn't add up.
pub fn Motors.start(edit self, line: Line) {
  @x = half_step
  @y = half_step
  if line.starts_stroke { @pump = half_step }
}

// Sets the steps of the line's next pulses, and leaves their waits alone.
pub fn Motors.step(edit self, line: Line, edit pulses: [Pulse]) {
  for edit pulse in pulses {
    pulse.x = advance(edit @x, line.x)
    pulse.y = advance(edit @y, line.y)
    pulse.pump = advance(edit @pump, line.pump) != 0
  }
}

fn advance(edit phase: Phase, by: Share) -> i8 {
  sum = phase + by
  phase = sum & (whole_step - 1)
  i8(sum >> fraction_bits)
}
