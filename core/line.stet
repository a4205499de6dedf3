// Decides which motors step on each pulse of a straight move.
//
// The axis that has further to go steps on every pulse. The other, which is the side axis, and the
// pump each gain a fixed fraction of a step per pulse, and step when that carries.

import ../icing { Flow, Pulse, max_coordinate }
import ./patterns { Octant, main_falls, main_is_y, side_falls }

const fraction_bits = 60
pub const whole_step = 1 << fraction_bits
const half_step = whole_step / 2

pub type PulseCount = Int where 0 <= it <= 2 * max_coordinate
pub type StoredCount = u32 where it <= 2 * max_coordinate

// How far a motor goes on each pulse, in fractions of a step.
pub type Share = Int where 0 <= it <= whole_step

// How far a motor is toward its next step. It starts at a half, so that steps round to the nearest.
pub type Phase = Int where 0 <= it < whole_step

// How far a line goes along one axis.
pub type Offset = i32 where -2 * max_coordinate <= it <= 2 * max_coordinate

// A line in whole steps. Working it out takes no branch, so it can be done in a vector's lanes.
pub data Span { octant: u32, main: u32, side: u32 }

pub inline fn Span.new(dx: Offset, dy: Offset) -> Span {
  is_steep = dy.abs() > dx.abs()
  main = if is_steep { dy } else { dx }
  side = if is_steep { dx } else { dy }
  octant = flag(is_steep, main_is_y) | flag(main < 0, main_falls) | flag(side < 0, side_falls)
  Span { octant, main: u32(main.abs()), side: u32(side.abs()) }
}

inline fn flag(is_set: Bool, value: u32) -> u32 {
  if is_set { value } else { 0 }
}

// The distance that one pulse covers, from 1 to 1.414 steps.
pub inline fn Span.stride(self) -> F64 {
  slope = F64(@side) / F64(@main)
  (1.0 + slope * slope).sqrt()
}

pub data Line {
  pulses: StoredCount = 0,
  side: Share = 0,
  pump: Share = 0,
  octant: Octant = 0,
  starts_stroke: Bool = false,
}

pub inline fn Line.new(span: Span, pump: Share, starts_stroke: Bool = false) -> Line {
  require 0 < span.main <= 2 * max_coordinate, span.side <= span.main, span.octant < 8
  claim never panics

  side = share(span.side, span.main)
  Line { pulses: span.main, side, pump, octant: u8(span.octant), starts_stroke }
}

// A line's shares add up to exactly its length on each axis.
pub proof fn line_ends_at(dx: Offset, dy: Offset, pump: Share, starts_stroke: Bool) {
  require dx != 0 or dy != 0

  spec line = Line(Span(dx, dy), pump, starts_stroke)

  claim line.x_after(0) == 0 and line.y_after(0) == 0
  claim line.x_after(line.pulses) == dx and line.y_after(line.pulses) == dy
}

// On the way there, each axis is never much over half a step from the straight line.
pub proof fn line_keeps_close(dx: Offset, dy: Offset, pump: Share, starts_stroke: Bool) {
  require dx != 0 or dy != 0

  spec line = Line(Span(dx, dy), pump, starts_stroke)

  claim every done in 0..=Int(line.pulses) {
    is_close(line.x_after(done), dx, done, line.pulses)
      and is_close(line.y_after(done), dy, done, line.pulses)
  } by {
    side_keeps_close(line, Span(dx, dy).side, done)
  }
}

// Neither axis ever turns back.
pub proof fn Line.never_turns_back(self, from: Int, via: Int, to: Int) {
  require from <= via <= to
  claim is_between(@x_after(via), @x_after(from), @x_after(to))
  claim is_between(@y_after(via), @y_after(from), @y_after(to))
}

spec fn is_between(value: Int, a: Int, b: Int) -> Bool { min(a, b) <= value <= max(a, b) }

proof fn side_keeps_close(line: Line, side: Int, done: Int) {
  require 0 <= done <= line.pulses, 0 < line.pulses, 0 <= side <= line.pulses
  require line.side == side * whole_step / line.pulses

  spec distance = if (line.octant & side_falls) == 0 { side } else { -side }
  claim is_close(line.side_after(done), distance, done, line.pulses)

  spec lost = side * whole_step - line.side * line.pulses
  prove 0 <= lost * done <= 2 * max_coordinate * line.pulses
}

// Whether `steps` is within 0.51 of `done / pulses` of the distance.
pub spec fn is_close(steps: Int, distance: Int, done: Int, pulses: Int) -> Bool {
  100 * (steps * pulses - distance * done).abs() <= 51 * pulses
}

// Rounding loses less than one fraction per pulse, which over any move is far under half a step.
fn share(steps: PulseCount, pulses: PulseCount) -> Share {
  require pulses > 0, steps <= pulses
  claim result == steps * whole_step / pulses

  // These are the two words of steps * whole_step. Dividing an i128 takes several times as long.
  (high, low) = (u64(steps / 16), u64(steps % 16) * whole_step)
  Int(high.div_wide(low, u64(pulses)).0)
}

pub inline fn pump_share(flow: Flow, stride: F64) -> Share {
  (flow * stride * F64(whole_step)).to_int_clamped(0, whole_step)
}

// A tie is rounded up the axis, so a falling axis needs a little over half a step to move.
fn Line.first_side_phase(self) -> Phase { half_step - Int(@octant & side_falls) }

// How far the line's first `done` pulses go in x and in y.
pub fn Line.offset_after(self, done: PulseCount) -> (Int, Int) {
  claim result == (@x_after(done), @y_after(done))
  claim result.0.abs() <= done and result.1.abs() <= done

  side_steps = Int((i128(done) * @side + @first_side_phase()) / whole_step)
  main = if (@octant & main_falls) == 0 { done } else { -done }
  side = if (@octant & side_falls) == 0 { side_steps } else { -side_steps }
  if @octant < main_is_y { (main, side) } else { (side, main) }
}

// The pump keeps its fraction from one line of a stroke to the next, so that rounding doesn't add
// up.
pub data Pump { phase: Phase = half_step }

// Works out a line's steps, four pulses at a time. Each row has four lanes for the side axis, and
// then four for the pump.
pub type Stepper {
  octant: Octant,
  shares: [Share; 8],
  phases: [Phase; 8],
  leaps: [Phase; 8],
  pub readonly stretch: ProofOnly<Stretch>,
  pub readonly made: ProofOnly<Count> = proof_only(Count { pulses: 0 }),
}
  claim @octant == @stretch.line.octant
  claim every k in 0..8 {
    @shares[k] == @stretch.share(k)
      and @leaps[k] == (4 * @stretch.share(k)).floor_mod(whole_step)
      and @phases[k] == @stretch.progress(k, @made.pulses + k % 4 + 1).floor_mod(whole_step)
  }

// Returns a Stepper for the `count` pulses that follow the line's first `done`, and moves the pump
// past them.
pub inline fn Line.stepper(self, done: PulseCount, count: PulseCount, edit pump: Pump) -> Stepper {
  claim result.stretch == @stretch(done, old pump) and result.made.pulses == 0
  claim pump.phase == result.stretch.pump_phase_after(count)

  spec stretch = @stretch(done, pump)
  side_phase = phase_after(@first_side_phase(), done, @side)
  pump_phase = if (done == 0) & @starts_stroke { half_step } else { pump.phase }
  pump.phase = phase_after(pump_phase, count, @pump)

  var shares = [Share(0); 8], phases = [Phase(0); 8], leaps = [Phase(0); 8]
  for k in 0..8 {
    shares[k] = if k < 4 { @side } else { @pump }
  }

  for k in 0..8 {
    phases[k] = if k < 4 { side_phase } else { pump_phase }
  }

  for k in 0..8 { phases[k] = phase_after(phases[k], k % 4 + 1, shares[k]) }
  for k in 0..8 { leaps[k] = phase_after(0, 4, shares[k]) }
  Stepper { octant: @octant, shares, phases, leaps, stretch: proof_only(stretch) }
}

// Writes the next four pulses, with no waits.
pub inline fn Stepper.step(edit self, edit pulses: [Pulse]) {
  require pulses.size == 4
  claim @stretch == old @stretch and @made.pulses == old @made.pulses + 4
  claim every k in 0..4 { @stretch.has_steps(old @made.pulses + k, pulses[k]) }

  var carries: u8 = 0
  for k in 0..8 {
    carries |= if @phases[k] < @shares[k] { u8(1) << k } else { 0 }
  }

  for k in 0..8 { @phases[k] = (@phases[k] + @leaps[k]) & (whole_step - 1) }
  patterns.copy_four(@octant, carries, edit pulses)
  @made = proof_only(Count { pulses: @made.pulses + 4 })
}

// A phase is meant to wrap. The last of these pulses carried if the result is less than `each`.
fn phase_after(phase: Phase, pulses: PulseCount, each: Share) -> Phase {
  claim result == (phase + pulses * each).floor_mod(whole_step)

  (phase +% pulses *% each) & (whole_step - 1)
}

// The claims above are written in terms of these definitions.

spec fn Line.main_after(self, pulses: Int) -> Int {
  if (@octant & main_falls) == 0 { pulses } else { -pulses }
}

spec fn Line.side_after(self, pulses: Int) -> Int {
  steps = (@first_side_phase() + pulses * @side).floor_div(whole_step)
  if (@octant & side_falls) == 0 { steps } else { -steps }
}

pub spec fn Line.x_after(self, pulses: Int) -> Int {
  if @octant < main_is_y { @main_after(pulses) } else { @side_after(pulses) }
}

pub spec fn Line.y_after(self, pulses: Int) -> Int {
  if @octant < main_is_y { @side_after(pulses) } else { @main_after(pulses) }
}

// In fractions of a step.
pub spec fn Pump.owed(self) -> Int { @phase - half_step }

pub spec data Count { pulses: Int }

// What follows a line's first `done` pulses, if the pump starts it at `pump_phase`.
pub spec data Stretch { line: Line, done: Int, pump_phase: Int }

pub spec fn Line.stretch(self, done: Int, pump: Pump) -> Stretch {
  pump_phase = if done == 0 and @starts_stroke { half_step } else { pump.phase }
  Stretch { line: self, done, pump_phase }
}

pub spec fn Stretch.pumped_after(self, pulses: Int) -> Int {
  (@pump_phase + pulses * @line.pump).floor_div(whole_step)
}

pub spec fn Stretch.pump_phase_after(self, pulses: Int) -> Int {
  (@pump_phase + pulses * @line.pump).floor_mod(whole_step)
}

// Whether this pulse has the right steps to follow `at` others in the stretch.
pub spec fn Stretch.has_steps(self, at: Int, pulse: Pulse) -> Bool {
  pulse.x == @line.x_after(@done + at + 1) - @line.x_after(@done + at)
    and pulse.y == @line.y_after(@done + at + 1) - @line.y_after(@done + at)
    and Int(pulse.pump) == @pumped_after(at + 1) - @pumped_after(at)
}

spec fn Stretch.share(self, lane: Int) -> Int {
  if lane < 4 { @line.side } else { @line.pump }
}

// How far a lane's motor has gone, in fractions of a step.
spec fn Stretch.progress(self, lane: Int, pulses: Int) -> Int {
  if lane < 4 {
    @line.first_side_phase() + (@done + pulses) * @line.side
  } else {
    @pump_phase + pulses * @line.pump
  }
}

pub proof fn Stretch.steps_add_up(self, pulses: [Pulse]) {
  require every at, pulse in pulses { @has_steps(at, pulse) }
  claim pulses.sum(pulse => Int(pulse.x))
    == @line.x_after(@done + pulses.size) - @line.x_after(@done)
  claim pulses.sum(pulse => Int(pulse.y))
    == @line.y_after(@done + pulses.size) - @line.y_after(@done)
  claim pulses.count(pulse => pulse.pump) == @pumped_after(pulses.size) - @pumped_after(0)
  claim every pulse in pulses { pulse.x.abs() <= 1 and pulse.y.abs() <= 1 }
}
