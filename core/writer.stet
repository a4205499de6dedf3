// Writes a run's pulses in blocks of eight, with steps from its line and waits from its speeds.

import ../icing { Pulse }
import ./line { Line, PulseCount, Pump, Stepper }
import ./ramp { Run }
import ./rows { Row, lanes }
import ./timer { EvenTimer, Fraction, Pace, Shape, SlopeTimer }

// Any fewer cruising pulses aren't worth leaving the slopes' loop for.
const shortest_cruise = 2 * lanes

// What's carried over from one run to the next.
pub type Writer { fraction: Fraction = 0, pump: Pump = Pump {} }

pub fn Writer.new() -> Writer { Writer {} }

// Writes the run at the start of the buffer, and leaves the rest of the buffer as it was.
pub inline fn Writer.write(edit self, line: Line, pace: Pace, run: Run, edit buffer: [Pulse]) {
  require 1 <= run.pulses <= min(run.ramp.pulses, buffer.size)

  // The last block may spill past the run. Putting back what it covered is quicker than a loop
  // whose length is hard to predict. If there's no room for that, it goes in the spare block.
  count = run.pulses
  can_spill = count + lanes <= buffer.size
  var spare = [Pulse {}; lanes]
  if can_spill { spare.copy_from(buffer[count..count + lanes]) }

  room = if can_spill { buffer.size } else { count }
  @write_blocks(line, pace, run, edit buffer[..room], edit spare)
  if can_spill {
    buffer[count..count + lanes].copy_from(spare)
  } else {
    for k in 0..count % lanes { buffer[count - count % lanes + k] = spare[k] }
  }
}

inline fn Writer.write_blocks(
  edit self,
  line: Line,
  pace: Pace,
  run: Run,
  edit buffer: [Pulse],
  edit spare: Row<Pulse>,
) {
  var stepper = line.stepper(line.pulses - run.ramp.pulses, run.pulses, edit @pump)
  if run.is_level() {
    var even = EvenTimer(pace.cruise, run.pulses, edit @fraction)
    write_range(0, run.pulses, edit stepper, edit buffer, edit spare, _ => even.next())
    return
  }

  // The slopes' timer does it all, apart from any long stretch of whole blocks that cruise.
  shape = Shape(run, pace)
  cruise_start = (shape.top_start + 1).round_up(lanes)
  cruise_end = min(run.pulses, shape.top_end - 1) & -lanes
  var start: PulseCount = 0
  var end: PulseCount = if cruise_end - cruise_start >= shortest_cruise {
    cruise_start
  } else {
    run.pulses
  }

  loop {
    decreases Int(end != run.pulses)

    var slopes = SlopeTimer(run, start, @fraction)
    write_range(
      start,
      end,
      edit stepper,
      edit buffer,
      edit spare,
      at => slopes.next(run, shape, at),
    )
    @fraction = slopes.fraction_after(end)
    if end == run.pulses { return }

    var even = EvenTimer(shape.cruise_time, cruise_end - end, edit @fraction)
    write_range(end, cruise_end, edit stepper, edit buffer, edit spare, _ => even.next())
    if cruise_end == run.pulses { return }
    (start, end) = (cruise_end, run.pulses)
  }
}

// Writes at least one block. The loop isn't a `for`, which would be unrolled and have two exits
// that are hard to predict.
inline fn write_range(
  start: PulseCount,
  end: PulseCount,
  edit stepper: Stepper,
  edit buffer: [Pulse],
  edit spare: Row<Pulse>,
  waits_at: fn(PulseCount) -> Row<u32>,
) {
  var at: PulseCount = start
  loop {
    waits = waits_at(at)
    edit block = if at + lanes <= buffer.size { buffer[at..at + lanes] } else { spare[..] }
    stepper.step(edit block[..4])
    stepper.step(edit block[4..lanes])
    for k in 0..lanes { block[k].wait = waits[k] }
    if at + lanes >= end { return }
    at += lanes
  }
}
