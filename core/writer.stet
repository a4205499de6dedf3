// Writes a run's pulses in blocks of eight, with steps from its line and waits from its speeds.

import ../icing { Pulse }
import ./line { Line, PulseCount, Pump, Stepper, Stretch }
import ./ramp { Run }
import ./rows { Row, lanes }
import ./timer { EvenTimer, Fraction, Pace, Shape, SlopeTimer }
import ./timing { Timing }

// Any fewer cruising pulses aren't worth leaving the slopes' loop for.
const shortest_cruise = 2 * lanes

// What's carried over from one run to the next.
pub type Writer { pub readonly fraction: Fraction = 0, pub readonly pump: Pump = Pump {} }

pub fn Writer.new() -> Writer { Writer {} }

// Writes the run at the start of the buffer, and leaves the rest of the buffer as it was.
pub inline fn Writer.write(edit self, line: Line, pace: Pace, run: Run, edit buffer: [Pulse]) {
  require 1 <= run.pulses <= min(run.ramp.pulses, buffer.size)
  proved require timing.can_time(run, pace), run.ramp.pulses <= line.pulses
  spec stretch = (old self).stretch(line, run)
  spec plain = Timing { run, pace, fraction: old @fraction }
  claim every at in 0..run.pulses {
    stretch.has_steps(at, buffer[at]) and buffer[at].wait == plain.wait(at)
  }

  claim @fraction == plain.fraction_after(run.pulses)
  claim every at in run.pulses..buffer.size { buffer[at] == (old buffer)[at] }
  claim @pump.phase == stretch.pump_phase_after(run.pulses)

  // The last block may spill past the run. Putting back what it covered is quicker than a loop
  // whose length is hard to predict. If there's no room for that, it goes in the spare block.
  count = run.pulses
  can_spill = count + lanes <= buffer.size
  var spare = [Pulse {}; lanes]
  if can_spill { spare.copy_from(buffer[count..count + lanes]) }

  room = if can_spill { buffer.size } else { count }
  @write_blocks(line, pace, run, edit buffer[..room], edit spare)
  if can_spill {
    buffer[count..count + lanes].copy_from(spare)
  } else {
    for k in 0..count % lanes { buffer[count - count % lanes + k] = spare[k] }
  }
}

inline fn Writer.write_blocks(
  edit self,
  line: Line,
  pace: Pace,
  run: Run,
  edit buffer: [Pulse],
  edit spare: Row<Pulse>,
) {
  proved require 1 <= run.pulses <= buffer.size
  proved require timing.can_time(run, pace), run.ramp.pulses <= line.pulses
  spec stretch = (old self).stretch(line, run)
  spec plain = Timing { run, pace, fraction: old @fraction }
  claim is_written(run.pulses, stretch, plain, buffer, spare)
  claim @fraction == plain.fraction_after(run.pulses)
  claim is_kept_from(run.pulses, buffer, spare, old buffer, old spare)
  claim @pump.phase == stretch.pump_phase_after(run.pulses)

  var stepper = line.stepper(line.pulses - run.ramp.pulses, run.pulses, edit @pump)
  if run.is_level() {
    proof plain.cruises(0, run.pulses)
    write_even(
      0,
      run.pulses,
      pace.cruise,
      edit @fraction,
      edit stepper,
      edit buffer,
      edit spare,
      proof_only(plain),
    )
    return
  }

  // The slopes' timer does it all, apart from any long stretch of whole blocks that cruise.
  shape = Shape(run, pace)
  cruise_start = (shape.top_start + 1).round_up(lanes)
  cruise_end = min(run.pulses, shape.top_end - 1) & -lanes
  var start: PulseCount = 0
  var end: PulseCount = if cruise_end - cruise_start >= shortest_cruise {
    cruise_start
  } else {
    run.pulses
  }

  loop {
    // Each timer starts where the other left off.
    invariant is_written(start, stretch, plain, buffer, spare)
      and @fraction == plain.fraction_after(start)
    invariant end == run.pulses or (end == cruise_start and end < cruise_end)
    decreases Int(end != run.pulses)

    write_slopes(
      start,
      end,
      run,
      shape,
      edit @fraction,
      edit stepper,
      edit buffer,
      edit spare,
      proof_only(plain),
    )
    if end == run.pulses { return }

    write_even(
      end,
      cruise_end,
      shape.cruise_time,
      edit @fraction,
      edit stepper,
      edit buffer,
      edit spare,
      proof_only(plain),
    )
    if cruise_end == run.pulses { return }
    (start, end) = (cruise_end, run.pulses)
  }
}

// These two write at least one block. Their loops aren't `for`s, which would be unrolled and have
// two exits that are hard to predict.
inline fn write_slopes(
  start: PulseCount,
  end: PulseCount,
  run: Run,
  shape: Shape,
  edit fraction: Fraction,
  edit stepper: Stepper,
  edit buffer: [Pulse],
  edit spare: Row<Pulse>,
  plain: ProofOnly<Timing>,
) {
  proved require start < end <= min(plain.run.ramp.pulses, buffer.size), start % lanes == 0
  proved require stepper.made.pulses == start, fraction == plain.fraction_after(start)
  proved require is_written(start, stepper.stretch, plain, buffer, spare)
  proved require plain.run == run,
    timing.can_time(run, plain.pace),
    shape.is_shape_of(run, plain.pace)
  claim stepper.stretch == old stepper.stretch and stepper.made.pulses == whole_blocks(end)
  claim is_written(end, stepper.stretch, plain, buffer, spare)
    and fraction == plain.fraction_after(end)
  claim is_kept_from(end, buffer, spare, old buffer, old spare)

  var slopes = SlopeTimer(run, start, fraction)
  var at: PulseCount = start
  loop {
    invariant start <= at < end and at % lanes == 0
    invariant is_written(at, stepper.stretch, plain, buffer, spare)
    invariant is_kept_from(at, buffer, spare, old buffer, old spare)

    waits = slopes.next(run, shape, at, plain)
    write_block(at, waits, edit stepper, edit buffer, edit spare)
    if at + lanes >= end { break }
    at += lanes
  }

  fraction = slopes.fraction_after(end)
}

inline fn write_even(
  start: PulseCount,
  end: PulseCount,
  time: F64,
  edit fraction: Fraction,
  edit stepper: Stepper,
  edit buffer: [Pulse],
  edit spare: Row<Pulse>,
  plain: ProofOnly<Timing>,
) {
  proved require start < end <= min(plain.run.ramp.pulses, buffer.size), start % lanes == 0
  proved require stepper.made.pulses == start, fraction == plain.fraction_after(start)
  proved require is_written(start, stepper.stretch, plain, buffer, spare)
  proved require 2.0e9 <= time <= 4.0e18, every i in start..end { identical(plain.time(i), time) }
  claim stepper.stretch == old stepper.stretch and stepper.made.pulses == whole_blocks(end)
  claim is_written(end, stepper.stretch, plain, buffer, spare)
    and fraction == plain.fraction_after(end)
  claim is_kept_from(end, buffer, spare, old buffer, old spare)

  var even = EvenTimer(time, end - start, edit fraction)
  spec interval = even.interval()
  prove every i in start..end { plain.interval(i) == interval } by { unfold plain.interval(i) }
  proof plain.adds_evenly(start, end - start, interval)
  var at: PulseCount = start
  loop {
    invariant start <= at < end and at % lanes == 0
    invariant is_written(at, stepper.stretch, plain, buffer, spare)
    invariant is_kept_from(at, buffer, spare, old buffer, old spare)
    invariant even.interval() == interval and even.fraction_after(0) == plain.fraction_after(at)

    prove every k in 0..=min(lanes, end - at) {
      even.fraction_after(k) == plain.fraction_after(at + k)
    }

    waits = even.next()
    write_block(at, waits, edit stepper, edit buffer, edit spare)
    prove is_written(min(at + lanes, end), stepper.stretch, plain, buffer, spare)
    if at + lanes >= end { break }
    at += lanes
  }
}

inline fn write_block(
  at: PulseCount,
  waits: Row<u32>,
  edit stepper: Stepper,
  edit buffer: [Pulse],
  edit spare: Row<Pulse>,
) {
  proved require at < buffer.size, at % lanes == 0, stepper.made.pulses == at
  claim stepper.stretch == old stepper.stretch and stepper.made.pulses == at + lanes
  claim every i in 0..at {
    written(buffer, spare, i) == written(old buffer, old spare, i)
  }

  claim every i in at..at + lanes {
    stepper.stretch.has_steps(i, written(buffer, spare, i))
      and written(buffer, spare, i).wait == waits[i - at]
  }

  claim is_kept_from(at + lanes, buffer, spare, old buffer, old spare)

  edit block = if at + lanes <= buffer.size { buffer[at..at + lanes] } else { spare[..] }
  stepper.step(edit block[..4])
  stepper.step(edit block[4..lanes])
  for k in 0..lanes { block[k].wait = waits[k] }
}

// The claims above are written in terms of these definitions.

pub spec fn Writer.stretch(self, line: Line, run: Run) -> Stretch {
  line.stretch(line.pulses - run.ramp.pulses, @pump)
}

spec fn whole_blocks(pulses: Int) -> Int { (pulses + lanes - 1) / lanes * lanes }

// Where a run's pulse is, which is in the spare block if its own doesn't fit in the buffer.
spec fn written(buffer: [Pulse], spare: [Pulse], at: Int) -> Pulse {
  require at >= 0, spare.size == lanes

  if at - at % lanes + lanes <= buffer.size { buffer[at] } else { spare[at % lanes] }
}

// Whether the first `count` pulses have the right steps and waits.
spec fn is_written(
  count: Int,
  stretch: Stretch,
  plain: Timing,
  buffer: [Pulse],
  spare: [Pulse],
) -> Bool {
  require spare.size == lanes

  every at in 0..count {
    stretch.has_steps(at, written(buffer, spare, at))
      and written(buffer, spare, at).wait == plain.wait(at)
  }
}

// Whether only the blocks that hold the first `count` pulses have changed.
spec fn is_kept_from(
  count: Int,
  buffer: [Pulse],
  spare: [Pulse],
  old_buffer: [Pulse],
  old_spare: [Pulse],
) -> Bool {
  require count >= 0

  buffer.size == old_buffer.size
    and (whole_blocks(count) > buffer.size or spare == old_spare)
    and every at in whole_blocks(count)..buffer.size { buffer[at] == old_buffer[at] }
}
