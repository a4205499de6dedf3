import ../icing { Machine, Move, Point, Rate, max_rate }
import ./inbox { Inbox }
import ./line { Span }
import ./lookahead { Lookahead }
import ./ramp { Ramp }

type Length = Int where 1 <= it <= 400
type Speed = Int where 1 <= it <= 3000
type Acceleration = Int where 1 <= it <= 100_000

// Returns the tick of each pulse of a move from rest to rest.
fn ticks(to: Point, speed: Rate, acceleration: Rate, ticks_per_second: Rate) -> List<Int> {
  var inbox = Inbox(), queue = Lookahead(), writer = Writer()
  inbox.push(Point { x: 0, y: 0 }, Move { to }, starts_stroke: false)
  machine = Machine { ticks_per_second, max_speed: speed, acceleration, corner_kick: 1 }
  inbox.empty_into(edit queue, machine)

  queue.settle()
  leg = queue.leg(0)
  var buffer = [Pulse {}; 50], now = 0, all = List<Int>()
  while queue.size() > 0 {
    run = queue.take_run(buffer.size)
    writer.write(leg.line, leg.pace, run, edit buffer)
    for pulse in buffer[..run.pulses] {
      now += pulse.wait
      all.push(now)
    }
  }

  all
}

// The textbook trapezoid: the seconds that it takes to get `along` a move from rest to rest.
fn seconds_to(along: F64, length: F64, speed: F64, acceleration: F64) -> F64 {
  slope = min(speed * speed / (2.0 * acceleration), length / 2.0)
  peak = (2.0 * acceleration * slope).sqrt()
  if along <= slope { return (2.0 * along / acceleration).sqrt() }
  if along <= length - slope { return peak / acceleration + (along - slope) / peak }

  whole = 2.0 * peak / acceleration + (length - 2.0 * slope) / peak
  whole - (2.0 * (length - along) / acceleration).sqrt()
}

test "each pulse is on the tick where the textbook trapezoid puts it" (
  length: Length,
  speed: Speed,
  acceleration: Acceleration,
) {
  for at, tick in ticks(Point { x: length, y: 0 }, speed, acceleration, 1_000_000) {
    exact = 1_000_000.0 * seconds_to(F64(at + 1), F64(length), F64(speed), F64(acceleration))
    expect F64(tick).is_near(exact - 0.5, 0.501)
  }
}

// The seconds that it takes to go some way at a steady acceleration, between two squared speeds.
fn seconds_between(distance: F64, from: F64, to: F64) -> F64 {
  if distance == 0.0 { 0.0 } else { 2.0 * distance / (from.sqrt() + to.sqrt()) }
}

// The same trapezoid for a straight run that may start and end on the move.
fn seconds_along(run: Run, along: F64) -> F64 {
  (length, gain) = (F64(run.ramp.pulses), F64(run.ramp.gain))
  (entry, exit) = (F64(run.ramp.entry), F64(run.exit))
  peak = min(F64(run.ramp.cruise), (entry + exit + length * gain) / 2.0)
  (rise, fall) = ((peak - entry) / gain, (peak - exit) / gain)
  if along <= rise { return seconds_between(along, entry, entry + along * gain) }

  top_end = min(along, length - fall)
  seconds_between(rise, entry, peak)
    + seconds_between(top_end - rise, peak, peak)
    + seconds_between(along - top_end, peak, exit + (length - along) * gain)
}

type Doublings = Int where 0 <= it <= 17

// How long a slope is, in thirds of a pulse.
type Thirds = Int where 0 <= it <= 900

// Gains go down to about a hundred-billionth of the squared speed, where square roots nearly
// cancel.
test "so is each pulse of a run that starts and ends on the move" (
  length: Length,
  acceleration: Acceleration,
  doublings: Doublings,
  rise: Thirds,
  fall: Thirds,
) {
  speed = 3 << doublings
  gain = 2 * each(1, acceleration)
  (cruise, reach) = (speed * speed, length * gain)
  entry = max(0, cruise - rise * gain / 3)
  exit = max(0, cruise - fall * gain / 3).clamp(entry - reach, entry + reach)
  ramp = Ramp { pulses: u32(length), entry, cruise, gain: u32(gain) }
  run = Run { ramp, exit, pulses: length }

  var writer = Writer(), buffer = List.filled(length, Pulse {}), now = 0
  straight = Line(Span(i32(length), 0), 0)
  writer.write(straight, Pace(1.0, F64(speed), 1_000_000), run, edit buffer)
  for at, pulse in buffer {
    now += pulse.wait
    expect F64(now).is_near(1_000_000.0 * seconds_along(run, F64(at + 1)) - 0.5, 0.501)
  }
}

test "a diagonal is timed by its length, and not by its steps" {
  exact = 1_000_000.0 * seconds_to(500.0, 500.0, 900.0, 8000.0)
  last = ticks(Point { x: 300, y: -400 }, 900, 8000, 1_000_000).last() else panic("no pulses")
  expect F64(last).is_near(exact - 0.5, 0.501)
}

test "the longest possible wait fits in a pulse" {
  expect ticks(Point { x: 1, y: 1 }, 1, 1, max_rate) == [2_828_427_124]
}
