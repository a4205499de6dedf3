import ../icing { Machine, Move, Point, Rate, max_rate }
import ./inbox { Inbox }
import ./lookahead { Lookahead }

type Length = Int where 1 <= it <= 400
type Speed = Int where 1 <= it <= 3000
type Acceleration = Int where 1 <= it <= 100_000

// Returns the tick of each pulse of a move from rest to rest.
fn ticks(to: Point, speed: Rate, acceleration: Rate, ticks_per_second: Rate) -> List<Int> {
  var inbox = Inbox(), queue = Lookahead(), writer = Writer()
  inbox.push(Point { x: 0, y: 0 }, Move { to }, starts_stroke: false)
  machine = Machine { ticks_per_second, max_speed: speed, acceleration, corner_kick: 1 }
  inbox.empty_into(edit queue, machine)

  queue.settle()
  leg = queue.leg(0)
  var buffer = [Pulse {}; 50], now = 0, all = List<Int>()
  while queue.size() > 0 {
    run = queue.take_run(buffer.size)
    writer.write(leg.line, leg.pace, run, edit buffer)
    for pulse in buffer[..run.pulses] {
      now += pulse.wait
      all.push(now)
    }
  }

  all
}

// The textbook trapezoid: the seconds that it takes to get `along` a move from rest to rest.
fn seconds_to(along: F64, length: F64, speed: F64, acceleration: F64) -> F64 {
  slope = min(speed * speed / (2.0 * acceleration), length / 2.0)
  peak = (2.0 * acceleration * slope).sqrt()
  if along <= slope { return (2.0 * along / acceleration).sqrt() }
  if along <= length - slope { return peak / acceleration + (along - slope) / peak }

  whole = 2.0 * peak / acceleration + (length - 2.0 * slope) / peak
  whole - (2.0 * (length - along) / acceleration).sqrt()
}

test "each pulse is on the tick where the textbook trapezoid puts it" (
  length: Length,
  speed: Speed,
  acceleration: Acceleration,
) {
  for at, tick in ticks(Point { x: length, y: 0 }, speed, acceleration, 1_000_000) {
    exact = 1_000_000.0 * seconds_to(F64(at + 1), F64(length), F64(speed), F64(acceleration))
    expect F64(tick).is_near(exact - 0.5, 0.501)
  }
}

test "a diagonal is timed by its length, and not by its steps" {
  exact = 1_000_000.0 * seconds_to(500.0, 500.0, 900.0, 8000.0)
  last = ticks(Point { x: 300, y: -400 }, 900, 8000, 1_000_000).last() else panic("no pulses")
  expect F64(last).is_near(exact - 0.5, 0.501)
}

test "the longest possible wait fits in a pulse" {
  expect ticks(Point { x: 1, y: 1 }, 1, 1, max_rate) == [2_828_427_124]
}
