// Holds new moves until the plan needs them, and then measures them eight at a time.
//
// A move takes three square roots and six divisions to measure, most of which wait for each other.
// Side by side, eight moves take little longer than two.

import cpu/simd512
import ../icing { Machine, Move, Point }
import ./corner { Course, Courses }
import ./line { Line, Offset, Span, whole_step }
import ./lookahead { Lookahead, MoveCount, capacity }
import ./ramp { Ramp }
import ./rows { Row, lanes }
import ./timer { Pace }

type Speed = i32 where 1 <= it <= icing.max_rate

// Each field of the moves has its own array, so that a row of it loads at once.
pub type Inbox {
  dx: [Offset; capacity] = [Offset(1); capacity],
  dy: [Offset; capacity] = [Offset(0); capacity],
  flows: [F64; capacity] = [0.0; capacity],
  speeds: [Speed; capacity] = [Speed(1); capacity],
  starts_stroke: [Bool; capacity] = [false; capacity],
  pub readonly size: MoveCount = 0,
  last_course: Course = Course {},  // Of the move before these.
}

pub fn Inbox.new() -> Inbox { Inbox {} }

pub spec fn Inbox.x_left(self) -> Int { @dx[..@size].sum() }
pub spec fn Inbox.y_left(self) -> Int { @dy[..@size].sum() }

pub inline fn Inbox.push(edit self, from: Point, move: Move, starts_stroke: Bool) {
  require @size < capacity, move.to != from

  @dx[@size] = i32(move.to.x - from.x)
  @dy[@size] = i32(move.to.y - from.y)
  @flows[@size] = move.flow
  @speeds[@size] = i32(move.speed)
  @starts_stroke[@size] = starts_stroke
  @size += 1
}

// Lanes past the last move work on older ones, and their answers are never read.
pub simd fn Inbox.empty_into(edit self, edit queue: Lookahead, machine: Machine) {
  require @size > 0, queue.size() + @size <= capacity

  simd512.enable()
  var first: Size = 0
  while first < @size {
    count = min(lanes, @size - first)
    (dx, dy) = (rows.of(k => @dx[first + k]), rows.of(k => @dy[first + k]))
    flows = rows.of(k => @flows[first + k])
    courses = Courses(rows.of(k => F64(dx[k])), rows.of(k => F64(dy[k])), flows)
    corners = corner.speed_limits(@last_course, courses, machine)
    @last_course = courses.at(count - 1)

    octants = rows.of(k => Span(dx[k], dy[k]).octant)
    mains = rows.of(k => Span(dx[k], dy[k]).main)
    sides = rows.of(k => Span(dx[k], dy[k]).side)
    strides = rows.of(k => Span(dx[k], dy[k]).stride())
    pumps = rows.truncate_any(rows.of(k => flows[k] * strides[k] * F64(whole_step)))

    // v² = u² + 2as, rounded down so that the limit isn't passed.
    gains = rows.truncate(rows.of(k => 2.0 * F64(machine.acceleration) * strides[k]))
    speeds = rows.of(k => Speed(min(@speeds[first + k], i32(machine.max_speed))))
    slow = rows.of(k => Pace(strides[k], F64(speeds[k]), machine.ticks_per_second).slow)
    cruise = rows.of(k => Pace(strides[k], F64(speeds[k]), machine.ticks_per_second).cruise)

    for k in 0..count {
      span = Span { octant: octants[k], main: mains[k], side: sides[k] }
      line = Line(span, pumps[k], @starts_stroke[first + k])
      ramp = Ramp { pulses: line.pulses, cruise: Int(speeds[k]) * speeds[k], gain: u32(gains[k]) }
      queue.push(line, Pace { slow: slow[k], cruise: cruise[k] }, ramp, corners[k])
    }

    first += lanes
  }

  @size = 0
}
