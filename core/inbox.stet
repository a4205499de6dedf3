// Holds new moves until the plan needs them, and then measures them eight at a time.
//
// A move takes three square roots and six divisions to measure, most of which wait for each other.
// Side by side, eight moves take little longer than two.

import cpu/simd512
import ../icing { Flow, Machine, Move, Point, max_coordinate }
import ./corner { Course, Courses }
import ./leg { Leg }
import ./line { Line, Offset, Span }
import ./lookahead { Lookahead, MoveCount, capacity }
import ./plans
import ./ramp { Ramp, gain_per_pulse }
import ./rows { Row, lanes }
import ./segment { Segment }
import ./timer { Pace }

type Speed = i32 where 1 <= it <= icing.max_rate

// Each field of the moves has its own array, so that a row of it loads at once.
pub type Inbox {
  dx: [Offset; capacity] = [Offset(1); capacity],
  dy: [Offset; capacity] = [Offset(0); capacity],
  flows: [Flow; capacity] = [Flow(0.0); capacity],
  speeds: [Speed; capacity] = [Speed(1); capacity],
  starts_stroke: [Bool; capacity] = [false; capacity],
  pub readonly size: MoveCount = 0,
  last_course: Course = Course {},  // Of the move before these.
}
  claim every at in 0..capacity { @dx[at] != 0 or @dy[at] != 0 }

pub fn Inbox.new() -> Inbox {
  claim result.size == 0 and identical(result.course_before(0), segment.before_any().course())

  Inbox {}
}

pub inline fn Inbox.push(edit self, from: Point, move: Move, starts_stroke: Bool) {
  require @size < capacity, move.to != from
  claim @size == old @size + 1 and identical(@last_course, old @last_course)
  claim every at in 0..old @size { identical(@segment(at), (old self).segment(at)) }
  claim identical(@segment(old @size), Segment(from, move, starts_stroke))

  @dx[@size] = i32(move.to.x - from.x)
  @dy[@size] = i32(move.to.y - from.y)
  @flows[@size] = move.flow
  @speeds[@size] = i32(move.speed)
  @starts_stroke[@size] = starts_stroke
  @size += 1
}

// How far the moves go in x and in y.
pub fn Inbox.offset(self, legs: ProofOnly<List<Leg>>) -> (Int, Int) {
  proved require legs.size == @size
  proved require every at, leg in legs {
    leg.x_left() == @segment(at).dx and leg.y_left() == @segment(at).dy
  }

  claim result == plans.offset(legs)
  claim max(result.0.abs(), result.1.abs()) <= @size * 2 * max_coordinate

  var x = 0, y = 0
  for at in 0..@size {
    invariant (x, y) == plans.offset(legs[..at])
    invariant max(x.abs(), y.abs()) <= at * 2 * max_coordinate

    x += @dx[at]
    y += @dy[at]
  }

  (x, y)
}

// Lanes past the last move work on older ones, and their answers are never read.
pub simd fn Inbox.empty_into(edit self, edit queue: Lookahead, machine: Machine) {
  require @size > 0, queue.size() + @size <= capacity
  spec queued = (old queue).size()
  spec cruise_before = (old queue).last_cruise()
  claim @size == 0 and queue.size() == queued + old @size
  claim queue.speed() == (old queue).speed() and not queue.is_cut
  claim every at in 0..queued { queue.leg(at).is_same_move((old queue).leg(at)) }
  claim every at in 0..old @size {
    queue.leg(queued + at).is_same_move((old self).leg(at, cruise_before, machine))
  }

  claim identical(@course_before(0), (old self).course_before(old @size))

  simd512.enable()
  var first: Size = 0
  while first < @size {
    invariant first % lanes == 0 and queue.size() == queued + min(first, @size)
    invariant identical(@last_course, (old self).course_before(min(first, @size)))

    // Each move so far is in the queue, just as Segment.leg describes it.
    invariant every at in 0..min(first, @size) {
      queue.leg(queued + at).is_same_move((old self).leg(at, cruise_before, machine))
    }

    count = min(lanes, @size - first)
    (dx, dy) = (rows.of(k => @dx[first + k]), rows.of(k => @dy[first + k]))
    flows = rows.of(k => F64(@flows[first + k]))
    courses = Courses(rows.of(k => F64(dx[k])), rows.of(k => F64(dy[k])), flows)
    corners = corner.speed_limits(@last_course, courses, machine)
    @last_course = courses.at(count - 1)

    octants = rows.of(k => Span(dx[k], dy[k]).octant)
    mains = rows.of(k => Span(dx[k], dy[k]).main)
    sides = rows.of(k => Span(dx[k], dy[k]).side)
    strides = rows.of(k => Span(dx[k], dy[k]).stride())
    pumps = rows.of(k => line.pump_share(@flows[first + k], strides[k]))
    gains = rows.of(k => gain_per_pulse(machine.acceleration, strides[k]))
    speeds = rows.of(k => Speed(min(@speeds[first + k], i32(machine.max_speed))))
    slow = rows.of(k => Pace(strides[k], F64(speeds[k]), machine.ticks_per_second).slow)
    cruise = rows.of(k => Pace(strides[k], F64(speeds[k]), machine.ticks_per_second).cruise)

    for k in 0..count {
      invariant queue.size() == queued + first + k
      invariant queue.is_cut == (first + k == 0 and (old queue).is_cut)
      invariant every at in 0..queued { queue.leg(at).is_same_move((old queue).leg(at)) }
      invariant every at in 0..first + k {
        queue.leg(queued + at).is_same_move((old self).leg(at, cruise_before, machine))
      }

      spec move = (old self).segment(first + k)
      spec before = (old self).course_before(first + k)
      spec last_cruise = queue.last_cruise()
      spec wanted = move.leg(before, last_cruise, machine)
      prove identical(wanted, (old self).leg(first + k, cruise_before, machine))
      prove identical(courses.at(k), move.course())
      prove corners[k] == corner.speed_limit(before, move.course(), machine)
      prove identical(strides[k], Span(move.dx, move.dy).stride())

      span = Span { octant: octants[k], main: mains[k], side: sides[k] }
      queue.push(
        Line(span, pumps[k], @starts_stroke[first + k]),
        Pace { slow: slow[k], cruise: cruise[k] },
        Ramp { pulses: mains[k], cruise: Int(speeds[k]) * speeds[k], gain: gains[k] },
        corners[k],
      )
      prove queue.leg(queued + first + k).is_same_move(wanted)
    }

    first += lanes
  }

  @size = 0
}

// The claims above are written in terms of these definitions.

pub spec fn Inbox.segment(self, at: Int) -> Segment {
  require 0 <= at < capacity

  Segment {
    dx: @dx[at],
    dy: @dy[at],
    flow: @flows[at],
    speed: @speeds[at],
    starts_stroke: @starts_stroke[at],
  }
}

pub spec fn Inbox.course_before(self, at: Int) -> Course {
  require 0 <= at <= capacity

  if at == 0 { @last_course } else { @segment(at - 1).course() }
}

// What a move will be in the queue, if the queue's last move has the top speed `last_cruise`.
pub spec fn Inbox.leg(self, at: Int, last_cruise: Int, machine: Machine) -> Leg {
  require 0 <= at < capacity, last_cruise >= 0

  cruise_before = if at == 0 { last_cruise } else { @segment(at - 1).cruise(machine) }
  @segment(at).leg(@course_before(at), cruise_before, machine)
}
