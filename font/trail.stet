// Traces glyphs into straight moves.

import cpu/simd512
import ../core/rows { lanes }
import ../icing { Flow, Move, Point, Rate, max_rate }
import ../lettering { Style }
import ./glyphs { Glyph }

pub const slant = 0.2

// How many steps a straight move may stray from the curve that it stands for.
const curve_tolerance = 1.0

// A place on the bed, before it's rounded to a step.
pub data Spot { x: F64, y: F64 }

fn Spot.toward(self, other: Spot, part: F64) -> Spot {
  Spot { x: @x + (other.x - @x) * part, y: @y + (other.y - @y) * part }
}

// A quadratic curve, to be cut into straight pieces.
data Curve { from: Spot, control: Spot, to: Spot, pieces: Int }

inline fn Curve.new(from: Spot, control: Spot, to: Spot) -> Curve {
  // A quadratic curve that's cut into n pieces strays from them by 1/n² of its bulge.
  middle = from.toward(to, 0.5)
  bulge = (control.x - middle.x).hypot(control.y - middle.y) / 2.0
  pieces = 1 + ((bulge / curve_tolerance).sqrt().to_int() else panic("the text was checked to fit"))
  Curve { from, control, to, pieces }
}

inline fn Curve.at(self, part: F64) -> Spot {
  @from.toward(@control, part).toward(@control.toward(@to, part), part)
}

const capacity = 128

type PointCount = Int where 0 <= it <= capacity

// Points that are waiting to be sent. Tracing many and then sending them all keeps each loop's
// branches easy to predict.
pub type Trail {
  style: Style,
  xs: [i32; capacity] = [i32(0); capacity],
  ys: [i32; capacity] = [i32(0); capacity],
  is_iced: [Bool; capacity] = [false; capacity],
  size: PointCount = 0,
}

pub fn Trail.new(style: Style) -> Trail { Trail { style } }

// Calls `send` with earlier moves whenever it needs room.
pub simd fn Trail.add_glyph<E>(
  edit self,
  glyph: Glyph,
  origin: Spot,
  scale: F64,
  send: fn(Move) fails E,
) fails E {
  simd512.enable()
  var nozzle = origin, control = origin, is_bending = false
  for node in glyph.nodes {
    spot = Spot { x: origin.x + scale * (node.x + slant * node.y), y: origin.y + scale * node.y }
    if is_bending {
      end = if node.role == :bend { control.toward(spot, 0.5) } else { spot }
      @add_curve(Curve(nozzle, control, end), send)
      nozzle = end
    } else if node.role != :bend {
      if @size == capacity { @send_all(send) }
      (@xs[@size], @ys[@size]) = (nearest(spot.x), nearest(spot.y))
      @is_iced[@size] = node.role != :start
      @size += 1
      nozzle = spot
    }

    (control, is_bending) = (spot, node.role == :bend)
  }
}

// Adds the ends of the curve's pieces, a row at a time.
inline fn Trail.add_curve<E>(edit self, curve: Curve, send: fn(Move) fails E) fails E {
  var done = 0
  while done < curve.pieces {
    if @size > capacity - lanes { @send_all(send) }
    parts = rows.of(k => (F64(done) + F64(k + 1)) / F64(curve.pieces))
    xs = rows.of(k => nearest(curve.at(parts[k]).x))
    ys = rows.of(k => nearest(curve.at(parts[k]).y))
    for k in 0..lanes { @xs[@size + k] = xs[k] }
    for k in 0..lanes { @ys[@size + k] = ys[k] }
    for k in 0..lanes { @is_iced[@size + k] = true }
    @size += min(lanes, curve.pieces - done)
    done += lanes
  }
}

// Lanes past a curve's end can be anywhere, so this can't refuse them. Its limits are beyond a
// Coordinate's, so a real point that's off the bed is still caught, when it's sent.
inline fn nearest(steps: F64) -> i32 { i32(steps.round().to_int_clamped(-(1 << 30), 1 << 30)) }

pub fn Trail.send_all<E>(edit self, send: fn(Move) fails E) fails E {
  claim if succeeds { @size == 0 }

  (flows, speeds) = ([Flow(0.0), @style.flow], [Rate(max_rate), @style.speed])
  for at in 0..@size {
    kind = Int(@is_iced[at])
    send(Move { to: Point { x: @xs[at], y: @ys[at] }, flow: flows[kind], speed: speeds[kind] })
  }

  @size = 0
}
