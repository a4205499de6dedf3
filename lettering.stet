// Turns text into the moves that ice it, in slanted strokes, with y pointing up the page.

pub module

import ./font/glyphs { Glyph, capital_height, descender_depth, glyphs }
import ./icing { Coordinate, Flow, Move, Point, Rate, max_coordinate }

const slant = 0.2
const line_spacing = 23.0  // On the font's grid.

// How many steps a straight move may stray from the curve that it stands for.
const curve_tolerance = 1.0

// `height` is a capital's, in steps. Travel between strokes is at the machine's top speed.
pub data Style { height: Coordinate, flow: Flow, speed: Rate } where height > 0

pub type Unwritable = no_glyph(Char) | out_of_range

Unwritable is Shown {
  fn text(self) -> Text {
    match self {
      :no_glyph(character) => "the font has no \"{character}\""
      :out_of_range => "the text would reach more than {max_coordinate} steps from the origin"
    }
  }
}

// Calls `send` with each move of the text. Lines are centered, and `anchor` is the middle of the
// first one's baseline. The whole text is checked first, so that a cake is never left half written.
pub fn write<E>(text: Str, anchor: Point, style: Style, send: fn(Move) fails E)
    fails E | Unwritable {
  scale = F64(style.height) / capital_height
  check_fits(text, anchor, scale)

  var baseline = F64(anchor.y)
  for line in text.split('\n') {
    var left = F64(anchor.x) - scale * width(line) / 2.0
    for character in line.chars {
      glyph = glyph_for(character)
      write_glyph(glyph, Spot { x: left, y: baseline }, scale, style, send)
      left += scale * glyph.advance
    }

    baseline -= scale * line_spacing
  }
}

fn glyph_for(character: Char) -> read Glyph fails Unwritable {
  glyphs.get(character) else fail Unwritable.no_glyph(character)
}

// In grid units.
fn width(line: Str) -> F64 fails Unwritable {
  var total = 0.0
  for character in line.chars { total += glyph_for(character).advance }
  total
}

fn check_fits(text: Str, anchor: Point, scale: F64) fails Unwritable {
  var widest = 0.0, depth = descender_depth - line_spacing
  for line in text.split('\n') {
    widest = max(widest, width(line))
    depth += line_spacing
  }

  furthest_x = F64(anchor.x.abs()) + scale * (widest / 2.0 + slant * capital_height)
  furthest_y = max(F64(anchor.y) + scale * capital_height, scale * depth - F64(anchor.y))
  if max(furthest_x, furthest_y) > F64(max_coordinate) { fail Unwritable.out_of_range }
}

// A place on the bed, before it's rounded to a step.
data Spot { x: F64, y: F64 }

fn Spot.toward(self, other: Spot, part: F64) -> Spot {
  Spot { x: @x + (other.x - @x) * part, y: @y + (other.y - @y) * part }
}

fn Spot.nearest_step(self) -> Point { Point { x: nearest(@x), y: nearest(@y) } }

fn nearest(steps: F64) -> Coordinate {
  steps.round().to_int(-max_coordinate, max_coordinate) else panic("the text was checked to fit")
}

fn write_glyph<E>(glyph: Glyph, origin: Spot, scale: F64, style: Style, send: fn(Move) fails E)
    fails E {
  var nozzle = origin, bend: Spot? = none
  for node in glyph.nodes {
    spot = Spot { x: origin.x + scale * (node.x + slant * node.y), y: origin.y + scale * node.y }
    if bend is some(control) {
      end = if node.role == :bend { control.toward(spot, 0.5) } else { spot }
      write_curve(nozzle, control, end, style, send)
      nozzle = end
    } else if node.role != :bend {
      send(if node.role == :start { Move { to: spot.nearest_step() } } else { iced(spot, style) })
      nozzle = spot
    }

    bend = if node.role == :bend { spot } else { none }
  }
}

fn write_curve<E>(from: Spot, control: Spot, to: Spot, style: Style, send: fn(Move) fails E)
    fails E {
  // A quadratic curve that's cut into n pieces strays from them by 1/n² of its bulge.
  middle = from.toward(to, 0.5)
  bulge = (control.x - middle.x).hypot(control.y - middle.y) / 2.0
  pieces = 1 + ((bulge / curve_tolerance).sqrt().to_int() else panic("the text was checked to fit"))
  for piece in 1..=pieces {
    part = F64(piece) / F64(pieces)
    send(iced(from.toward(control, part).toward(control.toward(to, part), part), style))
  }
}

fn iced(to: Spot, style: Style) -> Move {
  Move { to: to.nearest_step(), flow: style.flow, speed: style.speed }
}
