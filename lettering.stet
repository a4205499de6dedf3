// Turns text into the moves that ice it, in slanted strokes, with y pointing up the page.

pub module

import ./font/glyphs { Glyph, capital_height, descender_depth, glyphs }
import ./font/trail { Spot, Trail, slant }
import ./icing { Coordinate, Flow, Move, Point, Rate, max_coordinate }

const line_spacing = 23.0  // On the font's grid.

// `height` is a capital's, in steps. Travel between strokes is at the machine's top speed.
pub data Style { height: Coordinate, flow: Flow, speed: Rate } where height > 0

pub type Unwritable = no_glyph(Char) | out_of_range

Unwritable is Shown {
  fn text(self) -> Text {
    match self {
      // The character may be invisible, or look like one that the font has.
      :no_glyph(character) => {
        "the font has no \"{character}\" (U+{Int(character).hex(4).upper_ascii()})"
      }
      :out_of_range => "the text would reach more than {max_coordinate} steps from the origin"
    }
  }
}

// Calls `send` with each move of the text. Lines are centered, and `anchor` is the middle of the
// first one's baseline. The whole text is checked first, so that a cake is never left half written.
pub fn write<E>(text: Str, anchor: Point, style: Style, send: fn(Move) fails E)
    fails E | Unwritable {
  scale = F64(style.height) / capital_height
  check_fits(text, anchor, scale)

  var baseline = F64(anchor.y), pending = Trail(style)
  for line in text.split('\n') {
    var left = F64(anchor.x) - scale * width(line) / 2.0
    for character in line.chars {
      glyph = glyph_for(character)
      pending.add_glyph(glyph, Spot { x: left, y: baseline }, scale, send)
      left += scale * glyph.advance
    }

    baseline -= scale * line_spacing
  }

  pending.send_all(send)
}

fn glyph_for(character: Char) -> read Glyph fails Unwritable {
  glyphs.get(character) else fail Unwritable.no_glyph(character)
}

// In grid units.
fn width(line: Str) -> F64 fails Unwritable {
  var total = 0.0
  for character in line.chars { total += glyph_for(character).advance }
  total
}

fn check_fits(text: Str, anchor: Point, scale: F64) fails Unwritable {
  var widest = 0.0, depth = descender_depth - line_spacing
  for line in text.split('\n') {
    widest = max(widest, width(line))
    depth += line_spacing
  }

  furthest_x = F64(anchor.x.abs()) + scale * (widest / 2.0 + slant * capital_height)
  furthest_y = max(F64(anchor.y) + scale * capital_height, scale * depth - F64(anchor.y))

  // Each character's place is added to the last, and over millions of them the rounding adds up.
  drift = (F64(text.size) * F64(max_coordinate) * F64.epsilon()).round()
  if max(furthest_x, furthest_y) + drift > F64(max_coordinate) { fail Unwritable.out_of_range }
}
