import ./tests/jobs { planned, pump_steps }

const style = Style { height: 140, flow: 0.25, speed: 900 }
const origin = Point { x: 0, y: 0 }

fn moves_of(text: Str, anchor: Point = origin, in_style: Style = style) -> List<Move> {
  var moves = List<Move>()
  write(text, anchor, in_style, move => moves.push(move))
  moves
}

test "a letter is a travel and then its stroke, slanted and centered" {
  expect moves_of("L") == [
    Move { to: Point { x: -22, y: 140 } },
    Move { to: Point { x: -50, y: 0 }, flow: 0.25, speed: 900 },
    Move { to: Point { x: 20, y: 0 }, flow: 0.25, speed: 900 },
  ]
}

test "a second line goes below the first" {
  expect moves_of("L\nL")[3..] == moves_of("L", Point { x: 0, y: -230 })
}

test "a round letter closes, and a larger one is cut into more moves" {
  moves = moves_of("O")
  expect moves.first()?.to == moves.last()?.to
  expect moves_of("O", in_style: Style { ..style, height: 1400 }).size > 2 * moves.size
}

test "a full stop gets no icing if it's small enough" {
  (height, pumped) = each((30, 0), (40, 1), (240, 3))
  moves = moves_of(".", origin, Style { height, flow: 0.25, speed: 1200 })
  expect pump_steps(planned(moves)) == pumped
}

test "blank text makes no moves" { expect moves_of(each("", " ", "\n")).is_empty() }

test "text that can't be written is refused before its first move" {
  var sent = 0
  expect write("Hi\nZoë", origin, style, _ => { sent += 1 }) fails :no_glyph('ë')

  edge = Point { x: max_coordinate - 100, y: 0 }
  expect write("Hello", edge, style, _ => { sent += 1 }) fails :out_of_range
  expect sent == 0
}

// The message that a text is refused with, before any move is made.
fn refusal(text: Str, anchor: Point = origin, in_style: Style = style) -> Text? {
  var sent = 0
  write(text, anchor, in_style, _ => { sent += 1 }) catch problem {
    expect sent == 0
    return "{problem}"
  }

  none
}

test "a refusal says when the text would leave the bed" {
  expect refusal("Hello", Point { x: 999_999_900, y: 0 }, Style { ..style, height: 240 })
    == "the text would reach more than 1000000000 steps from the origin"
}

test "a refusal gives the character's code, since it may be invisible" {
  expect refusal("Zoë") == `the font has no "ë" (U+00EB)`
  expect refusal("Mum ♥\u{FE0F}") == "the font has no \"\u{FE0F}\" (U+FE0F)"
  expect refusal("🎂") == `the font has no "🎂" (U+1F382)`
}

test "any character that's refused can be told from the end of the message" (character: Char) {
  found = refusal("a{character}")
  expect (found is none) == (glyphs.has(character) or character == '\n')

  message = found else return
  code = message.cut_last('+').1?.strip_suffix(")") else ""
  expect code.parse_digits(16) == Int(character)
  expect code.size >= 4 and code == code.upper_ascii() and message.ends_with(" (U+{code})")
}

test "text at any place and size is either written or refused" (anchor: Point, any_style: Style) {
  write("T♥\njy", anchor, any_style, _ => {}) catch problem { expect problem == :out_of_range }
}

// Returns the furthest anchor in one direction at which the text is still written.
fn last_anchor(text: Str, sized: Style, x: Int, y: Int) -> Point {
  var fits = 0, too_far = max_coordinate + 1
  while too_far - fits > 1 {
    middle = (fits + too_far) / 2
    check_fits(
      text,
      Point { x: x * middle, y: y * middle },
      F64(sized.height) / capital_height,
    ) catch _ {
      too_far = middle
      continue
    }

    fits = middle
  }

  Point { x: x * fits, y: y * fits }
}

// A point that slipped off the bed would panic partway through the text.
test "every glyph can be written as near to each edge as is allowed" {
  sized = Style { ..style, height: each(1, 97, 100_003) }
  (x, y) = each((1, 0), (-1, 0), (0, 1), (0, -1))
  for character, _ in glyphs {
    text = "{character}\n{character}"
    anchor = last_anchor(text, sized, x, y)
    expect max(anchor.x.abs(), anchor.y.abs()) >= max_coordinate - 3 * sized.height
    expect moves_of(text, anchor, sized).is_empty() == (character == ' ')
  }
}

test "a text whose rounding would carry it off the bed is refused" {
  set_time_limit(120s)

  // Its last line would end a seventh of a step from the edge, if lines were spaced exactly.
  text = "\n".repeat(14_000_000) + "p"
  anchor = Point { x: 0, y: 184_000_003 - max_coordinate }
  expect moves_of(text, anchor, Style { ..style, height: 8 }) fails :out_of_range
}

// The plain version, which works out and sends one point at a time.

data Place { x: F64, y: F64 }

fn Place.toward(self, other: Place, part: F64) -> Place {
  Place { x: @x + (other.x - @x) * part, y: @y + (other.y - @y) * part }
}

fn whole(number: F64) -> Int { number.to_int() else panic("it's finite") }

fn Place.nearest_step(self) -> Point { Point { x: whole(@x.round()), y: whole(@y.round()) } }

fn Place.iced(self, in_style: Style) -> Move {
  Move { to: @nearest_step(), flow: in_style.flow, speed: in_style.speed }
}

fn plain_moves_of(text: Str, anchor: Point, in_style: Style) -> List<Move> {
  scale = F64(in_style.height) / capital_height
  var moves = List<Move>(), baseline = F64(anchor.y)
  for line in text.split('\n') {
    var left = F64(anchor.x) - scale * width(line) / 2.0
    for character in line.chars {
      glyph = glyph_for(character)
      add_plain_glyph(edit moves, glyph, Place { x: left, y: baseline }, in_style)
      left += scale * glyph.advance
    }

    baseline -= scale * line_spacing
  }

  moves
}

fn add_plain_glyph(edit moves: List<Move>, glyph: Glyph, corner: Place, in_style: Style) {
  scale = F64(in_style.height) / capital_height
  var nozzle = corner, bend: Place? = none
  for node in glyph.nodes {
    place = Place { x: corner.x + scale * (node.x + 0.2 * node.y), y: corner.y + scale * node.y }
    if bend is some(control) {
      end = if node.role == :bend { control.toward(place, 0.5) } else { place }
      middle = nozzle.toward(end, 0.5)
      pieces = 1 + whole(((control.x - middle.x).hypot(control.y - middle.y) / 2.0).sqrt())
      for piece in 1..=pieces {
        part = F64(piece) / F64(pieces)
        moves.push(
          nozzle.toward(control, part).toward(control.toward(end, part), part).iced(in_style)
        )
      }

      nozzle = end
    } else if node.role != :bend {
      moves.push(
        if node.role == :start { Move { to: place.nearest_step() } } else { place.iced(in_style) }
      )
      nozzle = place
    }

    bend = if node.role == :bend { place } else { none }
  }
}

test "the whole font gets the plain version's moves" {
  text = "ABCDEFGHIJKLMNOPQRSTUVWXYZ\nabcdefghijklmnopqrstuvwxyz\n0123456789 !?.,'-&♥"
  sized = Style { ..style, height: each(1, 7, 100, 140, 600, 9999) }
  expect moves_of(text, origin, sized) == plain_moves_of(text, origin, sized)
}

test "so does text at any place and size that fits" (anchor: Point, any_style: Style, shrink: u8) {
  sized = Style { ..any_style, height: max(1, any_style.height >> Int(shrink % 30)) }
  moves = moves_of("J,\nk", anchor, sized) catch :out_of_range { return }
  expect moves == plain_moves_of("J,\nk", anchor, sized)
}

data Jammed {}

test "writing stops at the move that the caller refuses" {
  allowed = each(0, 5, 127, 128, 200)
  var sent = 0
  expect write("Congratulations", origin, style, _ => {
    sent += 1
    if sent > allowed { fail Jammed {} }
  }) fails Jammed {}

  expect sent == allowed + 1
}
