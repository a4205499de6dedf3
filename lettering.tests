const style = Style { height: 140, flow: 0.25, speed: 900 }
const origin = Point { x: 0, y: 0 }

fn moves_of(text: Str, anchor: Point = origin, in_style: Style = style) -> List<Move> {
  var moves = List<Move>()
  write(text, anchor, in_style, move => moves.push(move))
  moves
}

test "a letter is a travel and then its stroke, slanted and centered" {
  expect moves_of("L") == [
    Move { to: Point { x: -22, y: 140 } },
    Move { to: Point { x: -50, y: 0 }, flow: 0.25, speed: 900 },
    Move { to: Point { x: 20, y: 0 }, flow: 0.25, speed: 900 },
  ]
}

test "a second line goes below the first" {
  expect moves_of("L\nL")[3..] == moves_of("L", Point { x: 0, y: -230 })
}

test "a round letter closes, and a larger one is cut into more moves" {
  moves = moves_of("O")
  expect moves.first()?.to == moves.last()?.to
  expect moves_of("O", in_style: Style { ..style, height: 1400 }).size > 2 * moves.size
}

test "blank text makes no moves" { expect moves_of(each("", " ", "\n")).is_empty() }

test "text that can't be written is refused before its first move" {
  var sent = 0
  expect write("Hi\nZoë", origin, style, _ => { sent += 1 }) fails :no_glyph('ë')

  edge = Point { x: max_coordinate - 100, y: 0 }
  expect write("Hello", edge, style, _ => { sent += 1 }) fails :out_of_range
  expect sent == 0
}

test "text at any place and size is either written or refused" (anchor: Point, any_style: Style) {
  write("T♥\njy", anchor, any_style, _ => {}) catch problem { expect problem == :out_of_range }
}
