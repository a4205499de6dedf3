// A font of single strokes, drawn for a nozzle. It's parsed when the program is built.

// On the grid, y is 0 at the baseline, 9 at the top of an "x" and 14 at the top of a capital.
pub const capital_height = 14.0
pub const descender_depth = 5.0

const gap_between_letters = 3.0
const space_width = 6.0

// A `bend` pulls the stroke toward it, as the control point of a quadratic curve. Between two bends
// in a row, the stroke passes through their midpoint.
pub type Role = start | through | bend
pub data Node { role: Role, x: F64, y: F64 }
pub data Glyph { nodes: List<Node>, advance: F64 }

// Each line is a character and then its points. A ";" lifts the nozzle, and a "~" marks a bend.
const drawings = """
  A 0,0 5,14 10,0 ; 1.8,5 8.2,5
  B 0,0 0,14 3,14 ~7,14 ~7,8 2,8 ~8.5,8 ~8.5,0 3,0 0,0
  C 10,12 ~9,14 6,14 ~0,14 ~0,0 6,0 ~9,0 10,2
  D 0,0 0,14 3,14 ~9,14 ~9,0 3,0 0,0
  E 8,14 0,14 0,0 8,0 ; 0,7.5 6,7.5
  F 8,14 0,14 0,0 ; 0,7.5 6,7.5
  G 10,12 ~9,14 6,14 ~0,14 ~0,0 5,0 ~10,0 10,6 6,6
  H 0,14 0,0 ; 0,7 9,7 ; 9,14 9,0
  I 0,14 4,14 ; 2,14 2,0 ; 0,0 4,0
  J 6,14 6,4 ~6,0 ~0,0 0,3
  K 0,14 0,0 ; 8,14 0,6 ; 3,9 8,0
  L 0,14 0,0 7,0
  M 0,0 1,14 6,3 11,14 12,0
  N 0,0 0,14 9,0 9,14
  O 5.5,14 ~0,14 ~0,0 ~11,0 ~11,14 5.5,14
  P 0,0 0,14 3,14 ~8,14 ~8,6 3,6 0,6
  Q 5.5,14 ~0,14 ~0,0 ~11,0 ~11,14 5.5,14 ; 6,4 ~8,-2 11,-2
  R 0,0 0,14 3,14 ~8,14 ~8,6.5 3,6.5 0,6.5 ; 4,6.5 8,0
  S 8,12 ~7,14 4.5,14 ~0.5,14 ~0.5,8.5 ~8.5,6 ~8.5,0 4,0 ~1,0 0,2
  T 0,14 10,14 ; 5,14 5,0
  U 0,14 0,5 ~0,0 ~9,0 9,5 9,14
  V 0,14 5,0 10,14
  W 0,14 3.5,0 7,11 10.5,0 14,14
  X 0,14 9,0 ; 9,14 0,0
  Y 0,14 4.5,7 9,14 ; 4.5,7 4.5,0
  Z 0,14 9,14 0,0 9,0
  a 6.5,7 ~6,9 4,9 ~0,9 ~0,0 3,0 ~5.5,0 6.5,3 ; 6.5,9 6.5,2 ~6.5,0 8,0
  b 0,14 0,0 ; 0,6 ~1,9 3.5,9 ~7,9 ~7,0 3,0 ~1,0 0,2
  c 6,7.5 ~5.5,9 3.5,9 ~0,9 ~0,0 3.5,0 ~5.5,0 6.5,1.5
  d 6.5,7 ~6,9 4,9 ~0,9 ~0,0 3,0 ~5.5,0 6.5,3 ; 6.5,14 6.5,2 ~6.5,0 8,0
  e 0,4.5 ~6.5,4 ~6.5,9 3.5,9 ~0,9 ~0,0 3.5,0 ~5.5,0 6.5,1.5
  f 6,13.5 ~5.5,14 4.5,14 ~2,14 2,11 2,0 ; 0,9 5,9
  g 6.5,7 ~6,9 4,9 ~0,9 ~0,0 3,0 ~5.5,0 6.5,3 ; 6.5,9 6.5,-1 ~6.5,-5 3,-5 ~1,-5 0.5,-3.5
  h 0,14 0,0 ; 0,5.5 ~1.5,9 4,9 ~6.5,9 6.5,6 6.5,0
  i 0,9 0,2 ~0,0 1.5,0 ; 0,12.2 0,12.8
  j 2.5,9 2.5,-2 ~2.5,-5 0,-5 ; 2.5,12.2 2.5,12.8
  k 0,14 0,0 ; 6,9 0,3.5 ; 2.2,5.5 6,0
  l 0,14 0,2 ~0,0 1.5,0
  m 0,9 0,0 ; 0,6 ~1,9 3,9 ~5,9 5,6 5,0 ; 5,6 ~6,9 8,9 ~10,9 10,6 10,0
  n 0,9 0,0 ; 0,5.5 ~1.5,9 4,9 ~6.5,9 6.5,6 6.5,0
  o 3.5,9 ~0,9 ~0,0 ~7,0 ~7,9 3.5,9
  p 0,9 0,-5 ; 0,6 ~1,9 3.5,9 ~7,9 ~7,0 3,0 ~1,0 0,2
  q 6.5,7 ~6,9 4,9 ~0,9 ~0,0 3,0 ~5.5,0 6.5,3 ; 6.5,9 6.5,-5 8,-3.5
  r 0,9 0,0 ; 0,5 ~1.5,9.5 4.5,9
  s 5.5,8 ~5,9 3,9 ~0.3,9 ~0.3,5.5 ~6,3.8 ~6,0 3,0 ~1,0 0,1.2
  t 2,13 2,2.5 ~2,0 ~4.5,0 5,0.7 ; 0,9 5,9
  u 0,9 0,3 ~0,0 2.5,0 ~5,0 6.5,3.5 ; 6.5,9 6.5,2 ~6.5,0 8,0
  v 0,9 3.5,0 7,9
  w 0,9 2.5,0 5.5,8 8.5,0 11,9
  x 0,9 6.5,0 ; 6.5,9 0,0
  y 0,9 0,3 ~0,0 2.5,0 ~5,0 6.5,3.5 ; 6.5,9 6.5,-1 ~6.5,-5 3,-5 ~1,-5 0.5,-3.5
  z 0,9 6.5,9 0,0 6.5,0
  0 4,14 ~0,14 ~0,0 ~8,0 ~8,14 4,14
  1 0,11 3,14 3,0
  2 0.5,11 ~1,14 4,14 ~7.5,14 ~7.5,7.5 0,0 8,0
  3 0.5,12 ~1.5,14 4,14 ~7.5,14 ~7.5,8 3,7.5 ~8,7.5 ~8,0 4,0 ~1,0 0,2
  4 6.5,0 6.5,14 0,4 9,4
  5 7.5,14 1.5,14 0.7,8 ~2,9 4,9 ~8,9 ~8,0 3.5,0 ~1,0 0,2
  6 6.5,14 ~0,14 0,5 ~0,0 ~8,0 ~8,8.5 4,8.5 ~1,8.5 0,5
  7 0,14 8,14 2.5,0
  8 4,7.5 ~0.5,8.5 ~0.5,14 ~7.5,14 ~7.5,8.5 4,7.5 ~0,6.5 ~0,0 ~8,0 ~8,6.5 4,7.5
  9 8,9 ~7,5.5 4,5.5 ~0,5.5 ~0,14 ~8,14 8,9 ~8,0 1.5,0
  ! 0.5,14 0.5,4.5 ; 0.5,0.6 0.5,0
  ? 0,11.5 ~0.5,14 3.5,14 ~7,14 ~7,9 ~3.5,7.5 3.5,4.5 ; 3.5,0.6 3.5,0
  . 0,0.6 0,0
  , 1,0.6 ~1,-1 0,-2.5
  ' 1,14 ~1,12 0,10.5
  - 0,5.5 5,5.5
  & 10,0 ~2,8 ~2,14 ~7,14 ~7,9.5 ~0,6.5 ~0,0 4,0 ~7.5,0 9.5,6
  ♥ 7,0 ~0,6 ~0,13 ~6,13 7,9 ~8,13 ~14,13 ~14,6 7,0
  """

pub const glyphs: Map<Char, Glyph> = parse_font()

fn parse_font() -> Map<Char, Glyph> {
  var all = Map.of_pairs([(' ', Glyph { nodes: [], advance: space_width })])
  for line in drawings.lines() {
    (name, points) = line.cut(' ')
    [character] = name.char_list() else panic("a line starts with one character")
    all[character] = parse_glyph(points else panic("a character has points"))
  }

  all
}

fn parse_glyph(points: Str) -> Glyph {
  var nodes = List<Node>(), width = 0.0
  for stroke in points.split(';') {
    for at, word in stroke.words().list() {
      role: Role = if at == 0 { :start } else if word.starts_with("~") { :bend } else { :through }
      (x, y) = word.trim_prefix("~").cut(',')
      node = Node { role, x: number(x), y: number(y else panic("a point has a comma")) }
      width = max(width, node.x)
      nodes.push(node)
    }
  }

  Glyph { nodes, advance: width + gap_between_letters }
}

fn number(text: Str) -> F64 { text.to_float() else panic("a point is two numbers") }
