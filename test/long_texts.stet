// Writes very long texts as near to the bed's edge as they're allowed. Each has to be written whole
// or refused whole, and a point that slipped off the bed would panic partway through.

import ../icing { Move, Point, max_coordinate }
import ../lettering { Style }

// These lines are a whole number of steps deep at any height, so they can end right on the edge.
const blanks = 14_000_001

// Moves the text in from the edge until it's accepted.
fn write_at_edge(text: Str, height: Int, anchor_at: fn(Int) -> Point) {
  style = Style { height, flow: 0.25, speed: 900 }
  var sent = 0
  for inward in 0..=5 {
    lettering.write(text, anchor_at(inward), style, _ => { sent += 1 }) catch _ {
      if sent > 0 { panic("a text was refused partway through") }
      continue
    }

    if sent == 0 { panic("a text made no moves") }
    return
  }

  panic("a text was refused, though it was well inside the bed")
}

fn main() {
  (tall, wide) = ("\n".repeat(blanks) + "p", " ".repeat(blanks) + "T")

  // A grid unit is a fourteenth of the height, so these round in every way that there is.
  for height in 1..=7 {
    depth = height * (23 * blanks + 5) / 14
    write_at_edge(tall, height, inward => Point { x: 0, y: depth + inward - max_coordinate })

    // Half of the line's width and the slant of a capital, in tenths of a grid unit.
    reach = (height * (30 * blanks + 65 + 28)).ceil_div(140)
    write_at_edge(wide, height, inward => Point { x: max_coordinate - reach - inward, y: 0 })
  }
}
