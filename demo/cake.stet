// A picture of the icing that a run of pulses lays down.

import ../icing { Pulse }

const bead_radius = 11.0
const margin = 160

// The nozzle oozes, so a bead's area doubles if it takes this many ticks to lay.
const ooze_ticks = 20_000.0

// What one pump step left.
data Bead { x: Int, y: Int, radius: F64 }

pub type Cake { x: Int = 0, y: Int = 0, ticks_on_bead: Int = 0, beads: List<Bead> = [] }

pub fn Cake.new() -> Cake { Cake {} }

pub fn Cake.receive(edit self, pulses: [Pulse]) {
  for pulse in pulses {
    @x += pulse.x
    @y += pulse.y
    @ticks_on_bead += pulse.wait
    if pulse.pump {
      // Time that's spent traveling, with no icing under pressure, doesn't count.
      is_joined =
        @beads.last() is some(last) and F64(last.x - @x).hypot(F64(last.y - @y)) < bead_radius
      ooze = if is_joined { F64(@ticks_on_bead) / ooze_ticks } else { 0.0 }
      @beads.push(Bead { x: @x, y: @y, radius: bead_radius * (1.0 + ooze).sqrt() })
      @ticks_on_bead = 0
    }
  }
}

pub fn Cake.svg(self) -> Text {
  left = (@beads.map(bead => bead.x).min() else 0) - margin
  top = (@beads.map(bead => bead.y).max() else 0) + margin
  width = (@beads.map(bead => bead.x).max() else 0) + margin - left
  height = top - (@beads.map(bead => bead.y).min() else 0) + margin

  var svg = "<svg xmlns='http://www.w3.org/2000/svg' viewBox='0 0 {width} {height}'>\n"
  svg.add("<rect width='{width}' height='{height}' rx='90' fill='#5b3424'/>\n")
  svg.add(
    "<rect x='40' y='40' width='{width - 80}' height='{height - 80}' rx='60' fill='#fff3dc'/>\n"
  )

  // The first layer is the icing's shadow.
  for (color, offset) in [("#e0c49c", 7), ("#d6336c", 0)] {
    svg.add("<g fill='{color}' transform='translate({offset - left} {offset + top})'>\n")
    for bead in @beads {
      svg.add("<circle cx='{bead.x}' cy='{-bead.y}' r='{bead.radius.to_fixed(1)}'/>\n")
    }

    svg.add("</g>\n")
  }

  svg + "</svg>"
}
