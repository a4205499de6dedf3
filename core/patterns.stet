// Every way that the motors can step on four pulses of a straight move. Copying a pattern takes one
// store, where setting its fields takes twelve. The tables are made when the program is built.

import ../icing { Pulse }

// Which way a line points, as a sum of these three flags.
pub type Octant = u8 where it < 8

pub const side_falls = 1
pub const main_falls = 2
pub const main_is_y = 4

// Writes four pulses with no waits. The main axis steps on them all. Bits 0 to 3 of `carries` say
// which of them step the side axis, and bits 4 to 7 the pump.
pub inline fn copy_four(octant: Octant, carries: u8, edit pulses: [Pulse]) {
  require pulses.size == 4
  claim every k in 0..4 { pulses[k] == pattern_at(octant, carries, k) }

  prove is_table_right
  start = Int(starts[carries])
  pulses.copy_from(strips[octant][start..start + 4])
}

// Each octant has a strip of pulses in which every pattern appears once. As the patterns overlap,
// the strips take 16 KB and not 64.
const strip_size = 256 + 3
const strips: [[Pulse; strip_size]; 8] = make_strips()
const starts: [u8; 256] = find_starts()

// The build checks the finished tables, so how they're made needs no proof.
const is_table_right: Bool = has_every_pattern(strips, starts)

fn has_every_pattern(all: [[Pulse; strip_size]; 8], found: [u8; 256]) -> Bool {
  claim if result {
    every octant in u8(0)..8, carries in u8(0)..=255, k in 0..4 {
      all[octant][Int(found[carries]) + k] == pattern_at(octant, carries, k)
    }
  }

  every octant in u8(0)..8, carries in 0..256, k in 0..4 {
    all[octant][Int(found[carries]) + k] == pattern_at(octant, u8(carries), k)
  }
}

pub fn pattern_at(octant: Octant, carries: u8, k: Int) -> Pulse {
  require 0 <= k < 4

  steps_of(octant, ((carries >> k) & 1) == 1, ((carries >> (4 + k)) & 1) == 1)
}

// Returns the carries of the pattern at each place in a strip, which is a de Bruijn sequence.
fn carries_along_strip() -> [u8; strip_size] {
  var along = [u8(0); strip_size], is_used = [false; 256]
  is_used[0] = true
  for at in 1..strip_size {
    // Always adding the highest pulse that makes a new pattern is known to reach them all. Then
    // the last three places only finish the last pattern.
    kept = (along[at - 1] >> 1) & 0x77
    choices = [kept | 0x88, kept | 0x80, kept | 0x08, kept]
    along[at] = choices.first_where(carries => not is_used[carries]) else kept
    is_used[along[at]] = true
  }

  along
}

fn make_strips() -> [[Pulse; strip_size]; 8] {
  var all = [[Pulse {}; strip_size]; 8]
  for at, carries in carries_along_strip() {
    for octant in u8(0)..8 {
      all[octant][at] = steps_of(octant, (carries & 0x01) != 0, (carries & 0x10) != 0)
    }
  }

  all
}

fn find_starts() -> [u8; 256] {
  var found = [u8(0); 256]
  for at, carries in carries_along_strip()[..256] { found[carries] = u8(at) }
  found
}

pub fn steps_of(octant: Octant, steps_side: Bool, pump: Bool) -> Pulse {
  main: i8 = if (octant & main_falls) == 0 { 1 } else { -1 }
  side: i8 = if not steps_side { 0 } else if (octant & side_falls) == 0 { 1 } else { -1 }
  if octant < main_is_y {
    Pulse { x: main, y: side, pump }
  } else {
    Pulse { x: side, y: main, pump }
  }
}
