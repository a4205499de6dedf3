// Draws numbers and machines of every scale.
//
// The digest in test/digest.sh is of jobs that are drawn with these, so it depends on each draw.

import random
import ../icing { Machine, Rate, max_rate }

// Picks a number that's as likely to have any count of bits as any other.
pub fn any_size(edit rng: random.Rng, most: Rate) -> Rate {
  1 + rng.below(min(most, 1 << rng.below(most.bit_width() + 1)))
}

pub fn any_machine(edit rng: random.Rng) -> Machine {
  max_speed = any_size(edit rng, max_rate / 2)
  Machine {
    ticks_per_second: 2 * max_speed * any_size(edit rng, max_rate / (2 * max_speed)),
    max_speed,
    acceleration: any_size(edit rng, max_rate),
    corner_kick: any_size(edit rng, max_rate),
  }
}
