// Prints a digest of the pulses for made-up jobs on machines of every scale. It changes if any
// pulse does, so it shows whether two builds agree.
//
// test/digest.sh builds and runs it.

import random
import ../bench/greetings { made_up_greeting }
import ../icing { Machine, Move, Planner, Point, Pulse, max_rate }
import ../lettering { Style }
import ../tests/scales { any_machine, any_size }

const job_count = 4000

type Digest { hash: u64 = 0, pulses: Int = 0 }

fn Digest.send_some(edit self, edit planner: Planner, edit buffer: [Pulse]) {
  count = planner.fill(edit buffer)
  @pulses += count
  for pulse in buffer[..count] {
    steps = 6 * (Int(pulse.x) + 1) + 2 * (Int(pulse.y) + 1) + Int(pulse.pump)
    @hash = (@hash.rotate_left(5) ^ u64(18 * Int(pulse.wait) + steps)) *% 0x9e37_79b9_7f4a_7c15
  }
}

// Reaches squared speeds that are too large for a float to hold exactly.
fn Digest.send_long_moves(edit self) {
  fastest = Machine {
    ticks_per_second: max_rate,
    max_speed: 150_000_001,
    acceleration: max_rate,
    corner_kick: max_rate,
  }

  var planner = Planner(fastest), buffer = [Pulse {}; 1001]
  planner.push(Move { to: Point { x: 25_000_003, y: -7_000_001 }, flow: 0.7 })
  planner.push(Move { to: Point { x: 31_000_000, y: -9_000_000 }, flow: 0.7 })
  while not planner.is_idle() { @send_some(edit planner, edit buffer) }
}

fn main() {
  var rng = random.new(2027), digest = Digest {}
  for _ in 0..job_count {
    anchor = Point { x: any_size(edit rng, max_rate / 2), y: -any_size(edit rng, max_rate / 2) }
    var planner = Planner(any_machine(edit rng), anchor)
    var buffer = List.filled(any_size(edit rng, 2000), Pulse {})
    sends_one_in = any_size(edit rng, 1000)
    height = any_size(edit rng, 4000)
    style = Style { height, flow: 0.7 * rng.float(), speed: any_size(edit rng, max_rate) }

    lettering.write(made_up_greeting(edit rng), anchor, style, move => {
      if rng.below(sends_one_in) == 0 { digest.send_some(edit planner, edit buffer) }
      while planner.is_full() { digest.send_some(edit planner, edit buffer) }
      planner.push(move)
    })

    while not planner.is_idle() { digest.send_some(edit planner, edit buffer) }
  }

  digest.send_long_moves()
  Console.print("{digest.pulses} pulses, with the digest {digest.hash.hex(16)}")
}
