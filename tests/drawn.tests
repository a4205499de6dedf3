// Drawn jobs, as lists of what a controller does. rules.tests plays them on the simulated gantry,
// and same_pulses.tests against the plain planner.

import random
import ../icing { Flow, Rate, max_rate, queue_capacity }
import ./scales { any_size }

pub type Offset = Int where -80 <= it <= 80
pub type Count = Int where 0 <= it <= queue_capacity

// This holds the longest move with room to spare. With more, fewer fills would end inside a move.
pub type Room = Int where 1 <= it <= 100

// A move's offsets are from the planner's destination. If the queue is full, room is made first.
pub type Action =
  | travel(Offset, Offset)
  | ice(Offset, Offset, Flow, Rate)
  | take_in_hand(Room)  // Calls `fill` once, and sends nothing yet.
  | send_once(Room)
  | finish  // Sends as far as any pause allows, and then on to the end.
  | pause
  | resume
  | cancel
  | take_back(Count)

// Returns 150 moves along a winding line. The caller's test runs once for each kind of stroke.
pub fn winding_stroke(edit rng: random.Rng) -> List<Action> {
  is_interrupted = each(false, true)

  // A steady stroke is unbroken and has one speed. The others draw all that they can.
  is_steady = each(false, true)
  longest = if is_steady { 30 } else { any_size(edit rng, 60) + 2 }
  sends_one_in = if is_steady { 3 } else { any_size(edit rng, 200) }

  var actions = List<Action>(), heading = 0.0, speed: Rate = max_rate
  for _ in 0..150 {
    heading += (rng.float() - 0.5).powi(3) * 4.0
    length = F64(longest) * rng.float()
    dx = (length * heading.cos()).to_int() else panic("it's finite")
    dy = (length * heading.sin()).to_int() else panic("it's finite")
    if not is_steady and rng.below(20) == 0 { speed = any_size(edit rng, max_rate) }
    flow = if not is_steady and rng.below(20) == 0 { 0.0 } else { 0.3 }
    actions.push(:ice(dx, dy, flow, speed))
    if rng.below(sends_one_in) == 0 { actions.push(:send_once(any_size(edit rng, 100))) }
    if is_interrupted and rng.below(8) == 0 { actions.append(interruption(edit rng)) }
  }

  actions
}

// Does what an operator might, perhaps with pulses in hand, and then sends a few.
fn interruption(edit rng: random.Rng) -> List<Action> {
  var actions = List<Action>()
  for _ in 0..rng.below(3) { actions.push(:take_in_hand(1 + rng.below(20))) }
  actions.push(match rng.below(7) {
    0 | 1 => :pause
    2 | 3 => :resume
    4 => :take_back(rng.below(12))
    5 => :take_back(any_size(edit rng, queue_capacity))
    else => :cancel
  })

  for _ in 0..rng.below(6) { actions.push(:send_once(any_size(edit rng, 100))) }
  actions
}
