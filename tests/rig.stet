// A planner that's wired to a simulated gantry, as a controller would wire it. The gantry hears of
// every call, and fails at the first pulse that breaks a rule.
//
// This isn't a .tests file, because a built program uses it too.

import ../gantry { Gantry }
import ../icing { Coordinate, Machine, Move, Planner, Point, Pulse }

// The fields are public so that a test can tell just the planner of something, or just the gantry.
pub data Rig {
  planner: Planner,
  gantry: Gantry,
  in_hand: List<Pulse> = [],  // Handed out by the planner, and not yet given to the gantry.
  sent: List<Pulse> = [],     // All that the gantry has been given.
}

pub fn Rig.new(machine: Machine, start: Point = Point { x: 0, y: 0 }) -> Rig {
  Rig { planner: Planner(machine, start), gantry: Gantry(machine, start) }
}

pub fn Rig.push(edit self, move: Move) {
  @planner.push(move)
  @gantry.order(move)
}

pub fn Rig.pause(edit self) {
  @planner.pause()
  @gantry.pause(@in_hand.size)
}

pub fn Rig.resume(edit self) {
  @planner.resume()
  @gantry.resume()
}

pub fn Rig.cancel(edit self) -> Size {
  dropped = @planner.cancel()
  @gantry.cancel(@planner.destination, dropped)
  dropped
}

pub fn Rig.take_back(edit self, count: Int) -> Size {
  taken = @planner.take_back(count)
  @gantry.take_back(taken)
  taken
}

// Whether the planner has no pulses to give.
pub fn Rig.has_run_out(self) -> Bool { @planner.is_idle() or @planner.is_held() }

// Calls `fill` once, and keeps its pulses from the gantry until the next send.
pub fn Rig.take_in_hand(edit self, room: Size) {
  var buffer = [Pulse {}; 256]
  count = @planner.fill(edit buffer[..min(room, buffer.size)])
  @in_hand.extend(buffer[..count])
}

// Calls `fill` once, and sends all that's in hand. So it stops at the end of a move.
pub fn Rig.send_once(edit self, room: Size) {
  @take_in_hand(room)
  @send_in_hand()
}

// Sends `most` pulses, or as many as there are, however many moves that takes. Returns them.
pub fn Rig.send(edit self, most: Size = 100_000) -> List<Pulse> {
  while @in_hand.size < most and not @has_run_out() { @take_in_hand(most - @in_hand.size) }
  pulses = copy @in_hand
  @send_in_hand()
  pulses
}

// The gantry rests just when it has had every pulse, and the planner has no more.
fn Rig.send_in_hand(edit self) {
  @gantry.run(@in_hand)
  @sent.extend(@in_hand)
  @in_hand.clear()
  if @has_run_out() { @gantry.rest() }
  if @planner.point_reached() != (Point { x: @gantry.x, y: @gantry.y }) {
    panic("the gantry isn't where the planner says")
  }
}

pub fn Rig.is_at(self, x: Coordinate, y: Coordinate) -> Bool {
  @planner.point_reached() == Point { x, y } and (@gantry.x, @gantry.y) == (x, y)
}
