// Gives the planner and its plain version the same calls, and compares every pulse.

import random
import ../demo/bakery { home, style }
import ../icing { Flow, Machine, Move, Planner, Point, Pulse, Rate, max_rate, queue_capacity }
import ../lettering { Style }
import ./drawn { Action, winding_stroke }
import ./plain_planner { PlainPlanner }
import ./scales { any_machine }

type BufferSize = Int where 1 <= it <= 256

// No planner makes this pulse.
const unwritten = Pulse { wait: 0, x: 7, y: -7, pump: true }

type Pair { fast: Planner, plain: PlainPlanner }

fn Pair.new(machine: Machine, start: Point = home) -> Pair {
  Pair { fast: Planner(machine, start), plain: PlainPlanner(machine, start) }
}

fn Pair.push(edit self, move: Move) {
  while @fast.is_full() {
    if @fast.is_held() { @resume() }
    @send_once(256)
  }

  @fast.push(move)
  @plain.push(move)
  @compare_queues()
}

fn Pair.move_by(edit self, dx: Int, dy: Int, flow: Flow = 0.0, speed: Rate = max_rate) {
  from = @fast.destination
  @push(Move { to: Point { x: from.x + dx, y: from.y + dy }, flow, speed })
}

fn Pair.send_once(edit self, room: BufferSize) {
  var buffer = [unwritten; 256]
  count = @fast.fill(edit buffer[..room])
  expect buffer[..count] == @plain.fill(room)
  expect buffer[count..].all(pulse => pulse == unwritten)
  @compare_queues()
}

fn Pair.pause(edit self) {
  @fast.pause()
  @plain.pause()
  @compare_queues()
}

fn Pair.resume(edit self) {
  @fast.resume()
  @plain.resume()
  @compare_queues()
}

fn Pair.cancel(edit self) {
  expect @fast.cancel() == @plain.cancel()
  @compare_queues()
}

fn Pair.take_back(edit self, count: Int) {
  expect @fast.take_back(count) == @plain.take_back(count)
  @compare_queues()
}

fn Pair.compare_queues(self) {
  expect @fast.is_held() == @plain.is_held()
  expect @fast.is_idle() == (@plain.size() == 0)
  expect @fast.is_full() == (@plain.size() == queue_capacity)
  expect @fast.unfinished_moves() == @plain.size()
  expect @fast.destination == @plain.destination
  expect @fast.point_reached() == @plain.reached
}

fn Pair.run_dry(edit self) {
  while not @fast.is_idle() and not @fast.is_held() { @send_once(256) }
}

// With no gantry, pulses that are in hand are as good as sent.
fn Pair.play(edit self, actions: [Action]) {
  for action in actions {
    match action {
      :travel(dx, dy) => @move_by(dx, dy)
      :ice(dx, dy, flow, speed) => @move_by(dx, dy, flow, speed)
      :take_in_hand(room) | :send_once(room) => @send_once(room)
      :finish => {
        @run_dry()
        if not @fast.is_idle() { @resume() }
        @run_dry()
      }
      :pause => @pause()
      :resume => @resume()
      :cancel => @cancel()
      :take_back(count) => @take_back(count)
    }
  }

  @resume()
  @run_dry()
}

test "a greeting gets the same pulses" {
  var pair = Pair(bakery.machine)
  sized = Style { ..style, height: each(100, 600) }
  lettering.write("Good Luck\nAda, 8? ♥", home, sized, move => pair.push(move))
  pair.push(Move { to: home })
  pair.run_dry()
}

test "any calls get the same pulses" (machine: Machine, actions: List<Action>) {
  var pair = Pair(each(machine, bakery.machine))
  pair.play(actions)
}

test "a winding stroke gets the same pulses, on machines of every scale" (seed: u32) {
  var rng = random.new(u64(seed))
  var pair = Pair(any_machine(edit rng))
  pair.play(winding_stroke(edit rng))
}

test "moves across the whole bed start with the same pulses" (
  machine: Machine,
  start: Point,
  moves: List<Move>,
  room: BufferSize,
) {
  var pair = Pair(machine, start)
  for move in moves.first_items(queue_capacity) { pair.push(move) }
  for _ in 0..4 { pair.send_once(room) }
  pair.pause()
  pair.run_dry()
  pair.resume()
  pair.send_once(room)
  if each(false, true) {
    pair.take_back(moves.size / 2)
    pair.send_once(room)
  }

  pair.cancel()
  pair.run_dry()
}
