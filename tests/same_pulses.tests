// Gives the planner and its plain version the same calls, and compares every pulse.

import random
import ../demo/bakery { home, style }
import ../icing { Flow, Machine, Move, Planner, Point, Pulse, Rate, max_rate, queue_capacity }
import ../lettering { Style }
import ./plain_planner { PlainPlanner }

type Offset = Int where -80 <= it <= 80
type Room = Int where 1 <= it <= 256
type Few = Int where 0 <= it <= 5

type Action =
  | move(Offset, Offset, Flow, Rate)
  | send(Room)
  | run_dry
  | pause
  | resume
  | cancel
  | take_back(Few)

// No planner makes this pulse.
const unwritten = Pulse { wait: 0, x: 7, y: -7, pump: true }

type Pair { fast: Planner, plain: PlainPlanner }

fn Pair.new(machine: Machine, start: Point = home) -> Pair {
  Pair { fast: Planner(machine, start), plain: PlainPlanner(machine, start) }
}

fn Pair.push(edit self, move: Move) {
  while @fast.is_full() {
    if @fast.is_held() { @resume() }
    @send(256)
  }

  @fast.push(move)
  @plain.push(move)
  @compare_queues()
}

fn Pair.move_by(edit self, dx: Int, dy: Int, flow: Flow, speed: Rate) {
  from = @fast.destination
  @push(Move { to: Point { x: from.x + dx, y: from.y + dy }, flow, speed })
}

fn Pair.send(edit self, room: Room) {
  var buffer = [unwritten; 256]
  count = @fast.fill(edit buffer[..room])
  expect buffer[..count] == @plain.fill(room)
  expect buffer[count..].all(pulse => pulse == unwritten)
  @compare_queues()
}

fn Pair.pause(edit self) {
  @fast.pause()
  @plain.pause()
  @compare_queues()
}

fn Pair.resume(edit self) {
  @fast.resume()
  @plain.resume()
  @compare_queues()
}

fn Pair.cancel(edit self) {
  expect @fast.cancel() == @plain.cancel()
  @compare_queues()
}

fn Pair.take_back(edit self, count: Int) {
  expect @fast.take_back(count) == @plain.take_back(count)
  @compare_queues()
}

fn Pair.compare_queues(self) {
  expect @fast.is_held() == @plain.is_held()
  expect @fast.is_idle() == (@plain.size() == 0)
  expect @fast.is_full() == (@plain.size() == queue_capacity)
  expect @fast.unfinished_moves() == @plain.size()
  expect @fast.destination == @plain.destination
  expect @fast.point_reached() == @plain.reached
}

fn Pair.run_dry(edit self) {
  while not @fast.is_idle() and not @fast.is_held() { @send(256) }
}

// Picks a number that's as likely to have any count of bits as any other.
fn any_size(edit rng: random.Rng, most: Rate) -> Rate {
  1 + rng.below(min(most, 1 << rng.below(most.bit_width() + 1)))
}

fn any_machine(edit rng: random.Rng) -> Machine {
  max_speed = any_size(edit rng, max_rate / 2)
  Machine {
    ticks_per_second: 2 * max_speed * any_size(edit rng, max_rate / (2 * max_speed)),
    max_speed,
    acceleration: any_size(edit rng, max_rate),
    corner_kick: any_size(edit rng, max_rate),
  }
}

test "a greeting gets the same pulses" {
  var pair = Pair(bakery.machine)
  sized = Style { ..style, height: each(100, 600) }
  lettering.write("Good Luck\nAda, 8? ♥", home, sized, move => pair.push(move))
  pair.push(Move { to: home })
  pair.run_dry()
}

test "any calls get the same pulses" (machine: Machine, actions: List<Action>) {
  var pair = Pair(each(machine, bakery.machine))
  for action in actions {
    match action {
      :move(dx, dy, flow, speed) => pair.move_by(dx, dy, flow, speed)
      :send(room) => pair.send(room)
      :run_dry => pair.run_dry()
      :pause => pair.pause()
      :resume => pair.resume()
      :cancel => pair.cancel()
      :take_back(count) => pair.take_back(count)
    }
  }

  pair.resume()
  pair.run_dry()
}

// Does what an operator might, and then takes a few pulses.
fn Pair.interrupt(edit self, edit rng: random.Rng) {
  match rng.below(7) {
    0 | 1 => @pause()
    2 | 3 => @resume()
    4 | 5 => @take_back(any_size(edit rng, queue_capacity))
    else => @cancel()
  }

  for _ in 0..rng.below(6) { @send(any_size(edit rng, 256)) }
}

test "a winding stroke gets the same pulses, on machines of every scale" (seed: u32) {
  is_interrupted = each(false, true)
  var rng = random.new(u64(seed))
  var pair = Pair(any_machine(edit rng)), heading = 0.0, speed: Rate = max_rate
  longest = F64(any_size(edit rng, 60) + 2)
  sends_one_in = any_size(edit rng, 200)
  for _ in 0..150 {
    heading += (rng.float() - 0.5).powi(3) * 4.0
    length = longest * rng.float()
    dx = (length * heading.cos()).to_int() else panic("it's finite")
    dy = (length * heading.sin()).to_int() else panic("it's finite")
    if rng.below(20) == 0 { speed = any_size(edit rng, max_rate) }
    pair.move_by(dx, dy, if rng.below(20) == 0 { 0.0 } else { 0.3 }, speed)
    if rng.below(sends_one_in) == 0 { pair.send(any_size(edit rng, 256)) }
    if is_interrupted and rng.below(8) == 0 { pair.interrupt(edit rng) }
  }

  pair.resume()
  pair.run_dry()
}

test "moves across the whole bed start with the same pulses" (
  machine: Machine,
  start: Point,
  moves: List<Move>,
  room: Room,
) {
  var pair = Pair(machine, start)
  for move in moves.first_items(queue_capacity) { pair.push(move) }
  for _ in 0..4 { pair.send(room) }
  pair.pause()
  pair.run_dry()
  pair.resume()
  pair.send(room)
  if each(false, true) {
    pair.take_back(moves.size / 2)
    pair.send(room)
  }

  pair.cancel()
  pair.run_dry()
}
