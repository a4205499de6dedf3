// Runs the planner on the simulated gantry, which fails at the first pulse that breaks a rule.

import random
import ../icing { Flow, Machine, Move, Point, Rate, max_coordinate, max_rate, queue_capacity }
import ./rig { Rig }

type Offset = Int where -80 <= it <= 80
type Room = Int where 1 <= it <= 100
type Few = Int where 0 <= it <= 5

type Action =
  | travel(Offset, Offset)
  | ice(Offset, Offset, Flow, Rate)
  | take_in_hand(Room)
  | send(Room)
  | run_dry
  | pause
  | resume
  | cancel
  | take_back(Few)

const bakery = Machine {
  ticks_per_second: 1_000_000,
  max_speed: 4000,
  acceleration: 80_000,
  corner_kick: 400,
}

fn Rig.move_by(edit self, dx: Int, dy: Int, flow: Flow = 0.0, speed: Rate = max_rate) {
  while @planner.is_full() {
    if @planner.is_held() { @resume() }
    @send_once(100)
  }

  from = @planner.destination
  @push(Move { to: Point { x: from.x + dx, y: from.y + dy }, flow, speed })
}

// Runs as far as any pause allows, and then on to the end.
fn Rig.run_dry(edit self) {
  while not @planner.is_idle() or not @in_hand.is_empty() {
    if @planner.is_held() { @resume() }
    @send_once(100)
  }

  expect Point { x: @gantry.x, y: @gantry.y } == @planner.destination
}

// Does what an operator might, perhaps with pulses in hand, and then sends a few.
fn Rig.interrupt(edit self, edit rng: random.Rng) {
  for _ in 0..rng.below(3) { @take_in_hand(1 + rng.below(20)) }
  match rng.below(7) {
    0 | 1 => @pause()
    2 | 3 => @resume()
    4 | 5 => { _ = @take_back(rng.below(12)) }
    else => { _ = @cancel() }
  }

  for _ in 0..rng.below(6) { @send_once(1 + rng.below(20)) }
}

fn Rig.play(edit self, actions: [Action]) {
  for action in actions {
    match action {
      :travel(dx, dy) => @move_by(dx, dy)
      :ice(dx, dy, flow, speed) => @move_by(dx, dy, flow, speed)
      :take_in_hand(room) => @take_in_hand(room)
      :send(room) => @send_once(room)
      :run_dry => @run_dry()
      :pause => @pause()
      :resume => @resume()
      :cancel => { _ = @cancel() }
      :take_back(count) => { _ = @take_back(count) }
    }
  }

  @run_dry()
}

// Picks a number that's as likely to have any count of bits as any other.
fn any_size(edit rng: random.Rng, most: Rate) -> Rate {
  1 + rng.below(min(most, 1 << rng.below(31)))
}

test "the rules hold whenever the moves arrive" (actions: List<Action>) {
  var rig = Rig(bakery)
  rig.play(actions)
}

test "the rules hold on any machine" (machine: Machine, actions: List<Action>) {
  var rig = Rig(machine)
  rig.play(actions)
}

test "the rules hold along a winding stroke, on machines of every scale" (seed: u32) {
  is_interrupted = each(false, true)
  var rng = random.new(u64(seed))
  max_speed = any_size(edit rng, max_rate / 2)
  var rig = Rig(Machine {
    ticks_per_second: 2 * max_speed * any_size(edit rng, max_rate / (2 * max_speed)),
    max_speed,
    acceleration: any_size(edit rng, max_rate),
    corner_kick: any_size(edit rng, max_rate),
  })

  var heading = 0.0
  for _ in 0..150 {
    heading += (rng.float() - 0.5).powi(3) * 4.0
    length = 30.0 * rng.float()
    dx = (length * heading.cos()).to_int() else panic("it's finite")
    dy = (length * heading.sin()).to_int() else panic("it's finite")
    rig.move_by(dx, dy, 0.3)
    if rng.below(3) == 0 { rig.send_once(1 + rng.below(20)) }
    if is_interrupted and rng.below(8) == 0 { rig.interrupt(edit rng) }
  }

  rig.run_dry()
}

test "the gantry stops gently if the moves run out at any pulse" {
  var rig = Rig(bakery)
  for n in 0..150 {
    rig.move_by(3, n / 50, 0.2)
    for _ in 0..2 {
      rig.send_once(1)
      var abandoned = copy rig
      abandoned.run_dry()
    }
  }
}

test "the gantry stops gently for a pause or a cancel at any pulse, and goes on from there" {
  is_cancelled = each(false, true)
  var rig = Rig(bakery)
  for n in 0..queue_capacity { rig.move_by(3, n / 20, 0.2) }
  while not rig.planner.is_idle() {
    var stopped = copy rig
    if is_cancelled { _ = stopped.cancel() } else { stopped.pause() }
    stopped.move_by(3, 0, 0.2)
    stopped.run_dry()
    rig.send_once(1)
  }
}

test "the gantry stops gently if all that can be is taken back at any pulse, paused or not" {
  is_paused = each(false, true)
  var rig = Rig(bakery)
  for n in 0..queue_capacity { rig.move_by(3, n / 20, 0.2) }
  while not rig.planner.is_idle() {
    var shortened = copy rig
    if is_paused { shortened.pause() }
    _ = shortened.take_back(queue_capacity)
    shortened.move_by(3, 0, 0.2)
    shortened.run_dry()
    rig.send_once(1)
  }
}

test "the rules hold at the edge of the bed, at the ends of every range" {
  max_speed = each(1, max_rate / 2)
  machine = Machine {
    ticks_per_second: each(2 * max_speed, max_rate),
    max_speed,
    acceleration: each(1, max_rate),
    corner_kick: each(1, max_rate),
  }

  var rig = Rig(machine, Point { x: max_coordinate, y: -max_coordinate })
  rig.play([:ice(-1, 1, 0.7, max_rate), :run_dry, :ice(-79, 78, 0.7, max_rate), :travel(80, -79)])
}

test "a queue full of the longest moves starts correctly, and can be taken back or cancelled" {
  machine = Machine {
    ticks_per_second: max_rate,
    max_speed: max_rate / 2,
    acceleration: each(1, max_rate),
    corner_kick: max_rate,
  }

  var rig = Rig(machine, Point { x: -max_coordinate, y: -max_coordinate })
  var across = 2 * max_coordinate
  while not rig.planner.is_full() {
    rig.move_by(across, across, 0.7)
    across = -across
  }

  for _ in 0..50 { rig.send_once(100) }
  expect rig.gantry.x == 5000 - max_coordinate

  if each(false, true) {
    _ = rig.take_back(queue_capacity)
    expect rig.planner.unfinished_moves() == 1 and rig.planner.destination.x == max_coordinate
  }

  // It has done nothing but speed up, so it takes as long to stop.
  _ = rig.cancel()
  rig.run_dry()
  expect rig.gantry.x == 10_000 - max_coordinate
}
