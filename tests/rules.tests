// Runs the planner on the simulated gantry, which fails at the first pulse that breaks a rule.

import random
import ../icing { Flow, Machine, Move, Point, Rate, max_coordinate, max_rate, queue_capacity }
import ./drawn { Action, winding_stroke }
import ./rig { Rig }
import ./scales { any_machine }

// This has twice the acceleration of the machine in jobs.tests.
const strong = Machine {
  ticks_per_second: 1_000_000,
  max_speed: 4000,
  acceleration: 80_000,
  corner_kick: 400,
}

fn Rig.move_by(edit self, dx: Int, dy: Int, flow: Flow = 0.0, speed: Rate = max_rate) {
  while @planner.is_full() {
    if @planner.is_held() { @resume() }
    @send_once(100)
  }

  from = @planner.destination
  @push(Move { to: Point { x: from.x + dx, y: from.y + dy }, flow, speed })
}

// Runs as far as any pause allows, and then on to the end.
fn Rig.finish(edit self) {
  while not @planner.is_idle() or not @in_hand.is_empty() {
    if @planner.is_held() { @resume() }
    @send_once(100)
  }

  expect Point { x: @gantry.x, y: @gantry.y } == @planner.destination
}

fn Rig.play(edit self, actions: [Action]) {
  for action in actions {
    match action {
      :travel(dx, dy) => @move_by(dx, dy)
      :ice(dx, dy, flow, speed) => @move_by(dx, dy, flow, speed)
      :take_in_hand(room) => @take_in_hand(room)
      :send_once(room) => @send_once(room)
      :finish => @finish()
      :pause => @pause()
      :resume => @resume()
      :cancel => { _ = @cancel() }
      :take_back(count) => { _ = @take_back(count) }
    }
  }

  @finish()
}

test "the rules hold whenever the moves arrive" (actions: List<Action>) {
  var rig = Rig(strong)
  rig.play(actions)
}

test "the rules hold on any machine" (machine: Machine, actions: List<Action>) {
  var rig = Rig(machine)
  rig.play(actions)
}

test "the rules hold along a winding stroke, on machines of every scale" (seed: u32) {
  var rng = random.new(u64(seed))
  var rig = Rig(any_machine(edit rng))
  rig.play(winding_stroke(edit rng))
}

test "the gantry stops gently if the moves run out at any pulse" {
  var rig = Rig(strong)
  for n in 0..150 {
    rig.move_by(3, n / 50, 0.2)
    for _ in 0..2 {
      rig.send_once(1)
      var abandoned = copy rig
      abandoned.finish()
    }
  }
}

test "the gantry stops gently for a pause or a cancel at any pulse, and goes on from there" {
  is_cancelled = each(false, true)
  var rig = Rig(strong)
  for n in 0..queue_capacity { rig.move_by(3, n / 20, 0.2) }
  while not rig.planner.is_idle() {
    var stopped = copy rig
    if is_cancelled { _ = stopped.cancel() } else { stopped.pause() }
    stopped.move_by(3, 0, 0.2)
    stopped.finish()
    rig.send_once(1)
  }
}

test "the gantry stops gently if all that can be is taken back at any pulse, paused or not" {
  is_paused = each(false, true)
  var rig = Rig(strong)
  for n in 0..queue_capacity { rig.move_by(3, n / 20, 0.2) }
  while not rig.planner.is_idle() {
    var shortened = copy rig
    if is_paused { shortened.pause() }
    _ = shortened.take_back(queue_capacity)
    shortened.move_by(3, 0, 0.2)
    shortened.finish()
    rig.send_once(1)
  }
}

test "the rules hold at the edge of the bed, at the ends of every range" {
  max_speed = each(1, max_rate / 2)
  machine = Machine {
    ticks_per_second: each(2 * max_speed, max_rate),
    max_speed,
    acceleration: each(1, max_rate),
    corner_kick: each(1, max_rate),
  }

  var rig = Rig(machine, Point { x: max_coordinate, y: -max_coordinate })
  rig.play([:ice(-1, 1, 0.7, max_rate), :finish, :ice(-79, 78, 0.7, max_rate), :travel(80, -79)])
}

test "a queue full of the longest moves starts correctly, and can be taken back or cancelled" {
  machine = Machine {
    ticks_per_second: max_rate,
    max_speed: max_rate / 2,
    acceleration: each(1, max_rate),
    corner_kick: max_rate,
  }

  var rig = Rig(machine, Point { x: -max_coordinate, y: -max_coordinate })
  var across = 2 * max_coordinate
  while not rig.planner.is_full() {
    rig.move_by(across, across, 0.7)
    across = -across
  }

  for _ in 0..50 { rig.send_once(100) }
  expect rig.gantry.x == 5000 - max_coordinate

  if each(false, true) {
    _ = rig.take_back(queue_capacity)
    expect rig.planner.unfinished_moves() == 1 and rig.planner.destination.x == max_coordinate
  }

  // It has done nothing but speed up, so it takes as long to stop.
  _ = rig.cancel()
  rig.finish()
  expect rig.gantry.x == 10_000 - max_coordinate
}
