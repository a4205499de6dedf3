import random

type Few = Int where 1 <= it <= 6
type Square = Int where 1 <= it <= 100
type Action = push(Few, Few, Square, Square) | rest_at(Few) | run(Few)

fn Lookahead.add(edit self, pulses: Few, gain: Few, cruise: Square, corner: SpeedSquared) {
  ramp = Ramp { pulses: u32(pulses), gain: u32(gain), cruise }
  @push(Line { pulses: u32(pulses) }, Pace {}, ramp, corner)
}

// Returns the speeds that the sweeps would settle on now.
fn Lookahead.entries(self) -> List<Int> {
  var ring = copy @ring
  ring.sweep_backward()
  _ = ring.sweep_forward()
  List.filled_by(ring.size, at => ring.entry(at))
}

// Takes a run, and returns its speed at the start and after each pulse.
fn Lookahead.speeds(edit self, room: Size) -> List<Int> {
  @settle()
  run = @take_run(room)
  List.filled_by(run.pulses + 1, pulses => Int(run.speed_after(pulses)))
}

test "a lone move starts and ends at rest" {
  var queue = Lookahead()
  queue.add(2, 5, 100, 100)
  expect queue.speeds(9) == [0, 5, 0]
  expect queue.size() == 0
}

test "short moves in a row share one ramp, until a corner breaks it" {
  var queue = Lookahead()
  for _ in 0..6 { queue.add(2, 5, 100, 100) }
  expect queue.entries() == [0, 10, 20, 30, 20, 10]
  queue.add(6, 5, 100, 4)
  expect queue.entries() == [0, 10, 20, 30, 24, 14, 4]
}

test "a move that has begun to brake speeds up again when another arrives" {
  var queue = Lookahead()
  queue.add(6, 5, 100, 100)
  expect queue.speeds(4) == [0, 5, 10, 15, 10]
  queue.add(6, 5, 100, 100)
  expect queue.speeds(9) == [10, 15, 20]
}

// The plain version has no moves and no sweeps, just the pulses still to come. Each has a gain and
// a highest speed to end at.
data Step { gain: Int, ceiling: Int }

// Returns the fastest that the first pulse can end and still meet every later ceiling, and stop.
fn fastest_next(speed: Int, steps: [Step]) -> Int {
  var fastest = speed + steps[0].gain, braking = 0
  for at, step in steps {
    if at > 0 { braking += step.gain }
    fastest = min(fastest, step.ceiling + braking)
  }

  min(fastest, braking)
}

fn compare_with_plain_version(actions: [Action]) {
  var queue = Lookahead(), steps = List<Step>(), speed = 0
  for action in actions {
    (pulses, gain, cruise, corner) = match action {
      :push(pulses, gain, cruise, corner) => (pulses, gain, cruise, Int(corner))
      :rest_at(pulses) => (pulses, 1, 100, 0)
      :run(room) => {
        if queue.size() > 0 { run_both(edit queue, edit steps, edit speed, room) }
        continue
      }
    }

    while queue.size() == capacity { run_both(edit queue, edit steps, edit speed, 1) }
    queue.add(pulses, gain, cruise, corner)
    if edit steps.last() is some(last) { last.ceiling = min(last.ceiling, min(corner, cruise)) }
    steps.grow_by(pulses, Step { gain, ceiling: cruise })
  }

  while queue.size() > 0 { run_both(edit queue, edit steps, edit speed, 6) }
  expect steps.is_empty() and speed == 0
}

fn run_both(edit queue: Lookahead, edit steps: List<Step>, edit speed: Int, room: Few) {
  speeds = queue.speeds(room)
  expect speeds[0] == speed
  for next in speeds[1..] {
    expect (next - speed).abs() <= steps[0].gain
    expect next == fastest_next(speed, steps)
    speed = next
    _ = steps.remove(0)
  }
}

test "every pulse is as fast as it safely can be" (actions: List<Action>) {
  compare_with_plain_version(actions)
}

test "so is every pulse of a full queue that wraps around" (seed: u8) {
  var rng = random.new(u64(seed))
  compare_with_plain_version(List.filled_by(3 * capacity, _ => {
    Action.push(1 + rng.below(2), 1 + rng.below(2), 100, if rng.below(50) == 0 { 3 } else { 100 })
  }))
}
