import ../icing { Flow, Point }

const machine = Machine {
  ticks_per_second: 1_000_000,
  max_speed: 10_000,
  acceleration: 100_000,
  corner_kick: 500,
}

const origin = Point { x: 0, y: 0 }

fn course(from: Point, to: Point, flow: Flow) -> Courses {
  Courses([F64(to.x - from.x); lanes], [F64(to.y - from.y); lanes], [F64(flow); lanes])
}

// Returns the top speed at the origin, on the way from one point to another.
fn speed_via_origin(from: Point, to: Point, flow_after: Flow = 0.0) -> Int {
  speed_limits(course(from, origin, 0.0).at(0), course(origin, to, flow_after), machine)[0].isqrt()
}

test "the sharper the turn, the slower" {
  west = Point { x: -1000, y: 0 }
  expect speed_via_origin(west, Point { x: 7, y: 0 }) == max_rate
  expect speed_via_origin(west, Point { x: 1000, y: 100 }) == 5018
  expect speed_via_origin(west, Point { x: 1000, y: -1000 }) == 653
  expect speed_via_origin(west, Point { x: 0, y: 1000 }) == 353
  expect speed_via_origin(west, west) == 250
}

test "a slight turn between short moves is taken as the curve that it's part of" {
  // These lie on a circle of radius 625 or so, where v² / r reaches the limit at 7,900.
  expect speed_via_origin(Point { x: -25, y: 0 }, Point { x: 25, y: 1 }) == 7908
}

test "the pump isn't jolted into starting" {
  expect speed_via_origin(Point { x: -1000, y: 0 }, Point { x: 1000, y: 0 }, 0.25) == 2000
}

test "nor is it hurried by a flow that rises a little on each of many short moves" {
  // The pump gains 0.01 v in 1 / v seconds, which reaches the acceleration limit at v = 3,162.
  expect speed_via_origin(Point { x: -1, y: 0 }, Point { x: 1, y: 0 }, 0.01) == 3162
}

test "a corner is as fast in one direction as in the other" (from: Point, to: Point) {
  if from == origin or to == origin { return }
  expect speed_via_origin(from, to) == speed_via_origin(to, from)
}
