type Nearby = Int where -300 <= it <= 300

const origin = Point { x: 0, y: 0 }

fn pulses_of(edit pump: Pump, line: Line) -> List<Pulse> {
  var pulses = List.filled(line.pulses.round_up(4), Pulse {})
  var stepper = line.stepper(0, line.pulses, edit pump)
  for at in 0..pulses.size by 4 { stepper.step(edit pulses[at..at + 4]) }
  pulses.truncate(line.pulses)
  pulses
}

test "a shallow line steps its short axis evenly" {
  var pump = Pump {}
  pulses = pulses_of(edit pump, Line(origin, Point { x: -6, y: 2 }, 0.0))
  expect pulses.map(pulse => Int(pulse.x)) == [-1, -1, -1, -1, -1, -1]
  expect pulses.map(pulse => Int(pulse.y)) == [0, 1, 0, 0, 1, 0]
  expect pulses.all(pulse => not pulse.pump)
}

test "every motor keeps within half a step of the line" (dx: Nearby, dy: Nearby, flow: Flow) {
  if dx == 0 and dy == 0 { return }
  var pump = Pump {}, x = 0, y = 0, pumped = 0
  pulses = pulses_of(edit pump, Line(origin, Point { x: dx, y: dy }, flow))
  for at, pulse in pulses {
    x += pulse.x
    y += pulse.y
    pumped += Int(pulse.pump)
    done = F64(at + 1) / F64(pulses.size)
    expect F64(x).is_near(done * F64(dx), 0.500001) and F64(y).is_near(done * F64(dy), 0.500001)
    expect F64(pumped).is_near(done * flow * F64(dx).hypot(F64(dy)), 0.500001)
  }

  expect (x, y) == (dx, dy)
}

test "moves that are each too short for a pump step still add up to their icing" {
  var pump = Pump {}, pumped = 0
  line = Line(origin, Point { x: 1, y: 1 }, 0.1)
  for _ in 0..1000 {
    pumped += pulses_of(edit pump, line).count(pulse => pulse.pump)
  }

  expect pumped == 141
}
