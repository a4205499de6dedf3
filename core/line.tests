import ../icing { Flow }

type Nearby = Int where -300 <= it <= 300

fn line_to(dx: Nearby, dy: Nearby, flow: Flow) -> Line {
  span = Span(i32(dx), i32(dy))
  Line(span, (flow * span.stride() * F64(whole_step)).to_int() else panic("it's finite"))
}

fn pulses_of(edit pump: Pump, line: Line) -> List<Pulse> {
  var pulses = List.filled(line.pulses.round_up(4), Pulse {})
  var stepper = line.stepper(0, line.pulses, edit pump)
  for at in 0..pulses.size by 4 { stepper.step(edit pulses[at..at + 4]) }
  pulses.truncate(line.pulses)
  pulses
}

test "a shallow line steps its short axis evenly" {
  var pump = Pump {}
  pulses = pulses_of(edit pump, line_to(-6, 2, 0.0))
  expect pulses.map(pulse => Int(pulse.x)) == [-1, -1, -1, -1, -1, -1]
  expect pulses.map(pulse => Int(pulse.y)) == [0, 1, 0, 0, 1, 0]
  expect pulses.all(pulse => not pulse.pump)
}

test "every motor keeps within half a step of the line" (dx: Nearby, dy: Nearby, flow: Flow) {
  if dx == 0 and dy == 0 { return }
  var pump = Pump {}, x = 0, y = 0, pumped = 0
  pulses = pulses_of(edit pump, line_to(dx, dy, flow))
  for at, pulse in pulses {
    x += pulse.x
    y += pulse.y
    pumped += Int(pulse.pump)
    done = F64(at + 1) / F64(pulses.size)
    expect F64(x).is_near(done * F64(dx), 0.500001) and F64(y).is_near(done * F64(dy), 0.500001)
    expect F64(pumped).is_near(done * flow * F64(dx).hypot(F64(dy)), 0.500001)
  }

  expect (x, y) == (dx, dy)
}

test "a line's offset is the sum of its steps, at every pulse" (dx: Nearby, dy: Nearby) {
  if dx == 0 and dy == 0 { return }
  var pump = Pump {}, x = 0, y = 0
  line = line_to(dx, dy, 0.0)
  for done, pulse in pulses_of(edit pump, line) {
    expect line.offset_after(done) == (x, y)
    x += pulse.x
    y += pulse.y
  }

  expect line.offset_after(line.pulses) == (dx, dy)
}

test "moves that are each too short for a pump step still add up to their icing" {
  var pump = Pump {}, pumped = 0
  line = line_to(1, 1, 0.1)
  for _ in 0..1000 {
    pumped += pulses_of(edit pump, line).count(pulse => pulse.pump)
  }

  expect pumped == 141
}
