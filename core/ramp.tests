// Returns the squared speed after each pulse.
fn speeds(take ramp: Ramp, exit: SpeedSquared, room: Size) -> List<Int> {
  var after = List<Int>()
  while ramp.pulses > 0 {
    run = ramp.take_run(exit, room)
    expect 1 <= run.pulses <= room
    for n in 1..=run.pulses { after.push(run.speed_after(n)) }
  }

  after
}

test "a long move cruises, and a short one peaks" {
  expect speeds(Ramp { pulses: 7, cruise: 25, gain: 10 }, 0, 9) == [10, 20, 25, 25, 20, 10, 0]
  expect speeds(Ramp { pulses: 3, cruise: 99, gain: 10 }, 4, 9) == [10, 14, 4]
  expect speeds(Ramp { pulses: 1, cruise: 99, gain: 10 }, 0, 9) == [0]
}

test "every small ramp is the lowest of its three lines, however it's cut up" {
  for pulses in 1..=7 {
    for gain in [1, 2, 3, 7] {
      for cruise in 1..=15 {
        for exit in 0..=cruise {
          for entry in 0..=min(cruise, exit + pulses * gain) {
            lowest = List.filled_by(pulses, at => {
              min(cruise, min(entry + (at + 1) * gain, exit + (pulses - at - 1) * gain))
            })

            ramp = Ramp { pulses: u32(pulses), entry, cruise, gain: u32(gain) }
            for room in [1, 2, 9] { expect speeds(ramp, exit, room) == lowest }
          }
        }
      }
    }
  }
}
