test "every pattern has the steps that its carries call for" {
  var pulses = [Pulse { wait: 9 }; 4]
  for octant in u8(0)..8 {
    for carries in u8(0)..=255 {
      copy_four(octant, carries, edit pulses)
      for k, pulse in pulses {
        expect pulse == steps_of(octant, ((carries >> k) & 1) == 1, ((carries >> (4 + k)) & 1) == 1)
      }
    }
  }
}
