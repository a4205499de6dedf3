test "truncating agrees with to_int" (bits: Row<u64>) {
  (lowest, limit) = (F64(1).bits(), F64(2).powi(63).bits())
  floats = of(k => F64.from_bits(lowest + bits[k] % (limit - lowest)))
  for float in floats { expect whole_part(float) == float.to_int() }
}

expect [1.0, 1.001, 1.5, 1.999, 2.0, 2.5, 1024.5, 1.0e18].map(whole_part)
  == [1, 1, 1, 1, 2, 2, 1024, 1_000_000_000_000_000_000]

test "truncating is right on both sides of every power of two" {
  for exponent in 1..63 {
    power = F64(2).powi(exponent).bits()
    for bits in [power - 1, power, power + 1, power | 0xf_ffff_ffff_ffff] {
      expect whole_part(F64.from_bits(bits)) == F64.from_bits(bits).to_int()
    }
  }
}

expect running_totals([1, 2, 3, 4, 5, 6, 7, 8]) == [1, 3, 6, 10, 15, 21, 28, 36]
