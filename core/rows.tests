test "truncating agrees with to_int" (bits: Row<u64>) {
  (lowest, limit) = (F64(1).bits(), F64(2).powi(63).bits())
  floats = of(k => F64.from_bits(lowest + bits[k] % (limit - lowest)))
  for k, whole in truncate(floats) { expect whole == floats[k].to_int() }
}

expect truncate([1.0, 1.001, 1.5, 1.999, 2.0, 2.5, 1024.5, 1.0e18])
  == [1, 1, 1, 1, 2, 2, 1024, 1_000_000_000_000_000_000]

test "a row is out of range if any one item is" {
  var row = [1.0, 1.5, 2.0, 3.0, 5.0, 8.0, 8.5, 8.999]
  expect are_between(row, 1.0, 9.0)
  row[each(0..lanes)] = each(0.999, 0.0, -2.0, 9.0, F64.infinity(), F64.nan())
  expect not are_between(row, 1.0, 9.0)
}

expect running_totals([1, 2, 3, 4, 5, 6, 7, 8]) == [1, 3, 6, 10, 15, 21, 28, 36]
