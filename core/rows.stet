// Rows of eight numbers. Inside a `simd fn`, a row is a vector, and each of these takes only a few
// instructions.

pub const lanes = 8

pub type Lane = Int where 0 <= it < lanes
pub type Row<T> = [T; lanes]

pub inline fn of<T: Plain + Copy>(item: fn(Lane) -> T) -> Row<T> {
  var row = [item(0); lanes]
  for k in 0..lanes { row[k] = item(k) }
  row
}

// Returns what comes before each item of `row`, if `earlier` comes just before that row.
pub inline fn follow<T: Plain + Copy>(earlier: Row<T>, row: Row<T>) -> Row<T> {
  of(k => if k == 0 { earlier[lanes - 1] } else { row[k - 1] })
}

// The totals wrap.
pub inline fn running_totals(row: Row<Int>) -> Row<Int> {
  claim result[0] == row[0] and every k in 1..lanes { result[k] == result[k - 1] +% row[k] }

  add_earlier(add_earlier(add_earlier(row, 1), 2), 4)
}

inline fn add_earlier(row: Row<Int>, distance: Lane) -> Row<Int> {
  earlier = of(k => if k < distance { 0 } else { row[k - distance] })
  of(k => row[k] +% earlier[k])
}

// Drops the fraction of a float that's at least 1 and under 2^63. Without AVX-512, `to_int` would
// go a lane at a time, so this shifts the float's digits by its exponent. The prover knows only the
// order of a float's bits, so that this equals `to_int` is left to tests.
pub inline fn whole_part(number: F64) -> Int {
  claim if F64(1 << 31) <= number <= 4.0e18 { 1 << 31 <= result <= 4_000_000_000_000_000_000 }

  digits = (number.bits() <<% 11) | (u64(1) << 63)
  biased_exponent = Int(number.bits() >> 52)
  Int.wrap(digits >> ((1023 + 63 - biased_exponent) & 63))
}
