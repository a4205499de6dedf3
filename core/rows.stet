// Rows of eight numbers. Inside a `simd fn`, a row is a vector, and each of these takes only a few
// instructions.

pub const lanes = 8

pub type Lane = Int where 0 <= it < lanes
pub type Row<T> = [T; lanes]

pub inline fn of<T: Plain + Copy>(item: fn(Lane) -> T) -> Row<T> {
  var row = [item(0); lanes]
  for k in 0..lanes { row[k] = item(k) }
  row
}

// Returns what comes before each item of `row`, if `earlier` comes just before that row.
pub inline fn follow<T: Plain + Copy>(earlier: Row<T>, row: Row<T>) -> Row<T> {
  of(k => if k == 0 { earlier[lanes - 1] } else { row[k - 1] })
}

// The totals wrap.
pub inline fn running_totals(row: Row<Int>) -> Row<Int> {
  add_earlier(add_earlier(add_earlier(row, 1), 2), 4)
}

inline fn add_earlier(row: Row<Int>, distance: Lane) -> Row<Int> {
  earlier = of(k => if k < distance { 0 } else { row[k - distance] })
  of(k => row[k] +% earlier[k])
}

// Whether `low <= item < high` for every item. Both limits have to be positive, since it's positive
// floats that are in the same order as their bits.
pub inline fn are_between(row: Row<F64>, low: F64, high: F64) -> Bool {
  var outside: u8 = 0
  for k in 0..lanes {
    outside |= if row[k].bits() -% low.bits() >= high.bits() - low.bits() { u8(1) << k } else { 0 }
  }

  outside == 0
}

// Drops the fractions of floats that are at least 1 and under 2^63. `to_int` would go a lane at a
// time, so this shifts each float's digits by its exponent.
pub inline fn truncate(row: Row<F64>) -> Row<Int> {
  of(k => {
    digits = (row[k].bits() <<% 11) | (u64(1) << 63)
    biased_exponent = Int(row[k].bits() >> 52)
    Int.wrap(digits >> ((1023 + 63 - biased_exponent) & 63))
  })
}
