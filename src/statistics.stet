// Percentiles, means and standard errors. The last two have four decimals, and are worked out in
// whole numbers, because a float would lose the last digits of a large vote, and with them any
// small spread.
import big { Integer }

const scale = 10_000  // for four decimals

// A number with four decimals.
pub data Rounded { ten_thousandths: i128 } where ten_thousandths >= 0

pub Rounded is Shown {
  fn text(self) -> Text {
    "{@ten_thousandths / scale}.{Int(@ten_thousandths % scale).zero_pad(4)}"
  }
}

// Whether `rounded` is the nearest number to total / count, or the larger if two are as near.
pub spec fn is_mean(rounded: Rounded, total: Int, count: Int) -> Bool {
  -count < 2 * (rounded.ten_thousandths * count - total * 10_000) <= count
}

pub proof fn gaps_add_up(a: [i128], b: [i128], gap: Int) {
  require a.size == b.size, every at, value in a { value == b[at] + gap }
  claim a.sum() == b.sum() + gap * a.size

  if a.size > 0 { gaps_add_up(a[..a.size - 1], b[..b.size - 1], gap) }
}

// Rounding two means keeps a whole difference between them.
pub proof fn rounding_keeps_gap(a: Rounded, b: Rounded, total: Int, count: Int, gap: Int) {
  require count > 0, is_mean(a, total + gap * count, count), is_mean(b, total, count)
  claim a.ten_thousandths - b.ten_thousandths == gap * 10_000
}

// Halves round up.
pub fn mean(values: [i128]) -> Rounded {
  require not values.is_empty(), values.sum() >= 0
  claim is_mean(result, values.sum(), values.size)

  Rounded { ten_thousandths: (values.sum() * scale).div_round(values.size, :half_up) else never }
}

// The sample standard deviation over the square root of n, or none for one value. Halves round up.
pub fn standard_error(values: [i128]) -> Rounded? {
  n = values.size
  if n < 2 { return none }

  var squares = Integer.from_int(0)
  for value in values { squares = squares.add(square(value)) }

  // The error's square is spread / (n² (n - 1)). Rounding it takes the whole part of twice the
  // error.
  spread = squares.mul_int(n).sub(square(values.sum()))
  scaled = spread.mul_int(4 * scale * scale)
  division = scaled.div_rem_floor(square(n).mul_int(n - 1)) else panic("n is at least 2")
  twice = division.quotient.magnitude.sqrt().to_integer().to_i128()
    else panic("the error is no larger than the values")
  Rounded { ten_thousandths: (twice + 1) / 2 }
}

fn square(value: i128) -> Integer {
  wide = Integer.from_i128(value)
  wide.mul(wide)
}

// Returns the time by which `percent` of the trials were done, or none if too few ever were.
// Unfinished trials count as the slowest, since leaving them out would flatter a slow graph.
pub fn percentile(times: [F64?], percent: Int) -> F64? {
  require not times.is_empty(), 1 <= percent <= 100

  finished = times.filter_map(time => time).sorted_by(time => time)
  finished.get((times.size * percent).ceil_div(100) - 1)
}
