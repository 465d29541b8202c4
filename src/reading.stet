// A vote as it's written, and the whole number that it rounds to. It's worked out in whole numbers,
// because a float would lose the last digits.

pub const max_decimals = 18

// A unit is a 1 in the last of those decimals.
pub const units_per_vote = 1_000_000_000_000_000_000

// The written number is `vote` plus `rounded_off` units.
pub data Reading { vote: Int, rounded_off: Int = 0 }

pub table InvalidReading | reason: Str {
  malformed              | "a vote has to be a number such as 3 or -1.25, with at most 18 decimals"
  too_large              | "a vote has to fit in 64 bits"
  too_large_rounded      | "a vote has to fit in 64 bits once it's rounded"
}

// Reads a whole number, which may be followed by a point and its decimals.
pub fn Reading.parse(text: Str) -> Reading {
  (before_point, after_point) = text.cut('.')
  whole = before_point.parse_int() catch e {
    if e is :malformed { fail InvalidReading.malformed }
    fail if after_point is none {
      InvalidReading.too_large
    } else {
      InvalidReading.too_large_rounded
    }
  }

  decimals = after_point else return Reading { vote: whole }
  if decimals.size > max_decimals { fail InvalidReading.malformed }
  digits = decimals.parse_digits(10) else fail InvalidReading.malformed
  fraction = digits * 10.pow(max_decimals - decimals.size)

  // `whole` has no sign in -0.5.
  units = i128(whole) * units_per_vote + if text.starts_with("-") { -fraction } else { fraction }
  round(units) else fail InvalidReading.too_large_rounded
}

// The reading of `factor` times the written number, or none if that doesn't fit in 64 bits.
pub fn Reading.times(self, factor: Int) -> Reading? {
  units = i128(@vote) * units_per_vote + @rounded_off
  round(try units.checked_mul(factor))
}

// Halves go away from zero. Returns none if the whole number doesn't fit in 64 bits.
fn round(units: i128) -> Reading? {
  spec one = 1_000_000_000_000_000_000
  claim (result is not none)
    == ((2 * Int.min_value() - 1) * one < 2 * units < (2 * Int.max_value() + 1) * one)
  claim if result is some(near) {
    near.vote * one + near.rounded_off == units
      and -one <= 2 * near.rounded_off <= one
      and (2 * near.rounded_off != one or units < 0)
      and (2 * near.rounded_off != -one or units > 0)
  }

  vote = try Int.of(units.div_round(units_per_vote, :half_up) else never)
  Reading { vote, rounded_off: Int(units - i128(vote) * units_per_vote) }
}

pub proof fn rounding_treats_signs_alike(units: i128, opposite: i128) {
  require opposite == -units
  claim if round(units) is some(a) and round(opposite) is some(b) { a.vote == -b.vote }
}
