// Refuses a group whose result would be changed by rounding its votes, and says how to mend it.
import ./group { Group, is_result_as_written }
import ./reading { max_decimals, units_per_vote }
import ./refusal { Refusal }

// Rounding each vote can change the result: 0.4, 0.4, 0.4 and -0.6 add up to 0.6, but round to -1.
// The nodes would then certify the wrong one, so this has to pass before a group's own votes are
// used.
pub fn check(name: Str, group: Group) {
  claim succeeds == is_result_as_written(group)

  total = group.total()
  written = written_sign(group)
  if total.sign() == written { return }

  sum = if written > 0 { "more than 0" } else if written < 0 { "less than 0" } else { "exactly 0" }
  advice = if smallest_safe_factor(group) is some(factor) {
    "Multiply them all by {factor} to keep the result"
  } else {
    "No power of ten can keep the result in 64 bits"
  }

  fail Refusal {
    reason: "{name}: rounding would change the result. The votes add up to {sum} as written, but to"
      + " {total} once rounded. {advice}",
  }
}

// The first power of ten that the written votes could be multiplied by, so that they'd fit and
// rounding would keep their result. By the last one they're whole, so a larger one can't help.
fn smallest_safe_factor(group: Group) -> Int? {
  written = written_sign(group)
  for power in 1..=max_decimals {
    factor = 10.pow(power)
    var total: i128 = 0
    for reading in group.readings {
      // A vote that's too large stays so at every later power.
      scaled = try reading.times(factor)
      total += scaled.vote
    }

    if total.sign() == written { return factor }
  }

  none
}

// The written total may have too many units for an i128, so its whole part is kept apart.
fn written_sign(group: Group) -> i128 {
  rounded_off = group.readings.sum(reading => i128(reading.rounded_off))
  whole = group.total() + rounded_off.floor_div(units_per_vote)
  if whole != 0 { whole.sign() } else { rounded_off.floor_mod(units_per_vote).sign() }
}
