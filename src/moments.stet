// The times at which `curve` looks at each trial.
import printf

// Returns `steps` + 1 times in order, from exactly `first` to exactly `last`. Each is the one
// before plus a constant, or with `is_log`, times a constant.
pub fn spaced(first: F64, last: F64, steps: Size, is_log: Bool) -> List<F64> {
  require steps >= 1, first < last

  var times: List<F64> = [first]
  for step in 1..steps {
    time = if is_log {
      // In base 10, whole decades come out exact.
      first * 10.0.pow((last / first).log10() * F64(step) / F64(steps))
    } else {
      first + (last - first) * F64(step) / F64(steps)
    }

    // When the ends are very close, rounding could take a time backward, or past the last.
    times.push(time.clamp(times[step - 1], last))
  }

  times.push(last)
  times
}

// A moment has four decimals. If they'd show less than 0.0100, it also has an exponent, unless
// it's 0.
pub fn moment_text(moment: F64) -> Text {
  fixed = moment.to_fixed(4)
  if moment > 0.0 and fixed.starts_with("0.00") { with_exponent(moment) } else { fixed }
}

// Halves go up, as they do in `to_fixed`. printf would take them to the even digit, so it's asked
// for plenty of digits, and the sixth decides.
fn with_exponent(moment: F64) -> Text {
  long = printf.format_double(moment, 'e', 30)
  six_digits = "{long[..1]}{long[2..7]}".to_int() else panic("it begins with d.ddddd")
  power = long.cut('e').1?.to_int() else panic("it ends with its power")
  digits = (six_digits + 5) / 10
  if digits == 100_000 { return "1.0000e{power + 1}" }
  "{digits / 10_000}.{(digits % 10_000).zero_pad(4)}e{power}"
}
