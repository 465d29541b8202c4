// The times at which `curve` looks at each trial.

// Returns `steps` + 1 times in order, from exactly `first` to exactly `last`. Each is the one
// before plus a constant, or with `is_log`, times a constant.
pub fn spaced(first: F64, last: F64, steps: Size, is_log: Bool) -> List<F64> {
  require steps >= 1, first < last

  var times: List<F64> = [first]
  for step in 1..steps {
    time = if is_log {
      // In base 10, whole decades come out exact.
      first * 10.0.pow((last / first).log10() * F64(step) / F64(steps))
    } else {
      first + (last - first) * F64(step) / F64(steps)
    }

    // When the ends are very close, rounding could take a time backward, or past the last.
    times.push(time.clamp(times[step - 1], last))
  }

  times.push(last)
  times
}
