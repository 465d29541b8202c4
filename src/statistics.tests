// More than a float, or 64 bits, can hold exactly.
const huge: i128 = i128(Int.max_value()) * 1_000_000

fn one_among(count: Size) -> List<i128> {
  List.filled_by(count, at => i128(if at == 0 { 1 } else { 0 }))
}

test "a mean has four decimals, and halves round up" {
  expect "{mean([7])} {mean([0, 0])} {mean([0, 0, 1])} {mean([0, 1, 1])}"
    == "7.0000 0.0000 0.3333 0.6667"
  expect "{mean(one_among(32))}" == "0.0313"
  expect "{mean(one_among(20_000))} {mean(one_among(20_001))}" == "0.0001 0.0000"
  expect "{mean(one_among(20_000).map(value => 1 - value))}" == "1.0000"
}

test "a mean of huge values is exact" {
  expect "{mean([huge, huge, huge + 1])}" == "9223372036854775807000000.3333"
}

test "one value has no standard error, and equal values have 0" {
  expect standard_error([5]) is none
  expect standard_error([huge, huge, huge])?.text() == "0.0000"
}

test "a standard error divides by n - 1, and halves round up" {
  expect standard_error([6, 8, 9])?.text() == "0.8819"

  // With a single 1 among n values, it's exactly 1 / n.
  expect standard_error(one_among(32))?.text() == "0.0313"
  expect standard_error(one_among(20_000))?.text() == "0.0001"
  expect standard_error(one_among(20_001))?.text() == "0.0000"
}

test "a huge spread is exact too" {
  expect standard_error([0, huge + 1])?.text() == "4611686018427387903500000.5000"
}

test "a standard error agrees with its formula, and huge values don't swamp it" (
  first: [u16; 2],
  rest: List<u16>,
) {
  values = (copy first[..]) + rest
  n = F64(values.size)
  average = values.sum(value => F64(value)) / n
  expected = (values.sum(value => (F64(value) - average).powi(2)) / (n - 1.0)).sqrt() / n.sqrt()
  error = standard_error(values.map(value => i128(value))) else panic("there are two values")
  expect (F64(Int(error.ten_thousandths)) / 1e4 - expected).abs() <= 0.00005 + 1e-9
  expect standard_error(values.map(value => huge + value)) == error
}

test "a percentile counts unfinished trials as the slowest" {
  times: List<F64?> = [3.0, none, 1.0, 2.0, none]
  expect percentile(times, 10) == 1.0
  expect percentile(times, 50) == 3.0
  expect percentile(times, 90) is none
}

test "a percentile goes by nearest rank" {
  times: List<F64?> = [7.0, 2.0, 9.0, 4.0, 1.0, 10.0, 3.0, 6.0, 8.0, 5.0]
  expect [1, 10, 11, 50, 51, 90, 100].map(percent => percentile(times, percent))
    == [1.0, 1.0, 2.0, 5.0, 6.0, 9.0, 10.0]
}
