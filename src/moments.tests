test "even moments include both ends" {
  expect spaced(0.0, 32.0, 4, false) == [0.0, 8.0, 16.0, 24.0, 32.0]
  expect spaced(2.0, 32.0, 3, false) == [2.0, 12.0, 22.0, 32.0]
  expect spaced(0.1, 0.3, 1, each(false, true)) == [0.1, 0.3]
}

test "on a log scale, each moment is the one before times a constant" {
  expect spaced(0.5, 40.5, 4, true).map(time => time.to_fixed(9))
    == [0.5, 1.5, 4.5, 13.5, 40.5].map(time => time.to_fixed(9))
  expect spaced(1.0, 1e15, 15, true) == List.filled_by(16, power => F64(10.pow(power)))
}

test "the widest log scale doesn't overflow" {
  times = spaced(1e-100, 1e100, 200, true)
  expect List
    .filled_by(200, at => times[at + 1] / times[at])
    .all(ratio => (ratio - 10.0).abs() < 1e-9)
}

test "moments stay in order and between their ends, however close those are" {
  first = each(1e-100, 0.1, 1.0, 7.0, 9e99)
  last = F64.from_bits(first.bits() + each(1, 2, 3, 1000))
  times = spaced(first, last, 1000, each(false, true))
  expect times.size == 1001 and times[0] == first and times[1000] == last
  expect List.filled_by(1000, at => times[at] <= times[at + 1]).all(is_in_order => is_in_order)
}

test moment_text {
  0.0         => "0.0000"
  -0.0        => "0.0000"
  5e-324      => "4.9407e-324"
  1e-100      => "1.0000e-100"
  9.99994e-10 => "9.9999e-10"
  9.99996e-10 => "1.0000e-9"
  0.00316228  => "3.1623e-3"
  0.00390625  => "3.9063e-3"
  0.009949999 => "9.9500e-3"
  0.009950001 => "0.0100"
  0.03125     => "0.0313"
  10.001      => "10.0010"
}
