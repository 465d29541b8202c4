test "a request exactly at the limit is accepted, even if its time has decimals" {
  (nodes, time) =
    each((1, 2e6), (4, 500_000.0), (78_125, 25.6), (390_625, 5.12), (40_000_000, 0.05))
  expect check("ring", nodes, time) succeeds
  expect check("ring", nodes + 1, time) fails Refusal { .. }
  expect check("ring", nodes, time * 1.000000000001) fails Refusal { .. }
}
