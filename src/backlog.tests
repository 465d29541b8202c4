// The smaller of the two times may be the delay or the time limit.
fn check_either_way(nodes: Size, time: F64) {
  (delay, time_limit) = each((time, F64.infinity()), (1e100, time))
  check("ring", nodes, delay, time_limit)
}

test "a request exactly at the limit is accepted, even if its time has decimals" {
  (nodes, time) =
    each((1, 2e6), (4, 500_000.0), (78_125, 25.6), (390_625, 5.12), (40_000_000, 0.05))
  expect check_either_way(nodes, time) succeeds
  expect check_either_way(nodes + 1, time) fails Refusal { .. }
  expect check_either_way(nodes, time * 1.000000000001) fails Refusal { .. }
}
