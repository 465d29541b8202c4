test "each side's weight may be more than 64 bits hold" {
  (largest, smallest) = (Vote { weight: Int.max_value() }, Vote { weight: Int.min_value() })
  tally = Tally([largest, smallest, largest, smallest, Vote { weight: 0, lean: :plus }])
  expect "{tally.plus_weight} {tally.minus_weight}" == "18446744073709551614 18446744073709551616"
}

type Seat = Int where 0 <= it < 3

test "the running totals are those of a fresh count" (
  start: [Vote; 3],
  changes: List<(Seat, Vote)>,
) {
  var votes: List<Vote> = copy start[..]
  var tally = Tally(votes)
  for (id, vote) in changes {
    votes[id] = vote
    tally.set(id, vote)
    expect tally == Tally(votes)
  }
}
