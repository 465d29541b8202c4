fn weights_after(first: Int, second: Int) -> (Int, Int) {
  (a, b) = meet(Vote { weight: first }, Vote { weight: second })
  (a.weight, b.weight)
}

test "a meeting averages in whole numbers" {
  expect weights_after(10, -4) == (3, 3)
  expect weights_after(7, 0) == (3, 4)
  expect weights_after(-7, 0) == (-3, -4)
}

test "a single unit changes hands" {
  expect weights_after(1, 0) == (0, 1)
  expect weights_after(0, 1) == (1, 0)
  expect weights_after(-1, 0) == (0, -1)
  expect weights_after(0, -1) == (-1, 0)
}

test "the largest votes don't overflow" {
  (least, most) = (Int.min_value(), Int.max_value())
  expect weights_after(most, most) == (most, most)
  expect weights_after(least, least) == (least, least)
  expect weights_after(most, least) == (-1, 0)
}

test "opposite votes cancel, and leave no opinion" {
  (a, b) = meet(Vote { weight: 2, lean: :plus }, Vote { weight: -2, lean: :minus })
  expect a.stance() == :undecided and b.stance() == :undecided
}

test "weight persuades, and a leaning doesn't" {
  doubter = Vote { weight: 0, lean: :minus }
  believer = Vote { weight: 0, lean: :plus }
  expect meet(Vote { weight: 1 }, doubter) == (believer, Vote { weight: 1, lean: :plus })
  expect meet(believer, doubter) == (believer, doubter)
}
