test "a side wins when it has weight and everyone backs it" {
  expect Census.of([:leans_plus, :plus]).verdict() == :win(:plus)
  expect Census.of([:minus, :leans_minus]).verdict() == :win(:minus)
}

test "one node that doesn't back a side holds up its win" {
  expect Census.of([:plus, :plus, each(:undecided, :leans_minus, :minus)]).verdict() is none
  expect Census.of([:minus, :minus, each(:undecided, :leans_plus, :plus)]).verdict() is none
}

test "with no weight left it's a tie, even if everyone leans one way" {
  expect Census.of([:leans_plus, :leans_plus]).verdict() == :tie
  expect Census.of([:leans_minus, :undecided]).verdict() == :tie
}

test "each stance is counted under its own name" (stances: List<Stance>, stance: Stance) {
  expect Census.of(stances).count(stance) == stances.count(other => other == stance)
}
