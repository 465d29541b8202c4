import ./samples { line_of, stormy }

test "a group that already agrees is settled at once, but still has to be counted" {
  group = line_of([1, 5, 2])
  var trial = Trial(group, stormy, 1)
  trial.run_until(1000.0, (_, _) => {})
  expect trial.outcome.canceled_at == 0.0 and trial.outcome.settled_at == 0.0
  expect trial.outcome.certified_at is some(time) and time > 0.0
}

test "a trial that runs out of time has no verdict" {
  group = line_of([1, 0, 0, 0, -1])
  var trial = Trial(group, stormy, 1)
  trial.run_until(0.5, (_, _) => {})
  expect trial.simulation.time == 0.5
  expect trial.outcome is Outcome { verdict: none, settled_at: none, certified_at: none, .. }
}

test "the running census is true, and once settled a group stays settled" (
  votes: [Int; 4],
  seed: Int,
) {
  group = line_of(votes)
  var trial = Trial(group, stormy, seed)
  while trial.outcome.verdict is none {
    trial.run_until(trial.simulation.time + 0.2, (_, _) => {})
    census = Census.of(List.filled_by(4, id => trial.simulation.network.vote_due(id).stance()))
    expect trial.census == census
    expect (trial.outcome.canceled_at is none) == census.is_contested()
    expect (trial.outcome.settled_at is none) == (census.verdict() is none)
    expect trial.weight_held() + trial.weight_in_transit() == group.total()
  }

  expect trial.outcome
      is Outcome { canceled_at: some(a), settled_at: some(b), certified_at: some(c), .. }
    and a <= b < c
}
