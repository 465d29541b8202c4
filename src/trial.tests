import ./census { Census }
import ./samples { line_of, stormy }
import ./vote { Side }

test "a group that already agrees is settled at once, but still has to be counted" {
  group = line_of([1, 5, 2])
  var trial = Trial(group, stormy, 1)
  trial.run_until(1000.0, (_, _) => {})
  expect trial.outcome.canceled_at == 0.0 and trial.outcome.settled_at == 0.0
  expect trial.outcome.certified_at is some(time) and time > 0.0
}

test "a trial that runs out of time has no verdict" {
  group = line_of([1, 0, 0, 0, -1])
  var trial = Trial(group, stormy, 1)
  trial.run_until(0.5, (_, _) => {})
  expect trial.simulation.time == 0.5
  expect trial.outcome is Outcome { verdict: none, settled_at: none, certified_at: none, .. }
}

test "the running tally is true, and once settled a group stays settled" (
  votes: [Int; 4],
  seed: Int,
) {
  group = line_of(votes)
  var trial = Trial(group, stormy, seed)
  while trial.outcome.verdict is none {
    trial.run_until(trial.simulation.time + 0.2, (_, _) => {})
    due = List.filled_by(4, id => trial.simulation.network.vote_due(id))
    census = Census.of(due.map(vote => vote.stance()))
    expect trial.tally.census == census
    weights = due.map(vote => i128(vote.weight))
    expect trial.tally.plus_weight == weights.filter(weight => weight > 0).sum()
    expect trial.tally.minus_weight == -weights.filter(weight => weight < 0).sum()
    expect (trial.outcome.canceled_at is none) == census.is_contested()
    expect (trial.outcome.settled_at is none) == (census.verdict() is none)
    expect trial.weight_held() + trial.weight_in_transit() == group.total()
  }

  expect trial.outcome
      is Outcome { canceled_at: some(a), settled_at: some(b), certified_at: some(c), .. }
    and a <= b < c
}

// Works out an outcome from its definition, by looking at every node after every step. A milestone
// is the moment from which something stays true, so it's cleared whenever that's false.
fn plain_outcome(group: Group, seed: Int) -> Outcome {
  sign = group.votes().sum().sign()
  side: Side = if sign > 0 { :plus } else { :minus }
  var simulation = Simulation(group, stormy, seed), outcome = Outcome {}
  loop {
    votes = List.filled_by(group.members.size, id => simulation.network.vote_due(id))
    is_canceled = votes.all(vote => vote.weight >= 0) or votes.all(vote => vote.weight <= 0)
    is_settled = votes.all(vote => {
      vote.weight.sign() == sign or (vote.weight == 0 and vote.lean == side)
    })

    now = simulation.time
    outcome.canceled_at = if is_canceled { outcome.canceled_at else now } else { none }
    outcome.settled_at = if is_settled { outcome.settled_at else now } else { none }
    if not simulation.step(F64.infinity()) {
      return Outcome { ..outcome, verdict: simulation.network.collector.verdict, certified_at: now }
    }

    outcome.sent += simulation.events.count(event => event is :sent(_))
    outcome.duplicated += simulation.events.count(event => event is :duplicated(_))
    outcome.lost += simulation.events.count(event => event is :lost(_))
    outcome.crashes += simulation.events.count(event => event is :crashed(_, _))
  }
}

// Small votes often tie, or cancel in pairs.
type SmallVote = Int where -3 <= it <= 3

test "a trial's times and counts are those of their definitions" (
  votes: [SmallVote; 5],
  seed: Int,
) {
  group = line_of(votes.map(vote => Int(vote)))
  var trial = Trial(group, stormy, seed)
  trial.run_until(F64.infinity(), (_, _) => {})
  expect trial.outcome == plain_outcome(group, seed)
}
