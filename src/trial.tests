import ./samples { line_of, stormy }
import ./vote { Side }

test "a group that already agrees is settled at once, but still has to be counted" {
  group = line_of([1, 5, 2])
  var trial = Trial(group, stormy, 1)
  trial.run_until(1000.0, (_, _) => {})
  expect trial.outcome.canceled_at == 0.0 and trial.outcome.settled_at == 0.0
  expect trial.outcome.certified_at is some(time) and time > 0.0
}

test "a trial that runs out of time has no verdict" {
  group = line_of([1, 0, 0, 0, -1])
  var trial = Trial(group, stormy, 1)
  trial.run_until(0.5, (_, _) => {})
  expect trial.simulation.time == 0.5
  expect trial.outcome is Outcome { verdict: none, settled_at: none, certified_at: none, .. }
}

test "the running tally is true, and once settled a group stays settled" (
  votes: [Int; 4],
  seed: Int,
) {
  group = line_of(votes)
  var trial = Trial(group, stormy, seed)
  while trial.outcome.verdict is none {
    trial.run_until(trial.simulation.time + 0.2, (_, _) => {})
    due = List.filled_by(4, id => trial.simulation.network.vote_due(id))
    census = Census.of(due.map(vote => vote.stance()))
    expect trial.tally.census == census
    weights = due.map(vote => i128(vote.weight))
    expect trial.tally.plus_weight == weights.filter(weight => weight > 0).sum()
    expect trial.tally.minus_weight == -weights.filter(weight => weight < 0).sum()
    expect (trial.outcome.canceled_at is none) == census.is_contested()
    expect (trial.outcome.settled_at is none) == (census.verdict() is none)
    expect trial.weight_held() + trial.weight_in_transit() == group.total()
  }

  expect trial.outcome
      is Outcome { canceled_at: some(a), settled_at: some(b), certified_at: some(c), .. }
    and a <= b < c
}

// Works out an outcome from its definition, by looking at every node after every step. A milestone
// is the moment from which something stays true, so it's cleared whenever that's false.
fn plain_outcome(group: Group, seed: Int) -> Outcome {
  sign = group.votes().sum().sign()
  side: Side = if sign > 0 { :plus } else { :minus }
  var simulation = Simulation(group, stormy, seed), outcome = Outcome {}
  loop {
    votes = List.filled_by(group.members.size, id => simulation.network.vote_due(id))
    is_canceled = votes.all(vote => vote.weight >= 0) or votes.all(vote => vote.weight <= 0)
    is_settled = votes.all(vote => {
      vote.weight.sign() == sign or (vote.weight == 0 and vote.lean == side)
    })

    now = simulation.time
    outcome.canceled_at = if is_canceled { outcome.canceled_at else now } else { none }
    outcome.settled_at = if is_settled { outcome.settled_at else now } else { none }
    if not simulation.step(F64.infinity()) {
      return Outcome { ..outcome, verdict: simulation.network.collector.verdict, certified_at: now }
    }

    outcome.sent += simulation.events.count(event => event is :sent(_))
    outcome.duplicated += simulation.events.count(event => event is :duplicated(_))
    outcome.lost += simulation.events.count(event => event is :lost(_))
    outcome.crashes += simulation.events.count(event => event is :crashed(_, _))
  }
}

// Small votes often tie, or cancel in pairs.
type SmallVote = Int where -3 <= it <= 3

test "a trial's times and counts are those of their definitions" (
  votes: [SmallVote; 5],
  seed: Int,
) {
  group = line_of(votes.map(vote => Int(vote)))
  var trial = Trial(group, stormy, seed)
  trial.run_until(F64.infinity(), (_, _) => {})
  expect trial.outcome == plain_outcome(group, seed)
}

// Hundredths of a unit of time. Most of these trials are certified well before the largest.
type Ticks = Int where 0 <= it <= 30_000

fn in_order(ticks: [Ticks]) -> List<F64> { ticks.sorted().map(tick => F64(tick) / 100.0) }

test "watching changes nothing" (votes: [SmallVote; 5], seed: Int, ticks: List<Ticks>, end: Ticks) {
  group = line_of(votes.map(vote => Int(vote)))
  moments = in_order(ticks + [end])
  var watched = Trial(group, stormy, seed), alone = Trial(group, stormy, seed)
  _ = watched.run_through(moments)
  alone.run_until(moments[moments.size - 1], (_, _) => {})
  expect watched.outcome == alone.outcome and watched.simulation.time == alone.simulation.time
  expect watched.simulation.network.nodes == alone.simulation.network.nodes
  expect watched.simulation.network.wire == alone.simulation.network.wire
}

// Runs a new simulation straight to one moment, and looks at every node.
fn plain_snapshot(group: Group, seed: Int, moment: F64) -> Snapshot {
  var simulation = Simulation(group, stormy, seed)
  while simulation.step(moment) {}
  votes = List.filled_by(group.members.size, id => simulation.network.vote_due(id))
  weights = votes.map(vote => i128(vote.weight))
  outcome = plain_outcome(group, seed)
  Snapshot {
    census: Census.of(votes.map(vote => vote.stance())),
    plus_weight: weights.filter(weight => weight > 0).sum(),
    minus_weight: -weights.filter(weight => weight < 0).sum(),
    is_settled: outcome.settled_at is some(settled) and settled <= moment,
    is_certified: outcome.certified_at is some(certified) and certified <= moment,
  }
}

test "each snapshot shows the nodes as they were at its moment" (
  votes: [SmallVote; 4],
  seed: Int,
  ticks: [Ticks; 4],
) {
  group = line_of(votes.map(vote => Int(vote)))
  moments = in_order(ticks)
  var trial = Trial(group, stormy, seed)
  expect trial.run_through(moments) == moments.map(moment => plain_snapshot(group, seed, moment))
}

test "a trial counts as settled or certified from that very moment" {
  group = line_of([2, 0, -1])
  Outcome { settled_at: some(settled), certified_at: some(certified), .. } =
    plain_outcome(group, 1) else panic("it runs to its end")
  var trial = Trial(group, stormy, 1)
  snapshots = trial.run_through([settled - 1e-9, settled, certified - 1e-9, certified, 1e100])
  expect snapshots.map(snapshot => snapshot.is_settled) == [false, true, true, true, true]
  expect snapshots.map(snapshot => snapshot.is_certified) == [false, false, false, true, true]
  expect snapshots[4] == snapshots[3]
}
