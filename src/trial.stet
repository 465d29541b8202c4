// One simulation, measured from outside. Unlike the collector, a trial sees every node at once, and
// nothing that it sees goes back to the nodes.
import ./census { Census, Verdict }
import ./group { Group, is_result_as_written }
import ./network { due, listed_votes_add_up, true_verdict, votes_due_add_up }
import ./simulation { Conditions, Event, Simulation }
import ./tally { Tally }

pub data Outcome {
  verdict: Verdict? = none,
  canceled_at: F64? = none,  // from when at most one side had weight
  settled_at: F64? = none,   // from when every node backed the winner, or no weight was left
  certified_at: F64? = none,
  sent: Int = 0,
  duplicated: Int = 0,
  lost: Int = 0,
  crashes: Int = 0,
}

// How a trial stood at one moment.
pub data Snapshot {
  census: Census,
  plus_weight: i128,
  minus_weight: i128,
  is_settled: Bool,
  is_certified: Bool,
}

// Every node is counted once, and the two sides' weights differ by the group's total.
pub spec fn is_whole(snapshot: Snapshot, nodes: Int, total: Int) -> Bool {
  snapshot.census.size() == nodes and snapshot.plus_weight - snapshot.minus_weight == total
}

pub type Trial {
  pub readonly simulation: Simulation,
  // This goes by the votes that are due, so a meeting changes both of its nodes at the same moment.
  pub readonly tally: Tally,
  pub readonly outcome: Outcome = Outcome {},
}
  // It reports the collector's verdict, which is the true one for the group's votes.
  claim @outcome.verdict == @simulation.network.collector.verdict
  claim if @outcome.verdict is some(verdict) { verdict == true_verdict(@simulation.group.total()) }
  claim every method { @simulation.group == old @simulation.group }
  // The tally is never out of date.
  claim @tally.votes.size == @simulation.network.nodes.size
  claim every id, vote in @tally.votes { vote == due(@simulation.network.nodes, id) }

pub fn Trial.new(group: Group, conditions: Conditions, seed: i128) -> Trial {
  // No trial begins with votes whose rounding has changed the result.
  proved require is_result_as_written(group)
  claim result.simulation.group == group

  simulation = Simulation(group, conditions, seed)
  tally = Tally(simulation.network.nodes.map(node => node.vote))
  var trial = Trial { simulation, tally }
  trial.note_milestones()
  trial
}

// Runs until the result is certified or the time is `limit`, and passes on each event with its
// time.
pub fn Trial.run_until(edit self, limit: F64, watch: fn(F64, Event)) {
  while @step(limit) {
    for event in @simulation.events { watch(@simulation.time, event) }
  }
}

fn Trial.step(edit self, limit: F64) -> Bool {
  // A pause changes nothing that's measured.
  claim result or (identical(@outcome, old @outcome) and @tally == old @tally)

  if not @simulation.step(limit) { return false }
  @outcome.verdict = @simulation.network.collector.verdict
  if @simulation.events.first() is some(:delivered(:offer(offer))) {
    @tally.set(offer.from, @simulation.network.vote_due(offer.from))
    @tally.set(offer.to, @simulation.network.vote_due(offer.to))
  }

  for event in @simulation.events { @outcome.note(event) }
  @note_milestones()
  true
}

// Runs to each moment in turn, and returns how it stood at each. Once it's certified, it stays as
// it was then.
pub fn Trial.run_through(edit self, moments: [F64]) -> List<Snapshot> {
  claim result.size == moments.size
  claim every each in result {
    is_whole(each, @simulation.group.members.size, @simulation.group.total())
  }

  var snapshots = List<Snapshot>()
  snapshots.reserve(moments.size)
  for moment in moments {
    @run_until(moment, (_, _) => {})
    snapshots.push(@snapshot())
  }

  snapshots
}

fn Trial.snapshot(self) -> Snapshot {
  claim is_whole(result, @simulation.group.members.size, @simulation.group.total())

  proof listed_votes_add_up(@simulation.network, @tally.votes)
  Snapshot {
    census: @tally.census,
    plus_weight: @tally.plus_weight,
    minus_weight: @tally.minus_weight,
    is_settled: @outcome.settled_at is not none,
    is_certified: @outcome.verdict is not none,
  }
}

fn Outcome.note(edit self, event: Event) {
  match event {
    :sent(_) => @sent += 1
    :duplicated(_) => @duplicated += 1
    :lost(_) => @lost += 1
    :crashed(_, _) => @crashes += 1
    :delivered(_) | :restarted(_) => {}
  }
}

fn Trial.note_milestones(edit self) {
  now = @simulation.time
  if @outcome.canceled_at is none and not @tally.census.is_contested() {
    @outcome.canceled_at = now
  }

  if @outcome.settled_at is none and @tally.census.verdict() is not none {
    @outcome.settled_at = now
  }

  if @outcome.verdict is not none { @outcome.certified_at = now }
}

pub fn Trial.weight_held(self) -> i128 {
  @simulation.network.nodes.sum(node => i128(node.vote.weight))
}

// The weight that partners have given up, and that openers have yet to hear of.
pub fn Trial.weight_in_transit(self) -> i128 {
  claim @weight_held() + result == @simulation.group.total()

  network = @simulation.network
  proof votes_due_add_up(network)
  prove network.original.sum() == @simulation.group.total()
  prove @weight_held() == network.nodes.sum(node => node.vote.weight)
  prove network.nodes.sum(node => due(network.nodes, node.id).weight - node.vote.weight)
    == network.original.sum() - @weight_held()
  network.nodes.sum(node => i128(network.vote_due(node.id).weight) - node.vote.weight)
}
