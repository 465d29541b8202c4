// Many trials on one graph with one margin.
import parallel
import random
import ./group { Group, have_same_contacts, is_result_as_written }
import ./network { true_verdict }
import ./shape { votes_with_margin }
import ./simulation { Conditions }
import ./trial { Outcome, Snapshot, Trial, is_whole }

// With a margin, each trial deals out new votes. Without one, it uses the group's own.
pub type Experiment { pub readonly label: Text, pub readonly group: read Group, margin: Int? }
  claim if @margin is none { is_result_as_written(@group) }

pub data Measurement { seed: Int, outcome: Outcome }

// One trial, with a snapshot for each moment.
pub data History { seed: Int, snapshots: List<Snapshot> }

pub spec fn are_verdicts_true(trials: [Measurement], total: Int) -> Bool {
  every each in trials {
    if each.outcome.verdict is some(verdict) { verdict == true_verdict(total) }
  }
}

pub spec fn is_complete(history: History, moments: Int, nodes: Int, total: Int) -> Bool {
  history.snapshots.size == moments
    and every each in history.snapshots { is_whole(each, nodes, total) }
}

pub spec fn does_margin_fit(margin: Int?, size: Int) -> Bool {
  if margin is some(wanted) { -size <= wanted <= size }
}

pub fn Experiment.new(label: Str, group: Group, margin: Int?) -> Experiment {
  proved require does_margin_fit(margin, group.members.size)
  proved require if margin is none { is_result_as_written(group) }
  claim result.group == group and result.total() == (margin else group.total())

  Experiment { label, group, margin }
}

pub fn Experiment.total(self) -> i128 {
  if @margin is some(margin) { margin } else { @group.total() }
}

// The trials' seeds are drawn, and not counted up, so that nearby seeds share no trials.
fn trial_seeds(trials: Size, seed: Int) -> List<Int> {
  var rng = random.new(seed)
  List.filled_by(trials, _ => rng.below(1 << 48))  // A spreadsheet keeps 15 digits.
}

pub fn Experiment.measure(
  self,
  conditions: Conditions,
  limit: F64,
  trials: Size,
  seed: Int,
) -> List<Measurement> {
  claim result.size == trials and are_verdicts_true(result, @total())

  parallel.map(trial_seeds(trials, seed), trial_seed => @run_trial(conditions, limit, trial_seed))
}

fn Experiment.run_trial(self, conditions: Conditions, limit: F64, seed: Int) -> Measurement {
  claim if result.outcome.verdict is some(verdict) { verdict == true_verdict(@total()) }

  // Every trial runs on the experiment's own graph.
  claim before Trial.new(dealt, _, _) { have_same_contacts(dealt, @group) }

  group = @deal(seed)
  var trial = Trial(group, conditions, seed)
  trial.run_until(limit, (_, _) => {})
  Measurement { seed, outcome: trial.outcome }
}

// Runs the same trials as `measure`, as far as the last moment.
pub fn Experiment.watch(
  self,
  conditions: Conditions,
  moments: [F64],
  trials: Size,
  seed: Int,
) -> List<History> {
  claim result.size == trials
  claim every each in result {
    is_complete(each, moments.size, @group.members.size, @total())
  }

  parallel.map(
    trial_seeds(trials, seed),
    trial_seed => @watch_trial(conditions, moments, trial_seed),
  )
}

fn Experiment.watch_trial(self, conditions: Conditions, moments: [F64], seed: Int) -> History {
  claim is_complete(result, moments.size, @group.members.size, @total())
  claim before Trial.new(dealt, _, _) { have_same_contacts(dealt, @group) }

  group = @deal(seed)
  var trial = Trial(group, conditions, seed)
  History { seed, snapshots: trial.run_through(moments) }
}

fn Experiment.deal(self, seed: Int) -> Group {
  claim result.total() == @total() and is_result_as_written(result)
  claim have_same_contacts(result, @group)

  margin = @margin else return @group
  var votes = votes_with_margin(@group.members.size, margin)
  var rng = random.stream(seed, 1)  // The simulation has stream 0.
  rng.shuffle(edit votes)
  @group.with_votes(votes)
}

// Returns the time by which `percent` of the trials were done, or none if too few ever were.
// Unfinished trials count as the slowest, since leaving them out would flatter a slow graph.
pub fn percentile(times: [F64?], percent: Int) -> F64? {
  require not times.is_empty(), 1 <= percent <= 100

  finished = times.filter_map(time => time).sorted_by(time => time)
  finished.get((times.size * percent).ceil_div(100) - 1)
}
