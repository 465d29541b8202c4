// Many trials on one graph with one margin.
import parallel
import random
import ./group { Group, have_same_contacts, is_result_as_written }
import ./network { true_verdict }
import ./shape { votes_with_margin }
import ./simulation { Conditions }
import ./trial { Outcome, Snapshot, Trial, is_whole }

// With a margin, each trial deals out new votes. Without one, it uses the group's own.
pub type Experiment { pub readonly label: Text, pub readonly group: read Group, margin: Int? }
  claim if @margin is none { is_result_as_written(@group) }

// What all the experiments of a command have in common.
pub data Setup { conditions: Conditions, time_limit: F64, trials: Size, seed: Int }

// One trial: how it stood at each moment that was asked for, and how it ended.
pub data Measurement { seed: Int, snapshots: List<Snapshot>, outcome: Outcome }

// All that one experiment measured.
pub type Results {
  pub readonly label: Text,
  pub readonly nodes: Int,
  pub readonly margin: i128,
  pub readonly moments: List<F64>,
  pub readonly trials: List<Measurement>,
}
  claim are_verdicts_true(@trials, @margin)
  claim every each in @trials { is_complete(each, @moments.size, @nodes, @margin) }

pub spec fn are_verdicts_true(trials: [Measurement], total: Int) -> Bool {
  every each in trials {
    if each.outcome.verdict is some(verdict) { verdict == true_verdict(total) }
  }
}

pub spec fn is_complete(measured: Measurement, moments: Int, nodes: Int, total: Int) -> Bool {
  measured.snapshots.size == moments
    and every each in measured.snapshots { is_whole(each, nodes, total) }
}

pub spec fn does_margin_fit(margin: Int?, size: Int) -> Bool {
  if margin is some(wanted) { -size <= wanted <= size }
}

pub fn Experiment.new(label: Str, group: Group, margin: Int?) -> Experiment {
  proved require does_margin_fit(margin, group.members.size)
  proved require if margin is none { is_result_as_written(group) }
  claim result.group == group and result.total() == (margin else group.total())

  Experiment { label, group, margin }
}

pub fn Experiment.total(self) -> i128 {
  if @margin is some(margin) { margin } else { @group.total() }
}

// The trials' seeds are drawn, and not counted up, so that nearby seeds share no trials.
fn Setup.trial_seeds(self) -> List<Int> {
  var rng = random.new(@seed)
  List.filled_by(@trials, _ => rng.below(1 << 48))  // A spreadsheet keeps 15 digits.
}

// Takes a snapshot of each trial at each of the moments, which changes nothing else about it.
pub fn Experiment.run(self, setup: Setup, moments: [F64]) -> Results {
  claim result.margin == @total() and result.nodes == @group.members.size
  claim result.trials.size == setup.trials and result.moments.size == moments.size

  Results {
    label: @label,
    nodes: @group.members.size,
    margin: @total(),
    moments,
    trials: parallel.map(setup.trial_seeds(), seed => @run_trial(setup, moments, seed)),
  }
}

fn Experiment.run_trial(self, setup: Setup, moments: [F64], seed: Int) -> Measurement {
  claim if result.outcome.verdict is some(verdict) { verdict == true_verdict(@total()) }
  claim is_complete(result, moments.size, @group.members.size, @total())

  // Every trial runs on the experiment's own graph.
  claim before Trial.new(dealt, _, _) { have_same_contacts(dealt, @group) }

  group = @deal(seed)
  var trial = Trial(group, setup.conditions, seed)
  snapshots = trial.run_through(moments)
  trial.run_until(setup.time_limit, (_, _) => {})
  Measurement { seed, snapshots, outcome: trial.outcome }
}

fn Experiment.deal(self, seed: Int) -> Group {
  claim result.total() == @total() and is_result_as_written(result)
  claim have_same_contacts(result, @group)

  margin = @margin else return @group
  var votes = votes_with_margin(@group.members.size, margin)
  var rng = random.stream(seed, 1)  // The simulation has stream 0.
  rng.shuffle(edit votes)
  @group.with_votes(votes)
}
