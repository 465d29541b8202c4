// The CSV that `curve` prints: how an experiment's trials stood at each moment.
import csv
import ./experiment { Experiment, History, is_complete }
import ./moments { moment_text }
import ./simulation { Conditions }
import ./statistics { Rounded, gaps_add_up, mean, rounding_keeps_gap, standard_error }
import ./trial { Snapshot }
import ./vote { Stance }

// The trials of one experiment, each with a snapshot for every moment.
pub type Plot { label: Text, nodes: Int, margin: i128, moments: List<F64>, trials: List<History> }
  claim every each in @trials { is_complete(each, @moments.size, @nodes, @margin) }

pub fn Plot.measure(
  experiment: Experiment,
  conditions: Conditions,
  moments: [F64],
  trials: Size,
  seed: Int,
) -> Plot {
  claim result.margin == experiment.total() and result.nodes == experiment.group.members.size
  claim result.trials.size == trials

  Plot {
    label: experiment.label,
    nodes: experiment.group.members.size,
    margin: experiment.total(),
    moments,
    trials: experiment.watch(conditions, moments, trials, seed),
  }
}

const state_columns = "time,plus,lean_plus,undecided,lean_minus,minus,plus_weight,minus_weight"

pub fn header(is_each: Bool) -> Text {
  if is_each {
    "graph,nodes,margin,seed,{state_columns},settled,certified"
  } else {
    "graph,nodes,margin,{state_columns},weight_error,settled,certified"
  }
}

// Has a line of means for each moment, or with `is_each`, a line for each trial and moment.
pub fn Plot.as_csv(self, is_each: Bool) -> Text {
  var text = ""
  if is_each {
    for trial in @trials {
      for at in 0..@moments.size {
        csv.add_exact_row(edit text, @trial_cells(trial, at), ',', :lf)
      }
    }
  } else {
    for at in 0..@moments.size { csv.add_exact_row(edit text, @mean_cells(at), ',', :lf) }
  }

  text.trim_suffix("\n")
}

fn Plot.trial_cells(self, trial: History, at: Size) -> List<Text> {
  proved require at < @moments.size, is_complete(trial, @moments.size, @nodes, @margin)

  // The weights that are printed differ by the margin beside them.
  claim result.size == 14 and result[2] == "{@margin}" and any plus: i128 {
    any minus: i128 {
      result[10] == "{plus}" and result[11] == "{minus}" and plus - minus == @margin
    }
  }

  snapshot = trial.snapshots[at]
  [
    @label,
    "{@nodes}",
    "{@margin}",
    "{trial.seed}",
    moment_text(@moments[at]),
    "{snapshot.census.count(:plus)}",
    "{snapshot.census.count(:leans_plus)}",
    "{snapshot.census.count(:undecided)}",
    "{snapshot.census.count(:leans_minus)}",
    "{snapshot.census.count(:minus)}",
    "{snapshot.plus_weight}",
    "{snapshot.minus_weight}",
    if snapshot.is_settled { "1" } else { "0" },
    if snapshot.is_certified { "1" } else { "0" },
  ]
}

fn Plot.mean_cells(self, at: Size) -> List<Text> {
  proved require at < @moments.size

  // The weights that are printed differ by exactly the margin beside them, even after rounding.
  claim result.size == 14 and result[2] == "{@margin}" and any plus: Rounded {
    any minus: Rounded {
      result[9] == plus.text()
        and result[10] == minus.text()
        and plus.units - minus.units == @margin * 10_000
    }
  }

  // No mean leaves out a trial.
  claim before mean(values) { values.size == @trials.size }

  snapshots = @trials.map(trial => trial.snapshots[at])
  plus_weights = snapshots.map(snapshot => snapshot.plus_weight)
  minus_weights = snapshots.map(snapshot => snapshot.minus_weight)
  (plus_mean, minus_mean) = (mean(plus_weights), mean(minus_weights))
  proof gaps_add_up(plus_weights, minus_weights, @margin)
  proof rounding_keeps_gap(plus_mean, minus_mean, minus_weights.sum(), snapshots.size, @margin)
  [
    @label,
    "{@nodes}",
    "{@margin}",
    moment_text(@moments[at]),
    mean_count(snapshots, :plus),
    mean_count(snapshots, :leans_plus),
    mean_count(snapshots, :undecided),
    mean_count(snapshots, :leans_minus),
    mean_count(snapshots, :minus),
    plus_mean.text(),
    minus_mean.text(),
    standard_error(plus_weights)?.text() else "",
    "{snapshots.count(snapshot => snapshot.is_settled)}",
    "{snapshots.count(snapshot => snapshot.is_certified)}",
  ]
}

fn mean_count(snapshots: [Snapshot], stance: Stance) -> Text {
  mean(snapshots.map(snapshot => i128(snapshot.census.count(stance)))).text()
}
