// The CSV that `curve` prints: how an experiment's trials stood at each moment.
import csv
import ./experiment { Experiment, History }
import ./simulation { Conditions }
import ./statistics { mean, standard_error }
import ./trial { Snapshot }
import ./vote { Stance }

// The trials of one experiment, each with a snapshot for every moment.
pub type Plot { label: Text, nodes: Int, margin: i128, moments: List<F64>, trials: List<History> }

pub fn Plot.measure(
  experiment: Experiment,
  conditions: Conditions,
  moments: [F64],
  trials: Size,
  seed: Int,
) -> Plot {
  Plot {
    label: experiment.label,
    nodes: experiment.group.members.size,
    margin: experiment.total(),
    moments,
    trials: experiment.watch(conditions, moments, trials, seed),
  }
}

const state_columns = "time,plus,lean_plus,undecided,lean_minus,minus,plus_weight,minus_weight"

pub fn header(is_each: Bool) -> Text {
  if is_each {
    "graph,nodes,margin,seed,{state_columns},settled,certified"
  } else {
    "graph,nodes,margin,{state_columns},weight_error,settled,certified"
  }
}

// Has a line of means for each moment, or with `is_each`, a line for each trial and moment.
pub fn Plot.as_csv(self, is_each: Bool) -> Text {
  var text = ""
  if is_each {
    for trial in @trials {
      for at in 0..@moments.size {
        csv.add_exact_row(edit text, @trial_cells(trial, at), ',', :lf)
      }
    }
  } else {
    for at in 0..@moments.size { csv.add_exact_row(edit text, @mean_cells(at), ',', :lf) }
  }

  text.trim_suffix("\n")
}

fn Plot.trial_cells(self, trial: History, at: Size) -> List<Text> {
  snapshot = trial.snapshots[at]
  [
    @label,
    "{@nodes}",
    "{@margin}",
    "{trial.seed}",
    @moments[at].to_fixed(4),
    "{snapshot.census.count(:plus)}",
    "{snapshot.census.count(:leans_plus)}",
    "{snapshot.census.count(:undecided)}",
    "{snapshot.census.count(:leans_minus)}",
    "{snapshot.census.count(:minus)}",
    "{snapshot.plus_weight}",
    "{snapshot.minus_weight}",
    if snapshot.is_settled { "1" } else { "0" },
    if snapshot.is_certified { "1" } else { "0" },
  ]
}

fn Plot.mean_cells(self, at: Size) -> List<Text> {
  snapshots = @trials.map(trial => trial.snapshots[at])
  plus_weights = snapshots.map(snapshot => snapshot.plus_weight)
  [
    @label,
    "{@nodes}",
    "{@margin}",
    @moments[at].to_fixed(4),
    mean_count(snapshots, :plus),
    mean_count(snapshots, :leans_plus),
    mean_count(snapshots, :undecided),
    mean_count(snapshots, :leans_minus),
    mean_count(snapshots, :minus),
    mean(plus_weights).text(),
    mean(snapshots.map(snapshot => snapshot.minus_weight)).text(),
    standard_error(plus_weights)?.text() else "",
    "{snapshots.count(snapshot => snapshot.is_settled)}",
    "{snapshots.count(snapshot => snapshot.is_certified)}",
  ]
}

fn mean_count(snapshots: [Snapshot], stance: Stance) -> Text {
  mean(snapshots.map(snapshot => i128(snapshot.census.count(stance)))).text()
}
