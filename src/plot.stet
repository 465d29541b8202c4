// The CSV that `curve` prints: how an experiment's trials stood at each moment.
import csv
import ./experiment { Measurement, Results, is_complete }
import ./moments { moment_text }
import ./statistics { Rounded, gaps_add_up, mean, rounding_keeps_gap, standard_error }
import ./trial { Snapshot }
import ./vote { Stance }

const state_columns = "time,plus,lean_plus,undecided,lean_minus,minus,plus_weight,minus_weight"

pub fn header(is_each: Bool) -> Text {
  if is_each {
    "graph,nodes,margin,seed,{state_columns},settled,certified"
  } else {
    "graph,nodes,margin,{state_columns},weight_error,settled,certified"
  }
}

// Has a line of means for each moment, or with `is_each`, a line for each trial and moment.
pub fn as_csv(results: Results, is_each: Bool) -> Text {
  var text = ""
  if is_each {
    for trial in results.trials {
      for at in 0..results.moments.size {
        csv.add_exact_row(edit text, trial_cells(results, trial, at), ',', :lf)
      }
    }
  } else {
    for at in 0..results.moments.size {
      csv.add_exact_row(edit text, mean_cells(results, at), ',', :lf)
    }
  }

  text.trim_suffix("\n")
}

fn trial_cells(results: Results, trial: Measurement, at: Size) -> List<Text> {
  proved require at < results.moments.size,
    is_complete(trial, results.moments.size, results.nodes, results.margin)

  // The weights that are printed differ by the margin beside them.
  claim result.size == 14 and result[2] == "{results.margin}" and any plus: i128 {
    any minus: i128 {
      result[10] == "{plus}" and result[11] == "{minus}" and plus - minus == results.margin
    }
  }

  snapshot = trial.snapshots[at]
  [
    results.label,
    "{results.nodes}",
    "{results.margin}",
    "{trial.seed}",
    moment_text(results.moments[at]),
    "{snapshot.census.count(:plus)}",
    "{snapshot.census.count(:leans_plus)}",
    "{snapshot.census.count(:undecided)}",
    "{snapshot.census.count(:leans_minus)}",
    "{snapshot.census.count(:minus)}",
    "{snapshot.plus_weight}",
    "{snapshot.minus_weight}",
    if snapshot.is_settled { "1" } else { "0" },
    if snapshot.is_certified { "1" } else { "0" },
  ]
}

fn mean_cells(results: Results, at: Size) -> List<Text> {
  proved require at < results.moments.size

  // The weights that are printed differ by exactly the margin beside them, even after rounding.
  claim result.size == 14 and result[2] == "{results.margin}" and any plus: Rounded {
    any minus: Rounded {
      result[9] == plus.text()
        and result[10] == minus.text()
        and plus.ten_thousandths - minus.ten_thousandths == results.margin * 10_000
    }
  }

  // No mean leaves out a trial.
  claim before mean(values) { values.size == results.trials.size }

  // There may be a million, so they aren't copied.
  snapshots: List<read Snapshot> = results.trials.map(trial => trial.snapshots[at])
  plus_weights = snapshots.map(snapshot => snapshot.plus_weight)
  minus_weights = snapshots.map(snapshot => snapshot.minus_weight)
  (plus_mean, minus_mean) = (mean(plus_weights), mean(minus_weights))
  proof gaps_add_up(plus_weights, minus_weights, results.margin)
  proof rounding_keeps_gap(
    plus_mean,
    minus_mean,
    minus_weights.sum(),
    snapshots.size,
    results.margin,
  )
  [
    results.label,
    "{results.nodes}",
    "{results.margin}",
    moment_text(results.moments[at]),
    mean_count(snapshots, :plus),
    mean_count(snapshots, :leans_plus),
    mean_count(snapshots, :undecided),
    mean_count(snapshots, :leans_minus),
    mean_count(snapshots, :minus),
    plus_mean.text(),
    minus_mean.text(),
    standard_error(plus_weights)?.text() else "",
    "{snapshots.count(snapshot => snapshot.is_settled)}",
    "{snapshots.count(snapshot => snapshot.is_certified)}",
  ]
}

fn mean_count(snapshots: [read Snapshot], stance: Stance) -> Text {
  mean(snapshots.map(snapshot => i128(snapshot.census.count(stance)))).text()
}
