// Sets the results of `compare` side by side, as a table or as CSV.
import csv
import unicode
import ./census { Verdict }
import ./experiment { Results }
import ./statistics { percentile }
import ./wording { announcement, signed, true_announcement }

const bar_width = 24

// What a verdict's cell has to say about trials whose votes add up to `margin`.
spec fn true_cell(margin: Int, is_certified: Bool) -> [u8] {
  if is_certified { true_announcement(margin) } else { "none" }
}

// Has a row for each experiment.
pub fn as_table(experiments: [Results]) -> Text {
  // Each row shows its margin, and the true result for it if any trial was certified.
  claim before unicode.format_table(cells, _) {
    cells.size == experiments.size + 1 and every at, results in experiments {
      cells[at + 1].get(2) == signed(results.margin)
        and cells[at + 1].get(3) is some(cell)
        and cell.bytes == true_cell(
          results.margin,
          results.trials.any(trial => trial.outcome.verdict is not none),
        )
    }
  }

  medians = experiments.map(results => settled_by(results, 50))
  slowest = medians.filter_map(median => median).max_by(time => time) else 0.0
  var cells: List<List<Text>> = [
    ["graph", "nodes", "margin", "verdict", "trials", "certified", "settled", "10%", "90%"],
  ]
  for at, results in experiments {
    verdicts = results.trials.filter_map(trial => trial.outcome.verdict)
    cells.push([
      results.label,
      "{results.nodes}",
      signed(results.margin),
      verdict_cell(verdicts.first()),
      "{verdicts.size}/{results.trials.size}",
      time_cell(percentile(results.trials.map(trial => trial.outcome.certified_at), 50)),
      time_cell(medians[at]),
      time_cell(settled_by(results, 10)),
      time_cell(settled_by(results, 90)),
      bar(medians[at], slowest),
    ])
  }

  unicode.format_table(cells, [
    :left,
    :right,
    :right,
    :left,
    :right,
    :right,
    :right,
    :right,
    :right,
  ]) + legend
}

const legend = """

  Certified and settled are median times. 10% and 90% are percentiles of the settling
  time, and the bar is its median. A ? means that --max-time came first.
  """

fn settled_by(results: Results, percent: Int) -> F64? {
  percentile(results.trials.map(trial => trial.outcome.settled_at), percent)
}

fn verdict_cell(verdict: Verdict?) -> Text {
  if verdict is some(certified) { announcement(certified) } else { "none" }
}

fn time_cell(time: F64?) -> Text {
  if time is some(at) { at.to_fixed(1) } else { "?" }
}

fn bar(median: F64?, slowest: F64) -> Text {
  time = median else return ""
  if time == 0.0 { return "" }
  "#".repeat((time / slowest * F64(bar_width)).ceil().to_int_clamped(1, bar_width))
}

pub const csv_header =
  "graph,nodes,margin,seed,verdict,canceled,settled,certified,sent,duplicated,lost,crashes"

// Has a line for each trial. A time that wasn't reached is left empty.
pub fn as_csv(results: Results) -> Text {
  // No line has a verdict that's false for the margin beside it.
  claim before csv.add_exact_row(_, cells, _, _) {
    cells.size > 4
      and cells[2] == "{results.margin}"
      and (cells[4] == "none" or cells[4].bytes == true_announcement(results.margin))
  }

  var text = ""
  for trial in results.trials {
    outcome = trial.outcome
    var cells: List<Text> = [
      results.label,
      "{results.nodes}",
      "{results.margin}",
      "{trial.seed}",
      verdict_cell(outcome.verdict),
    ]
    for time in [outcome.canceled_at, outcome.settled_at, outcome.certified_at] {
      cells.push(if time is some(at) { at.to_fixed(4) } else { "" })
    }

    for count in [outcome.sent, outcome.duplicated, outcome.lost, outcome.crashes] {
      cells.push("{count}")
    }

    csv.add_exact_row(edit text, cells, ',', :lf)
  }

  text.trim_suffix("\n")
}
