// Chooses the experiments that `compare` and `curve` run, and sets `compare`'s results side by
// side.
import csv
import random
import unicode
import ./backlog { is_within_limit }
import ./census { Verdict }
import ./experiment { Experiment, Measurement, are_verdicts_true, does_margin_fit, percentile }
import ./group { Group, InvalidGroup, is_result_as_written }
import ./options { Selection }
import ./shape { NodeCount, Shape }
import ./simulation { Conditions }
import ./story { announcement, signed, true_announcement }

const default_sizes: List<NodeCount> = [36]
const default_margins: List<Int> = [0, 1, 2, 8]
const bar_width = 24

// The trials of one experiment.
pub type Row { label: Text, nodes: Int, margin: i128, pub readonly trials: List<Measurement> }
  claim are_verdicts_true(@trials, @margin)

pub fn Row.measure(
  experiment: Experiment,
  conditions: Conditions,
  limit: F64,
  trials: Size,
  seed: Int,
) -> Row {
  claim result.margin == experiment.total()

  Row {
    label: experiment.label,
    nodes: experiment.group.members.size,
    margin: experiment.total(),
    trials: experiment.measure(conditions, limit, trials, seed),
  }
}

// What a verdict's cell has to say about trials whose votes add up to `margin`.
spec fn true_cell(margin: Int, is_certified: Bool) -> [u8] {
  if is_certified { true_announcement(margin) } else { "none" }
}

// A standard graph can take seconds and hundreds of megabytes, so it's only built in its turn.
type Graph = own(read Group) | standard(Shape, NodeCount)

fn Graph.size(self) -> Size {
  match self {
    :own(group) => group.members.size
    :standard(_, size) => size
  }
}

// The experiments on one graph, of which there's one for each margin.
pub type Series { pub readonly label: Text, graph: Graph, pub readonly margins: List<Int?> }
  claim if @graph is :standard(:complete, size) { size <= 4000 }
  claim every margin in @margins { does_margin_fit(margin, @graph.size()) }
  claim if @graph is :own(group) and @margins.has(none) { is_result_as_written(group) }

fn Series.new(label: Str, graph: Graph, margins: [Int], growth_time: F64) -> Series {
  proved require if graph is :standard(:complete, nodes) { nodes <= 4000 }
  claim if succeeds { is_within_limit(result.graph.size(), growth_time) }

  size = graph.size()
  backlog.check(label, size, growth_time)
  if margins.first_where(margin => not (-size <= margin <= size)) is some(margin) {
    fail InvalidGroup {
      reason: "{label}: {size.with_noun("node", "nodes")} can't have a margin of {margin}",
    }
  }

  // With no margins, the group keeps its own votes.
  if margins.is_empty() and graph is :own(group) { group.check_rounding(label) }
  Series {
    label,
    graph,
    margins: if margins.is_empty() { [none] } else { margins.map(margin => some(margin)) },
  }
}

pub fn Series.build_group(self, seed: Int) -> Group {
  claim result.members.size == @graph.size()
  claim every margin in @margins { does_margin_fit(margin, result.members.size) }
  claim if @margins.has(none) { is_result_as_written(result) }

  match @graph {
    :own(group) => group
    :standard(shape, size) => {
      var rng = random.stream(seed, 2)  // Streams 0 and 1 are the trials'.
      shape.build(size, edit rng)
    }
  }
}

// Lists the user's own groups, and then the standard graphs. It fails if any graph would pile up
// too many messages, if any margin is impossible, or if rounding would change a result.
pub fn plan(request: Selection, supplied: [(Text, Group)], growth_time: F64) -> List<Series> {
  claim if succeeds {
    every each in result { is_within_limit(each.graph.size(), growth_time) }
  }

  var planned = List<Series>()
  for (label, group) in supplied {
    planned.push(Series(label, :own(group), request.margin, growth_time))
  }

  wants_every_shape =
    request.graph.is_empty() and (supplied.is_empty() or not request.nodes.is_empty())
  shapes: List<Shape> = if wants_every_shape { Shape.all } else { request.graph }
  sizes = if request.nodes.is_empty() { default_sizes } else { request.nodes }
  for shape in shapes {
    for size in sizes {
      margins = if request.margin.is_empty() {
        default_margins.filter(margin => margin <= size)
      } else {
        request.margin
      }

      planned.push(Series(shape.name, :standard(shape, size), margins, growth_time))
    }
  }

  planned
}

pub fn as_table(rows: [Row]) -> Text {
  // Each row shows its margin, and the true result for it if any trial was certified.
  claim before unicode.format_table(cells, _) {
    cells.size == rows.size + 1 and every at, row in rows {
      cells[at + 1].get(2) == signed(row.margin)
        and cells[at + 1].get(3) is some(cell)
        and cell.bytes
          == true_cell(row.margin, row.trials.any(trial => trial.outcome.verdict is not none))
    }
  }

  slowest = rows.filter_map(row => row.settled_by(50)).max_by(time => time) else 0.0
  var cells: List<List<Text>> = [
    ["graph", "nodes", "margin", "verdict", "trials", "certified", "settled", "10%", "90%"],
  ]
  for row in rows {
    verdicts = row.trials.filter_map(trial => trial.outcome.verdict)
    cells.push([
      row.label,
      "{row.nodes}",
      signed(row.margin),
      verdict_cell(verdicts.first()),
      "{verdicts.size}/{row.trials.size}",
      time_cell(percentile(row.trials.map(trial => trial.outcome.certified_at), 50)),
      time_cell(row.settled_by(50)),
      time_cell(row.settled_by(10)),
      time_cell(row.settled_by(90)),
      bar(row.settled_by(50), slowest),
    ])
  }

  unicode.format_table(cells, [
    :left,
    :right,
    :right,
    :left,
    :right,
    :right,
    :right,
    :right,
    :right,
  ]) + legend
}

const legend = """

  Certified and settled are median times. 10% and 90% are percentiles of the settling
  time, and the bar is its median. A ? means that --max-time came first.
  """

fn Row.settled_by(self, percent: Int) -> F64? {
  percentile(@trials.map(trial => trial.outcome.settled_at), percent)
}

fn verdict_cell(verdict: Verdict?) -> Text {
  if verdict is some(certified) { announcement(certified) } else { "none" }
}

fn time_cell(time: F64?) -> Text {
  if time is some(at) { at.to_fixed(1) } else { "?" }
}

fn bar(median: F64?, slowest: F64) -> Text {
  time = median else return ""
  if time == 0.0 { return "" }
  "#".repeat((time / slowest * F64(bar_width)).ceil().to_int_clamped(1, bar_width))
}

pub const csv_header =
  "graph,nodes,margin,seed,verdict,canceled,settled,certified,sent,duplicated,lost,crashes"

// Has a line for each trial. A time that wasn't reached is left empty.
pub fn as_csv(row: Row) -> Text {
  // No line has a verdict that's false for the margin beside it.
  claim before csv.add_exact_row(_, cells, _, _) {
    cells.size > 4
      and cells[2] == "{row.margin}"
      and (cells[4] == "none" or cells[4].bytes == true_announcement(row.margin))
  }

  var text = ""
  for trial in row.trials {
    outcome = trial.outcome
    var cells: List<Text> = [
      row.label,
      "{row.nodes}",
      "{row.margin}",
      "{trial.seed}",
      verdict_cell(outcome.verdict),
    ]
    for time in [outcome.canceled_at, outcome.settled_at, outcome.certified_at] {
      cells.push(if time is some(at) { at.to_fixed(4) } else { "" })
    }

    for count in [outcome.sent, outcome.duplicated, outcome.lost, outcome.crashes] {
      cells.push("{count}")
    }

    csv.add_exact_row(edit text, cells, ',', :lf)
  }

  text.trim_suffix("\n")
}
