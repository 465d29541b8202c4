// Chooses the experiments that `compare` and `curve` run, and sets `compare`'s results side by
// side.
import csv
import random
import unicode
import ./backlog { is_within_limit }
import ./census { Verdict }
import ./experiment { Results, does_margin_fit, percentile }
import ./group { Group, is_result_as_written }
import ./options { Selection }
import ./rounding
import ./shape { NodeCount, Shape }
import ./story { announcement, signed, true_announcement }
import ./refusal { Refusal }

const default_sizes: List<NodeCount> = [36]
const default_margins: List<Int> = [0, 1, 2, 8]
const bar_width = 24

// What a verdict's cell has to say about trials whose votes add up to `margin`.
spec fn true_cell(margin: Int, is_certified: Bool) -> [u8] {
  if is_certified { true_announcement(margin) } else { "none" }
}

// A standard graph can take seconds and hundreds of megabytes, so it's only built in its turn.
type Graph = own(read Group) | standard(Shape, NodeCount)

fn Graph.size(self) -> Size {
  match self {
    :own(group) => group.members.size
    :standard(_, size) => size
  }
}

// The experiments on one graph, of which there's one for each margin.
pub type Series { pub readonly label: Text, graph: Graph, pub readonly margins: List<Int?> }
  claim if @graph is :standard(:complete, size) { size <= 4000 }
  claim every margin in @margins { does_margin_fit(margin, @graph.size()) }
  claim if @graph is :own(group) and @margins.has(none) { is_result_as_written(group) }

fn Series.new(label: Str, graph: Graph, margins: [Int], growth_time: F64) -> Series {
  proved require if graph is :standard(:complete, nodes) { nodes <= 4000 }
  claim if succeeds { is_within_limit(result.graph.size(), growth_time) }

  size = graph.size()
  backlog.check(label, size, growth_time)
  if margins.first_where(margin => not (-size <= margin <= size)) is some(margin) {
    fail Refusal {
      reason: "{label}: {size.with_noun("node", "nodes")} can't have a margin of {margin}",
    }
  }

  // With no margins, the group keeps its own votes.
  if margins.is_empty() and graph is :own(group) { rounding.check(label, group) }
  Series {
    label,
    graph,
    margins: if margins.is_empty() { [none] } else { margins.map(margin => some(margin)) },
  }
}

pub fn Series.build_group(self, seed: Int) -> Group {
  claim result.members.size == @graph.size()
  claim every margin in @margins { does_margin_fit(margin, result.members.size) }
  claim if @margins.has(none) { is_result_as_written(result) }

  match @graph {
    :own(group) => group
    :standard(shape, size) => {
      var rng = random.stream(seed, 2)  // Streams 0 and 1 are the trials'.
      shape.build(size, edit rng)
    }
  }
}

// Lists the user's own groups, and then the standard graphs. It fails if any graph would pile up
// too many messages, if any margin is impossible, or if rounding would change a result.
pub fn plan(request: Selection, supplied: [(Text, Group)], growth_time: F64) -> List<Series> {
  claim if succeeds {
    every each in result { is_within_limit(each.graph.size(), growth_time) }
  }

  var planned = List<Series>()
  for (label, group) in supplied {
    planned.push(Series(label, :own(group), request.margin, growth_time))
  }

  wants_every_shape =
    request.graph.is_empty() and (supplied.is_empty() or not request.nodes.is_empty())
  shapes: List<Shape> = if wants_every_shape { Shape.all } else { request.graph }
  sizes = if request.nodes.is_empty() { default_sizes } else { request.nodes }
  for shape in shapes {
    for size in sizes {
      margins = if request.margin.is_empty() {
        default_margins.filter(margin => margin <= size)
      } else {
        request.margin
      }

      planned.push(Series(shape.name, :standard(shape, size), margins, growth_time))
    }
  }

  planned
}

// Has a row for each experiment.
pub fn as_table(experiments: [Results]) -> Text {
  // Each row shows its margin, and the true result for it if any trial was certified.
  claim before unicode.format_table(cells, _) {
    cells.size == experiments.size + 1 and every at, results in experiments {
      cells[at + 1].get(2) == signed(results.margin)
        and cells[at + 1].get(3) is some(cell)
        and cell.bytes == true_cell(
          results.margin,
          results.trials.any(trial => trial.outcome.verdict is not none),
        )
    }
  }

  slowest = experiments.filter_map(results => settled_by(results, 50)).max_by(time => time) else 0.0
  var cells: List<List<Text>> = [
    ["graph", "nodes", "margin", "verdict", "trials", "certified", "settled", "10%", "90%"],
  ]
  for results in experiments {
    verdicts = results.trials.filter_map(trial => trial.outcome.verdict)
    cells.push([
      results.label,
      "{results.nodes}",
      signed(results.margin),
      verdict_cell(verdicts.first()),
      "{verdicts.size}/{results.trials.size}",
      time_cell(percentile(results.trials.map(trial => trial.outcome.certified_at), 50)),
      time_cell(settled_by(results, 50)),
      time_cell(settled_by(results, 10)),
      time_cell(settled_by(results, 90)),
      bar(settled_by(results, 50), slowest),
    ])
  }

  unicode.format_table(cells, [
    :left,
    :right,
    :right,
    :left,
    :right,
    :right,
    :right,
    :right,
    :right,
  ]) + legend
}

const legend = """

  Certified and settled are median times. 10% and 90% are percentiles of the settling
  time, and the bar is its median. A ? means that --max-time came first.
  """

fn settled_by(results: Results, percent: Int) -> F64? {
  percentile(results.trials.map(trial => trial.outcome.settled_at), percent)
}

fn verdict_cell(verdict: Verdict?) -> Text {
  if verdict is some(certified) { announcement(certified) } else { "none" }
}

fn time_cell(time: F64?) -> Text {
  if time is some(at) { at.to_fixed(1) } else { "?" }
}

fn bar(median: F64?, slowest: F64) -> Text {
  time = median else return ""
  if time == 0.0 { return "" }
  "#".repeat((time / slowest * F64(bar_width)).ceil().to_int_clamped(1, bar_width))
}

pub const csv_header =
  "graph,nodes,margin,seed,verdict,canceled,settled,certified,sent,duplicated,lost,crashes"

// Has a line for each trial. A time that wasn't reached is left empty.
pub fn as_csv(results: Results) -> Text {
  // No line has a verdict that's false for the margin beside it.
  claim before csv.add_exact_row(_, cells, _, _) {
    cells.size > 4
      and cells[2] == "{results.margin}"
      and (cells[4] == "none" or cells[4].bytes == true_announcement(results.margin))
  }

  var text = ""
  for trial in results.trials {
    outcome = trial.outcome
    var cells: List<Text> = [
      results.label,
      "{results.nodes}",
      "{results.margin}",
      "{trial.seed}",
      verdict_cell(outcome.verdict),
    ]
    for time in [outcome.canceled_at, outcome.settled_at, outcome.certified_at] {
      cells.push(if time is some(at) { at.to_fixed(4) } else { "" })
    }

    for count in [outcome.sent, outcome.duplicated, outcome.lost, outcome.crashes] {
      cells.push("{count}")
    }

    csv.add_exact_row(edit text, cells, ',', :lf)
  }

  text.trim_suffix("\n")
}
