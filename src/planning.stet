// Chooses the experiments that `compare` and `curve` run.
import random
import ./backlog { is_within_limit }
import ./experiment { Setup, does_margin_fit }
import ./group { Group, is_result_as_written }
import ./options { Selection }
import ./refusal { Refusal }
import ./rounding
import ./shape { NodeCount, Shape }

const default_sizes: List<NodeCount> = [36]
const default_margins: List<Int> = [0, 1, 2, 8]

// A standard graph can take seconds and hundreds of megabytes, so it's only built in its turn.
type Graph = own(read Group) | standard(Shape, NodeCount)

fn Graph.size(self) -> Size {
  match self {
    :own(group) => group.members.size
    :standard(_, size) => size
  }
}

// The experiments on one graph, of which there's one for each margin.
pub type Series { pub readonly label: Text, graph: Graph, pub readonly margins: List<Int?> }
  claim if @graph is :standard(:complete, size) { size <= 4000 }
  claim every margin in @margins { does_margin_fit(margin, @graph.size()) }
  claim if @graph is :own(group) and @margins.has(none) { is_result_as_written(group) }

fn Series.new(label: Str, graph: Graph, margins: [Int], setup: Setup) -> Series {
  proved require if graph is :standard(:complete, nodes) { nodes <= 4000 }
  claim if succeeds {
    is_within_limit(result.graph.size(), setup.conditions.delay, setup.time_limit)
  }

  size = graph.size()
  backlog.check(label, size, setup.conditions.delay, setup.time_limit)
  if margins.first_where(margin => not (-size <= margin <= size)) is some(margin) {
    fail Refusal {
      reason: "{label}: {size.with_noun("node", "nodes")} can't have a margin of {margin}",
    }
  }

  // With no margins, the group keeps its own votes.
  if margins.is_empty() and graph is :own(group) { rounding.check(label, group) }
  Series {
    label,
    graph,
    margins: if margins.is_empty() { [none] } else { margins.map(margin => some(margin)) },
  }
}

pub fn Series.build_group(self, seed: Int) -> Group {
  claim result.members.size == @graph.size()
  claim every margin in @margins { does_margin_fit(margin, result.members.size) }
  claim if @margins.has(none) { is_result_as_written(result) }

  match @graph {
    :own(group) => group
    :standard(shape, size) => {
      var rng = random.stream(seed, 2)  // Streams 0 and 1 are the trials'.
      shape.build(size, edit rng)
    }
  }
}

// Lists the user's own groups, and then the standard graphs. It fails if any graph would pile up
// too many messages, if any margin is impossible, or if rounding would change a result.
pub fn plan(request: Selection, supplied: [(Text, Group)], setup: Setup) -> List<Series> {
  claim if succeeds {
    every each in result {
      is_within_limit(each.graph.size(), setup.conditions.delay, setup.time_limit)
    }
  }

  var planned = List<Series>()
  for (label, group) in supplied {
    planned.push(Series(label, :own(group), request.margin, setup))
  }

  wants_every_shape =
    request.graph.is_empty() and (supplied.is_empty() or not request.nodes.is_empty())
  shapes: List<Shape> = if wants_every_shape { Shape.all } else { request.graph }
  sizes = if request.nodes.is_empty() { default_sizes } else { request.nodes }
  for shape in shapes {
    for size in sizes {
      margins = if request.margin.is_empty() {
        default_margins.filter(margin => margin <= size)
      } else {
        request.margin
      }

      planned.push(Series(shape.name, :standard(shape, size), margins, setup))
    }
  }

  planned
}
