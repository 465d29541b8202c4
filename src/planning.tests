import ./experiment { Experiment }
import ./samples { line_of, stormy }

const no_options = Selection { graph: [], nodes: [], margin: [] }
const any_setup = Setup { conditions: stormy, time_limit: 1.0, trials: 1, seed: 1 }

fn planned(request: Selection, supplied: [(Text, Group)] = []) -> List<Text> {
  plan(request, supplied, any_setup).flat_map(series => series.margins.map(margin => {
    group = series.build_group(1)
    experiment = Experiment(series.label, group, margin)
    "{experiment.label} {experiment.group.members.size} {experiment.total()}"
  }))
}

test "with no options, every shape is tried with the margins that fit it" {
  expect planned(no_options).size == 24
  expect planned(no_options)[..4]
    == ["complete 36 0", "complete 36 1", "complete 36 2", "complete 36 8"]
  expect planned(Selection { ..no_options, graph: [:star], nodes: [1, 3] })
    == ["star 1 0", "star 1 1", "star 3 0", "star 3 1", "star 3 2"]
}

test "a file keeps its votes and stands alone, unless more is asked for" {
  supplied: List<(Text, Group)> = [("mine", line_of([9, -2]))]
  expect planned(no_options, supplied) == ["mine 2 7"]
  expect planned(Selection { ..no_options, margin: [1], graph: [:ring] }, supplied)
    == ["mine 2 1", "ring 36 1"]
  expect planned(Selection { ..no_options, margin: [1], nodes: [2] }, supplied).size == 7
}

test "a margin can't be larger than the group" {
  (request, supplied): (Selection, List<(Text, Group)>) = each(
    (Selection { ..no_options, graph: [:ring], nodes: [3] }, []),
    (no_options, [("mine", line_of([9, 9, 9]))]),
  )
  expect planned(Selection { ..request, margin: [3, -3] }, supplied).size == 2
  expect plan(
    Selection { ..request, margin: [1, each(4, -4, Int.min_value())] },
    supplied,
    any_setup,
  ) fails Refusal { .. }
}
