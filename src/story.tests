import ./network { Network }
import ./samples { line_of, stormy }
import ./simulation { Simulation }

fn told(edit trial: Trial, limit: F64) -> List<Text> {
  var lines = List<Text>()
  tell(edit trial, limit, false, line => lines.push(line))
  lines
}

test "each line of the summary has its own measurement" {
  (last, words) = each((-8, "plus wins"), (-10, "minus wins"))
  group = line_of([9, 0, 0, 0, 0, last])
  var trial = Trial(group, stormy, 1)
  lines = told(edit trial, F64.infinity())
  outcome = trial.outcome
  times = [outcome.canceled_at, outcome.settled_at, outcome.certified_at].filter_map(
    time => time?.to_fixed(1)
  )
  expect Set.of(times).size == 3  // Or else two of them could be swapped unseen.
  expect lines.last_items(5) == [
    "messages:  {outcome.sent} sent, {outcome.duplicated} duplicated, {outcome.lost} lost",
    "crashes:   {outcome.crashes}",
    "canceled:  at {times[0]}",
    "settled:   at {times[1]}",
    "certified: {words}, at {times[2]}, by count {trial.simulation.network.collector.round}",
  ]
}

test "a run that stops between two milestones shows just the first" {
  group = line_of([1, 0, 0, 0, 0, 0])
  var trial = Trial(group, stormy, 1)
  expect told(edit trial, 0.5).last_items(3)
    == ["canceled:  at 0.0", "settled:   not yet", "certified: nothing by 0.5"]
}

// The numbers and the strip that a row should show, read straight from the nodes.
fn plain_row(network: Network) -> (List<Int>, Text) {
  due = List.filled_by(network.nodes.size, id => network.vote_due(id))
  strip = due
    .map(vote => match (vote.weight.sign(), vote.lean) {
      (1, _) => "+"
      (-1, _) => "-"
      (_, some(:plus)) => "p"
      (_, some(:minus)) => "m"
      (_, none) => "."
    })
    .join("")
  held = network.nodes.sum(node => node.vote.weight)
  (["+", "p", ".", "m", "-"].map(symbol => Int(strip.count(symbol))) + [held, 1 - held], strip)
}

test "each row of the timeline shows the nodes as they were, at times that double" {
  seed = each(0..5)
  group = line_of([9, -1, 0, 1, -8])  // The total is 1.
  var trial = Trial(group, stormy, seed), replay = Simulation(group, stormy, seed), time = 0.0
  lines = told(edit trial, F64.infinity())
  for row in lines[4..lines.size - 6] {
    while replay.step(time) {}
    cells = row.words().list()
    expect cells[0] == replay.time.to_fixed(1)
    expect (cells[1..8].filter_map(cell => cell.to_int()), "{cells[8]}")
      == plain_row(replay.network)
    time = max(2.0 * time, 1.0)
  }

  expect replay.network.collector.verdict == :win(:plus)
}

test "a large group's rows count every node, and draw the first 64" {
  group = line_of(List.filled(63, 1) + [0] + List.filled(36, -1))
  var trial = Trial(group, stormy, 1)
  expect told(edit trial, 0.5)[3..5] == [
    "     time    +    p    .    m    -        held  in transit  first 64 nodes",
    "      0.0   63    0    1    0   36         +27           0  {"+".repeat(63)}.",
  ]
}

test "a trace tells every event in order, at its time" {
  group = line_of([9, -1, -7])
  var trial = Trial(group, stormy, 1), traced = List<Text>()
  tell(edit trial, F64.infinity(), true, line => {
    if line.contains(" -> ") or line.contains("crashed") or line.contains("restarted") {
      traced.push(line.trim_start())
    }
  })

  var replay = Simulation(group, stormy, 1), expected = List<Text>()
  while replay.step(F64.infinity()) {
    for event in replay.events {
      expected.push("{replay.time.to_fixed(3)}  {narration.describe(event, group)}")
    }
  }

  expect traced == expected
}
