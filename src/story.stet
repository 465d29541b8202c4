// Tells how one trial went, a line at a time.
import ./group { Group }
import ./narration
import ./trial { Trial }
import ./vote { Stance }
import ./wording { announcement, signed, true_announcement }

// How many nodes a row of the timeline draws.
const strip_width = 64

// Whether a line announces the true result, or with no certificate, says that there is none.
pub spec fn is_true_certificate(line: [u8], total: Int, is_certified: Bool) -> Bool {
  if is_certified {
    ("certified: ".bytes + true_announcement(total)).is_prefix_of(line)
  } else {
    "certified: nothing".bytes.is_prefix_of(line)
  }
}

// Runs the trial to its end. The time doubles from row to row, since the last votes are the
// slowest.
pub fn tell(edit trial: Trial, limit: F64, is_traced: Bool, print: fn(Str)) {
  group = trial.simulation.group
  size = "{group.members.size.with_noun("node", "nodes")}, {group.link_count().with_noun("link", "links")}"
  print("{size}, total {signed(group.total())}")
  print("+ and - hold weight, p and m only lean plus or minus, . is undecided")
  print("")
  layout = Layout(group)
  print(layout.heading())
  print(layout.row(trial))

  var next_row_at = 1.0
  while trial.outcome.verdict is none and trial.simulation.time < limit {
    trial.run_until(min(next_row_at, limit), (time, event) => {
      if is_traced {
        print("{time.to_fixed(3).pad_start(11)}  {narration.describe(event, group)}")
      }
    })

    print(layout.row(trial))
    next_row_at *= 2.0
  }

  print("")
  for line in summary(trial) { print(line) }
  print(certificate(trial))
}

// Rows are printed as they come, so the columns are as wide as any later row could need.
type Layout { node_count: Int, weight_width: Int }

fn Layout.new(group: Group) -> Layout {
  largest = group.readings.map(reading => i128(reading.vote).abs()).max()
    else panic("a group is never empty")
  node_count = group.members.size
  Layout { node_count, weight_width: max(signed(2 * largest * node_count).size, "in transit".size) }
}

fn Layout.heading(self) -> Text {
  strip = if @node_count > strip_width { "first {strip_width} nodes" } else { "nodes" }
  @line("time", Stance.all.map(stance => "{stance.symbol}"), ["held", "in transit"], strip)
}

fn Layout.row(self, trial: Trial) -> Text {
  @line(
    trial.simulation.time.to_fixed(1),
    Stance.all.map(stance => "{trial.tally.census.count(stance)}"),
    [signed(trial.weight_held()), signed(trial.weight_in_transit())],
    trial.tally.votes.first_items(strip_width).map(vote => vote.stance().symbol).join(""),
  )
}

fn Layout.line(self, time: Str, counts: [Text], weights: [Text], strip: Str) -> Text {
  count_cells = counts.map(count => count.pad_start("{@node_count}".size))
  weight_cells = weights.map(weight => weight.pad_start(@weight_width))
  "{time.pad_start(9)}  {count_cells.join("  ")}  {weight_cells.join("  ")}  {strip}"
}

fn summary(trial: Trial) -> List<Text> {
  outcome = trial.outcome
  [
    "messages:  {outcome.sent} sent, {outcome.duplicated} duplicated, {outcome.lost} lost",
    "crashes:   {outcome.crashes}",
    "canceled:  {milestone(outcome.canceled_at)}",
    "settled:   {milestone(outcome.settled_at)}",
  ]
}

fn certificate(trial: Trial) -> Text {
  claim is_true_certificate(
    result,
    trial.simulation.group.total(),
    trial.outcome.verdict is not none,
  )

  now = trial.simulation.time.to_fixed(1)
  verdict = trial.outcome.verdict else return "certified: nothing by {now}"
  "certified: {announcement(verdict)}, at {now}, by count {trial.simulation.network.collector.round}"
}

fn milestone(time: F64?) -> Text {
  if time is some(at) { "at {at.to_fixed(1)}" } else { "not yet" }
}
