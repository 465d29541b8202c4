import sim
import ./census { Verdict }
import ./reading { Reading }
import ./samples { calm, line_of, stormy }
import ./shape { Shape }

fn group_of(shape: Shape, size: Int) -> Group {
  var rng = random.new(1)
  shape.build(size, edit rng)
}

// For the tests of what's printed, which make up their trials.
pub fn results_of(
  label: Str,
  nodes: Int,
  margin: Int,
  trials: [Measurement],
  moments: [F64] = [],
) -> Results {
  Results { label, nodes, margin, moments, trials }
}

fn stormy_setup(time_limit: F64, trials: Size, seed: Int = 1) -> Setup {
  Setup { conditions: stormy, time_limit, trials, seed }
}

test "every shape finds a margin of one, and a tie, through faults" {
  (margin, verdict) = each((1, Verdict.win(:plus)), (0, Verdict.tie), (-1, Verdict.win(:minus)))
  group = group_of(each(Shape.all), 7)
  trials = Experiment("any", group, margin).run(stormy_setup(100_000.0, 4), []).trials
  expect trials.size == 4 and trials.all(trial => trial.outcome.verdict == verdict)
}

// With k votes left on each side among n nodes, a pair cancels at the rate 2 k^2 / (n - 1). So the
// mean time for n = 10 is 4.5 (1 + 1/4 + 1/9 + 1/16 + 1/25) = 6.59, with a standard error of 0.1
// here.
test "on a perfect network, a tie on a complete graph takes as long as theory says" {
  group = group_of(:complete, 10)
  setup = Setup {
    conditions: Conditions { ..calm, delay: 1e-6 },
    time_limit: 100_000.0,
    trials: 2000,
    seed: 1,
  }

  trials = Experiment("tie", group, 0).run(setup, []).trials
  mean = trials.filter_map(trial => trial.outcome.settled_at).sum() / 2000.0
  expect 6.29 < mean < 6.89
}

test "watching runs the trials that measuring does" {
  group = group_of(:ring, 6)
  experiment = Experiment("ring", group, each(0, 1, -2))
  moments = List.filled_by(401, at => F64(at) / 2.0)
  setup = stormy_setup(200.0, 8, seed: 5)
  measured = experiment.run(setup, []).trials
  watched = experiment.run(setup, moments).trials
  expect watched.map(trial => trial.seed) == measured.map(trial => trial.seed)
  expect measured.any(trial => trial.outcome.verdict is not none)
  for at, trial in watched {
    outcome = measured[at].outcome
    expect trial.outcome == outcome
    expect trial.snapshots.map(snapshot => (snapshot.is_settled, snapshot.is_certified))
      == moments.map(
        moment => (is_by(outcome.settled_at, moment), is_by(outcome.certified_at, moment))
      )
  }
}

fn is_by(time: F64?, moment: F64) -> Bool { time is some(at) and at <= moment }

// A line has the fewest links that a group can have.
test "setting up a trial takes no more memory than on a line, whatever the links and the names" {
  size = 100
  links = List.filled_by(size - 1, id => (Size(id), Size(id + 1)))
  named = Group(List.filled_by(size, id => ("{"n".repeat(1000)}{id}", Reading { vote: 0 })), links)
  group = each(List.filled(1, named) + Shape.all.map(shape => group_of(shape, size)))
  margin: Int? = each(none, 0)
  expect setup_bytes(group, margin) == setup_bytes(group_of(:line, size), margin)
}

// For a trial of `compare` and one of `curve`, which end before their first steps.
fn setup_bytes(group: Group, margin: Int?) -> (Int, Int) {
  experiment = Experiment("any", group, margin)
  setup = stormy_setup(1e-100, 1)
  (
    sim.bytes_allocated(() => { _ = experiment.run(setup, []) }),
    sim.bytes_allocated(() => { _ = experiment.run(setup, [1e-100]) }),
  )
}

test "each trial deals the same votes to different nodes" {
  group = group_of(:ring, 20)
  experiment = Experiment("ring", group, 2)
  (first, second) = (experiment.deal(1).votes(), experiment.deal(2).votes())
  expect first != second and first.sorted() == second.sorted() and first.sum() == 2
}

test "without a margin, the votes stay where they were put" {
  expect Experiment("own", line_of([5, 0, -2]), none).deal(1).votes() == [5, 0, -2]
}
