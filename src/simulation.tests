import ./census { Verdict }
import ./samples { line_of, stormy }

// No test's run should come near this time.
const long_enough = 100_000.0

fn Simulation.history(edit self, limit: F64 = long_enough) -> List<Event> {
  var history = List<Event>()
  while @step(limit) { history.extend(@events) }
  history
}

test "a margin of one and a tie are certified through every kind of fault" {
  (last, expected) = each((-6, Verdict.win(:plus)), (-7, Verdict.tie), (-8, Verdict.win(:minus)))
  group = line_of([9, -1, 0, -1, last])
  var simulation = Simulation(group, stormy, each(0..20))
  while simulation.step(long_enough) {
    expect List.filled_by(5, id => simulation.network.vote_due(id).weight).sum() == 7 + last
  }

  expect simulation.network.collector.verdict == expected
}

test "a lone node is its own majority" {
  group = line_of([-3])
  var simulation = Simulation(group, stormy, 1)
  _ = simulation.history()
  expect simulation.network.collector.verdict == :win(:minus)
}

test "nodes only meet their contacts, and do nothing while they're down" {
  group = line_of([5, 1, 0, -1, -4])
  var simulation = Simulation(group, stormy, each(0..10)), is_down = [false; 5]
  for event in simulation.history() {
    match event {
      :crashed(id, _) => is_down[id] = true
      :restarted(id) => is_down[id] = false
      :sent(:offer(offer)) => expect (offer.from - offer.to).abs() == 1 and not is_down[offer.from]
      :sent(:answer(answer)) => expect not is_down[answer.from]
      :delivered(arrival) => if arrival.recipient() is some(id) { expect not is_down[id] }
      else => {}
    }
  }
}

test "every kind of fault happens, and every message is accounted for" {
  group = line_of([50, 1, 0, -1, -49])
  var simulation = Simulation(group, stormy, 1)
  history = simulation.history()
  for point in CrashPoint.all {
    expect history.any(event => event is :crashed(_, at) and at == point)
  }

  expect history.any(event => event is :duplicated(_)) and history.any(event => event is :lost(_))
  expect history.count(event => event is :sent(_) | :duplicated(_))
    == history.count(event => event is :delivered(_) | :lost(_)) + simulation.network.wire.size
}

test "nodes wake, and messages are lost and repeated, at the given rates" {
  group = line_of(List.filled(50, 1) + List.filled(50, -1))
  var simulation = Simulation(group, Conditions { loss: 0.25, duplication: 0.1 }, 1)
  history = simulation.history(100.0)
  expect 9700 < history.count(event => event is :sent(:offer(_))) < 10_300
  expect 900 < history.count(event => event is :duplicated(:offer(_))) < 1100
  expect 2600 < history.count(event => event is :lost(:offer(_))) < 2900
  expect not history.any(event => event is :crashed(_, _))
}

test "a seed repeats its run, even if that's paused on the way" {
  group = line_of([2, 0, -1])
  var whole = Simulation(group, stormy, 7)
  var paused = Simulation(group, stormy, 7)
  var other = Simulation(group, stormy, 8)
  history = whole.history()
  start = paused.history(1.5)
  expect start + paused.history() == history
  expect other.history() != history
}
