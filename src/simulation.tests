import ./census { Verdict }
import ./message { Answer, Offer, Receipt }
import ./reading { Reading }
import ./samples { calm, line_of, stormy }
import ./vote { Vote }

// No test's run should come near this time.
const long_enough = 100_000.0

fn Simulation.history(edit self, limit: F64 = long_enough) -> List<Event> {
  var history = List<Event>()
  while @step(limit) { history.extend(@events) }
  history
}

test "a margin of one and a tie are certified through every kind of fault" {
  (last, expected) = each((-6, Verdict.win(:plus)), (-7, Verdict.tie), (-8, Verdict.win(:minus)))
  group = line_of([9, -1, 0, -1, last])
  var simulation = Simulation(group, stormy, each(0..20))
  while simulation.step(long_enough) {
    expect List.filled_by(5, id => simulation.network.vote_due(id).weight).sum() == 7 + last
  }

  expect simulation.network.collector.verdict == expected
}

test "a lone node is its own majority" {
  group = line_of([-3])
  var simulation = Simulation(group, stormy, 1)
  _ = simulation.history()
  expect simulation.network.collector.verdict == :win(:minus)
}

test "nodes only meet their contacts, and do nothing while they're down" {
  group = line_of([5, 1, 0, -1, -4])
  var simulation = Simulation(group, stormy, each(0..10)), is_down = [false; 5]
  for event in simulation.history() {
    match event {
      :crashed(id, _) => is_down[id] = true
      :restarted(id) => is_down[id] = false
      :sent(:offer(offer)) => expect (offer.from - offer.to).abs() == 1 and not is_down[offer.from]
      :sent(:answer(answer)) => expect not is_down[answer.from]
      :delivered(arrival) => if arrival.recipient() is some(id) { expect not is_down[id] }
      else => {}
    }
  }
}

test "every kind of fault happens, and every message is accounted for" {
  group = line_of([50, 1, 0, -1, -49])
  var simulation = Simulation(group, stormy, 1)
  history = simulation.history()
  for point in CrashPoint.all {
    expect history.any(event => event is :crashed(_, at) and at == point)
  }

  expect history.any(event => event is :duplicated(_)) and history.any(event => event is :lost(_))
  expect history.count(event => event is :sent(_) | :duplicated(_))
    == history.count(event => event is :delivered(_) | :lost(_)) + simulation.network.wire.size
}

test "nodes wake, and messages are lost and repeated, at the given rates" {
  group = line_of(List.filled(50, 1) + List.filled(50, -1))
  var simulation = Simulation(group, Conditions { ..calm, loss: 0.25, duplication: 0.1 }, 1)
  history = simulation.history(100.0)
  expect 9700 < history.count(event => event is :sent(:offer(_))) < 10_300
  expect 900 < history.count(event => event is :duplicated(:offer(_))) < 1100
  expect 2600 < history.count(event => event is :lost(:offer(_))) < 2900
  expect not history.any(event => event is :crashed(_, _))
}

test "a seed repeats its run, even if that's paused on the way" {
  group = line_of([2, 0, -1])
  var whole = Simulation(group, stormy, 7)
  var paused = Simulation(group, stormy, 7)
  var other = Simulation(group, stormy, 8)
  history = whole.history()
  start = paused.history(1.5)
  expect start + paused.history() == history
  expect other.history() != history
}

// A tie that's far too slow to settle during a test.
fn standoff(size: Size) -> Group {
  line_of(List.filled(size / 2, 1) + List.filled(size / 2, -1))
}

fn Simulation.timed_history(edit self, limit: F64) -> List<(F64, Event)> {
  var history = List<(F64, Event)>()
  while @step(limit) { history.extend(@events.map(event => (@time, event))) }
  expect @time == limit
  history
}

// Allows four standard errors, which are the square root of a count of independent events.
fn is_near(count: Int, expected: F64) -> Bool {
  (F64(count) - expected).abs() < 4.0 * expected.sqrt()
}

// Checks the mean, and how many waits are short and long.
fn expect_exponential(waits: [F64], mean: F64) {
  size = F64(waits.size)
  expect waits.size > 1000
  expect is_near(waits.size, waits.sum() / mean)
  expect is_near(waits.count(wait => wait < 0.25 * mean), size * (1.0 - (-0.25).exp()))
  expect is_near(waits.count(wait => wait > mean), size * (-1.0).exp())
  expect is_near(waits.count(wait => wait > 3.0 * mean), size * (-3.0).exp())
}

// With the shortest delay the wire is nearly always empty, and with the longest it's crowded.
test "a message's travel time is exponential, with the given mean" {
  delay = each(1e-6, 0.002, 0.02)
  group = standoff(200)
  var simulation = Simulation(group, Conditions { ..calm, delay }, 1)
  var on_wire = List<(F64, Message)>(), waits = List<F64>()
  for (time, event) in simulation.timed_history(20.0) {
    match event {
      :sent(sent) => on_wire.push((time, sent))
      :delivered(arrival) => {
        at = on_wire.find_where(((_, sent)) => sent == arrival) else panic("it was never sent")
        waits.push(time - on_wire.remove(at).0)
      }
      else => {}
    }
  }

  expect_exponential(waits, delay)
}

test "a node's downtime is exponential, with the given mean" {
  downtime = each(0.25, 2.0)
  group = standoff(40)
  var simulation = Simulation(group, Conditions { ..calm, crash_rate: 0.5, downtime }, 1)
  var crashed_at = [0.0; 40], waits = List<F64>()
  for (time, event) in simulation.timed_history(200.0) {
    if event is :crashed(id, _) { crashed_at[id] = time }
    if event is :restarted(id) { waits.push(time - crashed_at[id]) }
  }

  expect_exponential(waits, downtime)
}

// With almost no messages, a node's only steps are its wakes. So from one crash to the next, it
// waits to fail, then for a unit to wake, and then to come back.
test "each node crashes at the given rate, and as often at one point as at another" {
  (size, crash_rate) = each((10, 0.5), (10, 0.1), (40, 0.1))
  group = standoff(size)
  var simulation =
    Simulation(group, Conditions { ..calm, loss: 0.999, crash_rate, downtime: 1.0 }, 1)
  history = simulation.timed_history(600.0).map(((_, event)) => event)
  per_node = 600.0 / (1.0 / crash_rate + 1.0 + 1.0)
  for id in 0..size {
    expect is_near(history.count(event => event is :crashed(node, _) and node == id), per_node)
  }

  for point in CrashPoint.all {
    crashes = history.count(event => event is :crashed(_, at) and at == point)
    expect is_near(crashes, per_node * F64(size) / 3.0)
  }
}

test "the collector wakes as often as a node" {
  group = standoff(10)
  var simulation = Simulation(group, Conditions { ..calm, loss: 0.999 }, 1), wakes = 0
  while simulation.step(1000.0) {
    if simulation.events.any(event => event is :sent(:poll(_))) { wakes += 1 }
  }

  expect is_near(wakes, 1000.0)
}

// Node 0 has offered its 10 to node 1, which holds -4 and will crash as it handles the offer.
fn about_to_crash(pair: Group, point: CrashPoint) -> Simulation {
  var simulation = Simulation(pair, calm, 1)
  simulation.network.wake(0, 1)
  simulation.health[1] = :failing(point)
  simulation
}

const the_offer = Offer { from: 0, to: 1, exchange: 1, round: 0, vote: Vote { weight: 10 } }
const the_receipt = Receipt { exchange: 1, share: Vote { weight: 3, lean: :plus } }
const the_answer = Message.answer(Answer { from: 1, to: 0, receipt: the_receipt })

test "a crash before saving changes nothing, and loses the message in hand" {
  pair = line_of([10, -4])
  var simulation = about_to_crash(pair, :before_saving)
  before = simulation.network.nodes
  simulation.deliver_message()
  expect simulation.network.nodes == before
  expect simulation.network.wire.is_empty()
  expect simulation.events == [:crashed(1, :before_saving), :lost(:offer(the_offer))]
}

test "a crash between saving and sending keeps the receipt, and sends nothing" {
  pair = line_of([10, -4])
  var simulation = about_to_crash(pair, :before_sending)
  simulation.deliver_message()
  expect simulation.network.nodes[1].receipts.get(0) == the_receipt
  expect simulation.network.wire.is_empty()
  expect simulation.events == [:delivered(:offer(the_offer)), :crashed(1, :before_sending)]
}

test "a crash after sending keeps the receipt, and leaves the answer on its way" {
  pair = line_of([10, -4])
  var simulation = about_to_crash(pair, :after_sending)
  simulation.deliver_message()
  expect simulation.network.nodes[1].receipts.get(0) == the_receipt
  expect simulation.network.wire == [the_answer]
  expect simulation.events
    == [:delivered(:offer(the_offer)), :sent(the_answer), :crashed(1, :after_sending)]
}

test "a crash can strike at the same three points as a node wakes" {
  (point, saved, sent) = each(
    (CrashPoint.before_saving, 0, 0),
    (CrashPoint.before_sending, 1, 0),
    (CrashPoint.after_sending, 1, 1),
  )
  pair = line_of([10, -4])
  var simulation = Simulation(pair, calm, 1)
  simulation.health = [:failing(point), :failing(point)]
  simulation.wake_node()
  expect simulation.network.nodes.count(node => node.waiting_for is not none) == saved
  expect simulation.network.wire.size == sent
  expect simulation.events.last() is some(:crashed(_, at)) and at == point
}

test "a node that crashes forgets the poll that it had put off" {
  point = each(CrashPoint.all)
  pair = line_of([10, -4])
  var simulation = about_to_crash(pair, point)
  simulation.network.wake(1, 0)
  simulation.network.lose(1)
  simulation.network.wake_collector()
  for at in reverse 1..=2 { simulation.network.deliver(at) }
  expect simulation.network.nodes.all(node => node.deferred_poll is not none)

  simulation.deliver_message()
  expect simulation.network.nodes.map(node => node.deferred_poll is not none) == [true, false]
}

test "any message on the wire is as likely to arrive next as any other" {
  group = standoff(4)
  var firsts = [0; 4]
  for seed in 0..1000 {
    var simulation = Simulation(group, calm, seed)
    simulation.network.wake_collector()
    simulation.deliver_message()
    if simulation.events[0] is :delivered(:poll(poll)) { firsts[poll.to] += 1 }
  }

  expect firsts.all(count => is_near(count, 250.0))
}

test "after each step, the wire holds just the messages that the events tell of" {
  group = line_of([50, 1, 0, -1, -49])
  var simulation = Simulation(group, stormy, each(0..5)), told = List<Message>()
  while simulation.step(long_enough) {
    for event in simulation.events {
      match event {
        :sent(sent) | :duplicated(sent) => told.push(sent)
        :delivered(gone) | :lost(gone) => _ = told.remove(told.find(gone) else panic("never sent"))
        :crashed(_, _) | :restarted(_) => {}
      }
    }

    wire = simulation.network.wire
    expect wire.size == told.size
    expect told.all(
      sent => wire.count(other => other == sent) == told.count(other => other == sent)
    )
  }
}

type Kind = offer | answer | poll | report

fn kind_of(sent: Message) -> Kind {
  match sent {
    :offer(_) => :offer
    :answer(_) => :answer
    :poll(_) => :poll
    :report(_) => :report
  }
}

test "the collector's messages are lost and repeated as often as the nodes'" {
  kind = each(Kind.all)
  group = standoff(100)
  var simulation = Simulation(group, Conditions { ..calm, loss: 0.25, duplication: 0.1 }, 1)
  history = simulation.history(100.0)
  sent = history.count(event => event is :sent(each) and kind_of(each) == kind)
  repeated = history.count(event => event is :duplicated(each) and kind_of(each) == kind)
  lost = history.count(event => event is :lost(each) and kind_of(each) == kind)
  expect sent > 1000
  expect is_near(repeated, 0.1 * F64(sent)) and is_near(lost, 0.25 * F64(sent + repeated))
}

test "a node picks each of its contacts equally often" {
  star = Group(
    List.filled(21, ("", Reading { vote: 0 })),
    List.filled_by(20, at => (Size(0), Size(at + 1))),
  )
  var picks = [0; 21]
  for seed in 0..2000 {
    var simulation = Simulation(star, calm, seed)
    while simulation.network.nodes[0].waiting_for is none { simulation.wake_node() }
    if simulation.network.nodes[0].waiting_for is some(partner) { picks[partner] += 1 }
  }

  expect picks[1..].all(count => is_near(count, 100.0))
}
