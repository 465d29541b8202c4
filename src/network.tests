import random

fn Network.held(self) -> List<Int> { @nodes.map(each => each.vote.weight) }

fn Network.deliver_all(edit self) {
  while not @wire.is_empty() { @deliver(0) }
}

test "weight whose answer was lost is recovered from the receipt" {
  var network = Network([10, -4])
  network.wake(0, 1)
  network.deliver(0)
  network.lose(0)
  expect network.held() == [10, 3]
  expect network.vote_due(0).weight == 3

  network.wake(0, 1)
  network.deliver_all()
  expect network.held() == [3, 3]
}

test "a tie isn't called a win while the opposing vote is in an unfinished exchange" {
  var network = Network([0, -1, 1])
  network.wake(0, 1)
  network.deliver(0)
  network.lose(0)
  network.wake(1, 2)
  network.deliver_all()
  expect network.held() == [0, 1, 0]

  for _ in 0..3 {
    network.wake_collector()
    network.deliver_all()
  }

  expect network.collector.reports[0] is none
  expect network.finish() == :tie
}

test "an exchange and a count both resume after a crash at each end" {
  var network = Network([10, -4])
  network.wake(0, 1)
  network.deliver(0)
  network.lose(0)
  network.wake_collector()
  network.deliver_all()
  expect network.nodes[0].deferred_poll is not none

  for id in 0..2 { network.crash(id) }
  expect network.nodes[0].deferred_poll is none
  expect network.finish() == :win(:plus)
  expect network.held() == [3, 3]
}

// Carries on with no more faults. The meetings are random, since in a fixed rotation two opposite
// votes can chase each other around a ring forever.
fn Network.finish(edit self) -> Verdict? {
  var rng = random.new(1)
  for _ in 0..60 {
    id = rng.below(@nodes.size)
    @wake(id, (id + 1) % @nodes.size)
    @wake_collector()
    @deliver_all()
  }

  @collector.verdict
}

type Id = Int where 0 <= it <= 2
type Weight = Int where -5 <= it <= 5

type Step =
  | wake(Id, Id)
  | wake_collector
  | crash(Id)
  | deliver(u8)
  | deliver_all
  | lose(u8)
  | duplicate(u8)

fn Network.play(edit self, step: Step) {
  match step {
    :wake(id, contact) => @wake(id, contact)
    :wake_collector => @wake_collector()
    :crash(id) => @crash(id)
    :deliver_all => @deliver_all()
    :deliver(at) => if @wire.size > 0 { @deliver(at % @wire.size) }
    :lose(at) => if @wire.size > 0 { @lose(at % @wire.size) }
    :duplicate(at) => if @wire.size > 0 { @duplicate(at % @wire.size) }
  }
}

test "after any faults, one retry each ends every exchange with the total intact" (
  votes: [Weight; 3],
  steps: List<Step>,
) {
  var network = Network(votes.map(weight => Int(weight)))
  for step in steps { network.play(step) }
  for id in 0..3 {
    if network.nodes[id].waiting_for is some(partner) { network.wake(id, partner) }
  }

  network.deliver_all()
  expect network.nodes.all(each => each.waiting_for is none)
  expect network.held().sum() == votes[0] + votes[1] + votes[2]
}

test "after any faults, the true verdict is still reached" (votes: [Weight; 3], steps: List<Step>) {
  var network = Network(votes.map(weight => Int(weight)))
  for step in steps { network.play(step) }
  total = votes[0] + votes[1] + votes[2]
  expected: Verdict = if total == 0 {
    :tie
  } else {
    :win(if total > 0 { :plus } else { :minus })
  }

  expect network.finish() == expected
}
