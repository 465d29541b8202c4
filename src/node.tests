test "a handshake averages two votes" {
  var ann = Node(0, 9), bo = Node(1, -2)
  _ = ann.receive_answer(bo.receive_offer(ann.wake(1)))
  expect (ann.vote.weight, bo.vote.weight) == (3, 4)
  expect ann.waiting_for is none
}

test "an unanswered offer is repeated, to the same partner" {
  var ann = Node(0, 9)
  offer = ann.wake(1)
  expect ann.wake(2) == offer
}

test "a repeated offer gets the same answer, even after the partner has met someone else" {
  var ann = Node(0, 8), bo = Node(1, 0), cy = Node(2, -10)
  offer = ann.wake(1)
  answer = bo.receive_offer(offer)
  _ = bo.receive_offer(cy.wake(1))
  expect bo.receive_offer(offer) == answer
  expect bo.vote.weight == -3
}

test "offers that cross are both declined, and stay declined" {
  var ann = Node(0, 9), bo = Node(1, -2)
  (from_ann, from_bo) = (ann.wake(1), bo.wake(0))
  (to_ann, to_bo) = (bo.receive_offer(from_ann), ann.receive_offer(from_bo))
  _ = ann.receive_answer(to_ann)
  _ = bo.receive_answer(to_bo)
  expect bo.receive_offer(from_ann) == to_ann
  expect (ann.vote.weight, bo.vote.weight) == (9, -2)
  expect ann.waiting_for is none and bo.waiting_for is none
}

test "messages from an earlier exchange change nothing" {
  var ann = Node(0, 1), bo = Node(1, 0)
  first_offer = ann.wake(1)
  first_answer = bo.receive_offer(first_offer)
  _ = ann.receive_answer(first_answer)
  _ = bo.receive_offer(ann.wake(1))

  before = (ann, bo)
  _ = bo.receive_offer(first_offer)
  _ = ann.receive_answer(first_answer)
  expect (ann, bo) == before
}

test "a poll waits for the end of an exchange" {
  var ann = Node(0, 1), bo = Node(1, -5)
  offer = ann.wake(1)
  expect ann.receive_poll(Poll { to: 0, round: 1 }) is none
  expect ann.receive_answer(bo.receive_offer(offer)) == Report { from: 0, round: 1, stance: :minus }
}

test "a vote that moves to a node that's yet to be polled isn't counted twice" {
  var ann = Node(0, 1), bo = Node(1, 0)
  expect ann.receive_poll(Poll { to: 0, round: 1 })?.stance == :plus
  _ = bo.receive_offer(ann.wake(1))
  expect bo.vote.weight == 1
  expect bo.receive_poll(Poll { to: 1, round: 1 })?.stance == :undecided
}

test "a vote can't dodge the count by moving to a node that's already polled" {
  var ann = Node(0, 1), bo = Node(1, 0)
  _ = bo.receive_poll(Poll { to: 1, round: 1 })
  expect bo.receive_offer(ann.wake(1)).receipt.share is none
}
