import ./message { Answer, Offer, Poll, Receipt, Report }
import ./samples { line_of }
import ./vote { Vote }

fn said(event: Event) -> Text { describe(event, line_of([1, -1])) }

test "events name their nodes" {
  refusal = Answer { from: 1, to: 0, receipt: Receipt { exchange: 4, share: none } }
  expect said(:lost(:answer(refusal))) == "lost       n1 -> n0: answer #4, declined"
  expect said(:duplicated(:poll(Poll { to: 1, round: 2 })))
    == "duplicated (collector) -> n1: poll for count 2"
  expect said(:sent(:report(Report { from: 0, round: 2, stance: :plus })))
    == "sent       n0 -> (collector): plus in count 2"
  expect said(:crashed(1, :before_sending)) == "crashed    n1, between saving and sending"
  expect said(:restarted(1)) == "restarted  n1"
}

test "an offer tells what its node holds, and an answer tells that node's share" {
  offer = Offer { from: 0, to: 1, exchange: 4, round: 2, vote: Vote { weight: -7 } }
  answer = Answer { from: 1, to: 0, receipt: Receipt { exchange: 4, share: Vote { weight: -3 } } }
  expect said(:delivered(:offer(offer))) == "delivered  n0 -> n1: offer #4, I hold -7"
  expect said(:sent(:answer(answer))) == "sent       n1 -> n0: answer #4, your share is -3"
}
