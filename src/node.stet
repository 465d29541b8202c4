// The rules that one node follows. It sees only its own state and the message in hand.
//
// An exchange is a handshake in three steps:
// 1. The opener freezes its vote and offers it. It repeats the offer until it hears an answer.
// 2. The partner averages the two votes, keeps its own share, and saves the opener's in a receipt.
//    If it's busy, or in a later round, it saves a refusal. Either way, that's final.
// 3. The opener takes its share from the receipt, and is free again.
//
// The collector's counts are consistent without stopping anyone. A node sets its vote aside as it
// joins a round, it only joins one between exchanges, and it only averages with a node in the same
// round. So each exchange comes wholly before a count or wholly after it.
//
// Each method is one step. Its changes are saved all at once, before what it returns is sent.
import ./message { Answer, NodeId, Offer, Poll, Receipt, Report }
import ./vote { Vote, meet }

pub type Node {
  pub readonly id: NodeId,
  pub readonly vote: Vote,
  pub readonly exchange: Int = 0,  // the latest that it opened
  pub readonly waiting_for: NodeId? = none,
  // One receipt for each contact is enough, since a new offer shows that the last answer arrived.
  pub readonly receipts: Map<NodeId, Receipt> = Map(),
  pub readonly round: Int = 0,               // the latest count that it joined
  pub readonly counted: Vote,                // its vote as it joined
  pub readonly deferred_poll: Poll? = none,  // to answer when its exchange is over
}

pub fn Node.new(id: NodeId, weight: Int) -> Node {
  Node { id, vote: Vote { weight }, counted: Vote { weight } }
}

// Opens an exchange with `contact`, or repeats the offer that's still unanswered. A node never
// gives up on an offer, because its partner may already have taken its share.
pub fn Node.wake(edit self, contact: NodeId) -> Offer {
  partner = @waiting_for else contact
  if @waiting_for is none {
    @exchange += 1
    @waiting_for = partner
  }

  Offer { from: @id, to: partner, exchange: @exchange, round: @round, vote: @vote }
}

pub fn Node.receive_offer(edit self, offer: Offer) -> Answer {
  if @receipts.get(offer.from) is some(saved) and saved.exchange >= offer.exchange {
    return Answer { from: @id, to: offer.from, receipt: saved }
  }

  var receipt = Receipt { exchange: offer.exchange, share: none }
  if @waiting_for is none and offer.round >= @round {
    @join(offer.round)
    (theirs, ours) = meet(offer.vote, @vote)
    @vote = ours
    receipt.share = theirs
  }

  @receipts[offer.from] = receipt
  Answer { from: @id, to: offer.from, receipt }
}

pub fn Node.awaits(self, answer: Answer) -> Bool {
  @waiting_for == answer.from and @exchange == answer.receipt.exchange
}

pub fn Node.receive_answer(edit self, answer: Answer) -> Report? {
  if not @awaits(answer) { return none }
  if answer.receipt.share is some(share) { @vote = share }
  @waiting_for = none
  @receive_poll(try @deferred_poll.take())
}

pub fn Node.receive_poll(edit self, poll: Poll) -> Report? {
  if poll.round > @round and @waiting_for is not none {
    @deferred_poll = poll
    return none
  }

  @join(poll.round)
  Report { from: @id, round: @round, stance: @counted.stance() }
}

// A deferred poll is the one thing that isn't saved. The collector will ask again.
pub fn Node.crash(edit self) { @deferred_poll = none }

fn Node.join(edit self, round: Int) {
  if round > @round {
    @round = round
    @counted = @vote
  }
}
