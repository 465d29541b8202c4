// The rules that one node follows. It sees only its own state and the message in hand.
//
// An exchange is a handshake in three steps:
// 1. The opener freezes its vote and offers it. It repeats the offer until it hears an answer.
// 2. The partner averages the two votes, keeps its own share, and saves the opener's in a receipt.
//    If it's waiting on an offer of its own, it saves a refusal. Either way, that's final.
// 3. The opener takes its share from the receipt, and is free again.
//
// Each method is one step. Its changes are saved all at once, before what it returns is sent.
import ./message { Answer, NodeId, Offer, Receipt }
import ./vote { Vote, meet }

pub type Node {
  pub readonly id: NodeId,
  pub readonly vote: Vote,
  pub readonly exchange: Int = 0,  // the latest that it opened
  pub readonly waiting_for: NodeId? = none,
  // One receipt for each contact is enough, since a new offer shows that the last answer arrived.
  pub readonly receipts: Map<NodeId, Receipt> = Map(),
}

pub fn Node.new(id: NodeId, weight: Int) -> Node { Node { id, vote: Vote { weight } } }

// Opens an exchange with `contact`, or repeats the offer that's still unanswered. A node never
// gives up on an offer, because its partner may already have taken its share.
pub fn Node.wake(edit self, contact: NodeId) -> Offer {
  partner = @waiting_for else contact
  if @waiting_for is none {
    @exchange += 1
    @waiting_for = partner
  }

  Offer { from: @id, to: partner, exchange: @exchange, vote: @vote }
}

pub fn Node.receive_offer(edit self, offer: Offer) -> Answer {
  if @receipts.get(offer.from) is some(saved) and saved.exchange >= offer.exchange {
    return Answer { from: @id, to: offer.from, receipt: saved }
  }

  var receipt = Receipt { exchange: offer.exchange, share: none }
  if @waiting_for is none {
    (theirs, ours) = meet(offer.vote, @vote)
    @vote = ours
    receipt.share = theirs
  }

  @receipts[offer.from] = receipt
  Answer { from: @id, to: offer.from, receipt }
}

pub fn Node.awaits(self, answer: Answer) -> Bool {
  @waiting_for == answer.from and @exchange == answer.receipt.exchange
}

pub fn Node.receive_answer(edit self, answer: Answer) {
  if not @awaits(answer) { return }
  if answer.receipt.share is some(share) { @vote = share }
  @waiting_for = none
}
