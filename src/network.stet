// All the nodes and the messages between them, with a method for each thing that can happen.
// The caller chooses what happens next, so the claims hold for any order of events and any faults.
import ./message { Answer, Message, NodeId, Offer }
import ./node { Node }
import ./vote { Vote }

pub type Network {
  pub readonly original: List<Int>,
  pub readonly nodes: List<Node>,
  pub readonly wire: List<Message> = [],  // sent, and not yet delivered or lost
}
  // The sum of all votes, including those in unfinished exchanges, never changes.
  claim total_due(@nodes) == @original.sum()
  claim are_addresses_sound(@nodes) and are_receipts_sound(@nodes)
  claim every sent in @wire { is_sound(@nodes, sent) }

// The weight that a node holds, or if its partner has saved a share for it, that share's.
spec fn weight_due(nodes: [Node], id: Int) -> Int {
  opener = nodes.get(id) else return 0
  if opener.waiting_for is some(partner)
      and partner < nodes.size
      and nodes[partner].receipts.get(opener.id) is some(receipt)
      and receipt.exchange == opener.exchange
      and receipt.share is some(share) {
    return share.weight
  }

  opener.vote.weight
}

spec fn total_due(nodes: [Node]) -> Int {
  range_list(0, nodes.size).sum(id => weight_due(nodes, id))
}

spec fn are_addresses_sound(nodes: [Node]) -> Bool {
  every id, each in nodes {
    each.id == id and if each.waiting_for is some(partner) { partner < nodes.size }
  }
}

// Nobody has a receipt for an exchange that hasn't been opened.
spec fn are_receipts_sound(nodes: [Node]) -> Bool {
  every opener in nodes {
    every partner in nodes {
      if partner.receipts.get(opener.id) is some(receipt) { receipt.exchange <= opener.exchange }
    }
  }
}

// An offer has either been decided, or still shows its opener's frozen vote.
spec fn is_offer_sound(nodes: [Node], offer: Offer) -> Bool {
  if offer.from >= nodes.size or offer.to >= nodes.size { return false }
  opener = nodes[offer.from]
  (nodes[offer.to].receipts.get(offer.from) is some(receipt) and receipt.exchange >= offer.exchange)
    or (opener.waiting_for == offer.to
      and opener.exchange == offer.exchange
      and opener.vote == offer.vote)
}

// An answer that's awaited shows the receipt that its sender has saved.
spec fn is_answer_sound(nodes: [Node], answer: Answer) -> Bool {
  if answer.from >= nodes.size or answer.to >= nodes.size { return false }
  opener = nodes[answer.to]
  answer.receipt.exchange <= opener.exchange
    and if opener.awaits(answer) { nodes[answer.from].receipts.get(answer.to) == answer.receipt }
}

spec fn is_sound(nodes: [Node], sent: Message) -> Bool {
  match sent {
    :offer(offer) => is_offer_sound(nodes, offer)
    :answer(answer) => is_answer_sound(nodes, answer)
  }
}

// Weight that moves between two terms leaves their sum as it was.
proof fn transfer_keeps_sum(
  size: Int,
  a: Int,
  b: Int,
  before: fn(Int) -> Int,
  after: fn(Int) -> Int,
) {
  require 0 <= a < size, 0 <= b < size, before(a) + before(b) == after(a) + after(b)
  require every id in 0..size { id == a or id == b or before(id) == after(id) }
  claim range_list(0, size).sum(before) == range_list(0, size).sum(after)

  sum_differs_at(range_list(0, size), a, before, id => if id == a { after(id) } else { before(id) })
  sum_differs_at(range_list(0, size), b, id => if id == a { after(id) } else { before(id) }, after)
}

pub fn Network.new(votes: [Int]) -> Network {
  claim result.original == votes

  Network { original: votes, nodes: List.filled_by(votes.size, id => Node(id, votes[id])) }
}

// The vote that a node will hold once its unfinished exchange is over. No node can see this.
pub fn Network.vote_due(self, id: NodeId) -> Vote {
  claim result.weight == weight_due(@nodes, id)

  opener = @nodes[id]
  partner = opener.waiting_for else return opener.vote
  receipt = @nodes[partner].receipts.get(id) else return opener.vote
  if receipt.exchange == opener.exchange { receipt.share else opener.vote } else { opener.vote }
}

pub fn Network.wake(edit self, id: NodeId, contact: NodeId) {
  require id < @nodes.size, contact < @nodes.size

  spec before = @nodes
  @wire.push(:offer(@nodes[id].wake(contact)))
  prove every each in 0..@nodes.size { weight_due(@nodes, each) == weight_due(before, each) }
}

pub fn Network.lose(edit self, at: Size) { _ = @wire.swap_remove(at) }

pub fn Network.duplicate(edit self, at: Size) { @wire.push(@wire[at]) }

pub fn Network.deliver(edit self, at: Size) {
  match @wire.swap_remove(at) {
    :offer(offer) => @deliver_offer(offer)
    :answer(answer) => @deliver_answer(answer)
  }
}

fn Network.deliver_offer(edit self, offer: Offer) {
  proved require is_offer_sound(@nodes, offer)

  spec before = @nodes
  @wire.push(:answer(@nodes[offer.to].receive_offer(offer)))
  proof transfer_keeps_sum(
    before.size,
    offer.from,
    offer.to,
    id => weight_due(before, id),
    id => weight_due(@nodes, id),
  )
}

fn Network.deliver_answer(edit self, answer: Answer) {
  proved require is_answer_sound(@nodes, answer)

  spec before = @nodes
  @nodes[answer.to].receive_answer(answer)
  prove every each in 0..@nodes.size { weight_due(@nodes, each) == weight_due(before, each) }
}
