// All the nodes and the messages between them, with a method for each thing that can happen.
// The caller chooses what happens next, so the claims hold for any order of events and any faults.
import ./census { Verdict, backs }
import ./collector { Collector }
import ./message { Answer, Message, NodeId, Offer, Poll, Report }
import ./node { Node }
import ./vote { Vote }

part proofs/network

pub type Network {
  pub readonly original: List<Int>,
  pub readonly nodes: List<Node>,
  pub readonly collector: Collector,
  pub readonly wire: List<Message> = [],  // sent, and not yet delivered or lost
}
  claim every method { @original == old @original }
  claim @nodes.size == @original.size
  // The sum of all votes, including those in unfinished exchanges, never changes.
  claim total_due(@nodes) == @original.sum()
  // A certified winner matches the sign of the original total, and only an exact tie is called one.
  claim if @collector.verdict is some(verdict) { verdict == true_verdict(@original.sum()) }
  // A certificate is final, and every node backs it, even those that hold no weight.
  claim every method {
    (old @collector.verdict) is none or @collector.verdict == old @collector.verdict
  }
  claim if @collector.verdict is some(verdict) {
    every voter in @nodes { backs(voter.vote, verdict) }
  }
  // Each count is consistent: the votes that it's taken from add up to the original total.
  claim total_counted(@nodes, @collector.round) == @original.sum()
  claim is_count_sound(@nodes, @collector)
  claim is_certificate_sound(@nodes, @collector)
  claim every verdict: Verdict { does_agreement_last(@nodes, @collector.round, verdict) }
  claim are_addresses_sound(@nodes) and are_receipts_sound(@nodes)
  claim every sent in @wire { is_sound(@nodes, @collector.round, sent) }

pub spec fn true_verdict(total: Int) -> Verdict {
  if total > 0 { :win(:plus) } else if total < 0 { :win(:minus) } else { :tie }
}

// The vote that a node holds, or if its partner has saved a share for it, that share.
pub spec fn due(nodes: [Node], id: Int) -> Vote {
  opener = nodes.get(id) else return Vote { weight: 0 }
  if opener.waiting_for is some(partner)
      and partner < nodes.size
      and nodes[partner].receipts.get(opener.id) is some(receipt)
      and receipt.exchange == opener.exchange
      and receipt.share is some(share) {
    return share
  }

  opener.vote
}

spec fn weight_due(nodes: [Node], id: Int) -> Int { due(nodes, id).weight }

pub spec fn are_votes_same(after: [Node], before: [Node]) -> Bool {
  every id in 0..before.size { due(after, id) == due(before, id) }
}

spec fn total_due(nodes: [Node]) -> Int {
  range_list(0, nodes.size).sum(id => weight_due(nodes, id))
}

// The weight that a node has set aside for this round, or else what it would bring to it.
spec fn weight_counted(nodes: [Node], round: Int, id: Int) -> Int {
  voter = nodes.get(id) else return 0
  if voter.round == round { voter.counted.weight } else { weight_due(nodes, id) }
}

spec fn total_counted(nodes: [Node], round: Int) -> Int {
  range_list(0, nodes.size).sum(id => weight_counted(nodes, round, id))
}

pub fn Network.new(take votes: List<Int>) -> Network {
  claim result.original == old votes

  // Each node starts with its own vote, and no leaning.
  claim result.nodes.size == old votes.size
  claim every id, weight in old votes { due(result.nodes, id) == Vote { weight } }

  nodes = List.filled_by(votes.size, id => Node(id, votes[id]))
  Network { nodes, collector: Collector(votes.size), original: votes }
}

// The vote that a node will hold once its unfinished exchange is over. No node can see this.
pub fn Network.vote_due(self, id: NodeId) -> Vote {
  claim result == due(@nodes, id)

  opener = @nodes[id]
  partner = opener.waiting_for else return opener.vote
  receipt = @nodes[partner].receipts.get(id) else return opener.vote
  if receipt.exchange == opener.exchange { receipt.share else opener.vote } else { opener.vote }
}

pub fn Network.wake(edit self, id: NodeId, contact: NodeId) {
  require id < @nodes.size, contact < @nodes.size
  claim are_votes_same(@nodes, old @nodes)

  spec before = @nodes
  @wire.push(:offer(@nodes[id].wake(contact)))
  proof no_weight_moves(before, @nodes, @collector.round)
}

pub fn Network.wake_collector(edit self) {
  claim are_votes_same(@nodes, old @nodes)

  proof full_count_shows_sign(@nodes, @collector)
  polls = @collector.wake()
  @wire.append(polls.map(poll => Message.poll(poll)))
}

// The rest of a crash is told by `lose`: the message in hand, the ones that were about to be sent,
// and those that arrive while the node is down.
pub fn Network.crash(edit self, id: NodeId) {
  claim are_votes_same(@nodes, old @nodes)

  @nodes[id].crash()
}

pub fn Network.lose(edit self, at: Size) {
  claim are_votes_same(@nodes, old @nodes)

  _ = @wire.swap_remove(at)
}

pub fn Network.duplicate(edit self, at: Size) {
  claim are_votes_same(@nodes, old @nodes)

  @wire.push(@wire[at])
}

pub fn Network.deliver(edit self, at: Size) {
  // Only an offer changes any votes: those of its two nodes, which end up at most one apart.
  claim every id in 0..@nodes.size {
    due(@nodes, id) == due(old @nodes, id)
      or ((old @wire)[at] is :offer(offer)
        and (id == offer.from or id == offer.to)
        and -1 <= weight_due(@nodes, offer.from) - weight_due(@nodes, offer.to) <= 1)
  }

  match @wire.swap_remove(at) {
    :offer(offer) => @deliver_offer(offer)
    :answer(answer) => @deliver_answer(answer)
    :poll(poll) => @deliver_poll(poll)
    :report(report) => @collector.receive_report(report)
  }
}

fn Network.deliver_offer(edit self, offer: Offer) {
  proved require is_offer_sound(@nodes, offer)

  spec before = @nodes
  @wire.push(:answer(@nodes[offer.to].receive_offer(offer)))
  proof transfer_keeps_sum(
    before.size,
    offer.from,
    offer.to,
    id => weight_due(before, id),
    id => weight_due(@nodes, id),
  )
  proof transfer_keeps_sum(
    before.size,
    offer.from,
    offer.to,
    id => weight_counted(before, @collector.round, id),
    id => weight_counted(@nodes, @collector.round, id),
  )
}

fn Network.deliver_answer(edit self, answer: Answer) {
  proved require is_answer_sound(@nodes, answer)

  spec before = @nodes
  if @nodes[answer.to].receive_answer(answer) is some(report) { @wire.push(:report(report)) }
  proof no_weight_moves(before, @nodes, @collector.round)
}

fn Network.deliver_poll(edit self, poll: Poll) {
  proved require poll.round <= @collector.round

  spec before = @nodes
  if @nodes[poll.to].receive_poll(poll) is some(report) { @wire.push(:report(report)) }
  proof no_weight_moves(before, @nodes, @collector.round)
}
