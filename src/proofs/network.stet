// Why the network's claims hold: the facts that every step keeps true.
part of network

spec fn are_addresses_sound(nodes: [Node]) -> Bool {
  every id, each in nodes {
    each.id == id and if each.waiting_for is some(partner) { partner < nodes.size }
  }
}

// Nobody has a receipt for an exchange that hasn't been opened.
spec fn are_receipts_sound(nodes: [Node]) -> Bool {
  every opener in nodes {
    every partner in nodes {
      if partner.receipts.get(opener.id) is some(receipt) { receipt.exchange <= opener.exchange }
    }
  }
}

// An offer has either been decided, or still shows its opener's frozen vote.
spec fn is_offer_sound(nodes: [Node], offer: Offer) -> Bool {
  if offer.from >= nodes.size or offer.to >= nodes.size { return false }
  opener = nodes[offer.from]
  (nodes[offer.to].receipts.get(offer.from) is some(receipt) and receipt.exchange >= offer.exchange)
    or (opener.waiting_for == offer.to
      and opener.exchange == offer.exchange
      and opener.round == offer.round
      and opener.vote == offer.vote)
}

// An answer that's awaited shows the receipt that its sender has saved.
spec fn is_answer_sound(nodes: [Node], answer: Answer) -> Bool {
  if answer.from >= nodes.size or answer.to >= nodes.size { return false }
  opener = nodes[answer.to]
  answer.receipt.exchange <= opener.exchange
    and if opener.awaits(answer) { nodes[answer.from].receipts.get(answer.to) == answer.receipt }
}

// A report for the current round shows the vote that its sender set aside.
spec fn is_report_sound(nodes: [Node], round: Int, report: Report) -> Bool {
  voter = nodes.get(report.from) else return false
  report.round <= voter.round
    and if report.round == round { report.stance == voter.counted.stance() }
}

spec fn is_sound(nodes: [Node], round: Int, sent: Message) -> Bool {
  match sent {
    :offer(offer) => is_offer_sound(nodes, offer)
    :answer(answer) => is_answer_sound(nodes, answer)
    :poll(poll) => poll.to < nodes.size and poll.round <= round
    :report(report) => is_report_sound(nodes, round, report)
  }
}

// No node is ahead of the collector, and each report that it has is true.
spec fn is_count_sound(nodes: [Node], counter: Collector) -> Bool {
  counter.reports.size == nodes.size and every id, voter in nodes {
    voter.round <= counter.round
      and (if voter.deferred_poll is some(poll) { poll.round <= counter.round })
      and if counter.reports[id] is some(stance) {
        voter.round == counter.round and stance == voter.counted.stance()
      }
  }
}

// A certificate rests on a count that every node joined, with a vote that backs it.
spec fn is_certificate_sound(nodes: [Node], counter: Collector) -> Bool {
  verdict = counter.verdict else return true
  every voter in nodes {
    voter.round == counter.round and backs(voter.counted, verdict)
  }
}

// The nodes in a round only meet each other. So if they all backed a verdict as they joined, they
// still do, and so do the shares that have been saved for them.
spec fn does_agreement_last(nodes: [Node], round: Int, verdict: Verdict) -> Bool {
  (any voter in nodes { voter.round == round and not backs(voter.counted, verdict) })
    or every id, voter in nodes {
      if voter.round == round {
        backs(voter.vote, verdict) and backs(due(nodes, id), verdict)
      }
    }
}

// Once every node has reported, the stances settle the total's sign, unless both sides have weight.
proof fn full_count_shows_sign(nodes: [Node], counter: Collector) {
  require is_count_sound(nodes, counter)
  claim if counter.reports.all(report => report is not none) {
    total = total_counted(nodes, counter.round)
    (has_plus, has_minus) = (counter.reports.has(:plus), counter.reports.has(:minus))
    (has_plus and has_minus) or (has_plus == (total > 0) and has_minus == (total < 0))
  }
}

// Restates the total for code that loops over the nodes.
pub proof fn votes_due_add_up(network: Network) {
  claim network.nodes.sum(voter => weight_due(network.nodes, voter.id)) == network.original.sum()
}

// Restates it for a list of the votes that are due.
pub proof fn listed_votes_add_up(network: Network, votes: [Vote]) {
  require votes.size == network.nodes.size
  require every id, vote in votes { vote == due(network.nodes, id) }
  claim votes.sum(vote => vote.weight) == network.original.sum()
}

proof fn no_weight_moves(before: [Node], after: [Node], round: Int) {
  require before.size == after.size
  require every id in 0..before.size { weight_due(before, id) == weight_due(after, id) }
  require every id in 0..before.size {
    weight_counted(before, round, id) == weight_counted(after, round, id)
  }

  claim total_due(before) == total_due(after)
  claim total_counted(before, round) == total_counted(after, round)
}

// Weight that moves between two terms leaves their sum as it was.
proof fn transfer_keeps_sum(
  size: Int,
  a: Int,
  b: Int,
  before: fn(Int) -> Int,
  after: fn(Int) -> Int,
) {
  require 0 <= a < size, 0 <= b < size, before(a) + before(b) == after(a) + after(b)
  require every id in 0..size { id == a or id == b or before(id) == after(id) }
  claim range_list(0, size).sum(before) == range_list(0, size).sum(after)

  sum_differs_at(range_list(0, size), a, before, id => if id == a { after(id) } else { before(id) })
  sum_differs_at(range_list(0, size), b, id => if id == a { after(id) } else { before(id) }, after)
}
