// Every node's vote, with running totals, so that a look at a large group needn't visit each node.
import ./census { Census }
import ./message { NodeId }
import ./vote { Stance, Vote }

pub type Tally {
  pub readonly votes: List<Vote>,
  pub readonly census: Census,
  pub readonly plus_weight: i128,   // the sum of the positive votes
  pub readonly minus_weight: i128,  // the sum of the negative ones, without its sign
}
  claim every stance: Stance {
    @census.count(stance) == @votes.count(vote => vote.stance() == stance)
  }
  claim @census.size() == @votes.size
  claim @plus_weight - @minus_weight == @votes.sum(vote => vote.weight)
  claim @plus_weight == @votes.sum(vote => max(vote.weight, 0))
  claim @minus_weight == @votes.sum(vote => max(-vote.weight, 0))

pub fn Tally.new(take votes: List<Vote>) -> Tally {
  claim result.votes == old votes

  Tally {
    census: Census.of(votes.map(vote => vote.stance())),
    plus_weight: votes.sum(vote => plus_part(vote)),
    minus_weight: votes.sum(vote => minus_part(vote)),
    votes,
  }
}

pub fn Tally.set(edit self, id: NodeId, vote: Vote) {
  before = @votes[id]
  if vote == before { return }  // Most offers change nothing, so this saves time.
  @votes[id] = vote
  @census.move(before.stance(), vote.stance())
  @plus_weight += plus_part(vote) - plus_part(before)
  @minus_weight += minus_part(vote) - minus_part(before)
}

fn plus_part(vote: Vote) -> i128 { max(i128(vote.weight), 0) }

fn minus_part(vote: Vote) -> i128 { max(-i128(vote.weight), 0) }
