// A contact graph with a vote on each node.
import graph
import ./message { NodeId }
import ./reading { Reading, units_per_vote }
import ./refusal { Refusal }

pub data Member { name: Text, contacts: List<NodeId> = [] }

// It's connected and not empty, or else it would have no majority to find.
pub type Group {
  // Every trial has its own votes, but shares these, since there may be millions of links.
  pub readonly members: Frozen<List<Member>>,
  pub readonly readings: List<Reading>,  // each member's vote
}
  claim @readings.size == @members.size

// A link works both ways, and counts once however often it's listed.
pub fn Group.new(votes: [(Text, Reading)], links: [(NodeId, NodeId)]) -> Group {
  claim if succeeds and every vote in votes { vote.1.rounded_off == 0 } {
    is_result_as_written(result)
  }

  if votes.is_empty() { fail Refusal { reason: "there are no votes" } }

  var members = votes.map(((name, _)) => Member { name })
  var islands = graph.UnionFind()
  for (a, b) in links {
    members[a].contacts.push(b)
    members[b].contacts.push(a)
    _ = islands.union(a, b)
  }

  for id in 0..members.size {
    if islands.find(id) != islands.find(0) {
      fail Refusal { reason: "no chain of links joins {members[0].name} to {members[id].name}" }
    }

    members[id].contacts.sort()
    members[id].contacts.dedup()
  }

  Group { members: Frozen.of(members), readings: votes.map(((_, reading)) => reading) }
}

pub spec fn have_same_contacts(a: Group, b: Group) -> Bool {
  a.members.size == b.members.size
    and every id, member in a.members { member.contacts == b.members[id].contacts }
}

pub fn Group.with_votes(self, votes: [Int]) -> Group {
  require votes.size == @members.size
  claim result.votes() == votes
  claim result.total() == votes.sum()
  claim have_same_contacts(result, self)
  claim is_result_as_written(result)

  Group { members: @members, readings: votes.map(vote => Reading { vote }) }
}

// The whole numbers that the nodes start with.
pub fn Group.votes(self) -> List<Int> {
  claim result.size == @readings.size and every id, vote in result { vote == @readings[id].vote }

  @readings.map(reading => reading.vote)
}

pub fn Group.total(self) -> i128 {
  claim result == @votes().sum()

  @readings.sum(reading => i128(reading.vote))
}

// The sum of the votes before they were rounded, in units.
pub spec fn written_total(group: Group) -> Int {
  group.total() * units_per_vote + group.readings.sum(reading => reading.rounded_off)
}

pub spec fn is_result_as_written(group: Group) -> Bool {
  (group.total() > 0) == (written_total(group) > 0)
    and (group.total() < 0) == (written_total(group) < 0)
}

pub fn Group.link_count(self) -> Int { @members.sum(member => member.contacts.size) / 2 }
