// A contact graph with a vote on each node, and the text that describes one.
import graph
import ./message { NodeId }
import ./reading { Reading, max_decimals, units_in_one }
import ./refusal { Refusal }

pub data Member { name: Text, contacts: List<NodeId> = [] }

// It's connected and not empty, or else it would have no majority to find.
pub type Group {
  // Every trial has its own votes, but shares these, since there may be millions of links.
  pub readonly members: Frozen<List<Member>>,
  pub readonly readings: List<Reading>,  // each member's vote
}
  claim @readings.size == @members.size

// A link works both ways, and counts once however often it's listed.
pub fn Group.new(votes: [(Text, Reading)], links: [(NodeId, NodeId)]) -> Group {
  claim if succeeds and every vote in votes { vote.1.rounded_off == 0 } {
    is_result_as_written(result)
  }

  if votes.is_empty() { fail Refusal { reason: "there are no votes" } }

  var members = votes.map(((name, _)) => Member { name })
  var islands = graph.UnionFind()
  for (a, b) in links {
    members[a].contacts.push(b)
    members[b].contacts.push(a)
    _ = islands.union(a, b)
  }

  for id in 0..members.size {
    if islands.find(id) != islands.find(0) {
      fail Refusal { reason: "no chain of links joins {members[0].name} to {members[id].name}" }
    }

    members[id].contacts.sort()
    members[id].contacts.dedup()
  }

  Group { members: Frozen.of(members), readings: votes.map(((_, reading)) => reading) }
}

pub spec fn have_same_contacts(a: Group, b: Group) -> Bool {
  a.members.size == b.members.size
    and every id, member in a.members { member.contacts == b.members[id].contacts }
}

pub fn Group.with_votes(self, votes: [Int]) -> Group {
  require votes.size == @members.size
  claim result.votes() == votes
  claim result.total() == votes.sum()
  claim have_same_contacts(result, self)
  claim is_result_as_written(result)

  Group { members: @members, readings: votes.map(vote => Reading { vote }) }
}

// The whole numbers that the nodes start with.
pub fn Group.votes(self) -> List<Int> { @readings.map(reading => reading.vote) }

pub fn Group.total(self) -> i128 {
  claim result == @votes().sum()

  @readings.sum(reading => i128(reading.vote))
}

// The sum of the votes before they were rounded, in units.
pub spec fn written_total(group: Group) -> Int {
  group.total() * units_in_one + group.readings.sum(reading => reading.rounded_off)
}

pub spec fn is_result_as_written(group: Group) -> Bool {
  (group.total() > 0) == (written_total(group) > 0)
    and (group.total() < 0) == (written_total(group) < 0)
}

// Rounding each vote can change the result: 0.4, 0.4, 0.4 and -0.6 add up to 0.6, but round to -1.
// The nodes would then certify the wrong one, so this has to pass before a group's own votes are
// used.
pub fn Group.check_rounding(self, name: Str) {
  claim succeeds == is_result_as_written(self)

  total = @total()
  written = @written_sign()
  if total.sign() == written { return }

  sum = if written > 0 { "more than 0" } else if written < 0 { "less than 0" } else { "exactly 0" }
  advice = if @smallest_safe_factor() is some(factor) {
    "Multiply them all by {factor} to keep the result"
  } else {
    "No power of ten can keep the result in 64 bits"
  }

  fail Refusal {
    reason: "{name}: rounding would change the result. The votes add up to {sum} as written, but to"
      + " {total} once rounded. {advice}",
  }
}

// The first power of ten that the written votes could be multiplied by, so that they'd fit and
// rounding would keep their result. By the last one they're whole, so a larger one can't help.
fn Group.smallest_safe_factor(self) -> Int? {
  written = @written_sign()
  for power in 1..=max_decimals {
    factor = 10.pow(power)
    var total: i128 = 0
    for reading in @readings {
      // A vote that's too large stays so at every later power.
      scaled = try reading.times(factor)
      total += scaled.vote
    }

    if total.sign() == written { return factor }
  }

  none
}

// The written total may have too many units for an i128, so its whole part is kept apart.
fn Group.written_sign(self) -> i128 {
  rounded_off = @readings.sum(reading => i128(reading.rounded_off))
  whole = @total() + rounded_off.floor_div(units_in_one)
  if whole != 0 { whole.sign() } else { rounded_off.floor_mod(units_in_one).sign() }
}

pub fn Group.link_count(self) -> Int { @members.sum(member => member.contacts.size) / 2 }

fn invalid_line(index: Int, reason: Str) -> Refusal {
  Refusal { reason: "line {index + 1}: {reason}" }
}

// Unicode's line endings, apart from LF. CR LF comes first, so that it counts once.
const other_line_endings: List<Text> = [
  "\r\n",
  "\r",
  "\u{b}",
  "\u{c}",
  "\u{85}",
  "\u{2028}",
  "\u{2029}",
]

// `lines` only splits at LF, so a comment would run past any other ending and hide the votes below.
fn with_lf_endings(take text: Text) -> Text {
  for ending in other_line_endings { text = text.replace(ending, "\n") }
  text
}

// Reads lines of `vote NAME NUMBER` and `link NAME NAME`, in any order. A # begins a comment.
pub fn Group.parse(text: Str) -> Group {
  var ids = Map<Text, NodeId>()
  var votes = List<(Text, Reading)>()
  var named_links = List<(Int, Text, Text)>()
  for index, line in with_lf_endings(text).lines() {
    match line.cut('#').0.words().list() {
      [] => {}
      ["vote", name, number] => {
        if name.chars.any(c => c.is_unsafe_to_print()) {
          fail invalid_line(index, "a name can't have control characters")
        }

        if ids.has(name) { fail invalid_line(index, "{name} already has a vote") }
        reading = Reading.parse(number) catch e { fail invalid_line(index, e.reason) }
        ids[name] = votes.size
        votes.push((name, reading))
      }
      ["link", first, second] => named_links.push((index, first, second))
      else => fail invalid_line(index, "expected `vote NAME NUMBER` or `link NAME NAME`")
    }
  }

  var links = List<(NodeId, NodeId)>()
  for (index, first, second) in named_links {
    a = ids.get(first) else fail invalid_line(index, "{first} has no vote")
    b = ids.get(second) else fail invalid_line(index, "{second} has no vote")
    if a == b {
      fail invalid_line(index, "{first} can't be linked to itself")
    }

    links.push((a, b))
  }

  Group(votes, links)
}
