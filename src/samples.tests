// Inputs that several modules' tests share.
import ./group { Group }
import ./reading { Reading }
import ./simulation { Conditions }

// Its messages take a little time, but nothing goes wrong.
pub const calm = Conditions {
  loss: 0.0,
  duplication: 0.0,
  delay: 0.05,
  crash_rate: 0.0,
  downtime: 2.0,
}

pub const stormy = Conditions {
  loss: 0.3,
  duplication: 0.3,
  delay: 0.5,
  crash_rate: 0.1,
  downtime: 2.0,
}

// Its nodes are named n0, n1 and so on.
pub fn line_of(votes: [Int]) -> Group {
  Group(
    List.filled_by(votes.size, id => ("n{id}", Reading { vote: votes[id] })),
    List.filled_by(votes.size - 1, id => (Size(id), Size(id + 1))),
  )
}

// The text of a line of nodes, which begins with their votes.
pub fn file_of(votes: [Text]) -> Text {
  var text = ""
  for id, vote in votes { text.add("vote v{id} {vote}\n") }
  for id in 1..votes.size { text.add("link v{id - 1} v{id}\n") }
  text
}
