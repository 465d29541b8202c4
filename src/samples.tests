// Inputs that several modules' tests share.
import ./group { Group }
import ./simulation { Conditions }

pub const stormy = Conditions {
  loss: 0.3,
  duplication: 0.3,
  delay: 0.5,
  crash_rate: 0.1,
  downtime: 2.0,
}

// Its nodes are named n0, n1 and so on.
pub fn line_of(votes: [Int]) -> Group {
  Group(
    List.filled_by(votes.size, id => ("n{id}", votes[id])),
    List.filled_by(votes.size - 1, id => (Size(id), Size(id + 1))),
  )
}
