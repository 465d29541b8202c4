// Standard contact graphs, and votes with a chosen margin.
import random
import ./group { Group, is_result_as_written }
import ./message { NodeId }
import ./reading { Reading }

pub type Shape = complete | random | grid | star | ring | line

pub const max_nodes = 1_000_000
pub const max_complete_nodes = 4000  // Its links grow as the square of its size.
pub type NodeCount = Int where 1 <= it <= max_nodes

// Returns a group in which everyone abstains. Only a random graph uses `rng`.
pub fn Shape.build(self, size: NodeCount, edit rng: random.Rng) -> Group {
  claim result.members.size == size and is_result_as_written(result)

  Group(
    List.filled_by(size, id => ("n{id}", Reading { vote: 0 })),
    @links(size, edit rng),
  ) catch _ {
    panic("every shape is connected")
  }
}

// Each node is linked to at least one earlier node, which keeps the graph connected.
fn Shape.links(self, size: NodeCount, edit rng: random.Rng) -> List<(NodeId, NodeId)> {
  var links = List<(NodeId, NodeId)>()
  width = (size - 1).isqrt() + 1
  for id in 1..size {
    match self {
      :complete => for earlier in 0..id { links.push((earlier, id)) }
      :random => {
        links.push((rng.below(id), id))
        links.push(((id + rng.between(1, size - 1)) % size, id))
      }
      :grid => {
        if id % width > 0 { links.push((id - 1, id)) }
        if id >= width { links.push((id - width, id)) }
      }
      :star => links.push((0, id))
      :ring | :line => links.push((id - 1, id))
    }
  }

  if self == :ring and size > 2 { links.push((0, size - 1)) }
  links
}

// Returns votes of +1 and -1 that add up to `margin`. One node abstains if they can't otherwise.
pub fn votes_with_margin(size: Size, margin: Int) -> List<Int> {
  require -size <= margin <= size
  claim result.size == size and result.sum() == margin

  spare = size - margin.abs()
  var votes = List<Int>()
  votes.reserve(size)
  votes.grow_by(margin.abs(), margin.sign())
  votes.grow_by(spare / 2, 1)
  votes.grow_by(spare / 2, -1)
  votes.grow_by(spare % 2, 0)
  votes
}
