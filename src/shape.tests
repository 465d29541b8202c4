fn contacts(shape: Shape, size: NodeCount, seed: Int = 1) -> List<List<NodeId>> {
  var rng = random.new(seed)
  shape.build(size, edit rng).members.map(member => member.contacts)
}

test "each shape has its links" {
  expect contacts(:complete, 4) == [[1, 2, 3], [0, 2, 3], [0, 1, 3], [0, 1, 2]]
  expect contacts(:star, 4) == [[1, 2, 3], [0], [0], [0]]
  expect contacts(:ring, 4) == [[1, 3], [0, 2], [1, 3], [0, 2]]
  expect contacts(:line, 4) == [[1], [0, 2], [1, 3], [2]]
  expect contacts(:grid, 4) == [[1, 2], [0, 3], [0, 3], [1, 2]]
  expect contacts(:grid, 5) == [[1, 3], [0, 2, 4], [1], [0, 4], [1, 3]]
  expect contacts(:random, 20, seed: 1) != contacts(:random, 20, seed: 2)
}

test "every shape of every size is connected, with no node linked to itself" {
  size = each(1..=12)
  built = contacts(each(Shape.all), size)
  expect built.size == size
  for id, others in built { expect not others.has(id) }
}

test "one node abstains when the margin needs it" {
  expect votes_with_margin(4, 2) == [1, 1, 1, -1]
  expect votes_with_margin(4, -1) == [-1, 1, -1, 0]
  expect votes_with_margin(1, 0) == [0]
}

test "a grid is as square as it can be" {
  (size, width) = each((9, 3), (10, 4), (16, 4), (17, 5), (36, 6))
  expect contacts(:grid, size)[0] == [1, width]
}

test "a random graph has about two links for each node" {
  links = contacts(:random, 200, seed: each(0..5)).sum(others => others.size) / 2
  expect 380 < links <= 398
}
