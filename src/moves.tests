// Rotates five items along the chain to `end`, or returns none if no chain gets there.
fn rotated(starts: [Size], moves: [(Int, Int)], end: Size) -> List<Size>? {
  links = explore(5, starts, (from, to) => moves.has((from, to)))
  var items: List<Size?> = [0, 1, 2, 3, 4]
  rotate(edit items, links, try links.find_where(link => link.at == end))
  items.filter_map(item => item)
}

test "each item on a chain moves one link along, and the last goes back to its start" {
  expect rotated([3], [(3, 0), (0, 2), (0, 4), (4, 3)], 4) == [3, 1, 2, 4, 0]
}

test "a chain that ends where it starts moves nothing" {
  expect rotated([1], [(1, 0), (0, 1)], 1) == [0, 1, 2, 3, 4]
}

test "a chain is from the first start that has one, even if a later one is nearer" {
  expect rotated([4, 0, 2], [(0, 1), (1, 2)], 2) == [2, 0, 1, 3, 4]
}

test "a move only goes one way" {
  expect rotated([0], [(1, 0), (0, 2)], 1) is none
  expect rotated([], [(0, 1)], 1) is none
}
