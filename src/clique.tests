fn graph_of(count: Size, edges: [(Size, Size)]) -> List<BitSet> {
  var neighbours = List.filled(count, BitSet.new())
  for (a, b) in edges {
    neighbours[a].add(b)
    neighbours[b].add(a)
  }

  neighbours
}

// A triangle, and then a ring of five, which needs as many colours and is tried first.
const triangle_and_ring: [(Size, Size)] = [
  (0, 1),
  (1, 2),
  (0, 2),
  (3, 4),
  (4, 5),
  (5, 6),
  (6, 7),
  (7, 3),
]

test "the search looks past the first clique" {
  expect largest(graph_of(8, triangle_and_ring), 1000).sorted() == [0, 1, 2]
}

test "with no steps to spend, the search still finds a clique" {
  expect largest(graph_of(8, triangle_and_ring), 0).sorted() == [6, 7]
}
