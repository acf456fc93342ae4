import ./samples { Corner, at, loose_edges, merged, of_ring }

test "edges that only touch don't cross" {
  edge = Edge(at(0, 0), at(4, 4))
  expect edge.crosses(Edge(at(0, 4), at(4, 0)))
  expect not edge.crosses(Edge(at(0, 4), each(at(2, 2), at(4, 4), at(1, 2), at(9, 6))))
  expect not edge.crosses(Edge(at(1, 1), at(5, 5)))
}

test "edges that coincide are added up, and their rings are noted" {
  a = at(0, 0)
  b = at(1, 0)
  c = at(0, 1)
  var flattened = Set<RingId>()
  given = [
    Edge(a, c, source: of_ring(0)),
    Edge(b, c, source: of_ring(1)),
    Edge(a, b, source: of_ring(2)),
    Edge(c, b, source: of_ring(3)),
  ]
  expect merge(copy given[..], edit flattened)
    == [Edge(a, b, source: of_ring(2)), Edge(a, c, source: of_ring(0))]
  expect flattened == Set.of([1, 3])
}

test "a sum belongs to the earliest ring that runs its way" {
  (a, b) = (at(0, 0), at(1, 0))
  var flattened = Set<RingId>()
  given = [
    Edge(a, b, source: of_ring(2)),
    Edge(b, a, source: of_ring(0)),
    Edge(a, b, source: of_ring(1)),
  ]
  expect merge(copy given[..], edit flattened) == [Edge(a, b, source: of_ring(1))]
  expect flattened == Set.of([0, 2])
}

test "a ring that's to come last gives way to a later one" {
  (a, b) = (at(0, 0), at(1, 0))
  var flattened = Set<RingId>()
  given = [Edge(a, b, source: of_ring(1)), Edge(a, b, source: of_ring(2))]
  expect merge(copy given[..], edit flattened, last: Set.of([1])) == [Edge(a, b, 2, of_ring(2))]
  expect flattened == Set.of([1])
}

test "edges cancel out just if merging them leaves none" (ends: List<(Corner, Corner)>) {
  given = loose_edges(ends)
  expect cancel_out(given) == merged(given).is_empty()
  expect cancel_out(given + given.map(edge => edge.with_weight(-edge.weight)))
}
