import ./samples { at, merged, ring }

fn enclosed(given: [Edge], edit damage: Damage) -> List<Edge> {
  find(given, winding => winding != 0, Grid(0), edit damage).boundary
}

fn shape(given: [Edge]) -> List<(Point, Point, Int)> {
  merged(copy given).map(edge => (edge.low, edge.high, edge.weight))
}

test "a ring in either direction gives the same counterclockwise boundary" {
  corners: List<(Int, Int)> = [(0, 0), (4, 0), (0, 4)]
  var damage = Damage {}
  expect enclosed(ring(each(corners, corners.reversed())), edit damage) == merged(ring(corners))
  expect damage == Damage {}
}

test "a cut is closed on both sides of the map" {
  given = [
    Edge(at(170, 0), at(180, 2)),
    Edge(at(-180, 2), at(-170, 4)),
    Edge(at(-170, 4), at(-180, 6)),
    Edge(at(180, 6), at(170, 0)),
  ]

  var damage = Damage {}
  expect shape(enclosed(given, edit damage))
    == shape(ring([(170, 0), (180, 2), (180, 6)]) + ring([(-180, 2), (-170, 4), (-180, 6)]))
}

test "both halves of a bow tie are kept" {
  var damage = Damage {}
  expect enclosed(ring([(0, 0), (4, 4), (4, 0), (0, 4)]), edit damage)
    == merged(ring([(0, 0), (2, 2), (0, 4)]) + ring([(2, 2), (4, 0), (4, 4)]))

  expect damage == Damage { crossed: Set.of([0]) }
}

test "a spike with no width is dropped" {
  var damage = Damage {}
  expect enclosed(ring([(0, 0), (9, 0), (4, 0), (0, 4)]), edit damage)
    == merged(ring([(0, 0), (4, 0), (0, 4)]))

  expect damage == Damage { flattened: Set.of([0]) }
}
