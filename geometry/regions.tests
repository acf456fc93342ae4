import ./samples { at, merged, ring }

fn enclosed(given: [Edge]) -> Region { find(given, winding => winding != 0, Grid(0)) }

fn shape(given: [Edge]) -> List<(Point, Point, Int)> {
  merged(copy given).map(edge => (edge.low, edge.high, edge.weight))
}

test "a ring in either direction gives the same counterclockwise boundary" {
  corners: List<(Int, Int)> = [(0, 0), (4, 0), (0, 4)]
  region = enclosed(ring(each(corners, corners.reversed())))
  expect region.boundary == merged(ring(corners))
  expect region.damage(0) == Damage {}
}

test "a cut is closed on both sides of the map" {
  given = [
    Edge(at(170, 0), at(180, 2)),
    Edge(at(-180, 2), at(-170, 4)),
    Edge(at(-170, 4), at(-180, 6)),
    Edge(at(180, 6), at(170, 0)),
  ]

  expect shape(enclosed(given).boundary)
    == shape(ring([(170, 0), (180, 2), (180, 6)]) + ring([(-180, 2), (-170, 4), (-180, 6)]))
}

test "both halves of a bow tie are kept" {
  region = enclosed(ring([(0, 0), (4, 4), (4, 0), (0, 4)]))
  expect region.boundary == merged(ring([(0, 0), (2, 2), (0, 4)]) + ring([(2, 2), (4, 0), (4, 4)]))
  expect region.damage(0) == Damage { is_crossed: true }
}

test "a spike with no width is dropped" {
  region = enclosed(ring([(0, 0), (9, 0), (4, 0), (0, 4)]))
  expect region.boundary == merged(ring([(0, 0), (4, 0), (0, 4)]))
  expect region.damage(0) == Damage { is_flattened: true }
}
