import ./edges { Source }
import ./samples { Corner, at, is_tangled, loose_edges, merged }

fn bent(given: [Edge]) -> List<Edge> {
  HotPoints(hot_points(given, Grid(0)).0).fragments(given, Grid(0))
}

fn snapped(ends: [(Corner, Corner)]) -> List<Edge> { merged(bent(loose_edges(ends))) }

test "edges that cross are bent through the nearest point of the grid" {
  expect snapped([((0, 0), (3, 1)), ((0, 1), (3, 0))])
    == merged(loose_edges([((0, 0), (2, 1)), ((2, 1), (3, 1)), ((0, 1), (2, 1)), ((2, 1), (3, 0))]))
}

test "each fragment keeps its edge's source" {
  (first, second) = (Source { ring: 0, leg: 4 }, Source { ring: 1, leg: 2 })
  given = [Edge(at(0, 0), at(3, 1), source: first), Edge(at(0, 1), at(3, 0), source: second)]
  expect bent(given).filter_map(edge => edge.source) == [first, first, second, second]
}

test "a cell has only its southwest corner" {
  falling = ((0, 1), (1, 0))
  expect snapped([falling, ((1, 1), (3, 3))]).size == 3
  expect snapped([falling, ((0, 0), (-3, -3))]).size == 2
  expect snapped([((0, 0), (1, 1)), ((0, 1), (0, 3)), ((1, 0), (3, 0))]).size == 3
}

// How much more of the boundary arrives at a point than leaves it.
fn surplus(given: [Edge], point: Point) -> Int {
  given.sum(edge => if edge.high == point {
    edge.weight
  } else if edge.low == point {
    -edge.weight
  } else {
    0
  })
}

test "fragments are untangled, and still join the same ends" (ends: List<(Corner, Corner)>) {
  pieces = snapped(ends)
  given = loose_edges(ends)
  expect not is_tangled(pieces)
  for x in -3..=3 {
    for y in -3..=3 { expect surplus(pieces, at(x, y)) == surplus(given, at(x, y)) }
  }
}
