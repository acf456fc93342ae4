// Edges on a tiny grid, where they often cross, touch and overlap.

import ./edges { Edge, RingId, Source }
import ./grid { Point, degree }

pub type Small = Int where -3 <= it <= 3
pub type Corner = (Small, Small)

pub fn at(x: Int, y: Int) -> Point { Point { x: x * degree, y: y * degree } }

pub fn of_ring(id: RingId) -> Source { Source { ring: id, leg: 0 } }

pub fn loose_edges(ends: [(Corner, Corner)]) -> List<Edge> {
  ends
    .filter(((a, b)) => a != b)
    .map(((a, b)) => Edge(at(a.0, a.1), at(b.0, b.1), source: of_ring(0)))
}

pub fn ring(corners: [(Int, Int)]) -> List<Edge> {
  points = corners.map(((x, y)) => at(x, y))
  List.filled_by(
    points.size,
    i => Edge(points[i], points[(i + 1) % points.size], source: of_ring(0)),
  )
}

pub fn merged(take given: List<Edge>) -> List<Edge> {
  var flattened = Set<Size>()
  edges.merge(given, edit flattened)
}

// Whether two edges meet anywhere but at an end of both, by trying every pair.
pub fn is_tangled(given: [Edge]) -> Bool {
  given.any(a => given.any(b => a.crosses(b) or is_within(b.low, a) or is_within(b.high, a)))
}

fn is_within(point: Point, edge: Edge) -> Bool {
  edge.side_of(point) == 0 and edge.low < point < edge.high
}
