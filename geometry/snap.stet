// Untangles edges without leaving the grid, by snap rounding (Hobby, 1999).
//
// Just rounding the point where two edges cross could make them cross others. So each end and each
// rounded crossing is "hot", and an edge is bent through every hot point that some part of it would
// round to. The fragments then either coincide, or meet only at their ends.

import ./bounds { Extent }
import ./box_tree { BoxTree }
import ./edges { Edge, RingId, all_on_grid }
import ./grid { Grid, Point }
import ./strips { Stroke }
import ./sweep

pub data Untangled {
  // They're in sweep order, and meet only at their ends.
  edges: List<Edge>,

  // The edge that's below each one, as `sweep.edges_below` finds it.
  below: List<Size?>,

  // The points that edges were bent through, and the rings whose edges crossed. There are none
  // unless the edges were tangled.
  hot: List<Point> = [],
  crossed: Set<RingId> = Set(),
}

// Sweeps edges that are in sweep order and don't coincide. If they're tangled, it snaps them and
// sweeps again. `bend` is then given the edges and the hot points, and returns the fragments in
// the same form, since it's for the caller to say what becomes of those that coincide.
pub fn untangle(
  take edges: List<Edge>,
  rounding: Grid,
  bend: fn([Edge], [Point]) -> List<Edge>,
) -> Untangled {
  claim result.below.size == result.edges.size
  claim every index, under in result.below { (under else -1) < index }

  if sweep.edges_below(edges) is some(below) { return Untangled { edges, below } }

  (hot, crossed) = hot_points(edges, rounding)
  bent = bend(edges, hot)
  below = sweep.edges_below(bent) else panic("snap rounding leaves no tangles")
  Untangled { edges: bent, below, hot, crossed }
}

// Hot points, and a tree that finds those near an edge.
pub type HotPoints { pub readonly points: List<Point>, tree: BoxTree }
  claim @tree.size() == @points.size

pub fn HotPoints.new(take points: List<Point>) -> HotPoints {
  claim result.points == points

  tree = BoxTree(points.map(point => Stroke { from: point, to: point }))
  HotPoints { points, tree }
}

// These hot points, and the ends of some more edges.
pub fn with_ends(hot: [Point], edges: [Edge]) -> HotPoints {
  var points = Set.of(hot)
  for edge in edges { points.extend([edge.low, edge.high]) }
  HotPoints(points.keys())
}

// Bends each edge through the hot points that it passes.
pub fn HotPoints.fragments(self, edges: [Edge], rounding: Grid) -> List<Edge> {
  claim if rounding.has_all(@points) { all_on_grid(result, rounding) }

  hot = @points
  margin = rounding.step / 2

  var pieces = List<Edge>()
  for edge in edges {
    invariant if rounding.has_all(hot) { all_on_grid(pieces, rounding) }

    var stops = List<Point>()
    for index in @tree.search(extent => is_near(edge, extent, margin), _ => true) {
      invariant every stop in stops { edge.low.x <= stop.x <= edge.high.x and hot.has(stop) }

      if enters_cell(edge, hot[index], margin) { stops.push(hot[index]) }
    }

    stops.sort_by(point => (point.x, if edge.high.y < edge.low.y { -point.y } else { point.y }))
    prove every stop in stops { edge.low.x <= stop.x <= edge.high.x }
    stops.dedup()

    // So no fragment is wider than its edge.
    prove every stop in stops { edge.low.x <= stop.x <= edge.high.x }
    prove if rounding.has_all(hot) { rounding.has_all(stops) }
    for at in 1..stops.size {
      pieces.push(Edge(stops[at - 1], stops[at], edge.weight, edge.source))
    }
  }

  pieces
}

// Returns the hot points, and the rings whose edges cross.
fn hot_points(edges: [Edge], rounding: Grid) -> (List<Point>, Set<RingId>) {
  claim if all_on_grid(edges, rounding) { rounding.has_all(result.0) }

  strokes = edges.map(edge => Stroke { from: edge.low, to: edge.high })
  tree = BoxTree(strokes)
  var hot = Set<Point>(), crossed = Set<RingId>()
  for index, edge in edges {
    hot.extend([edge.low, edge.high])
    nearby = tree.search(extent => is_near(edge, extent, 0), strip => strip.meets(strokes[index]))
    for other in nearby {
      if not edge.crosses(edges[other]) { continue }
      if edge.ring() is some(ring) { crossed.add(ring) }
      if index < other { hot.add(rounding.round(crossing(edge, edges[other]))) }
    }
  }

  (hot.keys(), crossed)
}

fn crossing(edge: Edge, other: Edge) -> Point {
  require other.side_of(edge.low) != 0

  before = other.side_of(edge.low).abs()
  whole = before + other.side_of(edge.high).abs()
  Point {
    x: grid.between(edge.low.x, edge.high.x, before, whole),
    y: grid.between(edge.low.y, edge.high.y, before, whole),
  }
}

// Whether the box overlaps the edge's own, and would touch its line if it grew by the margin.
pub fn is_near(edge: Edge, box: Extent, margin: Int) -> Bool {
  if box.east < edge.low.x or box.west > edge.high.x { return false }
  if box.north < min(edge.low.y, edge.high.y) or box.south > max(edge.low.y, edge.high.y) {
    return false
  }

  is_rising = edge.high.y > edge.low.y
  top = Point { x: if is_rising { box.west } else { box.east }, y: box.north }
  bottom = Point { x: if is_rising { box.east } else { box.west }, y: box.south }
  edge.side_of(top) >= -reach(edge, margin) and edge.side_of(bottom) <= reach(edge, margin)
}

// Whether the edge has a point that rounds to `center`, which is at a latitude that the edge spans.
// Halves round east and north, so the cell has its southwest corner and not the other three.
fn enters_cell(edge: Edge, center: Point, margin: Int) -> Bool {
  if center.x < edge.low.x or center.x > edge.high.x { return false }
  offset = edge.side_of(center)
  offset.abs() < reach(edge, margin) or (offset == reach(edge, margin) and edge.high.y < edge.low.y)
}

// The most that `side_of` changes if a point moves by the margin in both longitude and latitude.
fn reach(edge: Edge, margin: Int) -> i128 {
  i128(edge.high.x - edge.low.x + (edge.high.y - edge.low.y).abs()) * margin
}
