// Works out what ground a set of rings encloses, once they have been cut at the date line.

import ./edges { Edge, RingId, Weight, all_on_grid, plus }
import ./grid { Grid, Latitude, Point, half_turn }
import ./snap { HotPoints }

pub type Region {
  // In sweep order. The edges meet only at their ends, and have a weight of 1 if the inside is
  // above them, or else -1.
  pub boundary: List<Edge>,

  // The points that edges were bent through. There are none unless they were tangled.
  pub readonly hot: List<Point> = [],

  // The rings that couldn't be kept as they were.
  crossed: Set<RingId> = Set(),
  flattened: Set<RingId> = Set(),
}

// The ground inside a boundary that's already untangled.
pub fn Region.new(take boundary: List<Edge>) -> Region { Region { boundary } }

// Why a ring had to be redrawn.
pub data Damage { is_crossed: Bool = false, is_flattened: Bool = false }

pub fn Damage.union(self, other: Damage) -> Damage {
  Damage {
    is_crossed: @is_crossed or other.is_crossed,
    is_flattened: @is_flattened or other.is_flattened,
  }
}

pub fn Region.damage(self, ring: RingId) -> Damage {
  Damage { is_crossed: @crossed.has(ring), is_flattened: @flattened.has(ring) }
}

// The ground whose winding number passes `is_inside`. No ring may encircle a pole. An edge that
// rings share counts as the earliest one's, and those in `last` count as later than the others.
pub fn find(
  given: [Edge],
  is_inside: fn(Int) -> Bool,
  rounding: Grid,
  last: Set<RingId> = Set(),
) -> Region {
  claim if all_on_grid(given, rounding) { all_on_grid(result.boundary, rounding) }

  var flattened = Set<RingId>()
  merged = edges.merge(close_cuts(given), edit flattened, last)
  untangled = snap.untangle(merged, rounding, (tangled, hot) => {
    edges.merge(HotPoints(hot).fragments(tangled, rounding), edit flattened, last)
  })

  winding_above = windings_above(untangled.edges, untangled.below)

  var kept = List<Edge>(), turned = Set<RingId>(), has_unturned = false
  for index, edge in untangled.edges {
    over = winding_above[index]
    under = over - edge.weight
    if is_inside(over) != is_inside(under) {
      weight = if is_inside(over) { 1 } else { -1 }
      kept.push(edge.with_weight(weight))
      if weight == edge.weight.sign() {
        has_unturned = true
      } else if edge.ring() is some(ring) {
        turned.add(ring)
      }
    } else if edge.ring() is some(ring) {
      flattened.add(ring)
    }
  }

  // A ring that crosses itself at a corner or at a cut has no tangle, but only part of it is
  // turned.
  var crossed = untangled.crossed
  if has_unturned { crossed.add_all(turned) }
  Region { boundary: kept, hot: untangled.hot, crossed, flattened }
}

// The winding number just above each edge.
fn windings_above(edges: [Edge], below: [Size?]) -> List<Weight> {
  proved require below.size == edges.size
  proved require every index, under in below { (under else -1) < index }
  claim result.size == edges.size

  var windings = List<Weight>()
  for index, edge in edges {
    under = if below[index] is some(other) { windings[other] } else { 0 }
    windings.push(plus(under, edge.weight))
  }

  windings
}

// How much of the boundary runs north along each side of the map.
data Flow { west: Weight = 0, east: Weight = 0 }

fn Flow.add(edit self, other: Flow) {
  @west = plus(@west, other.west)
  @east = plus(@east, other.east)
}

// Joins up the loose ends on each side of the map. Edges that were given along the date line may be
// on either side, so they're replaced too, and only their ends are kept.
pub fn close_cuts(given: [Edge]) -> List<Edge> {
  claim every rounding: Grid {
    if all_on_grid(given, rounding) { all_on_grid(result, rounding) }
  }

  var closed = List<Edge>(), changes = Map<Latitude, Flow>()
  for edge in given {
    invariant every rounding: Grid {
      if all_on_grid(given, rounding) {
        all_on_grid(closed, rounding) and every y, _ in changes { y % rounding.step == 0 }
      }
    }

    if edge.is_on_date_line() {
      for end in [edge.low, edge.high] { _ = changes.get_or_insert(end.y, Flow {}) }
      continue
    }

    closed.push(edge)
    if edge.low.x == -half_turn {
      changes.get_or_insert(edge.low.y, Flow {}).add(Flow { west: -edge.weight })
    }

    if edge.high.x == half_turn {
      changes.get_or_insert(edge.high.y, Flow {}).add(Flow { east: edge.weight })
    }
  }

  stops = changes.entry_list().sorted_by(stop => stop.key)
  var flow = Flow {}
  for at in 1..stops.size {
    flow.add(stops[at - 1].value)
    for (x, weight) in [(-half_turn, flow.west), (half_turn, flow.east)] {
      if weight != 0 {
        closed.push(Edge(Point { x, y: stops[at - 1].key }, Point { x, y: stops[at].key }, weight))
      }
    }
  }

  closed
}
