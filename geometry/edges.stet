// An area's boundary as loose edges, which can be added, split and cancelled in any order.

import ./dateline { is_short }
import ./grid { Grid, Point, half_turn }

// Which of an area's rings something came from. The outline is 0, and its holes follow.
pub type RingId = Size

// The leg that an edge was drawn for, however it has since been rounded, cut or bent.
pub data Source { ring: RingId, leg: Size }

// How many times a boundary runs along an edge or around a point, which is negative for backward.
pub type Weight = Int where -(1 << 56) <= it <= 1 << 56

pub fn plus(a: Weight, b: Weight) -> Weight {
  Weight.of(a + b) else panic("an area has too few edges for its weights to overflow")
}

pub type Edge {
  pub readonly low: Point,
  pub readonly high: Point,

  // How many more times the boundary runs from `low` to `high` than back. So it's how much the
  // winding number rises from below the edge to above it. West counts as above a vertical edge.
  pub weight: Weight,

  // This is none for an edge that was added to close a cut.
  pub source: Source?,
} where low < high
  claim is_short(@low, @high)

pub fn Edge.new(from: Point, to: Point, weight: Weight = 1, source: Source? = none) -> Edge {
  require from != to
  proved require is_short(from, to)

  if from < to {
    Edge { low: from, high: to, weight, source }
  } else {
    Edge { low: to, high: from, weight: -weight, source }
  }
}

pub spec fn all_on_grid(edges: [Edge], rounding: Grid) -> Bool {
  every edge in edges { rounding.has(edge.low) and rounding.has(edge.high) }
}

pub fn Edge.ring(self) -> RingId? { @source?.ring }

pub fn Edge.with_weight(self, weight: Weight) -> Edge { Edge { ..self, weight } }

pub fn Edge.is_on_date_line(self) -> Bool { @low.x == half_turn or @high.x == -half_turn }

// Positive if the point is to the left of the line from `from` to `to`, and 0 if it's on it.
pub fn side(from: Point, to: Point, point: Point) -> i128 {
  i128(to.x - from.x) * (point.y - from.y) - i128(to.y - from.y) * (point.x - from.x)
}

// Positive if the point is above the edge's line.
pub fn Edge.side_of(self, point: Point) -> i128 { side(@low, @high, point) }

// Whether each edge passes from one side of the other to its other side. Touching doesn't count.
pub fn Edge.crosses(self, other: Edge) -> Bool { @separates(other) and other.separates(self) }

fn Edge.separates(self, other: Edge) -> Bool {
  @side_of(other.low).sign() * @side_of(other.high).sign() < 0
}

// Sweep order is by the low end, and then from the bottom edge up.
fn is_before(a: Edge, b: Edge) -> Bool {
  if a.low != b.low { return a.low < b.low }
  turn = a.side_of(b.high)
  if turn != 0 { turn > 0 } else { a.high < b.high }
}

pub fn sort(edit edges: List<Edge>) { edges.sort_with(is_before) }

// Groups the edges that have the same ends. They must be in sweep order.
pub fn coinciding(edges: [Edge]) -> List<[Edge]> { edges.chunks_by(edge => (edge.low, edge.high)) }

// One edge from each of those groups.
pub fn distinct(edges: [Edge]) -> List<Edge> { coinciding(edges).map(group => group[0]) }

// Whether the boundary runs back along each edge as often as it runs forward, so nothing is left.
pub fn cancel_out(take edges: List<Edge>) -> Bool {
  sort(edit edges)
  coinciding(edges).all(group => total_weight(group) == 0)
}

fn total_weight(group: [Edge]) -> Weight {
  var weight: Weight = 0
  for edge in group { weight = plus(weight, edge.weight) }
  weight
}

// Puts edges in sweep order, adds up those that coincide, and drops those that cancel out. A sum
// counts as an edge of the earliest ring that runs its way, and any other edge's ring is added to
// `flattened`. The rings in `last` count as later than all of the others.
pub fn merge(
  take edges: List<Edge>,
  edit flattened: Set<RingId>,
  last: Set<RingId> = Set(),
) -> List<Edge> {
  claim every rounding: Grid {
    if all_on_grid(old edges, rounding) { all_on_grid(result, rounding) }
  }

  edges.sort_with(is_before)

  var merged = List<Edge>()
  for group in edges.chunks_by(edge => (edge.low, edge.high)) {
    weight = total_weight(group)
    survivor = group.find_min_by(edge => {
      is_last = edge.ring() is some(ring) and last.has(ring)
      (edge.weight.sign() != weight.sign(), is_last, edge.ring() else -1)
    })

    for at, edge in group {
      if at == survivor and weight != 0 {
        merged.push(edge.with_weight(weight))
      } else if edge.ring() is some(ring) {
        flattened.add(ring)
      }
    }
  }

  merged
}
