// Stretches of the date line, which are the same on both sides of the map.

import ./edges { Edge }
import ./grid { Latitude, Point, half_turn }

pub data Stretch { south: Latitude, north: Latitude }

pub fn Stretch.new(from: Point, to: Point) -> Stretch {
  Stretch { south: min(from.y, to.y), north: max(from.y, to.y) }
}

// Some of the date line. Its stretches are apart, and in order from south to north.
pub type Stretches { apart: List<Stretch> }

pub fn Stretches.new() -> Stretches { Stretches { apart: [] } }

// Where any of the edges run along the date line.
pub fn along(edges: [Edge]) -> Stretches {
  joined(edges.filter(edge => edge.is_on_date_line()).map(edge => Stretch(edge.low, edge.high)))
}

// Where two or more of the stretches overlap, by more than a point.
pub fn overlaps(take given: List<Stretch>) -> Stretches {
  given.sort_by(stretch => stretch.south)

  var shared = List<Stretch>(), reached = -half_turn
  for next in given {
    if next.south < reached {
      shared.push(Stretch { ..next, north: min(next.north, reached) })
    }

    reached = max(reached, next.north)
  }

  joined(shared)
}

fn joined(take given: List<Stretch>) -> Stretches {
  given.sort_by(stretch => stretch.south)

  var apart = List<Stretch>()
  for next in given {
    if edit apart.last() is some(last) and next.south <= last.north {
      last.north = max(last.north, next.north)
    } else {
      apart.push(next)
    }
  }

  Stretches { apart }
}

pub fn Stretches.is_empty(self) -> Bool { @apart.is_empty() }

fn Stretches.at(self, y: Latitude) -> Stretch? {
  stretch = try @apart.get(@apart.partition_point(other => other.north < y))
  if stretch.south <= y { stretch } else { none }
}

pub fn Stretches.has(self, place: Point) -> Bool {
  place.x.abs() == half_turn and @at(place.y) is not none
}

// As `has`, but not at the end of a stretch.
pub fn Stretches.surrounds(self, place: Point) -> Bool {
  place.x.abs() == half_turn
    and @at(place.y) is some(stretch)
    and stretch.south < place.y < stretch.north
}

// Whether all of a stretch is in one set of stretches or the other.
pub fn Stretches.covers_with(self, other: Stretches, stretch: Stretch) -> Bool {
  var y = stretch.south
  while y < stretch.north {
    decreases stretch.north - y

    next = max(@at(y)?.north else y, other.at(y)?.north else y)
    if next <= y { return false }
    y = next
  }

  true
}
