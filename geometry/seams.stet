// Stretches of the date line. A seam is one where the two ends of a band around the world meet as
// given. It's written on both sides of the map, but like a cut, it bounds no ground.

import ./dateline { Path, Vertex, slack }
import ./edges { Edge }
import ./grid { Latitude, Point, full_turn, half_turn }

data Run { south: Latitude, north: Latitude }

// The runs are apart, and in order from south to north.
pub type Stretches { runs: List<Run> = [] }

fn joined(take given: List<Run>) -> Stretches {
  given.sort_by(run => run.south)

  var runs = List<Run>()
  for next in given {
    if edit runs.last() is some(run) and next.south <= run.north {
      run.north = max(run.north, next.north)
    } else {
      runs.push(next)
    }
  }

  Stretches { runs }
}

// Where any of the edges run along the date line, on either side of the map.
pub fn along(boundary: [Edge]) -> Stretches {
  joined(boundary
    .filter(edge => edge.is_on_date_line())
    .map(edge => Run { south: edge.low.y, north: edge.high.y }))
}

// A ring's seams, with their latitudes rounded.
pub fn of(path: Path) -> Stretches {
  var ends = path.stretches()
  if path.vertices.size < 2 or ends.is_empty() { return Stretches {} }

  (west, east) = (ends[0].half_turns, ends[ends.size - 1].half_turns)
  ends.retain(end => {
    outward = Int(end.half_turns == east) - Int(end.half_turns == west)
    (from, to) = path.leg(end.leg)
    reaches_date_line(from, outward) and reaches_date_line(to, outward)
  })

  ends.sort_by(end => end.south)

  var shared = List<Run>(), reached = -half_turn
  for end in ends {
    if end.south < reached {
      shared.push(Run { south: end.south, north: min(end.north, reached) })
    }

    reached = max(reached, end.north)
  }

  joined(shared)
}

// The error in floats may take an end past the date line, but any gap that it leaves is a gap.
fn reaches_date_line(vertex: Vertex, outward: Int) -> Bool {
  east = vertex.point.x.floor_mod(full_turn) - half_turn
  east == 0 or (east.abs() <= slack and east.sign() == outward)
}

fn Stretches.run_at(self, y: Latitude) -> Run? {
  run = try @runs.get(@runs.partition_point(other => other.north < y))
  if run.south <= y { run } else { none }
}

pub fn Stretches.has(self, place: Point) -> Bool {
  place.x.abs() == half_turn and @run_at(place.y) is not none
}

// As `has`, but not at the end of a stretch.
pub fn Stretches.surrounds(self, place: Point) -> Bool {
  place.x.abs() == half_turn and @run_at(place.y) is some(run) and run.south < place.y < run.north
}

// Whether all of the latitudes from south to north are in one set of stretches or the other.
pub fn Stretches.covers_with(self, other: Stretches, south: Latitude, north: Latitude) -> Bool {
  var y = south
  while y < north {
    decreases north - y

    next = max(@run_at(y)?.north else y, other.run_at(y)?.north else y)
    if next <= y { return false }
    y = next
  }

  true
}
