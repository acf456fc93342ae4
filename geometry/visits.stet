// Finds the places where an area's boundary may touch itself, and the legs that are written there.
// A place is a point of the globe, so it's the same on both sides of the date line.

import ./box_tree { BoxTree }
import ./dateline { Path }
import ./edges { Edge, RingId, Source }
import ./grid { Grid, Latitude, Point, half_turn, quarter_turn }
import ./passes
import ./snap
import ./strips { Stroke }

// A place where a leg is written.
pub data Visit { place: Point, leg: Size }

pub type Visits {
  stops: List<Point>,
  by_ring: Map<RingId, List<Visit>>,

  // How many edges end at each stop, not counting the two sides of a cut.
  ends: Map<Point, Int> = Map(),
}

pub fn Visits.new(boundary: [Edge]) -> Visits {
  stops = date_line_stops(boundary)
  by_ring = visits_by_ring(boundary, stops)
  var visits = Visits { stops, by_ring }
  for place in visits.shores(boundary) { visits.ends.increment(place) }
  for edge in boundary {
    for end in [edge.low, edge.high] {
      if end.x.abs() == half_turn and not edge.is_on_date_line() {
        visits.ends.increment(end.on_globe())
      }
    }
  }

  visits
}

// Whether the boundary comes more than once to a place that has a visit.
pub fn Visits.is_touch(self, place: Point) -> Bool {
  place.x != half_turn or (@ends.get(place) is some(count) and count > 2)
}

// The visits of a ring's edges that are on the boundary.
pub fn Visits.written(self, ring: RingId) -> [Visit] { @by_ring.get(ring) else [] }

// The places where what's left of a redrawn ring is written, given its own boundary.
pub fn Visits.places(self, ring: RingId, own: [Edge]) -> Set<Point> {
  Set.of(@written(ring).map(visit => visit.place) + @shores(own))
}

// One visit for each time that the ring comes to a place, by the leg that brings it there.
pub fn arrivals(path: Path, visits: [Visit], rounding: Grid) -> List<Visit> {
  var found = Set<Visit>()
  for Visit { place, leg } in visits {
    found.add(Visit { place, leg: passes.arrival(path, leg, place, rounding) })
  }

  found.keys()
}

// Edges only meet at their ends. So a touch is at a point that two of them leave, or on the date
// line.
fn visits_by_ring(boundary: [Edge], stops: [Point]) -> Map<RingId, List<Visit>> {
  var starts = boundary.map(edge => if edge.weight > 0 { edge.low } else { edge.high })
  starts.sort()

  var shared = Set<Point>()
  for at in 1..starts.size {
    if starts[at - 1] == starts[at] { shared.add(starts[at]) }
  }

  var visits = Map<RingId, List<Visit>>()
  for edge in boundary {
    Source { ring, leg } = edge.source else continue
    if edge.is_on_date_line() {
      visits.get_or_insert(ring, []).append(visits_between(stops, edge.low.y, edge.high.y, leg))
      continue
    }

    for end in [edge.low, edge.high] {
      if end.x.abs() == half_turn or shared.has(end) {
        visits.get_or_insert(ring, []).push(Visit { place: end.on_globe(), leg })
      }
    }
  }

  visits
}

// The places on the date line where the boundary has a corner, from south to north.
fn date_line_stops(boundary: [Edge]) -> List<Point> {
  var stops = List<Point>()
  for edge in boundary {
    for end in [edge.low, edge.high] {
      if end.x.abs() == half_turn { stops.push(end.on_globe()) }
    }
  }

  stops.sort()
  stops.dedup()
  stops
}

fn stops_between(stops: [Point], a: Latitude, b: Latitude) -> [Point] {
  rest = stops[stops.partition_point(stop => stop.y < min(a, b))..]
  rest[..rest.partition_point(stop => stop.y <= max(a, b))]
}

fn visits_between(stops: [Point], a: Latitude, b: Latitude, leg: Size) -> List<Visit> {
  stops_between(stops, a, b).map(place => Visit { place, leg })
}

// What runs along the date line is replaced when cuts are closed, and loses its source. That goes
// for the ring's segments, and then for its edges that were bent onto the line.
pub fn Visits.along_date_line(self, path: Path, own: [Edge]) -> List<Visit> {
  var visits = List<Visit>()
  for segment in path.segments {
    if segment.is_on_date_line() {
      visits.append(visits_between(@stops, segment.from.y, segment.to.y, segment.leg))
    }
  }

  for edge in own {
    if edge.is_on_date_line() and edge.source is some(source) {
      visits.append(visits_between(@stops, edge.low.y, edge.high.y, source.leg))
    }
  }

  visits
}

// The stops where a ring's own boundary runs along just one side of the date line. Where it runs
// along both, that's only a cut.
fn Visits.shores(self, own: [Edge]) -> List<Point> {
  var ends = List<Latitude>()
  for edge in own {
    if edge.is_on_date_line() { ends.extend([edge.low.y, edge.high.y]) }
  }

  ends.sort()

  var places = List<Point>()
  for at in 1..ends.size by 2 {
    if ends[at - 1] < ends[at] { places.extend(stops_between(@stops, ends[at - 1], ends[at])) }
  }

  places
}

// The legs whose segments come within some steps of each place.
pub fn near(path: Path, places: [Point], steps: u8, rounding: Grid) -> List<Visit> {
  if places.is_empty() { return [] }

  points = places
    + places.filter(place => place.x == half_turn).map(place => Point { ..place, x: -half_turn })
  reach = Int(steps) * rounding.step
  tree = BoxTree(points.map(point => Stroke {
    from: Point { x: max(point.x - reach, -half_turn), y: max(point.y - reach, -quarter_turn) },
    to: Point { x: min(point.x + reach, half_turn), y: min(point.y + reach, quarter_turn) },
  }))

  var visits = List<Visit>()
  for segment in path.segments {
    edge = Edge(segment.from, segment.to)
    for index in tree.search(extent => snap.is_near(edge, extent, 0), _ => true) {
      visits.push(Visit { place: points[index].on_globe(), leg: segment.leg })
    }
  }

  visits
}
