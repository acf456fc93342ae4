// Finds the rings that are written touching themselves or an earlier ring, where they were apart as
// given. A place is a point of the globe, so it's the same on both sides of the date line.

import ./box_tree { BoxTree }
import ./dateline { Path }
import ./edges { Edge, RingId, Source }
import ./grid { Grid, Latitude, Point, half_turn, quarter_turn }
import ./passes { Pass }
import ./seams
import ./snap
import ./strips { Stroke }

// What became of a ring. Only a whole one can be pinched, but it may touch one that was redrawn.
pub type Fate = whole | redrawn | left_out

// A place where a leg is written.
data Visit { place: Point, leg: Size }

// `enclosed` has each ring's own boundary, and `boundary` is the area's.
pub fn find(
  rings: [Path],
  enclosed: [List<Edge>],
  boundary: [Edge],
  fates: [Fate],
  rounding: Grid,
) -> Set<RingId> {
  require rings.size > 0 and enclosed.size == rings.size and fates.size == rings.size

  stops = date_line_stops(boundary)
  written = visits_by_ring(boundary, stops)
  seam = seams.of(rings[0])

  // This goes backward, so that a redrawn ring is only looked at where a later one touches it.
  var junctions = Map<Point, List<Pass>>(), pinched = Set<RingId>()
  for ring, path in reverse rings {
    visits = written.get(ring) else []
    match fates[ring] {
      :whole => {
        var along = visits_along_date_line(path, enclosed[ring], stops)
        if ring == 0 { along.retain(visit => not seam.surrounds(visit.place)) }

        var at_seam = List<(Point, Int)>()
        for Visit { place, leg } in arrivals(path, visits + along, rounding) {
          pass = Pass(ring, path, [leg], place, rounding)
          if seam.surrounds(place) { at_seam.push((place, pass.side_of_date_line())) }
          junctions.get_or_insert(place, []).push(pass)
        }

        hole: [Edge] = if ring == 0 { [] } else { enclosed[ring] }
        if fates[0] is :whole and closes_on_seam(at_seam, hole) { pinched.add(ring) }
      }
      :redrawn => {
        var places = Set.of(visits.map(visit => visit.place) + shores(enclosed[ring], stops))
        places.retain(place => junctions.has(place))

        // Any of its legs that come near may be part of what's written, so they make one pass.
        nearby = arrivals(path, visits_near(path, places.keys(), rounding), rounding)
        for place, group in nearby.group_by(visit => visit.place) {
          pass = Pass(none, path, group.map(visit => visit.leg), place, rounding)
          junctions.get_or_insert(place, []).push(pass)
        }
      }
      :left_out => {}
    }
  }

  for _, edit junction in junctions {
    junction.reverse()
    if junction.size > 1 { passes.add_pinched(junction, edit pinched) }
  }

  pinched
}

// Whether a ring that's written at these places on the outline's seam was apart from it, given the
// side that it kept to at each. There was no gap if a hole takes the ground across the seam too.
fn closes_on_seam(sides: [(Point, Int)], hole: [Edge]) -> Bool {
  if sides.is_empty() { return false }

  west = seams.along(hole.filter(edge => edge.low.x == half_turn))
  east = seams.along(hole.filter(edge => edge.high.x == -half_turn))
  sides.any(
    ((place, side)) => (side < 0 and not east.has(place)) or (side > 0 and not west.has(place))
  )
}

// One visit for each time that the ring comes to a place, by the leg that brings it there.
fn arrivals(path: Path, visits: [Visit], rounding: Grid) -> List<Visit> {
  var found = Set<Visit>()
  for Visit { place, leg } in visits {
    found.add(Visit { place, leg: passes.arrival(path, leg, place, rounding) })
  }

  found.keys()
}

// Edges only meet at their ends. So a touch is at a point that two of them leave, or on the date
// line.
fn visits_by_ring(boundary: [Edge], stops: [Point]) -> Map<RingId, List<Visit>> {
  var starts = boundary.map(edge => if edge.weight > 0 { edge.low } else { edge.high })
  starts.sort()

  var shared = Set<Point>()
  for at in 1..starts.size {
    if starts[at - 1] == starts[at] { shared.add(starts[at]) }
  }

  var visits = Map<RingId, List<Visit>>()
  for edge in boundary {
    Source { ring, leg } = edge.source else continue
    if edge.is_on_date_line() {
      visits.get_or_insert(ring, []).append(visits_between(stops, edge.low.y, edge.high.y, leg))
      continue
    }

    for end in [edge.low, edge.high] {
      if end.x.abs() == half_turn or shared.has(end) {
        visits.get_or_insert(ring, []).push(Visit { place: end.on_globe(), leg })
      }
    }
  }

  visits
}

// The places on the date line where the boundary has a corner, from south to north.
fn date_line_stops(boundary: [Edge]) -> List<Point> {
  var stops = List<Point>()
  for edge in boundary {
    for end in [edge.low, edge.high] {
      if end.x.abs() == half_turn { stops.push(end.on_globe()) }
    }
  }

  stops.sort()
  stops.dedup()
  stops
}

fn stops_between(stops: [Point], a: Latitude, b: Latitude) -> [Point] {
  rest = stops[stops.partition_point(stop => stop.y < min(a, b))..]
  rest[..rest.partition_point(stop => stop.y <= max(a, b))]
}

fn visits_between(stops: [Point], a: Latitude, b: Latitude, leg: Size) -> List<Visit> {
  stops_between(stops, a, b).map(place => Visit { place, leg })
}

// What runs along the date line is replaced when cuts are closed, and loses its source. That goes
// for the ring's segments, and then for its edges that were bent onto the line.
fn visits_along_date_line(path: Path, own: [Edge], stops: [Point]) -> List<Visit> {
  var visits = List<Visit>()
  for segment in path.segments {
    if segment.is_on_date_line() {
      visits.append(visits_between(stops, segment.from.y, segment.to.y, segment.leg))
    }
  }

  for edge in own {
    if edge.is_on_date_line() and edge.source is some(source) {
      visits.append(visits_between(stops, edge.low.y, edge.high.y, source.leg))
    }
  }

  visits
}

// The stops where a ring's own boundary runs along just one side of the date line. Where it runs
// along both, that's only a cut.
fn shores(own: [Edge], stops: [Point]) -> List<Point> {
  var ends = List<Latitude>()
  for edge in own {
    if edge.is_on_date_line() { ends.extend([edge.low.y, edge.high.y]) }
  }

  ends.sort()

  var places = List<Point>()
  for at in 1..ends.size by 2 {
    if ends[at - 1] < ends[at] { places.extend(stops_between(stops, ends[at - 1], ends[at])) }
  }

  places
}

// The legs whose segments come within two steps of each place. That's further than rounding,
// cutting and bending can take a segment from a place where its leg touched or is written.
fn visits_near(path: Path, places: [Point], rounding: Grid) -> List<Visit> {
  if places.is_empty() { return [] }

  points = places
    + places.filter(place => place.x == half_turn).map(place => Point { ..place, x: -half_turn })
  reach = 2 * rounding.step
  tree = BoxTree(points.map(point => Stroke {
    from: Point { x: max(point.x - reach, -half_turn), y: max(point.y - reach, -quarter_turn) },
    to: Point { x: min(point.x + reach, half_turn), y: min(point.y + reach, quarter_turn) },
  }))

  var visits = List<Visit>()
  for segment in path.segments {
    edge = Edge(segment.from, segment.to)
    for index in tree.search(extent => snap.is_near(edge, extent, 0), _ => true) {
      visits.push(Visit { place: points[index].on_globe(), leg: segment.leg })
    }
  }

  visits
}
