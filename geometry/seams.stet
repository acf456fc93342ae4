// A ring's seam is where it runs along the date line twice as given, as it does where the two ends
// of a band round the world meet. That's written on both sides of the map, but like a cut, it
// bounds no ground. This file has all that a seam means for the report:
//
// - A band isn't flattened if some of its seam isn't written. See `is_flattened`.
// - Anything may cross a seam. See `leave_out_legs`.
// - A pinch against the outline's seam has its own rule. See `leave_out_visits` and `pinched`.

import ./dateline { Path, Segment, Vertex, slack }
import ./edges { Edge, RingId }
import ./grid { Point, full_turn, half_turn, quarter_turn }
import ./legs { Corner, Leg }
import ./passes { Pass }
import ./rings { AreaRing }
import ./stretches { Stretch, Stretches }
import ./visits { Visit }

// A ring's seam, with its latitudes rounded. It's empty for most rings.
fn seam_of(path: Path) -> Stretches {
  by_longitude = date_line_segments(path)
  if path.vertices.size < 2 or by_longitude.is_empty() { return Stretches() }

  longitudes = by_longitude.keys()
  (west, east) = (longitudes.min(), longitudes.max())

  var ends = List<Stretch>()
  for longitude, segments in by_longitude {
    outward = Int(longitude == east) - Int(longitude == west)
    for segment in segments {
      (from, to) = path.leg(segment.leg)
      if reaches_date_line(from, outward) and reaches_date_line(to, outward) {
        ends.push(stretch_of(segment))
      }
    }
  }

  stretches.overlaps(ends)
}

// A ring's segments along the date line, by their longitude before any wrapping, in half turns. So
// the two ends of a band are kept apart.
fn date_line_segments(path: Path) -> Map<Int, List<Segment>> {
  var by_longitude = Map<Int, List<Segment>>(), laps = 0
  for at, segment in path.segments {
    if at > 0 { laps += (path.segments[at - 1].to.x - segment.from.x).sign() }
    if segment.is_on_date_line() {
      by_longitude.get_or_insert(2 * laps + segment.from.x.sign(), []).push(segment)
    }
  }

  by_longitude
}

fn stretch_of(segment: Segment) -> Stretch { Stretch(segment.from, segment.to) }

// The error in floats may take an end past the date line, but any gap that it leaves is a gap.
// `outward` is the sign of the way past it, and is 0 unless this is the west or the east end.
fn reaches_date_line(vertex: Vertex, outward: Int) -> Bool {
  east = vertex.point.x.floor_mod(full_turn) - half_turn
  east == 0 or (east.abs() <= slack and east.sign() == outward)
}

// Whether a ring lost anything along the date line, given the stretches that are written. Its
// segments there are replaced when cuts are closed, so `regions` can't tell.
pub fn is_flattened(path: Path, written: Stretches) -> Bool {
  by_longitude = date_line_segments(path)
  if by_longitude.is_empty() { return false }

  seam = seam_of(path)
  by_longitude.any((_, segments) => {
    // A spike or an inlet that has closed up may lie on a cut, which is written all the same.
    own = segments.map(stretch_of)
    own.any(stretch => not written.covers_with(seam, stretch))
      or not stretches.overlaps(own).is_empty()
  })
}

// Drops the legs that run along a ring's seam from its passes, so that nothing crosses them.
pub fn leave_out_legs(path: Path, edit passes: List<Pass>) {
  if passes.is_empty() { return }

  seam = seam_of(path)
  for edit pass in passes {
    if not seam.has(pass.place) { continue }
    pass.legs.retain(leg => [leg.from, leg.to].any(corner => (corner.x - half_turn).abs() > slack))
  }
}

// Drops the outline's visits along the date line that are within its seam, where `pinched` decides
// instead. The seam's two ends are corners like any others.
pub fn leave_out_visits(outline: Path, edit along: List<Visit>) {
  if along.is_empty() { return }

  seam = seam_of(outline)
  along.retain(visit => not seam.surrounds(visit.place))
}

// The whole rings that are pinched against the seam of an outline that's whole too.
pub fn pinched(rings: [AreaRing], junctions: Map<Point, List<Pass>>) -> Set<RingId> {
  require rings.size > 0

  if junctions.is_empty() or rings[0].fate is not :whole { return Set() }

  seam = seam_of(rings[0].path)
  var on_seam = Map<RingId, List<read Pass>>()
  for place, junction in junctions {
    if not seam.surrounds(place) { continue }
    for pass in junction { on_seam.get_or_insert(pass.ring, []).push(pass) }
  }

  var found = Set<RingId>()
  for ring in rings {
    passes = on_seam.get(ring.id) else continue
    hole: [Edge] = if ring.id == 0 { [] } else { ring.enclosed }
    if ring.fate is :whole and has_closed_gap(passes, hole) { found.add(ring.id) }
  }

  found
}

// Whether a ring kept to one side of the seam as given, in any of its passes through it. There was
// no gap if it's a hole that takes the ground on the other side too.
fn has_closed_gap(passes: [read Pass], hole: [Edge]) -> Bool {
  taken_west = stretches.along(hole.filter(edge => edge.low.x == half_turn))
  taken_east = stretches.along(hole.filter(edge => edge.high.x == -half_turn))
  passes.any(pass => match side_of_date_line(pass) {
    :west => not taken_east.has(pass.place)
    :east => not taken_west.has(pass.place)
    :touching => false
  })
}

type Side = west | east | touching

// Where a pass through a place on the date line was, as given.
fn side_of_date_line(pass: Pass) -> Side {
  south = Corner { x: half_turn, y: -quarter_turn, is_here: false }
  date_line = Leg { from: south, to: Corner { ..south, y: quarter_turn } }
  if pass.legs.any(leg => leg.meets(date_line)) { return :touching }
  if pass.legs.any(leg => leg.from.x + leg.to.x < full_turn) { :west } else { :east }
}
