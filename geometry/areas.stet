// Turns an area's rings into polygons, and says what became of each ring.

import ../problems { Collapse, CollapseKind, Place, Refusal }
import ./crossings
import ./dateline { Path }
import ./edges { Edge, RingId, Source }
import ./grid { Grid, Point }
import ./overlay { Overlay }
import ./pinches { Fate }
import ./polygons { Polygon }
import ./regions { Damage, Region }
import ./seams { Seam }
import ./snap { HotPoints }
import ./stretches
import ./visits { Visits }

// The first ring is the outline, and the rest are holes.
pub fn draw(
  rings: [Path],
  place: Place,
  rounding: Grid,
  edit report: List<Collapse>,
) -> List<Polygon> fails Refusal {
  require rings.size > 0
  claim fails == rings.any(ring => ring.laps != 0)
  claim if succeeds and result.is_empty() { report.has(Collapse { place, kind: :vanished }) }
  claim every entry in old report { report.has(entry) }
  claim if succeeds and every ring in rings { dateline.all_on_grid(ring.segments, rounding) } {
    polygons.all_on_grid(result, rounding)
  }

  // Such a ring divides the globe in two, and nothing says which half is meant.
  if rings.find_where(ring => ring.laps != 0) is some(ring) {
    fail Refusal { place: place.of_ring(ring), reason: :encircles_pole }
  }

  // Each ring is resolved alone first, so that its direction no longer matters.
  var damage = Damage {}
  enclosed =
    List.filled_by(rings.size, ring => enclosed_by(rings[ring], ring, rounding, edit damage))
  (boundary, vanished) = take_holes(enclosed, rounding, edit damage)
  drawn = polygons.assemble(boundary)
  if drawn.is_empty() {
    report.push(Collapse { place, kind: :vanished })
    return drawn
  }

  for ring, kinds in kinds_by_ring(rings, enclosed, boundary, vanished, damage, rounding) {
    for kind in kinds { report.push(Collapse { place: place.of_ring(ring), kind }) }
  }

  drawn
}

// What's reported for each ring of an area that was written.
fn kinds_by_ring(
  rings: [Path],
  enclosed: [List<Edge>],
  boundary: [Edge],
  vanished: Set<RingId>,
  take damage: Damage,
  rounding: Grid,
) -> List<List<CollapseKind>> {
  require rings.size > 0 and enclosed.size == rings.size

  outside = holes_outside(enclosed, boundary, vanished, rounding)
  written = stretches.along(boundary)
  for ring, path in rings {
    if Seam(path).is_flattened(path, written) { damage.flattened.add(ring) }
  }

  fates: List<Fate> = List.filled_by(rings.size, ring => {
    if vanished.has(ring) or outside.has(ring) { return :left_out }
    if damage.crossed.has(ring) or damage.flattened.has(ring) { :redrawn } else { :whole }
  })

  visited = Visits(boundary)
  pinched = pinches.find(rings, enclosed, visited, fates, rounding)
  crossings.find(rings, enclosed, visited, fates, rounding, edit damage.crossed)

  List.filled_by(rings.size, ring => {
    if vanished.has(ring) { return [:vanished] }
    if outside.has(ring) { return [:outside] }

    var kinds = List<CollapseKind>()
    if rings[ring].merged > 0 { kinds.push(:merged_points(rings[ring].merged)) }
    if damage.crossed.has(ring) {
      kinds.push(:crossed)
    } else if pinched.has(ring) {
      kinds.push(:pinched)
    }

    if damage.flattened.has(ring) { kinds.push(:flattened) }
    kinds
  })
}

// Returns the area's boundary, and the holes that have nothing left.
fn take_holes(
  enclosed: [List<Edge>],
  rounding: Grid,
  edit damage: Damage,
) -> (List<Edge>, Set<RingId>) {
  require enclosed.size > 0
  claim if every own in enclosed { edges.all_on_grid(own, rounding) } {
    edges.all_on_grid(result.0, rounding)
  }

  before = copy damage
  ground = subtract(enclosed[0], enclosed[1..], rounding, edit damage)
  vanished = holes_vanished(enclosed, damage.flattened, ground.hot, rounding)
  if not ground.boundary.any(edge => edge.ring() is some(ring) and vanished.has(ring)) {
    return (ground.boundary, vanished)
  }

  // A hole has closed up onto a later one's edge, and taken it over by being the earlier. So the
  // same edges are subtracted again, with such holes coming last.
  damage = before
  (subtract(enclosed[0], enclosed[1..], rounding, edit damage, last: vanished).boundary, vanished)
}

// Everything has been cut by now, so a hole that crosses the date line becomes a notch in each
// piece.
fn subtract(
  outline: [Edge],
  holes: [List<Edge>],
  rounding: Grid,
  edit damage: Damage,
  last: Set<RingId> = Set(),
) -> Region {
  claim if edges.all_on_grid(outline, rounding)
      and every hole in holes { edges.all_on_grid(hole, rounding) } {
    edges.all_on_grid(result.boundary, rounding)
  }

  if holes.is_empty() { return Region { boundary: copy outline } }
  reversed = holes.flat_map(hole => hole.map(edge => edge.with_weight(-edge.weight)))
  regions.find(outline + reversed, winding => winding > 0, rounding, edit damage, last)
}

// The boundary of everything that a ring goes around, in either direction.
fn enclosed_by(path: Path, ring: RingId, rounding: Grid, edit damage: Damage) -> List<Edge> {
  claim if dateline.all_on_grid(path.segments, rounding) { edges.all_on_grid(result, rounding) }

  given = path.segments.map(segment => {
    Edge(segment.from, segment.to, source: Source { ring, leg: segment.leg })
  })

  regions.find(given, winding => winding != 0, rounding, edit damage).boundary
}

// The holes that enclose nothing, or whose edges all cancel out once they're bent through the hot
// points. Only one that was flattened can have closed up.
fn holes_vanished(
  enclosed: [List<Edge>],
  flattened: Set<RingId>,
  hot: [Point],
  rounding: Grid,
) -> Set<RingId> {
  var vanished = Set<RingId>(), suspects = Map<RingId, [Edge]>()
  for ring in 1..enclosed.size {
    if enclosed[ring].is_empty() {
      vanished.add(ring)
    } else if not hot.is_empty() and flattened.has(ring) {
      suspects[ring] = enclosed[ring]
    }
  }

  if suspects.is_empty() { return vanished }

  // A corner isn't hot if its edges cancelled out against another ring's before they were bent.
  var corners = Set.of(hot)
  for _, own in suspects {
    for edge in own { corners.extend([edge.low, edge.high]) }
  }

  stops = HotPoints(corners.keys())
  for ring, own in suspects {
    if edges.cancel_out(stops.fragments(own, rounding)) { vanished.add(ring) }
  }

  vanished
}

// The holes that can all be left out without changing the ground.
fn holes_outside(
  enclosed: [List<Edge>],
  boundary: [Edge],
  vanished: Set<RingId>,
  rounding: Grid,
) -> Set<RingId> {
  written = Set.of(boundary.filter_map(edge => edge.ring()))
  var outside = Set<RingId>()
  for ring in 1..enclosed.size {
    if not vanished.has(ring) and not written.has(ring) { outside.add(ring) }
  }

  if outside.is_empty() { return outside }

  // A hole with no edge on the boundary may still cover a whole piece, and is used if it has any
  // ground to itself. Ground that's left to several such holes then goes to the earliest.
  laid = Overlay(enclosed, rounding)
  for pile in laid.piles(outside) {
    if pile.size == 1 { outside.swap_remove(pile.first) }
  }

  for pile in laid.piles(outside) { outside.swap_remove(pile.first) }
  outside
}
