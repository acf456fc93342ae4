// Works out what became of each of an area's rings when its holes were taken from its outline.

import ./edges { Edge, RingId }
import ./grid { Grid }
import ./overlay { Overlay }
import ./regions { Damage, Region }
import ./rings { AreaRing, ground_of }
import ./seams
import ./snap
import ./stretches

// An area whose rings have their final fates. Apart from the cuts, each edge of its boundary names
// the ring that it counts for.
pub type Settled { pub readonly rings: List<AreaRing>, pub readonly boundary: List<Edge> }
  where rings.size > 0

// `drawn` is the ground of these rings.
pub fn settle(take rings: List<AreaRing>, take drawn: Region, rounding: Grid) -> Settled {
  require rings.size > 0

  // A hole that closes up onto a later one's edge takes it over, by being the earlier. That's only
  // known once the ground has been found, so it's then found again with such holes last.
  vanished = holes_vanished(rings[1..], drawn, rounding)
  has_taken_over = drawn.boundary.any(edge => edge.ring() is some(id) and vanished.has(id))
  ground = if has_taken_over { ground_of(rings, rounding, last: vanished) } else { drawn }

  outside = holes_outside(rings, ground.boundary, vanished, rounding)
  date_line = stretches.along(ground.boundary)
  for edit ring in rings {
    ring.fate = if vanished.has(ring.id) {
      :vanished
    } else if outside.has(ring.id) {
      :outside
    } else {
      at_date_line = Damage { is_flattened: seams.is_flattened(ring.path, date_line) }
      ring.fate.after(ground.damage(ring.id)).after(at_date_line)
    }
  }

  Settled { rings, boundary: ground.boundary }
}

// The holes that enclose nothing, or whose edges all cancel out once they're bent through the hot
// points. Only one that was flattened can have closed up.
fn holes_vanished(holes: [AreaRing], ground: Region, rounding: Grid) -> Set<RingId> {
  var vanished = Set<RingId>(), suspects = List<read AreaRing>()
  for hole in holes {
    if hole.enclosed.is_empty() {
      vanished.add(hole.id)
    } else if not ground.hot.is_empty() and hole.fate.after(ground.damage(hole.id)).is_flattened() {
      suspects.push(hole)
    }
  }

  if suspects.is_empty() { return vanished }

  // A corner isn't hot if its edges cancelled out against another ring's before they were bent.
  hot = snap.with_ends(ground.hot, suspects.flat_map(hole => hole.enclosed))
  for hole in suspects {
    if edges.cancel_out(hot.fragments(hole.enclosed, rounding)) { vanished.add(hole.id) }
  }

  vanished
}

// The holes that can all be left out without changing the ground.
fn holes_outside(
  rings: [AreaRing],
  boundary: [Edge],
  vanished: Set<RingId>,
  rounding: Grid,
) -> Set<RingId> {
  written = Set.of(boundary.filter_map(edge => edge.ring()))
  var outside = Set<RingId>()
  for id in 1..rings.size {
    if not vanished.has(id) and not written.has(id) { outside.add(id) }
  }

  if outside.is_empty() { return outside }

  // A hole with no edge on the boundary may still cover a whole piece, and is used if it has any
  // ground to itself. Ground that's left to several such holes then goes to the earliest.
  laid = Overlay(rings, rounding)
  for pile in laid.piles(outside) {
    if pile.size == 1 { outside.swap_remove(pile.first) }
  }

  for pile in laid.piles(outside) { outside.swap_remove(pile.first) }
  outside
}
