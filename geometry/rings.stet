// An area's rings, the ground that they enclose, and what became of each.

import ./dateline { Path }
import ./edges { Edge, RingId, Source, all_on_grid }
import ./grid { Grid }
import ./regions { Damage, Region }

// What became of a ring as its area was drawn. Only a hole is ever left out by itself, by vanishing
// or by being outside.
pub type Fate = whole | redrawn(Damage) | vanished | outside

// A ring that was left out can't be damaged any further.
pub fn Fate.after(self, damage: Damage) -> Fate {
  match self {
    :whole => if damage == Damage {} { :whole } else { :redrawn(damage) }
    :redrawn(earlier) => :redrawn(earlier.union(damage))
    :vanished | :outside => self
  }
}

pub fn Fate.is_crossed(self) -> Bool { self is :redrawn(damage) and damage.is_crossed }

pub fn Fate.is_flattened(self) -> Bool { self is :redrawn(damage) and damage.is_flattened }

pub data AreaRing {
  id: RingId,
  path: read Path,

  // The boundary of everything that it goes around, in either direction.
  enclosed: List<Edge>,

  // At first, this only covers what the ring does to itself. `fates.settle` adds the rest.
  fate: Fate,
}

// Each ring is resolved alone first, so that its direction no longer matters.
pub fn AreaRing.new(id: RingId, path: Path, rounding: Grid) -> AreaRing {
  from path
  claim if dateline.all_on_grid(path.segments, rounding) { all_on_grid(result.enclosed, rounding) }

  given = path.segments.map(segment => {
    Edge(segment.from, segment.to, source: Source { ring: id, leg: segment.leg })
  })

  region = regions.find(given, winding => winding != 0, rounding)
  fate = Fate.whole.after(region.damage(id))
  AreaRing { id, path, enclosed: region.boundary, fate }
}

// The outline less its holes. Everything has been cut by now, so a hole that crosses the date line
// becomes a notch in each piece. `last` is as for `regions.find`, and doesn't change the shape.
pub fn ground_of(rings: [AreaRing], rounding: Grid, last: Set<RingId> = Set()) -> Region {
  require rings.size > 0
  claim if every ring in rings { all_on_grid(ring.enclosed, rounding) } {
    all_on_grid(result.boundary, rounding)
  }

  (outline, holes) = (rings[0], rings[1..])
  if holes.is_empty() { return Region(outline.enclosed) }
  reversed = holes.flat_map(hole => hole.enclosed.map(edge => edge.with_weight(-edge.weight)))
  regions.find(outline.enclosed + reversed, winding => winding > 0, rounding, last)
}
