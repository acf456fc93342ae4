// Random areas whose corners are often on or beside another part of their boundary, and what's
// written for them in whole degrees.

import mapwriter { CollapseKind, Feature, area, at }
import random { Rng }
import ./helpers { kinds_by_ring, polygons }
import ./walks { Ring, Side, Spot, crosses, shared_spots, sides, spots_on, turn }

fn pick_spot(edit rng: Rng, rings: [Ring]) -> Spot {
  if rng.chance(0.6) { return (rng.below(49) - 24, rng.below(49) - 24) }
  own = rings.flat_map(sides)
  along = spots_on(own[rng.below(own.size)], 1)
  (x, y) = along[rng.below(along.size)]
  if rng.chance(0.4) { (x, y) } else { (x + rng.below(3) - 1, y + rng.below(3) - 1) }
}

// Whether sides at most touch each other, and don't cross or overlap.
fn is_untangled(rings: [Ring]) -> Bool {
  own = rings.flat_map(sides)
  for i, a in own {
    if a.0 == a.1 { return false }
    for b in own[..i] {
      is_in_line = turn(a, b.0) == 0 and turn(a, b.1) == 0
      if crosses(a, b) or (is_in_line and shared_spots(a, b).size > 1) { return false }
    }
  }

  true
}

// Starts from a rectangle, and tries adding corners and holes.
fn pick_rings(edit rng: Rng) -> List<Ring> {
  (west, east) = ([-24, -23, -1, 0][rng.below(4)], 22 + rng.below(3))
  var rings: List<Ring> = [[(west, -24), (east, -23), (east, 24), (west, 22)]]
  for _ in 0..rng.below(40) {
    var changed = copy rings
    if rng.chance(0.4) {
      changed.push(List.filled_by(3, _ => pick_spot(edit rng, rings)))
    } else {
      ring = rng.below(rings.size)
      changed[ring].insert(rng.below(rings[ring].size), pick_spot(edit rng, rings))
    }

    if is_untangled(changed) { rings = changed }
  }

  rings
}

fn whole(degrees: F64) -> Int { degrees.to_int() else panic("not finite") }

// The written boundary as steps between points of the grid. The two sides of a cut cancel out.
fn written_steps(feature: Feature, middle: Int) -> Set<Side> {
  var steps = Set<Side>()
  for ring in polygons(feature, 0).join([]) {
    corners = ring[1..].map(position => {
      (x, y) = (whole(position.longitude), whole(position.latitude))
      (4 * ((x - middle + 180).floor_mod(360) - 180), 4 * y)
    })

    for side in sides(corners) {
      points = spots_on(side, 4)
      for i in 1..points.size {
        (from, to) = (points[i - 1], points[i])
        if steps.has((to, from)) {
          _ = steps.swap_remove((to, from))
        } else {
          steps.add((from, to))
        }
      }
    }
  }

  steps
}

// An area, and what was written and reported for it.
pub data Trial { rings: List<Ring>, middle: Int, steps: Set<Side>, kinds: List<List<CollapseKind>> }

pub fn Trial.pick(edit rng: Rng) -> Trial {
  rings = pick_rings(edit rng)
  Trial.of(rings, [0, 180][rng.below(2)])
}

pub fn Trial.of(take rings: List<Ring>, middle: Int) -> Trial {
  given = rings.map(ring => ring.map(((x, y)) => at(F64(middle) + F64(x) / 4.0, F64(y) / 4.0)))
  feature = area(given[0], given[1..])
  kinds = kinds_by_ring(feature, rings.size, 0)
  Trial { rings, middle, steps: written_steps(feature, middle), kinds }
}

pub fn is_whole(kinds: [CollapseKind]) -> Bool {
  not kinds.any(kind => kind is :vanished | :outside | :crossed | :flattened)
}
