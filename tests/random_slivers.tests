// Thin holes in an area that's tangled far away, so that their edges are bent. The text says
// whether one closed up, and that doesn't change if it's moved north by whole steps.

import mapwriter { Feature, Position, area, at }
import random { Rng }
import ./helpers { kinds, polygons }
import ./model { Ring }
import ./scribbles { batch }

// Its corners are whole degrees, and are each just above or below one slanting line.
fn pick_sliver(edit rng: Rng) -> List<(Int, Int)> {
  (west, width, rise) = (-9 + rng.below(6), 6 + rng.below(7), rng.below(9) - 4)
  (upper, lower) = (1 + rng.below(width - 1), 1 + rng.below(width - 1))
  var corners: List<(Int, Int)> = [
    (west, 0),
    (west + upper, (rise * upper).floor_div(width) + 1),
    (west + width, rise),
  ]

  if rng.chance(0.5) {
    corners.push((west + lower, (rise * lower).floor_div(width)))
  }

  corners
}

fn placed(corners: [(Int, Int)], middle: Int, north: Int) -> Ring {
  corners.map(((x, y)) => at(F64(middle + x), F64(north + y)))
}

// The sliver is hole 0. Hole 1 is a lake with room for it, and hole 2 has a corner on the outline.
fn with_sliver(sliver: Ring, middle: Int) -> Feature {
  outline = placed([(-20, -20), (20, -20), (20, 40), (-20, 40)], middle, 0)
  lake = placed([(-15, 10), (15, 10), (15, 30), (-15, 30)], middle, 0)
  area(outline, [sliver, lake, placed([(-10, 40), (-11, 38), (-9, 38)], middle, 0)])
}

test "a thin hole vanishes just if nothing is left of it, wherever it lies" (seed: u32) {
  for rng in take batch(seed) { check_sliver(rng) }
}

fn check_sliver(take rng: Rng) {
  (sliver, middle) = (pick_sliver(edit rng), [0, 180][rng.below(2)])
  on_ground = with_sliver(placed(sliver, middle, 0), middle)
  has_closed = twice_area(on_ground) == twice_area(with_sliver([], middle))
  expect (kinds(on_ground, 0) == "hole 0 vanished") == has_closed
  expect not kinds(on_ground, 0).contains("outside")

  // These are in the lake, and beyond the outline.
  for north in [20, 60] {
    expect kinds(with_sliver(placed(sliver, middle, north), middle), 0)
      == if has_closed { "hole 0 vanished" } else { "hole 0 outside" }
  }
}

fn twice_area(feature: Feature) -> i128 {
  rings = polygons(feature, 0).join([])
  rings.sum(ring => model.pairs(ring).sum(((a, b)) => model.exact_turn(ring[0], a, b)))
}
