// What an area's rings were like near one written point, before they were rounded.

import ./dateline { Path }
import ./edges { RingId }
import ./grid { Grid, Point, full_turn, half_turn }
import ./legs { Corner, Leg }
import ./rings { AreaRing }

// The legs that a ring follows as it comes to a place and leaves it again. `is_whole` says
// whether the ring was drawn whole.
pub data Pass { ring: RingId, is_whole: Bool, place: Point, legs: List<Leg> }

// Follows the ring from each leg that arrives at the place to the one that leaves, which may be the
// same one.
pub fn Pass.new(ring: AreaRing, arrivals: [Size], place: Point, rounding: Grid) -> Pass {
  var legs = List<Leg>()
  for first in arrivals {
    for later in 0..ring.path.vertices.size - 1 {
      leg = leg_near(ring.path, first + later, place, rounding)
      legs.push(leg)
      if not leg.to.is_here { break }
    }
  }

  Pass { ring: ring.id, is_whole: ring.fate is :whole, place, legs }
}

// Goes back from a leg that's written at the place, to the one by which its ring arrived there.
pub fn arrival(path: Path, leg: Size, place: Point, rounding: Grid) -> Size {
  count = path.vertices.size - 1
  var first = leg
  for _ in 0..count {
    if not leg_near(path, first, place, rounding).from.is_here { break }
    first = (first - 1).floor_mod(count)
  }

  first
}

// The leg as it was given, moved by whole turns to be near the place. The index goes on round the
// ring.
fn leg_near(path: Path, index: Int, place: Point, rounding: Grid) -> Leg {
  require path.vertices.size > 1

  (from, to) = path.leg(index)
  width = dateline.leg_width(from, to)
  middle =
    place.x + (from.point.x + width / 2 - place.x + half_turn).floor_mod(full_turn) - half_turn
  x = middle - width / 2
  Leg {
    from: Corner { x, y: from.point.y, is_here: rounding.round(from.point).on_globe() == place },
    to: Corner {
      x: x + width,
      y: to.point.y,
      is_here: rounding.round(to.point).on_globe() == place,
    },
  }
}
