// What an area's rings were like near one written point, before they were rounded.

import ./dateline { Path, slack }
import ./edges { RingId }
import ./grid { Grid, Point, full_turn, half_turn, quarter_turn }
import ./legs { Corner, Leg }

// The legs that a ring follows as it comes to the point and leaves it again. `ring` is none if
// it's one that can't be pinched.
pub type Pass { pub readonly ring: RingId?, pub readonly legs: List<Leg> }

// Follows the ring from each leg that arrives at the place to the one that leaves, which may be the
// same one.
pub fn Pass.new(ring: RingId?, path: Path, arrivals: [Size], place: Point, rounding: Grid) -> Pass {
  var legs = List<Leg>()
  for first in arrivals {
    for later in 0..path.vertices.size - 1 {
      leg = leg_near(path, first + later, place, rounding)
      legs.push(leg)
      if not leg.to.is_here { break }
    }
  }

  Pass { ring, legs }
}

// Goes back from a leg that's written at the place, to the one by which its ring arrived there.
pub fn arrival(path: Path, leg: Size, place: Point, rounding: Grid) -> Size {
  count = path.vertices.size - 1
  var first = leg
  for _ in 0..count {
    if not leg_near(path, first, place, rounding).from.is_here { break }
    first = (first - 1).floor_mod(count)
  }

  first
}

// The leg as it was given, moved by whole turns to be near the place. The index goes on round the
// ring.
fn leg_near(path: Path, index: Int, place: Point, rounding: Grid) -> Leg {
  require path.vertices.size > 1

  (from, to) = path.leg(index)
  width = dateline.leg_width(from, to)
  middle =
    place.x + (from.point.x + width / 2 - place.x + half_turn).floor_mod(full_turn) - half_turn
  x = middle - width / 2
  Leg {
    from: Corner { x, y: from.point.y, is_here: rounding.round(from.point).on_globe() == place },
    to: Corner {
      x: x + width,
      y: to.point.y,
      is_here: rounding.round(to.point).on_globe() == place,
    },
  }
}

// For a pass through a place on the date line, this is -1 if it kept west of the line as given, 1
// if it kept east, and 0 if there was no gap between them.
pub fn Pass.side_of_date_line(self) -> Int {
  claim -1 <= result <= 1

  south = Corner { x: half_turn, y: -quarter_turn, is_here: false }
  date_line = Leg { from: south, to: Corner { ..south, y: quarter_turn } }
  if @legs.any(leg => leg.meets(date_line)) { return 0 }
  if @legs.any(leg => leg.from.x + leg.to.x < full_turn) { -1 } else { 1 }
}

// For a pass through a place on the date line, this drops the legs that run along it.
pub fn Pass.leave_out_date_line(edit self) {
  @legs.retain(leg => [leg.from, leg.to].any(corner => (corner.x - half_turn).abs() > slack))
}
