// The geometry of legs as they were given, before any rounding, near one written point.

import ./grid { Latitude, full_turn }

// Legs aren't cut here, as that would move them. They run on past the date line instead.
pub type Unwrapped = Int where -2 * full_turn <= it <= 2 * full_turn

// `is_here` says whether it rounds to the written point.
pub data Corner { x: Unwrapped, y: Latitude, is_here: Bool }
pub data Leg { from: Corner, to: Corner }

// Whether a leg from one list matches one from the other. `is_match` has to be the same either way
// round, and false if their boxes are apart.
//
// On a coarse grid, a pass may have thousands of legs. So this halves the lists in turn, and only
// compares each half with what's in the box around it.
// allow(deep-input): each level halves one of the lists.
pub fn any_pair(legs: [Leg], others: [Leg], is_match: fn(Leg, Leg) -> Bool) -> Bool {
  decreases legs.size + others.size

  if min(legs.size, others.size) <= 8 {
    return legs.any(leg => others.any(other => is_match(leg, other)))
  }

  (start, end) = (legs[..legs.size / 2], legs[legs.size / 2..])
  any_pair(near(others, start), start, is_match) or any_pair(near(others, end), end, is_match)
}

// The legs whose boxes overlap the one around the others.
fn near(legs: [Leg], others: [Leg]) -> List<Leg> {
  require others.size > 0
  claim result.size <= legs.size

  var whole = others[0].box()
  for other in others { whole = whole.union(other.box()) }
  legs.filter(leg => leg.box().overlaps(whole))
}

// Whether there was no gap between them to close. Legs that only touch have to do so at this point,
// since they may be apart here and share a corner far away.
pub fn Leg.meets(self, other: Leg) -> Bool {
  if not @box().overlaps(other.box()) { return false }

  var touch: Corner? = none
  for corner in [@from, @to, other.from, other.to] {
    if not (@has(corner) and other.has(corner)) { continue }
    is_overlap = touch is some(previous) and previous != corner
    if corner.is_here or is_overlap { return true }
    touch = corner
  }

  @crosses(other)
}

// Whether each goes from one side of the other to its other side, by more than a touch.
pub fn Leg.crosses(self, other: Leg) -> Bool {
  @separates(other)
    and other.separates(self)
    and not [@from, @to, other.from, other.to].any(corner => @has(corner) and other.has(corner))
}

// Whether it could cross a leg from somewhere in one box to somewhere in the other. Each test is
// linear in each of that leg's ends, so only the boxes' corners need to be tried.
pub fn Leg.may_cross(self, starts: Frame, ends: Frame) -> Bool {
  if not @box().overlaps(starts.union(ends)) { return false }

  (froms, tos) = (starts.corners(), ends.corners())
  [1, -1].any(side => {
    froms.any(from => @side_of(from).sign() == side)
      and tos.any(to => @side_of(to).sign() == -side)
      and froms.any(from => tos.any(to => Leg { from, to }.side_of(@from).sign() == -side))
      and froms.any(from => tos.any(to => Leg { from, to }.side_of(@to).sign() == side))
  })
}

// Whether the corner is less than a unit from the leg, due north, south, east or west. Positions
// are only read to a unit, so one that's a third of the way along may not be exactly on it.
fn Leg.has(self, corner: Corner) -> Bool {
  length = max((@to.x - @from.x).abs(), (@to.y - @from.y).abs())
  @box().overlaps(corner.box()) and @side_of(corner).abs() < length
}

fn Leg.separates(self, other: Leg) -> Bool {
  @side_of(other.from).sign() * @side_of(other.to).sign() < 0
}

fn Leg.side_of(self, corner: Corner) -> i128 {
  i128(@to.x - @from.x) * (corner.y - @from.y) - i128(@to.y - @from.y) * (corner.x - @from.x)
}

pub data Frame { west: Unwrapped, south: Latitude, east: Unwrapped, north: Latitude }

pub fn Corner.box(self) -> Frame { Frame { west: @x, south: @y, east: @x, north: @y } }

fn Leg.box(self) -> Frame { @from.box().union(@to.box()) }

pub fn Frame.union(self, other: Frame) -> Frame {
  Frame {
    west: min(@west, other.west),
    south: min(@south, other.south),
    east: max(@east, other.east),
    north: max(@north, other.north),
  }
}

fn Frame.corners(self) -> [Corner; 4] {
  low = Corner { x: @west, y: @south, is_here: false }
  high = Corner { x: @east, y: @north, is_here: false }
  [low, Corner { ..low, x: @east }, high, Corner { ..high, x: @west }]
}

pub fn Frame.is_wide(self) -> Bool { @east - @west > @north - @south }

fn Frame.overlaps(self, other: Frame) -> Bool {
  @west <= other.east and other.west <= @east and @south <= other.north and other.south <= @north
}
