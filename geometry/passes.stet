// What an area's rings were like near one written point, before they were rounded.

import ./dateline { Path, slack }
import ./edges { RingId }
import ./grid { Grid, Latitude, Point, full_turn, half_turn, quarter_turn }

// Legs aren't cut here, as that would move them. They run on past the date line instead.
pub type Unwrapped = Int where -2 * full_turn <= it <= 2 * full_turn

// `is_here` says whether it rounds to the written point.
pub data Corner { x: Unwrapped, y: Latitude, is_here: Bool }
pub data Leg { from: Corner, to: Corner }

// The legs that a ring follows as it comes to the point and leaves it again. `ring` is none if
// it's one that can't be pinched.
pub type Pass { pub readonly ring: RingId?, pub readonly legs: List<Leg> }

// Follows the ring from each leg that arrives at the place to the one that leaves, which may be the
// same one.
pub fn Pass.new(ring: RingId?, path: Path, arrivals: [Size], place: Point, rounding: Grid) -> Pass {
  var legs = List<Leg>()
  for first in arrivals {
    for later in 0..path.vertices.size - 1 {
      leg = leg_near(path, first + later, place, rounding)
      legs.push(leg)
      if not leg.to.is_here { break }
    }
  }

  Pass { ring, legs }
}

// Goes back from a leg that's written at the place, to the one by which its ring arrived there.
pub fn arrival(path: Path, leg: Size, place: Point, rounding: Grid) -> Size {
  count = path.vertices.size - 1
  var first = leg
  for _ in 0..count {
    if not leg_near(path, first, place, rounding).from.is_here { break }
    first = (first - 1).floor_mod(count)
  }

  first
}

// The leg as it was given, moved by whole turns to be near the place. The index goes on round the
// ring.
fn leg_near(path: Path, index: Int, place: Point, rounding: Grid) -> Leg {
  require path.vertices.size > 1

  (from, to) = path.leg(index)
  width = dateline.leg_width(from, to)
  middle =
    place.x + (from.point.x + width / 2 - place.x + half_turn).floor_mod(full_turn) - half_turn
  x = middle - width / 2
  Leg {
    from: Corner { x, y: from.point.y, is_here: rounding.round(from.point).on_globe() == place },
    to: Corner {
      x: x + width,
      y: to.point.y,
      is_here: rounding.round(to.point).on_globe() == place,
    },
  }
}

// For a pass through a place on the date line, this is -1 if it kept west of the line as given, 1
// if it kept east, and 0 if there was no gap between them.
pub fn Pass.side_of_date_line(self) -> Int {
  claim -1 <= result <= 1

  south = Corner { x: half_turn, y: -quarter_turn, is_here: false }
  date_line = Leg { from: south, to: Corner { ..south, y: quarter_turn } }
  if @legs.any(leg => leg.meets(date_line)) { return 0 }
  if @legs.any(leg => leg.from.x + leg.to.x < full_turn) { -1 } else { 1 }
}

// For a pass through a place on the date line, this drops the legs that run along it.
pub fn Pass.leave_out_date_line(edit self) {
  @legs.retain(leg => [leg.from, leg.to].any(corner => (corner.x - half_turn).abs() > slack))
}

// The passes through one point are in order of their rings. This adds a ring to `pinched` if
// it has a pass that was apart from an earlier one.
pub fn add_pinched(passes: [Pass], edit pinched: Set<RingId>) {
  var uses = Map<Corner, Int>()
  for pass in passes {
    for leg in pass.legs {
      if leg.to.is_here { uses.increment(leg.to) }
    }
  }

  // Any number of rings may share a corner, so those that do aren't compared with each other.
  var earlier = Map<Corner?, List<read Pass>>()
  for pass in passes {
    hub = pass.legs.filter(leg => leg.to.is_here).max_by(leg => uses.get(leg.to) else 0)?.to
    if pass.ring is some(ring) and not pinched.has(ring) {
      was_apart = earlier.any((corner, group) => {
        (hub is none or corner != hub)
          and group.any(other => not any_pair(pass.legs, other.legs, (a, b) => a.meets(b)))
      })

      if was_apart { pinched.add(ring) }
    }

    earlier.get_or_insert(hub, []).push(pass)
  }
}

// Whether a leg from each list passes a test, which has to be the same either way round, and false
// if their boxes are apart.
//
// On a coarse grid, a pass may have thousands of legs. So this halves the lists in turn, and only
// compares each half with what's in the box around it.
// allow(deep-input): each level halves one of the lists.
pub fn any_pair(legs: [Leg], others: [Leg], passes: fn(Leg, Leg) -> Bool) -> Bool {
  decreases legs.size + others.size

  if min(legs.size, others.size) <= 8 {
    return legs.any(leg => others.any(other => passes(leg, other)))
  }

  (start, end) = (legs[..legs.size / 2], legs[legs.size / 2..])
  any_pair(near(others, start), start, passes) or any_pair(near(others, end), end, passes)
}

// The legs whose boxes overlap the one around the others.
fn near(legs: [Leg], others: [Leg]) -> List<Leg> {
  require others.size > 0
  claim result.size <= legs.size

  var whole = others[0].box()
  for other in others { whole = whole.union(other.box()) }
  legs.filter(leg => leg.box().overlaps(whole))
}

// Whether there was no gap between them to close. Legs that only touch have to do so at this point,
// since they may be apart here and share a corner far away.
fn Leg.meets(self, other: Leg) -> Bool {
  if not @box().overlaps(other.box()) { return false }

  var touch: Corner? = none
  for corner in [@from, @to, other.from, other.to] {
    if not (@has(corner) and other.has(corner)) { continue }
    is_overlap = touch is some(previous) and previous != corner
    if corner.is_here or is_overlap { return true }
    touch = corner
  }

  @crosses(other)
}

// Whether each goes from one side of the other to its other side, by more than a touch.
pub fn Leg.crosses(self, other: Leg) -> Bool {
  @separates(other)
    and other.separates(self)
    and not [@from, @to, other.from, other.to].any(corner => @has(corner) and other.has(corner))
}

// Whether it could cross a leg from somewhere in one box to somewhere in the other. Each test is
// linear in each of that leg's ends, so only the boxes' corners need to be tried.
pub fn Leg.may_cross(self, starts: Frame, ends: Frame) -> Bool {
  if not @box().overlaps(starts.union(ends)) { return false }

  (froms, tos) = (starts.corners(), ends.corners())
  [1, -1].any(side => {
    froms.any(from => @side_of(from).sign() == side)
      and tos.any(to => @side_of(to).sign() == -side)
      and froms.any(from => tos.any(to => Leg { from, to }.side_of(@from).sign() == -side))
      and froms.any(from => tos.any(to => Leg { from, to }.side_of(@to).sign() == side))
  })
}

// Whether the corner is less than a unit from the leg, due north, south, east or west. Positions
// are only read to a unit, so one that's a third of the way along may not be exactly on it.
fn Leg.has(self, corner: Corner) -> Bool {
  length = max((@to.x - @from.x).abs(), (@to.y - @from.y).abs())
  @box().overlaps(corner.box()) and @side_of(corner).abs() < length
}

fn Leg.separates(self, other: Leg) -> Bool {
  @side_of(other.from).sign() * @side_of(other.to).sign() < 0
}

fn Leg.side_of(self, corner: Corner) -> i128 {
  i128(@to.x - @from.x) * (corner.y - @from.y) - i128(@to.y - @from.y) * (corner.x - @from.x)
}

pub data Frame { west: Unwrapped, south: Latitude, east: Unwrapped, north: Latitude }

pub fn Corner.box(self) -> Frame { Frame { west: @x, south: @y, east: @x, north: @y } }

fn Leg.box(self) -> Frame { @from.box().union(@to.box()) }

pub fn Frame.union(self, other: Frame) -> Frame {
  Frame {
    west: min(@west, other.west),
    south: min(@south, other.south),
    east: max(@east, other.east),
    north: max(@north, other.north),
  }
}

fn Frame.corners(self) -> [Corner; 4] {
  low = Corner { x: @west, y: @south, is_here: false }
  high = Corner { x: @east, y: @north, is_here: false }
  [low, Corner { ..low, x: @east }, high, Corner { ..high, x: @west }]
}

pub fn Frame.is_wide(self) -> Bool { @east - @west > @north - @south }

fn Frame.overlaps(self, other: Frame) -> Bool {
  @west <= other.east and other.west <= @east and @south <= other.north and other.south <= @north
}
