// Rounds a path, and cuts its segments where they cross the date line.

import ./grid { Grid, Latitude, Point, full_turn, half_turn }

// A position that hasn't been rounded, and its degrees as they were given, before any wrapping.
pub data Vertex { point: Point, given_longitude: F64, given_latitude: F64 }

pub spec fn is_short(from: Point, to: Point) -> Bool { -half_turn <= to.x - from.x <= half_turn }

// A straight line on the flat map. It's all or part of a leg, which runs from the vertex with that
// index to the next.
pub type Segment { pub readonly from: Point, pub readonly to: Point, pub readonly leg: Size }
  claim is_short(@from, @to) and @from != @to

pub spec fn all_on_grid(segments: [Segment], rounding: Grid) -> Bool {
  every segment in segments { rounding.has(segment.from) and rounding.has(segment.to) }
}

pub fn Segment.is_on_date_line(self) -> Bool { @from.x == @to.x and @from.x.abs() == half_turn }

// The date line is both sides of the map, so a segment along it can be drawn on either.
pub fn Segment.on_other_side(self) -> Segment {
  Segment { ..self, from: Point { ..@from, x: -@from.x }, to: Point { ..@to, x: -@to.x } }
}

pub data Path {
  // A ring has its first vertex again at the end.
  vertices: List<Vertex> = [],
  segments: List<Segment> = [],

  // How many positions were rounded onto the one before them, which was somewhere else.
  merged: Size = 0,

  // Crossings of the date line eastward, less those westward.
  laps: Int = 0,
}

// The ends of a leg. The index goes on round a ring.
pub fn Path.leg(self, index: Int) -> (Vertex, Vertex) {
  require @vertices.size > 1

  at = index.floor_mod(@vertices.size - 1)
  (@vertices[at], @vertices[at + 1])
}

// Floats that are 180 degrees apart can print as a little more or less, as 170.6 and 170.6 - 180.0
// do. So a span counts as 180 if it's within this many units, which is under half the finest step.
pub const slack = 4

// How far east a leg goes, which is negative for west.
pub type Width = Int where -half_turn - slack <= it <= half_turn + slack

pub fn is_half_turn(width: Width) -> Bool { width.abs() >= half_turn - slack }

// How far east it is from one vertex to the next, going the short way round.
pub spec fn eastward(from: Vertex, to: Vertex) -> Int {
  east = (to.point.x - from.point.x).floor_mod(full_turn)
  goes_west = if (east - half_turn).abs() > slack {
    east > half_turn
  } else if to.point.x > from.point.x {
    to.given_longitude < from.given_longitude
  } else {
    not to.given_longitude > from.given_longitude
  }

  if goes_west { east - full_turn } else { east }
}

pub spec fn travel(vertices: [Vertex]) -> Int {
  range_list(1, vertices.size).sum(i => eastward(vertices[i - 1], vertices[i]))
}

// Whether a ring goes further one way in longitude than it comes back.
pub spec fn encircles_pole(ring: [Vertex]) -> Bool { travel(ring + ring.first_items(1)) != 0 }

// Longitudes 180 and -180 are the same place.
pub spec fn round_together(a: Point, b: Point, rounding: Grid) -> Bool {
  (from, to) = (rounding.round(a), rounding.round(b))
  from.y == to.y and (from.x == to.x or (from.x.abs() == half_turn and to.x == -from.x))
}

pub spec fn rounds_to_one_place(vertices: [Vertex], rounding: Grid) -> Bool {
  every i in 1..vertices.size {
    round_together(vertices[i - 1].point, vertices[i].point, rounding)
  }
}

pub spec fn merged_count(vertices: [Vertex], rounding: Grid) -> Int {
  range_list(1, vertices.size).count(i => {
    has_moved(vertices[i - 1], vertices[i])
      and round_together(vertices[i - 1].point, vertices[i].point, rounding)
  })
}

// The path goes as far round the world as these vertices do, and has lost what they lose.
pub spec fn Path.is_drawn_for(self, given: [Vertex], rounding: Grid) -> Bool {
  all_on_grid(@segments, rounding)
    and @segments.is_empty() == rounds_to_one_place(given, rounding)
    and @merged == merged_count(given, rounding)
    and if given.is_empty() {
      @laps == 0
    } else {
      travel(given) == given[given.size - 1].point.x + @laps * full_turn - given[0].point.x
    }
}

pub fn follow(take vertices: List<Vertex>, rounding: Grid) -> Path {
  claim result.is_drawn_for(vertices, rounding)

  var path = Path {}
  for index in 1..vertices.size {
    invariant path.merged == merged_count(vertices.first_items(index), rounding)
    invariant vertices.is_empty()
      or travel(vertices[..index])
        == vertices[index - 1].point.x + path.laps * full_turn - vertices[0].point.x

    from = vertices[index - 1]
    to = vertices[index]
    laps = crossings(from, to)
    path.laps += laps
    size_before = path.segments.size
    add_cut(edit path.segments, index - 1, from.point, to.point, laps, rounding)
    if has_moved(from, to) and path.segments.size == size_before { path.merged += 1 }
  }

  Path { ..path, vertices }
}

// Floats can differ by less than a unit, so the given degrees count too. But longitudes that are
// whole turns apart differ in their last bits, and so those are only compared in units.
pub fn has_moved(from: Vertex, to: Vertex) -> Bool {
  (to.point.x - from.point.x) % full_turn != 0
    or from.given_latitude != to.given_latitude
    or 0.0 < (to.given_longitude - from.given_longitude).abs() < 180.0
}

// 1 for crossing the date line eastward, -1 for westward, and 0 for not crossing it.
type Laps = Int where -1 <= it <= 1

fn span(from: Point, to: Point, laps: Laps) -> Int { to.x + laps * full_turn - from.x }

pub fn leg_width(from: Vertex, to: Vertex) -> Width {
  claim result == eastward(from, to)

  span(from.point, to.point, crossings(from, to))
}

// A segment goes the short way round. If both ways are as long, it goes east when the given
// longitude rises. This is decided before rounding, so that the precision can't change it.
fn crossings(from: Vertex, to: Vertex) -> Laps {
  claim span(from.point, to.point, result).abs() <= half_turn + slack
  claim span(from.point, to.point, result) == eastward(from, to)

  direct = to.point.x - from.point.x
  if direct.abs() < half_turn - slack { return 0 }
  is_tie = direct.abs() <= half_turn + slack
  if direct < 0 {
    if not is_tie or to.given_longitude > from.given_longitude { 1 } else { 0 }
  } else {
    if not is_tie or to.given_longitude < from.given_longitude { -1 } else { 0 }
  }
}

fn add_cut(
  edit segments: List<Segment>,
  leg: Size,
  start: Point,
  end: Point,
  laps: Laps,
  rounding: Grid,
) {
  proved require span(start, end, laps).abs() <= half_turn + slack
  claim if all_on_grid(old segments, rounding) { all_on_grid(segments, rounding) }
  claim segments.size >= old segments.size
  claim (segments.size == old segments.size) == round_together(start, end, rounding)

  from = rounding.round(start)
  to = rounding.round(end)
  if laps == 0 and (to.x - from.x).abs() <= half_turn {
    return add_segment(edit segments, leg, from, to)
  }

  // This is the date line, unless the ends of a span of 180 degrees have rounded apart. Then it's
  // the prime meridian, where the span gets a point so that it doesn't look like a jump.
  side = laps * half_turn

  // The latitude comes from the rounded ends, so that the cut doesn't put a kink in the segment.
  // If the whole segment is on the date line, it's drawn on the side where it ends.
  width = span(from, to, laps)
  y = if width == 0 {
    from.y
  } else {
    grid.between(from.y, to.y, (side - from.x).abs(), width.abs())
  }

  cut = rounding.round(Point { x: side, y })
  add_segment(edit segments, leg, from, Point { x: side, y: cut.y })
  add_segment(edit segments, leg, Point { x: -side, y: cut.y }, to)
}

fn add_segment(edit segments: List<Segment>, leg: Size, from: Point, to: Point) {
  proved require is_short(from, to)

  if from != to { segments.push(Segment { from, to, leg }) }
}
