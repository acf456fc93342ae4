// Bounding boxes, which may reach across the date line.

import ./grid { Latitude, Longitude, Point, full_turn, half_turn }

// As in GeoJSON, a box that reaches across the date line has `west` greater than `east`.
pub data Bounds { west: Longitude, south: Latitude, east: Longitude, north: Latitude }

// The box around one piece of a shape, which never reaches across the date line.
pub type Extent = Bounds where it.west <= it.east

// The same latitudes, at every longitude.
pub fn Bounds.all_round(self) -> Extent { Bounds { ..self, west: -half_turn, east: half_turn } }

pub spec fn Bounds.holds(self, point: Point) -> Bool {
  @south <= point.y <= @north
    and if @west <= @east {
      @west <= point.x <= @east
    } else {
      point.x >= @west or point.x <= @east
    }
}

pub spec fn Bounds.holds_all(self, points: [Point]) -> Bool {
  every point in points { @holds(point) }
}

// A box that reaches across the date line could hold both ends of a segment and miss its middle.
pub spec fn Bounds.holds_path(self, points: [Point]) -> Bool {
  @holds_all(points) and every i in 1..points.size { @holds_between(points[i - 1], points[i]) }
}

spec fn Bounds.holds_between(self, a: Point, b: Point) -> Bool {
  every point: Point {
    if min(a.x, b.x) <= point.x <= max(a.x, b.x) and min(a.y, b.y) <= point.y <= max(a.y, b.y) {
      @holds(point)
    }
  }
}

pub spec fn Bounds.covers(self, extents: [Extent]) -> Bool {
  every piece in extents {
    every point: Point { not piece.holds(point) or @holds(point) }
  }
}

pub fn extent(points: [Point]) -> Extent {
  require points.size > 0
  claim every point in points { result.holds(point) }

  var west = points[0].x, south = points[0].y, east = west, north = south
  for point in points {
    west = min(west, point.x)
    south = min(south, point.y)
    east = max(east, point.x)
    north = max(north, point.y)
  }

  Bounds { west, south, east, north }
}

pub fn union(a: Extent, b: Extent) -> Extent {
  Bounds {
    west: min(a.west, b.west),
    south: min(a.south, b.south),
    east: max(a.east, b.east),
    north: max(a.north, b.north),
  }
}

// The narrowest box around the extents. It leaves out the widest band of longitudes that none of
// them touches, and in a tie it doesn't reach across the date line.
pub fn around(extents: [Extent]) -> Bounds? {
  claim (result is none) == extents.is_empty()
  claim if result is some(bounds) { bounds.covers(extents) }

  sorted = extents.sorted_by(piece => piece.west)
  var whole: Extent = try sorted.first()
  var gap_start: Longitude = 0, gap_end: Longitude = 0
  for at, piece in sorted {
    invariant gap_start <= gap_end and whole.west == sorted[0].west and whole.west <= whole.east
    invariant gap_start == gap_end or every later in sorted[at..] { later.west >= gap_end }
    invariant every done in sorted[..at] {
      done.east <= whole.east
        and whole.south <= done.south
        and done.north <= whole.north
        and (gap_start == gap_end or done.east <= gap_start or done.west >= gap_end)
    }

    if piece.west - whole.east > gap_end - gap_start {
      gap_start = whole.east
      gap_end = piece.west
    }

    whole = union(whole, piece)
  }

  gap_at_date_line = full_turn - (whole.east - whole.west)
  if gap_end - gap_start <= gap_at_date_line { return whole }
  Bounds { ..whole, west: gap_end, east: gap_start }
}
