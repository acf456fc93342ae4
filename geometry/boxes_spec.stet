// What a box has to be drawn as. The map is divided into the squares of the grid, each of which is
// written whole or not at all, and is known by its middle.

part of boxes

// The polygons are plain rectangles. A square is in one of them if its middle is in the box, and
// otherwise in none.
pub spec fn is_drawn_as(given: Bounds, drawn: [Polygon], rounding: Grid) -> Bool {
  (every polygon in drawn { polygon.is_rectangle() })
    and is_tiled_by(given, drawn.map(polygon => polygon.sides()), rounding)
}

spec fn is_tiled_by(given: Bounds, pieces: [Bounds], rounding: Grid) -> Bool {
  every middle: Point {
    if is_middle(middle, rounding) {
      layers(pieces, middle) == if has_ground(given, middle) { 1 } else { 0 }
    }
  }
}

spec fn is_middle(point: Point, rounding: Grid) -> Bool {
  half = rounding.step / 2
  (point.x - half) % rounding.step == 0 and (point.y - half) % rounding.step == 0
}

spec fn layers(pieces: [Bounds], point: Point) -> Int {
  pieces.count(piece => has_ground(piece, point))
}

// A point on a side belongs to the box on its west or south, since halves round east and north.
spec fn has_ground(box: Bounds, point: Point) -> Bool {
  box.south < point.y <= box.north
    and if box.west <= box.east {
      box.west < point.x <= box.east
    } else {
      point.x > box.west or point.x <= box.east
    }
}

// If a box is split in two along a meridian or a parallel, then between them the two cover each
// square that it covers, just once, and no other.
pub proof fn neighbors_meet(
  whole: Bounds,
  at: Point,
  first: Bounds,
  second: Bounds,
  rounding: Grid,
) {
  require has_ground(whole, at)
  require (first == Bounds { ..whole, east: at.x } and second == Bounds { ..whole, west: at.x })
    or (first == Bounds { ..whole, north: at.y } and second == Bounds { ..whole, south: at.y })
  claim is_tiled_by(whole, pieces(first, rounding) + pieces(second, rounding), rounding)
}

// Rounding never takes a side past the middle of a square.
proof fn stays_on_its_side(rounded: Int, exact: Int, rounding: Grid) {
  require rounding.is_nearest(rounded, exact)
  claim every middle: Int {
    if (middle - rounding.step / 2) % rounding.step == 0 {
      rounded != middle and (rounded < middle) == (exact < middle)
    }
  }
}
