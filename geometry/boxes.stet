// Draws the ground between two meridians and two parallels, as one or two rectangles.

part boxes_spec

import ../problems { Collapse, CollapseKind, Place }
import ./bounds { Bounds, Extent }
import ./dateline { Vertex, slack }
import ./grid { Grid, Point, full_turn, half_turn }
import ./polygons { Polygon }

// Once they're wrapped, sides on one meridian could have all of the world between them or none of
// it, so the longitudes as given decide.
pub fn sides(south_west: Vertex, north_east: Vertex) -> Bounds {
  claim if is_same_meridian(south_west, north_east) { result.west == result.east }

  // Unless it's a full turn or its sides all but meet, it's just the corners that were given.
  claim result.south == south_west.point.y and result.north == north_east.point.y
  claim is_full_turn(south_west.given_longitude, north_east.given_longitude)
    or is_same_as_given(south_west.given_longitude, north_east.given_longitude)
    or (south_west.point.x - north_east.point.x).floor_mod(full_turn) <= slack
    or (result.west == south_west.point.x and result.east == north_east.point.x)

  (from, to) = (south_west.point, north_east.point)
  wrapped = Bounds { west: from.x, south: from.y, east: to.x, north: to.y }
  if is_same_meridian(south_west, north_east) {
    Bounds { ..wrapped, east: from.x }
  } else if is_full_turn(south_west.given_longitude, north_east.given_longitude) {
    wrapped.all_round()
  } else {
    wrapped
  }
}

// Whether east is 360 or more above west, give or take the error in floats.
fn is_full_turn(west: F64, east: F64) -> Bool {
  east > west and east - west >= 360.0 - float_error(west, east)
}

// Whether a west that's the greater number is the same meridian as east, so that the box has no
// width and doesn't go round the world.
fn is_same_meridian(west: Vertex, east: Vertex) -> Bool {
  is_same_as_given(west.given_longitude, east.given_longitude) or is_same_once_read(west, east)
}

// Whether west is above east by whole turns or by none, give or take the error in floats.
fn is_same_as_given(west: F64, east: F64) -> Bool {
  // This is NaN if the difference overflows, and then the error is far more than a turn.
  excess = (west - east).floor_mod(360.0)
  error = float_error(west, east)
  west > east and not (error < excess < 360.0 - error)
}

// Whether west is above east by one or more turns, and at most `slack` more once they're read to 13
// places. Reading drops the later places, so this allows a little more than the error in floats.
// For example, it takes 181.00000000000045 and -179 to be the same.
fn is_same_once_read(west: Vertex, east: Vertex) -> Bool {
  excess = (west.point.x - east.point.x).floor_mod(full_turn)

  // With so small an excess, they're about whole turns apart, so over half a turn is at least one.
  excess <= slack and west.given_longitude - east.given_longitude > grid.to_degrees(half_turn)
}

// The error grows with their size, as when a map has been panned round the world many times.
fn float_error(west: F64, east: F64) -> F64 {
  grid.to_degrees(slack) + F64.epsilon() * west.abs().max_ignoring_nan(east.abs())
}

pub fn draw(
  given: Bounds,
  place: Place,
  rounding: Grid,
  edit report: List<Collapse>,
) -> List<Polygon> {
  claim is_drawn_as(given, result, rounding) and polygons.all_on_grid(result, rounding)
  claim if result.is_empty() { report.has(Collapse { place, kind: :vanished }) }
  claim every entry in old report { report.has(entry) }

  drawn = pieces(given, rounding)
  if loss(given, drawn, rounding) is some(kind) { report.push(Collapse { place, kind }) }
  drawn.map(piece => polygons.rectangle(piece))
}

// The rounded pieces, from west to east on the map.
fn pieces(given: Bounds, rounding: Grid) -> List<Extent> {
  claim is_tiled_by(given, result, rounding)
  claim every piece in result { piece.west < piece.east and piece.south < piece.north }

  low = rounding.round(Point { x: given.west, y: given.south })
  high = rounding.round(Point { x: given.east, y: given.north })
  whole = Bounds { west: low.x, south: low.y, east: high.x, north: high.y }

  // Rounding the four sides moves no square in or out of the box, and nor does cutting it.
  proof stays_on_its_side(whole.west, given.west, rounding)
  proof stays_on_its_side(whole.south, given.south, rounding)
  proof stays_on_its_side(whole.east, given.east, rounding)
  proof stays_on_its_side(whole.north, given.north, rounding)
  proof stays_on_its_side(-half_turn, -half_turn, rounding)

  // Whether it's cut is decided before rounding, so that the precision can't change its way round.
  cut: List<Extent> = if given.west <= given.east {
    [whole]
  } else if low.x == high.x {
    // The two pieces would share a side, so they're joined.
    [whole.all_round()]
  } else {
    [Bounds { ..whole, west: -half_turn }, Bounds { ..whole, east: half_turn }]
  }

  cut.filter(piece => piece.west < piece.east and piece.south < piece.north)
}

// If rounding has closed the gap between the sides, it's reported as for any band around the world.
fn loss(given: Bounds, drawn: [Extent], rounding: Grid) -> CollapseKind? {
  piece = drawn.first() else return :vanished
  if piece != piece.all_round() or given == given.all_round() { return none }

  seam = rounding.round(Point { x: given.west, y: given.south })
  if seam.x.abs() == half_turn { :pinched } else { :flattened }
}
