// Draws the ground between two meridians and two parallels, as one or two rectangles.

import ../problems { Collapse, Place }
import ./bounds { Bounds, Extent }
import ./dateline { Vertex }
import ./grid { Grid, Point, half_turn }
import ./polygons { Polygon }

pub fn sides(south_west: Vertex, north_east: Vertex) -> Bounds {
  (from, to) = (south_west.point, north_east.point)
  Bounds { west: from.x, south: from.y, east: to.x, north: to.y }
}

pub fn draw(
  given: Bounds,
  place: Place,
  rounding: Grid,
  edit report: List<Collapse>,
) -> List<Polygon> {
  drawn = pieces(given, rounding)
  if drawn.is_empty() { report.push(Collapse { place, kind: :vanished }) }
  drawn.map(piece => polygons.rectangle(piece))
}

// The rounded pieces, from west to east on the map.
fn pieces(given: Bounds, rounding: Grid) -> List<Extent> {
  low = rounding.round(Point { x: given.west, y: given.south })
  high = rounding.round(Point { x: given.east, y: given.north })
  whole = Bounds { west: low.x, south: low.y, east: high.x, north: high.y }

  // Whether it's cut is decided before rounding, so that the precision can't change its way round.
  cut: List<Extent> = if given.west <= given.east {
    [whole]
  } else {
    [Bounds { ..whole, west: -half_turn }, Bounds { ..whole, east: half_turn }]
  }

  cut.filter(piece => piece.west < piece.east and piece.south < piece.north)
}
