// A plain model of what shapes mean, in floats, which shares nothing with the writer.

import json
import mapwriter { Position, Precision, at }

pub type Ring = List<Position>

// Reads the pieces of a geometry, whether it has none, one or several.
pub fn pieces<T: Owned>(geometry: Str, read_piece: fn(json.Node) -> T fails json.Error) -> List<T> {
  if geometry == "null" { return [] }
  document = json.parse(geometry)
  if not document.at("type").text().starts_with("Multi") {
    return [read_piece(document.at("coordinates"))]
  }

  document.at("coordinates").list(f: read_piece)
}

// A polygon's outline comes first, and then its holes.
pub fn read_rings(node: json.Node) -> List<Ring> fails json.Error { node.list(f: read_positions) }

pub fn read_positions(node: json.Node) -> List<Position> fails json.Error {
  node.list(f: read_position)
}

pub fn read_position(node: json.Node) -> Position fails json.Error {
  at(node.item(0).float(), node.item(1).float())
}

pub fn pairs(line: [Position]) -> List<(Position, Position)> {
  List.filled_by(max(line.size - 1, 0), i => (line[i], line[i + 1]))
}

// A line's corners, and the middle of each of its segments.
pub fn samples(line: [Position]) -> List<Position> {
  line + pairs(line)
    .map(((a, b)) => at((a.longitude + b.longitude) / 2.0, (a.latitude + b.latitude) / 2.0))
}

// Moves each position by whole turns, until it's at most 180 degrees from the one before.
pub fn unwrapped(line: [Position]) -> List<Position> {
  var moved = List<Position>()
  for position in line {
    var x = position.longitude
    if moved.last() is some(previous) {
      x += 360.0 * ((previous.longitude - line[moved.size - 1].longitude) / 360.0).round()
      while x - previous.longitude > 180.0 { x -= 360.0 }
      while x - previous.longitude < -180.0 { x += 360.0 }
    }

    moved.push(at(x, position.latitude))
  }

  moved
}

pub fn goes_round(ring: Ring) -> Bool { unwrapped(ring).last() != ring.first() }

// Whole units of the last place, so that the checks of a ring's shape are exact.
pub fn exact(position: Position) -> (i128, i128) {
  units = [position.longitude, position.latitude].map(degrees => {
    (degrees * 1e12).round().to_int() else panic("not finite")
  })

  (units[0], units[1])
}

pub fn exact_turn(a: Position, b: Position, c: Position) -> i128 {
  ((ax, ay), (bx, by), (cx, cy)) = (exact(a), exact(b), exact(c))
  (bx - ax) * (cy - ay) - (by - ay) * (cx - ax)
}

// Positive if the point is to the left of the line from a to b.
pub fn turn(a: Position, b: Position, point: Position) -> F64 {
  (b.longitude - a.longitude) * (point.latitude - a.latitude)
    - (b.latitude - a.latitude) * (point.longitude - a.longitude)
}

// How many times a closed ring goes counterclockwise around a point of the flat map.
pub fn winding(ring: [Position], point: Position) -> Int {
  pairs(ring).sum(((a, b)) => {
    if a.latitude <= point.latitude < b.latitude and turn(a, b, point) > 0.0 {
      1
    } else if b.latitude <= point.latitude < a.latitude and turn(a, b, point) < 0.0 {
      -1
    } else {
      0
    }
  })
}

// The same place on each copy of the map that an unwrapped test shape can reach.
pub fn copies(point: Position) -> List<Position> {
  List.filled_by(11, lap => at(point.longitude + 360.0 * F64(lap - 5), point.latitude))
}

pub fn surrounds(ring: Ring, point: Position) -> Bool {
  flat = unwrapped(ring)
  copies(point).sum(place => winding(flat, place)) != 0
}

pub fn is_near(line: [Position], point: Position, distance: F64) -> Bool {
  places = copies(point)
  pairs(line).any(((a, b)) => places.any(place => distance_to(a, b, place) <= distance))
}

pub fn distance_to(a: Position, b: Position, point: Position) -> F64 {
  (dx, dy) = (b.longitude - a.longitude, b.latitude - a.latitude)
  (px, py) = (point.longitude - a.longitude, point.latitude - a.latitude)
  along = if a == b { 0.0 } else { ((px * dx + py * dy) / (dx * dx + dy * dy)).clamp(0.0, 1.0) }
  (px - along * dx).hypot(py - along * dy)
}

pub fn bbox_holds(bbox: [F64], point: Position) -> Bool {
  [west, south, east, north] = bbox else return false
  x = point.longitude
  south <= point.latitude <= north
    and if west <= east { west <= x <= east } else { x >= west or x <= east }
}

// Halves go east and north. This is exact for positions that are multiples of an eighth.
pub fn rounded(position: Position, precision: Precision) -> Position {
  scale = F64(10.pow(precision))
  at(
    (position.longitude * scale + 0.5).floor() / scale,
    (position.latitude * scale + 0.5).floor() / scale,
  )
}

pub fn is_on_grid(position: Position, precision: Precision) -> Bool {
  [position.longitude, position.latitude].all(
    degrees => degrees.to_fixed(precision).to_float() == degrees
  )
}

// The same place, with a longitude from -180 to 180. Those two are left as they are.
pub fn wrapped(position: Position) -> Position {
  x = position.longitude
  at(if x.abs() <= 180.0 { x } else { (x + 180.0).floor_mod(360.0) - 180.0 }, position.latitude)
}

// How many positions differ from the one before, but round to the same point.
pub fn merged_count(line: [Position], precision: Precision) -> Int {
  pairs(unwrapped(line))
    .count(((a, b)) => a != b and rounded(a, precision) == rounded(b, precision))
}

// Tries every pair of the lines' longitudes, and returns all the narrowest boxes that hold them.
pub fn narrowest_boxes(lines: [List<Position>]) -> List<List<F64>> {
  latitudes = lines.join([]).map(point => point.latitude).sorted_by(y => y)
  [south, ..] = latitudes else return []
  north = latitudes[latitudes.size - 1]
  spans = lines.map(line => {
    longitudes = line.map(point => point.longitude).sorted_by(x => x)
    (longitudes[0], longitudes[longitudes.size - 1])
  })

  var boxes = List<List<F64>>()
  for (west, _) in spans {
    for (_, east) in spans {
      holds_all = spans.all(((start, end)) => {
        if west <= east { west <= start and end <= east } else { west <= start or end <= east }
      })

      if holds_all { boxes.push([west, south, east, north]) }
    }
  }

  least = boxes.map(box => width(box)).min()
  boxes.filter(box => width(box) == least)
}

fn width(box: [F64]) -> i128 {
  (west, east) = exact(at(box[0], box[2]))
  east - west + if west > east { 360_000_000_000_000 } else { 0 }
}
