// A plain model of what shapes mean, in floats, which shares nothing with the writer.

import json
import mapwriter { Position, at }

pub type Ring = List<Position>

// Reads the pieces of a geometry, whether it has none, one or several.
pub fn pieces<T: Owned>(geometry: Str, read_piece: fn(json.Node) -> T fails json.Error) -> List<T> {
  if geometry == "null" { return [] }
  document = json.parse(geometry)
  if not document.at("type").text().starts_with("Multi") {
    return [read_piece(document.at("coordinates"))]
  }

  document.at("coordinates").list(f: read_piece)
}

pub fn read_positions(node: json.Node) -> List<Position> fails json.Error {
  node.list(f: pair => at(pair.item(0).float(), pair.item(1).float()))
}

pub fn pairs(line: [Position]) -> List<(Position, Position)> {
  List.filled_by(max(line.size - 1, 0), i => (line[i], line[i + 1]))
}

// Moves each position by whole turns, until it's at most 180 degrees from the one before.
pub fn unwrapped(line: [Position]) -> List<Position> {
  var moved = List<Position>()
  for position in line {
    var x = position.longitude
    if moved.last() is some(previous) {
      x += 360.0 * ((previous.longitude - line[moved.size - 1].longitude) / 360.0).round()
      while x - previous.longitude > 180.0 { x -= 360.0 }
      while x - previous.longitude < -180.0 { x += 360.0 }
    }

    moved.push(at(x, position.latitude))
  }

  moved
}

// Positive if the point is to the left of the line from a to b.
pub fn turn(a: Position, b: Position, point: Position) -> F64 {
  (b.longitude - a.longitude) * (point.latitude - a.latitude)
    - (b.latitude - a.latitude) * (point.longitude - a.longitude)
}

// How many times a closed ring goes counterclockwise around a point of the flat map.
pub fn winding(ring: [Position], point: Position) -> Int {
  pairs(ring).sum(((a, b)) => {
    if a.latitude <= point.latitude < b.latitude and turn(a, b, point) > 0.0 {
      1
    } else if b.latitude <= point.latitude < a.latitude and turn(a, b, point) < 0.0 {
      -1
    } else {
      0
    }
  })
}

// The same place on each copy of the map that an unwrapped test shape can reach.
pub fn copies(point: Position) -> List<Position> {
  List.filled_by(11, lap => at(point.longitude + 360.0 * F64(lap - 5), point.latitude))
}

pub fn is_near(line: [Position], point: Position, distance: F64) -> Bool {
  places = copies(point)
  pairs(line).any(((a, b)) => places.any(place => distance_to(a, b, place) <= distance))
}

fn distance_to(a: Position, b: Position, point: Position) -> F64 {
  (dx, dy) = (b.longitude - a.longitude, b.latitude - a.latitude)
  (px, py) = (point.longitude - a.longitude, point.latitude - a.latitude)
  along = if a == b { 0.0 } else { ((px * dx + py * dy) / (dx * dx + dy * dy)).clamp(0.0, 1.0) }
  (px - along * dx).hypot(py - along * dy)
}

pub fn bbox_holds(bbox: [F64], point: Position) -> Bool {
  [west, south, east, north] = bbox else return false
  x = point.longitude
  south <= point.latitude <= north
    and if west <= east { west <= x <= east } else { x >= west or x <= east }
}
