// A plain model of great circles. It halves arcs as vectors in space, and shares nothing with the
// writer.

import mapwriter { Position, at }
import ./model { distance_to, exact }

data Vector { x: F64, y: F64, z: F64 }

// A leg's ends, with the globe turned so that the west one is at longitude 0. An arc of nearly 180
// degrees is very sensitive to what's left of the 180, so that's worked out exactly.
fn ends(west: Position, east: Position) -> (Vector, Vector) {
  rest = (F64(180_000_000_000_000 - (exact(east).0 - exact(west).0)) / 1e12).to_radians()
  (from, to) = (west.latitude.to_radians(), east.latitude.to_radians())
  (
    Vector { x: from.cos(), y: 0.0, z: from.sin() },
    Vector { x: -to.cos() * rest.cos(), y: to.cos() * rest.sin(), z: to.sin() },
  )
}

fn Vector.plus(self, other: Vector) -> Vector {
  Vector { x: @x + other.x, y: @y + other.y, z: @z + other.z }
}

fn Vector.length(self) -> F64 { @x.hypot(@y).hypot(@z) }

fn Vector.position(self) -> Position {
  at(@y.atan2(@x).to_degrees(), @z.atan2(@x.hypot(@y)).to_degrees())
}

fn halfway(a: Vector, b: Vector) -> Vector {
  sum = a.plus(b)
  Vector { x: sum.x / sum.length(), y: sum.y / sum.length(), z: sum.z / sum.length() }
}

// Whether one end is within 0.001 degrees of the other's opposite. At that size, a chord is as long
// as its arc.
pub fn are_opposite(west: Position, east: Position) -> Bool {
  (from, to) = ends(west, east)
  from.plus(to).length().to_degrees() <= 0.001
}

// The arc to a position that's further east by less than 180 degrees, as a line that's within about
// `error` of it. Longitudes aren't wrapped.
pub fn arc(west: Position, east: Position, error: F64) -> List<Position> {
  (from, to) = ends(west, east)
  var line: List<Position> = [from.position()]
  halve(edit line, from, to, error)
  line.map(point => at(west.longitude + point.longitude, point.latitude))
}

// The quarters are tried too, as an arc that crosses the equator may have its middle in line.
fn halve(edit line: List<Position>, from: Vector, to: Vector, error: F64) {
  middle = halfway(from, to)
  (start, end) = (from.position(), to.position())
  probes = [halfway(from, middle), middle, halfway(middle, to)]
  if probes.all(probe => distance_to(start, end, probe.position()) <= error) {
    return line.push(end)
  }

  halve(edit line, from, middle, error)
  halve(edit line, middle, to, error)
}

// Whether each line stays near the other. Both run from west to east, and aren't wrapped.
pub fn are_within(a: [Position], b: [Position], distance: F64) -> Bool {
  stays_near(a, b, distance) and stays_near(b, a, distance)
}

fn stays_near(line: [Position], other: [Position], distance: F64) -> Bool {
  model.pairs(line).all(((a, b)) => [0.0, 0.25, 0.5, 0.75, 1.0].all(part => {
    x = a.longitude + part * (b.longitude - a.longitude)
    is_on(other, at(x, a.latitude + part * (b.latitude - a.latitude)), distance)
  }))
}

// Whether a point is near a line that runs from west to east.
pub fn is_on(line: [Position], point: Position, distance: F64) -> Bool {
  first = line.partition_point(corner => corner.longitude < point.longitude - distance)
  for index in max(first, 1)..line.size {
    if line[index - 1].longitude > point.longitude + distance { break }
    if distance_to(line[index - 1], line[index], point) <= distance { return true }
  }

  false
}
