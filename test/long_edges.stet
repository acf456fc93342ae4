// Writes areas that have many long edges side by side, and checks that a single place where two
// rings touch doesn't make that slow. Each takes a second or two, and would take about a minute if
// every pair of edges were compared.

import mapwriter { Position, area, at }
import math { tau }
import random

data TooSlow { what: Text, time: Duration }

const size = 50_000

fn turned(x: F64, y: F64, angle: F64) -> Position {
  at(x * angle.cos() - y * angle.sin(), x * angle.sin() + y * angle.cos())
}

// Parallel teeth, as in a survey's swaths. They are from `shortest` to 10 degrees long.
fn comb(angle: F64, shortest: F64) -> List<Position> {
  var rng = random.new(1)
  teeth = List.filled_by(size, index => {
    length = if index % 2 == 0 { 0.0 } else { shortest + (10.0 - shortest) * rng.float() }
    turned(length, F64(index) / F64(size), angle)
  })

  teeth + [turned(-1.0, 1.0, angle), turned(-1.0, 0.0, angle)]
}

// Rays of all lengths, as in the ground that can be seen from a mast.
fn star() -> List<Position> {
  var rng = random.new(1)
  rays = 2 * size
  List.filled_by(rays, index => turned(1.0 + 9.0 * rng.float(), 0.0, tau * F64(index) / F64(rays)))
}

// A strip that winds out in a square, and comes back beside itself.
fn spiral() -> List<Position> {
  List.filled_by(size, index => {
    (corner, offset) = if index < size / 2 { (index, 0.0) } else { (size - 1 - index, 0.0002) }
    turned(1.0 + 0.0001 * F64(corner) + offset, 0.0, tau / 4.0 * F64(corner))
  })
}

fn check(what: Str, outline: [Position]) {
  // The second hole has a corner on an edge of the first.
  holes: List<List<Position>> = [
    [at(50.0, 0.0), at(52.0, 0.0), at(50.0, 2.0)],
    [at(51.0, 1.0), at(53.0, 1.0), at(51.0, 3.0)],
  ]

  start = Clock.monotonic()
  _ = mapwriter.write([area(outline, holes)], 9)
  time = Clock.monotonic() - start
  if time > 20s { fail TooSlow { what, time } }
}

fn main() {
  for angle in [0.1, 0.8, 1.5, 2.3] {
    for shortest in [10.0, 1.0] {
      check("the comb at {angle} from {shortest}", comb(angle, shortest))
    }
  }

  check("the star", star())
  check("the spiral", spiral())
}
