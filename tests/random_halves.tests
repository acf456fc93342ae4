// Longitudes that a caller has computed, and that are 180 degrees apart but for the floats' error.

import mapwriter { Position, Precision, area, at, route }
import random { Rng }
import ./helpers { lines, polygons, report }
import ./model { pairs, winding, wrapped }
import ./scribbles { batch }

data Half { west: F64, east: F64, precision: Precision }

// With one more place than is written, an end is often halfway between two values.
fn pick_half(edit rng: Rng) -> Half {
  precision: Precision = rng.below(13)
  places = 1 + rng.below(min(precision + 1, 12))
  middle = F64.from_decimal(rng.below(720 * 10.pow(places)) - 360 * 10.pow(places), -places)
  (west, east) = match rng.below(3) {
    0 => (middle - 90.0, middle + 90.0)
    1 => (middle - 180.0, middle)
    else => (middle, middle + 180.0)
  }

  Half { west, east, precision }
}

test "a route of 180 degrees goes the way that it's given, without a jump" (seed: u32) {
  for rng in take batch(seed) { check_route(rng) }
}

fn check_route(take rng: Rng) {
  Half { west, east, precision } = pick_half(edit rng)
  given: List<Position> = [at(west, 0.0), at(east, 9.0)]
  for (positions, direction) in [(given, 1), (given.reversed(), -1)] {
    written = lines(route(positions), precision)
    spans = written.flat_map(pairs).map(((a, b)) => model.exact(b).0 - model.exact(a).0)
    expect spans.all(span => 0 < span * direction <= 180_000_000_000_000)
    expect (spans.sum().abs() - 180_000_000_000_000).abs() <= 10.pow(12 - precision)
  }
}

test "a route that rounding stretches past 180 degrees has no kink" (seed: u32) {
  for rng in take batch(seed) { check_stretched(rng) }
}

// The east end is halfway between two values, and the west end is a hair short of halfway.
fn check_stretched(take rng: Rng) {
  precision: Precision = rng.below(12)
  scale = 10.pow(precision)
  east = F64.from_decimal(10 * (1 + rng.below(180 * scale - 2)) + 5, -precision - 1)
  given: List<Position> = [
    at(east - 180.0 - 1e-13, rng.float() * 180.0 - 90.0),
    at(east, rng.float() * 180.0 - 90.0),
  ]

  for positions in [given, given.reversed()] {
    line = lines(route(positions), precision).join([])
    expect line.size == 3 and line[1].longitude == 0.0

    // The turn is the segment's width times how far the point is above or below it.
    width = (model.exact(line[2]).0 - model.exact(line[0]).0).abs()
    expect 2 * model.exact_turn(line[0], line[2], line[1]).abs() <= width * 10.pow(12 - precision)
  }
}

test "an area that's 180 degrees wide covers the half that it was given" (seed: u32) {
  for rng in take batch(seed) { check_area(rng) }
}

fn check_area(take rng: Rng) {
  Half { west, east, precision } = pick_half(edit rng)
  feature = area([at(west, 0.0), at(east, 0.0), at(east, 9.0), at(west, 9.0)])
  rings = polygons(feature, precision).join([])

  // The fraction keeps these off the date line.
  expect rings.sum(ring => winding(ring, wrapped(at(west.floor() + 90.5, 4.0)))) == 1
  expect rings.sum(ring => winding(ring, wrapped(at(west.floor() - 90.5, 4.0)))) == 0
  expect report(feature, precision).is_empty()
}
