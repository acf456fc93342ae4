// Times many long flights and a million short legs, and counts the positions that they get. The
// limits leave room for a slow machine.

import mapwriter { Feature, Position, area, at, route }
import math { tau }
import random { Rng }

data Wrong { what: Text }

fn anywhere(edit rng: Rng) -> Position {
  at(360.0 * rng.float() - 180.0, (2.0 * rng.float() - 1.0).asin().to_degrees())
}

// A wavy ring around the date line, from about 15 to 75 north.
fn coast(size: Int) -> List<Position> {
  List.filled_by(size, index => {
    angle = tau * F64(index) / F64(size)
    radius = 30.0 + (angle * 97.0).sin()
    at(180.0 + radius * angle.cos(), 45.0 + radius * angle.sin())
  })
}

// Returns how many positions were written, and how long that took.
fn measure(what: Str, features: [Feature]) -> (Int, Duration) {
  start = Clock.monotonic()
  written = mapwriter.write(features, 6)
  time = Clock.monotonic() - start
  if written.collapsed.first() is some(collapse) { fail Wrong { what: "{what}: {collapse}" } }

  count = written.geojson.count("],[") + features.size
  Log.line("{what}: {count} positions in {time}")
  (count, time)
}

fn check_flights(size: Int, tolerance: F64, most_each: Int) {
  var rng = random.new(1)
  flights = List.filled_by(size, _ => {
    route([anywhere(edit rng), anywhere(edit rng)]).with_great_circles(tolerance)
  })

  (count, time) = measure("{size} flights within {tolerance}", flights)
  if count > size * most_each or time > 10s { fail Wrong { what: "the flights" } }
}

// Short legs get nothing but their cuts, which the straight ones have too.
fn check_short_legs(what: Str, feature: Feature, tolerance: F64) {
  (expected, straight) = measure("the straight {what}", [feature])
  (count, curved) =
    measure("the {what} within {tolerance}", [feature.with_great_circles(tolerance)])
  if count != expected or curved > straight * 3 + 1s { fail Wrong { what } }
}

fn main() {
  check_flights(10_000, 0.01, 100)
  check_flights(100, 0.000001, 10_000)
  for tolerance in [0.01, 0.000001] {
    check_short_legs("route", route(coast(1_000_000)), tolerance)
    check_short_legs("area", area(coast(1_000_000)), tolerance)
  }
}
