// Great circles on a sphere. This is the only geometry that's done in floats.

import math { pi }
import ./grid { Latitude, Point, degree, half_turn, quarter_turn }

// How far a line may be from its arc on the flat map, in units.
pub type Tolerance = Int where degree / 1_000_000 <= it <= degree

// Returns none for anything that isn't from 0.000001 to 1.
pub fn tolerance(degrees: F64) -> Tolerance? {
  claim never panics

  if not (0.000001 <= degrees <= 1.0) { return none }
  Tolerance.of(try (degrees * F64(degree)).round().to_int())
}

// Every great circle through a point goes through the opposite one. So between points that are
// this close to being opposite, the slightest change moves the arc across the world.
const opposite_margin = degree / 1000

pub fn are_opposite(a: Point, b: Point) -> Bool {
  claim never panics

  // These are from one point to the other's opposite.
  (north, east) = ((a.y + b.y).abs(), ((a.x - b.x).abs() - half_turn).abs())
  north <= opposite_margin
    and haversine(north) + cosine(a.y) * cosine(b.y) * haversine(east) <= haversine(opposite_margin)
}

const radians_per_unit = pi / F64(half_turn)

// For 0 to 180 degrees. The angle is reduced while it's exact, so that a result near 0 keeps all
// its digits.
fn sine(angle: Size) -> F64 {
  (F64(min(angle, half_turn - angle)) * radians_per_unit).sin()
}

fn cosine(latitude: Latitude) -> F64 { sine(quarter_turn - latitude.abs()) }

fn haversine(angle: Size) -> F64 { (F64(angle) * radians_per_unit / 2.0).sin().powi(2) }
