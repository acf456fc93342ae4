// Great circles on a sphere. This is the only geometry that's done in floats.

import math { pi, tau }
import ./grid { Latitude, Longitude, Point, degree, full_turn, half_turn, quarter_turn }

// How far a line may be from its arc on the flat map, in units.
pub type Tolerance = Int where degree / 1_000_000 <= it <= degree

// Returns none for anything that isn't from 0.000001 to 1.
pub fn tolerance(degrees: F64) -> Tolerance? {
  claim never panics

  if not (0.000001 <= degrees <= 1.0) { return none }
  Tolerance.of(try (degrees * F64(degree)).round().to_int())
}

// Every great circle through a point goes through the opposite one. So between points that are
// this close to being opposite, the slightest change moves the arc across the world.
const opposite_margin = degree / 1000

pub fn are_opposite(a: Point, b: Point) -> Bool {
  claim never panics

  // These are from one point to the other's opposite.
  (north, east) = ((a.y + b.y).abs(), ((a.x - b.x).abs() - half_turn).abs())
  north <= opposite_margin
    and haversine(north) + cosine(a.y) * cosine(b.y) * haversine(east) <= haversine(opposite_margin)
}

const radians_per_unit = pi / F64(half_turn)

// For 0 to 180 degrees. The angle is reduced while it's exact, so that a result near 0 keeps all
// its digits.
fn sine(angle: Size) -> F64 {
  (F64(min(angle, half_turn - angle)) * radians_per_unit).sin()
}

fn cosine(latitude: Latitude) -> F64 { sine(quarter_turn - latitude.abs()) }

fn tangent(latitude: Latitude) -> F64 {
  (F64(latitude) * radians_per_unit).sin() / cosine(latitude)
}

fn haversine(angle: Size) -> F64 { (F64(angle) * radians_per_unit / 2.0).sin().powi(2) }

// The points to add to a leg that goes east from one end to the other, in order. It spans less than
// 180 degrees, and neither end is a pole.
pub fn between(west: Point, east: Point, tolerance: Tolerance) -> List<Point> {
  proved require 0 < east_of(west.x, east.x) < half_turn
  claim every point in result { east_of(west.x, point.x) <= east_of(west.x, east.x) }

  // An end on the date line is on the side of the map where the leg is.
  start = if west.x == half_turn { Point { ..west, x: -half_turn } } else { west }
  end = east.on_globe()
  if start.x < end.x and is_plainly_straight(start, end, tolerance) { return [] }

  arc = Arc(start, end)
  var points = List<Point>()
  if start.x < end.x {
    arc.add_points(edit points, start, end, tolerance)
  } else {
    cut = arc.point_at(half_turn)
    arc.add_points(edit points, start, cut, tolerance)
    points.push(cut)
    arc.add_points(edit points, Point { ..cut, x: -half_turn }, end, tolerance)
  }

  points
}

// This spares most short legs any trigonometry. On the flat map, an arc's radius of curvature is
// over half its distance from the nearer pole. So one that passes is within half the tolerance.
fn is_plainly_straight(from: Point, to: Point, tolerance: Tolerance) -> Bool {
  length = (to.x - from.x).abs() + (to.y - from.y).abs()
  clearance = quarter_turn - max(from.y.abs(), to.y.abs()) - length
  i128(length) * length <= i128(tolerance) * clearance
}

// Along a great circle, the tangent of the latitude is a sine wave in the longitude. Its height is
// `amplitude`, and it's `phase` radians past its rise through 0 at the west end.
data Arc {
  west: Longitude,
  width: Size,
  west_tangent: F64,
  east_tangent: F64,
  amplitude: F64,
  phase: F64,
}

// Whether the arc has every longitude from one to the other, with no date line between them.
spec fn Arc.spans(self, from: Longitude, to: Longitude) -> Bool {
  from <= to and east_of(@west, from) + to - from <= @width
}

fn Arc.new(west: Point, east: Point) -> Arc {
  width = east_of(west.x, east.x)
  (west_tangent, east_tangent) = (tangent(west.y), tangent(east.y))
  rise = (east_tangent - west_tangent * (F64(width) * radians_per_unit).cos()) / sine(width)
  Arc {
    west: west.x,
    width,
    west_tangent,
    east_tangent,
    amplitude: west_tangent.hypot(rise),
    phase: west_tangent.atan2(rise),
  }
}

// How far east it is from one longitude to another, short of a full turn.
pub fn east_of(from: Longitude, to: Longitude) -> Int { (to - from).floor_mod(full_turn) }

// This blends the two ends, since the wave's phase is too coarse for an arc that's very steep.
fn Arc.point_at(self, x: Longitude) -> Point {
  proved require @spans(x, x)

  along = east_of(@west, x)
  blend = (@west_tangent * sine(@width - along) + @east_tangent * sine(along)) / sine(@width)
  y = without_noise(blend.atan() / radians_per_unit).to_int(-quarter_turn, quarter_turn)
  Point { x, y: y else panic("an arc has a latitude at each longitude that it spans") }
}

// Rounds to the finest precision, since the last unit is only the error in floats. Otherwise the
// top of an arc from 0 to 45 could be a hair short of 22.5, and round the wrong way.
fn without_noise(units: F64) -> F64 { (units / 10.0).round() * 10.0 }

// Splits a chord where the arc is furthest from it, until every chord is close enough.
// allow(deep-input): the depth grows with the logarithm of the tolerance, and not with the input.
fn Arc.add_points(self, edit points: List<Point>, from: Point, to: Point, tolerance: Tolerance) {
  proved require @spans(from.x, to.x)
  claim if every point in old points { @spans(point.x, point.x) } {
    every point in points { @spans(point.x, point.x) }
  }

  claim terminates
  decreases to.x - from.x

  split = @split(from, to, tolerance) else return
  @add_points(edit points, from, split, tolerance)
  points.push(split)
  @add_points(edit points, split, to, tolerance)
}

// Returns none if the chord is close enough.
fn Arc.split(self, from: Point, to: Point, tolerance: Tolerance) -> Point? {
  proved require @spans(from.x, to.x)
  claim if result is some(point) { from.x < point.x < to.x }

  // The arc stays between the chord's longitudes, so a chord this narrow is always close enough.
  // It's three quarters of the tolerance, to 12 places.
  narrow = tolerance / 40 * 30
  if to.x - from.x <= narrow { return none }

  // A tenth of the tolerance is kept back for the error in floats.
  (run, rise) = (F64(to.x - from.x), F64(to.y - from.y))
  limit = 0.9 * F64(tolerance) * run.hypot(rise)
  for phase in @phases_with_slope(rise / run) {
    along = (phase - @phase).floor_mod(tau) / radians_per_unit - F64(east_of(@west, from.x))
    x = without_noise(F64(from.x) + along).to_int(from.x + 1, to.x - 1) else continue
    furthest = @point_at(x)
    offset = run * F64(furthest.y - from.y) - rise * F64(furthest.x - from.x)
    if offset.abs() <= limit { continue }

    // A point that rounded onto the date line would move the cut, one way in each direction.
    return @point_at(furthest.x.clamp(narrow - half_turn, half_turn - narrow))
  }

  none
}

// An arc is furthest from a chord where the two are parallel. A great circle has each slope twice,
// north and then south of the equator. The slope is q / (1 + amplitude^2 - q^2), where q is the
// amplitude times the phase's cosine, and this solves that in a form that doesn't lose digits.
fn Arc.phases_with_slope(self, slope: F64) -> [F64; 2] {
  square = @amplitude * @amplitude
  root = (1.0 + 4.0 * slope * slope * (1.0 + square)).sqrt()
  secant_squared = 2.0 * (1.0 + square) / (1.0 + root)

  // No chord is steeper than its circle, but for the error in floats.
  spare = max(square - slope * slope, 0.0)
  height = (2.0 * secant_squared * spare / (1.0 + 2.0 * square + root)).sqrt()
  phase = height.atan2(slope * secant_squared)
  [phase, -phase]
}
