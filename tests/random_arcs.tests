// Random legs, which favor the poles, the date line and ends that are nearly opposite.

import mapwriter { Feature, Position, Precision, Refusal, at, route, write }
import random { Rng }
import ./globe { are_within }
import ./helpers { kinds, lines }
import ./model { is_on_grid, unwrapped }
import ./scribbles { batch }

// `east` is further east by less than 180 degrees, and neither end is a pole.
data Leg { west: Position, east: Position, tolerance: F64, precision: Precision }

// From 100 down to a billionth, with each size as likely as any other.
fn any_size(edit rng: Rng) -> F64 { 10.0.pow(2.0 - 11.0 * rng.float()) }

fn either_way(edit rng: Rng, degrees: F64) -> F64 {
  if rng.chance(0.5) { degrees } else { -degrees }
}

fn pick_latitude(edit rng: Rng) -> F64 {
  size = any_size(edit rng)
  either_way(
    edit rng,
    [90.0 * rng.float(), F64(rng.below(90)), 90.0 - size, 0.8 * size][rng.below(4)],
  )
}

// Positions have ten places, so that adding a whole turn to one is exact as a decimal.
fn tidy(longitude: F64, latitude: F64) -> Position {
  at(longitude.round_to(10), latitude.round_to(10))
}

fn pick_leg(edit rng: Rng) -> Leg {
  width = [1.0 + 178.0 * rng.float(), any_size(edit rng), 180.0 - any_size(edit rng)][rng.below(3)]
  across = 180.0 - width * rng.float()
  x = [360.0 * rng.float() - 180.0, across, across, 180.0 - width, -180.0][rng.below(5)]
  y = pick_latitude(edit rng)
  nudge = either_way(edit rng, any_size(edit rng))
  other =
    [pick_latitude(edit rng), pick_latitude(edit rng), y + nudge, nudge - y, y, -y][rng.below(6)]
  Leg {
    west: tidy(x, y),
    east: tidy(x + width, if other.abs() < 89.999999999 { other } else { y }),

    // The finest tolerances are slow to check, so they're rarer.
    tolerance: 10.0.pow(-6.0 * rng.float().powi(4)),
    precision: [0, 0, 1, 2, 4, 12, 12, 12][rng.below(8)],
  }
}

fn Leg.step(self) -> F64 { 10.0.powi(-@precision) }

fn Leg.route(self, positions: [Position]) -> Feature {
  route(positions).with_great_circles(@tolerance)
}

fn Leg.is_refused(self) -> Bool { globe.are_opposite(@west, @east) }

// The written line, moved back to the longitudes that were given.
fn Leg.joined(self, pieces: [List<Position>]) -> List<Position> {
  line = unwrapped(pieces.join([]))
  shift = 360.0 * ((@west.longitude - line[0].longitude) / 360.0).round()
  line.map(point => at(point.longitude + shift, point.latitude))
}

test "a leg is written within its tolerance of the arc, with no needless positions" (seed: u32) {
  for rng in take batch(seed) { check_path(rng) }
}

fn check_path(take rng: Rng) {
  leg = pick_leg(edit rng)
  feature = leg.route([leg.west, leg.east])
  if leg.is_refused() {
    expect write([feature], leg.precision) fails Refusal { reason: :opposite_ends(0), .. }
    return
  }

  expect kinds(feature, leg.precision) == kinds(route([leg.west, leg.east]), leg.precision)
  pieces = lines(feature, leg.precision)
  if pieces.is_empty() { return }
  expect pieces.size <= 2 and pieces.join([]).all(point => is_on_grid(point, leg.precision))

  tolerance = max(leg.tolerance, leg.step())
  rounding = 0.5.sqrt() * leg.step()
  arc = globe.arc(leg.west, leg.east, tolerance / 50.0)
  line = leg.joined(pieces)
  expect are_within(line, arc, tolerance + rounding)

  // Each position is on the arc itself, and not just near it.
  expect line.all(point => globe.is_on(arc, point, rounding + tolerance / 25.0))
  if are_within([leg.west, leg.east], arc, tolerance / 2.0) {
    expect line[1..line.size - 1].all(point => point.longitude == 180.0)
  }
}

test "a leg is drawn the same in both directions, and whole turns away" (seed: u32) {
  for rng in take batch(seed) { check_sameness(rng) }
}

fn check_sameness(take rng: Rng) {
  leg = pick_leg(edit rng)
  if leg.is_refused() { return }

  pieces = lines(leg.route([leg.west, leg.east]), leg.precision)
  expect lines(leg.route([leg.east, leg.west]), leg.precision)
      .reversed()
      .map(line => line.reversed())
    == pieces

  turned = [leg.west, leg.east].map(end => {
    tidy(end.longitude + 360.0 * F64(rng.below(5) - 2), end.latitude)
  })

  expect lines(leg.route(turned), leg.precision) == pieces
}
