// Scribbles around the date line, checked against the model by reading the text that's written.

import mapwriter { Precision, Refusal, area, at, route, write }
import random { Rng }
import ./helpers { lines, member, polygons, report }
import ./model { goes_round, is_near, samples, surrounds, unwrapped, winding }
import ./scribbles { batch, pick_setting }
import ./validity { expect_no_jumps, expect_valid }

test "an area covers the ground that it was given" (seed: u32) {
  for rng in take batch(seed) { check_area(rng) }
}

fn check_area(take rng: Rng) {
  setting = pick_setting(edit rng)
  outline = setting.closed_scribble(edit rng, 12)
  holes =
    List.filled_by(rng.below(6), _ => setting.closed_scribble(edit rng, [1, 2, 2, 9][rng.below(4)]))
  feature = area(outline, holes)
  rings = [outline] + holes
  if rings.any(goes_round) {
    expect write([feature], setting.precision) fails Refusal { reason: :encircles_pole, .. }
    return
  }

  pieces = polygons(feature, setting.precision)
  expect_no_jumps(feature, setting.precision, pieces.join([]))
  expect_valid(pieces)

  // An edge may move by half a step each way when it's rounded, cut, untangled, and has holes
  // taken.
  tolerance = 2.0 * 2.0.sqrt() * setting.step() + 1e-11
  for _ in 0..40 {
    given = setting.position(rng.float() * 24.0 - 12.0, rng.float() * 24.0 - 12.0)
    point = at((given.longitude + 180.0).floor_mod(360.0) - 180.0, given.latitude)
    layers = pieces.map(polygon => polygon.sum(ring => winding(ring, point)))
    expect layers.all(layer => layer == 0 or layer == 1) and layers.sum() <= 1
    if rings.any(ring => is_near(unwrapped(ring), point, tolerance)) { continue }
    is_ground = surrounds(outline, point) and not holes.any(hole => surrounds(hole, point))
    expect (layers.sum() == 1) == is_ground
  }

  // A ring may only be missing from the result, in whole or in part, if the report says so.
  written = pieces.join([])
  lost = report(feature, setting.precision)
    .filter(collapse => { collapse.kind is :vanished | :flattened | :outside })

  if pieces.is_empty() { expect lost.map(collapse => collapse.kind) == [:vanished] }
  for index, ring in rings {
    if pieces.is_empty() or lost.any(collapse => (collapse.place.hole else -1) == index - 1) {
      continue
    }

    expect samples(unwrapped(ring))
      .all(point => written.any(line => is_near(line, point, tolerance)))
  }

  backward = area(outline.reversed(), holes.reversed().map(hole => hole[1..].reversed()))
  expect member(backward, "geometry", setting.precision)
    == member(feature, "geometry", setting.precision)
}

// The panics that remain are about tangles. These are denser than the lattice's, and are of any
// floats: long slivers and specks, at each precision, on the date line and against the pole.
test "a dense tangle is written as valid rings" (seed: u32) {
  var rng = random.new(seed)
  precision: Precision = rng.below(13)
  step = 10.0.powi(-precision)
  (width, height) =
    ([4.0 * step, 30.0 * step, 170.0][rng.below(3)], [3.0 * step, 20.0 * step][rng.below(2)])
  (longitude, north) = ([180.0, 0.0][rng.below(2)], [90.0, 1.0][rng.below(2)])
  rings = List.filled_by(1 + rng.below(3), _ => List.filled_by(3 + rng.below(25), _ => {
    at(longitude + width * (rng.float() - 0.5), north - height * rng.float())
  }))

  feature = area(rings[0], rings[1..])
  pieces = polygons(feature, precision)
  expect_no_jumps(feature, precision, pieces.join([]))
  expect_valid(pieces)
}

test "a route follows the path that it was given" (seed: u32) {
  for rng in take batch(seed) { check_route(rng) }
}

fn check_route(take rng: Rng) {
  setting = pick_setting(edit rng)
  given = setting.scribble(edit rng, 12)
  feature = route(given)
  pieces = lines(feature, setting.precision)
  expect_no_jumps(feature, setting.precision, pieces)
  expect pieces.is_empty()
    == report(feature, setting.precision).any(collapse => collapse.kind == :vanished)

  // Each piece starts across the date line from where the last one ended.
  for i in 1..pieces.size {
    start = pieces[i][0]
    expect start.longitude.abs() == 180.0
      and pieces[i - 1].last() == at(-start.longitude, start.latitude)
  }

  tolerance = 2.0.sqrt() * setting.step() + 1e-11
  path = unwrapped(given)
  expect pieces.flat_map(samples).all(point => is_near(path, point, tolerance))
  expect pieces.is_empty()
    or samples(path).all(point => pieces.any(line => is_near(line, point, tolerance)))
}
