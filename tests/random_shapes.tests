// Scribbles around the date line, checked against the model by reading the text that's written.
// Their corners are on a small lattice, so they often cross, touch, overlap and collapse.

import json
import mapwriter { Feature, Position, Precision, Refusal, area, at, route, write }
import random { Rng }
import ./helpers { member, report }
import ./model { Ring, bbox_holds, copies, is_near, pairs, turn, unwrapped, winding }

// The lattice is 25 points wide and is centered on the date line. The widest is the whole world.
data Setting { spacing: F64, precision: Precision }

fn pick_setting(edit rng: Rng) -> Setting {
  spacings = [0.125, 0.5, 1.0, 2.25, 15.0]
  precisions: [Precision; 5] = [0, 0, 1, 6, 12]
  Setting { spacing: spacings[rng.below(5)], precision: precisions[rng.below(5)] }
}

fn Setting.step(self) -> F64 { 10.0.powi(-@precision) }

fn Setting.position(self, across: F64, up: F64) -> Position {
  at(180.0 + across * @spacing, up * min(@spacing, 7.5))
}

// Its corners are within `reach` of some point of the lattice, and favor the date line.
fn Setting.scribble(self, edit rng: Rng, reach: Int) -> List<Position> {
  (x, y) = (offset(edit rng, 12 - reach), offset(edit rng, 12 - reach))
  List.filled_by(3 + rng.below(min(reach, 8)), _ => {
    across = if x.abs() <= reach and rng.chance(0.15) { 0 } else { x + offset(edit rng, reach) }
    @position(F64(across), F64(y + offset(edit rng, reach)))
  })
}

fn offset(edit rng: Rng, reach: Int) -> Int { rng.below(2 * reach + 1) - reach }

fn Setting.closed_scribble(self, edit rng: Rng, reach: Int) -> Ring {
  corners = @scribble(edit rng, reach)
  corners + [corners[0]]
}

fn expect_no_jumps(feature: Feature, precision: Precision, lines: [List<Position>]) {
  if lines.is_empty() { return }
  bbox = json.decode<List<F64>>(member(feature, "bbox", precision))
  for line in lines {
    expect line.size >= 2
    expect line.all(point => point.longitude.abs() <= 180.0 and bbox_holds(bbox, point))
    expect pairs(line).all(((a, b)) => a != b and (a.longitude - b.longitude).abs() <= 180.0)
  }
}

// Whole units of the last place, so that the checks of a ring's shape are exact.
fn exact(position: Position) -> (i128, i128) {
  units = [position.longitude, position.latitude].map(degrees => {
    (degrees * 1e12).round().to_int() else panic("not finite")
  })

  (units[0], units[1])
}

fn exact_turn(a: Position, b: Position, c: Position) -> i128 {
  ((ax, ay), (bx, by), (cx, cy)) = (exact(a), exact(b), exact(c))
  (bx - ax) * (cy - ay) - (by - ay) * (cx - ax)
}

fn expect_valid(polygons: [List<Ring>]) {
  for polygon in polygons {
    for point in polygon[1..].flat_map(samples) {
      expect winding(polygon[0], point) == 1 or is_near(polygon[0], point, 1e-11)
    }

    for index, ring in polygon {
      expect ring.size >= 4 and ring.first() == ring.last()
      expect Set.of(ring.map(exact)).size == ring.size - 1
      expect pairs(ring).sum(((a, b)) => exact_turn(ring[0], a, b)).sign()
        == if index == 0 { 1 } else { -1 }
    }
  }

  edges = polygons.flat_map(polygon => polygon.flat_map(pairs))
  for (a, b) in edges {
    expect not edges.any(((c, d)) => {
      (c, d) == (b, a)
        or (exact_turn(a, b, c).sign() * exact_turn(a, b, d).sign() < 0
          and exact_turn(c, d, a).sign() * exact_turn(c, d, b).sign() < 0)
    })
  }
}

fn goes_round(ring: Ring) -> Bool { unwrapped(ring).last() != ring.first() }

fn surrounds(ring: Ring, point: Position) -> Bool {
  flat = unwrapped(ring)
  copies(point).sum(place => winding(flat, place)) != 0
}

test "an area covers the ground that it was given" (seed: u32) {
  var rng = random.new(seed)
  setting = pick_setting(edit rng)
  outline = setting.closed_scribble(edit rng, 12)
  holes =
    List.filled_by(rng.below(6), _ => setting.closed_scribble(edit rng, [1, 2, 2, 9][rng.below(4)]))
  feature = area(outline, holes)
  rings = [outline] + holes
  if rings.any(goes_round) {
    expect write([feature], setting.precision) fails Refusal { reason: :encircles_pole, .. }
    return
  }

  geometry = member(feature, "geometry", setting.precision)
  polygons = model.pieces(geometry, piece => piece.list(f: model.read_positions))
  expect_no_jumps(feature, setting.precision, polygons.join([]))
  expect_valid(polygons)

  // An edge may move by half a step each way when it's rounded, cut, untangled, and has holes
  // taken.
  tolerance = 2.0 * 2.0.sqrt() * setting.step() + 1e-11
  for _ in 0..40 {
    given = setting.position(rng.float() * 24.0 - 12.0, rng.float() * 24.0 - 12.0)
    point = at((given.longitude + 180.0).floor_mod(360.0) - 180.0, given.latitude)
    layers = polygons.map(polygon => polygon.sum(ring => winding(ring, point)))
    expect layers.all(layer => layer == 0 or layer == 1) and layers.sum() <= 1
    if rings.any(ring => is_near(unwrapped(ring), point, tolerance)) { continue }
    is_ground = surrounds(outline, point) and not holes.any(hole => surrounds(hole, point))
    expect (layers.sum() == 1) == is_ground
  }

  // A ring may only be missing from the result, in whole or in part, if the report says so.
  written = polygons.join([])
  lost = report(feature, setting.precision)
    .filter(collapse => { collapse.kind is :vanished | :flattened | :outside })

  if polygons.is_empty() { expect lost.map(collapse => collapse.kind) == [:vanished] }
  for index, ring in rings {
    if polygons.is_empty() or lost.any(collapse => (collapse.place.hole else -1) == index - 1) {
      continue
    }

    expect samples(unwrapped(ring))
      .all(point => written.any(line => is_near(line, point, tolerance)))
  }

  backward = area(outline.reversed(), holes.reversed().map(hole => hole[1..].reversed()))
  expect member(backward, "geometry", setting.precision) == geometry
}

// A line's corners, and the middle of each of its segments.
fn samples(line: [Position]) -> List<Position> {
  line + pairs(line)
    .map(((a, b)) => at((a.longitude + b.longitude) / 2.0, (a.latitude + b.latitude) / 2.0))
}

test "a route follows the path that it was given" (seed: u32) {
  var rng = random.new(seed)
  setting = pick_setting(edit rng)
  given = setting.scribble(edit rng, 12)
  feature = route(given)
  lines = model.pieces(member(feature, "geometry", setting.precision), model.read_positions)
  expect_no_jumps(feature, setting.precision, lines)
  expect lines.is_empty()
    == report(feature, setting.precision).any(collapse => collapse.kind == :vanished)

  // Each piece starts across the date line from where the last one ended.
  for i in 1..lines.size {
    start = lines[i][0]
    expect start.longitude.abs() == 180.0
      and lines[i - 1].last() == at(-start.longitude, start.latitude)
  }

  tolerance = 2.0.sqrt() * setting.step() + 1e-11
  path = unwrapped(given)
  expect lines.flat_map(samples).all(point => is_near(path, point, tolerance))
  expect lines.is_empty()
    or samples(path).all(point => lines.any(line => is_near(line, point, tolerance)))
}
