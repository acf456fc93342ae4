// Random boxes, whose sides favor the date line, the poles, each other and the halves that round.

import mapwriter { Feature, Position, Precision, area, at, box }
import random { Rng }
import ./helpers { kinds, member, polygons, report }
import ./model { Ring, exact, exact_turn, pairs }
import ./scribbles { batch }

// The sides are whole numbers of the 12th place, so the model is exact.
const degree = 1_000_000_000_000
const turn = 360 * degree

data Sides { west: Int, south: Int, east: Int, north: Int }

fn degrees(units: Int) -> F64 { F64.from_decimal(units, -12) }

fn Sides.feature(self) -> Feature {
  box(degrees(@west), degrees(@south), degrees(@east), degrees(@north))
}

fn Sides.width(self) -> Int {
  if @east - @west >= turn { turn } else { (@east - @west).floor_mod(turn) }
}

// The area that a caller would have had to spell out, with stops to say which way round it goes.
fn Sides.spelled_out(self) -> Feature {
  (west, width) = (if @width() == turn { -turn / 2 } else { @west.floor_mod(turn) }, @width())
  stops: [Int] = if width < turn / 2 { [0, width] } else { [0, width / 3, 2 * width / 3, width] }
  along_south = stops.map(stop => at(degrees(west + stop), degrees(@south)))
  area(along_south + along_south.reversed().map(stop => at(stop.longitude, degrees(@north))))
}

// It's within a step of a multiple of `spacing`, which is at most `reach` of those from 0.
fn pick_near(edit rng: Rng, spacing: Int, reach: Int, precision: Precision) -> Int {
  step = 10.pow(12 - precision)
  (rng.below(2 * reach + 1) - reach) * spacing + (rng.below(9) - 4) * step / 4 + rng.below(3) - 1
}

fn pick_longitude(edit rng: Rng, precision: Precision) -> Int {
  if rng.chance(0.2) { return rng.below(3 * turn) - 3 * turn / 2 }
  pick_near(edit rng, 90 * degree, 6, precision)
}

fn pick_sides(edit rng: Rng, precision: Precision) -> Sides {
  latitudes = List
    .filled_by(2, _ => {
      pick_near(edit rng, 30 * degree, 3, precision).clamp(-90 * degree, 90 * degree)
    })
    .sorted()

  (west, east) = (pick_longitude(edit rng, precision), pick_longitude(edit rng, precision))
  Sides { west, south: latitudes[0], east, north: latitudes[1] }
}

fn rings(feature: Feature, precision: Precision) -> List<Ring> {
  pieces = polygons(feature, precision)
  expect pieces.all(piece => piece.size == 1)
  pieces.join([])
}

// The ring without the positions that are partway along a straight side.
fn corners(ring: Ring) -> List<Position> {
  var kept: List<Position> = [ring[0]]
  for i in 1..ring.size - 1 {
    if exact_turn(ring[i - 1], ring[i], ring[i + 1]) != 0 { kept.push(ring[i]) }
  }

  kept
}

test "a box is drawn and reported as the area that spells it out, but more briefly" (seed: u32) {
  for rng in take batch(seed) { check_against_area(rng) }
}

fn check_against_area(take rng: Rng) {
  precision: Precision = rng.below(13)
  sides = pick_sides(edit rng, precision)
  (feature, expected) = (sides.feature(), sides.spelled_out())
  written = rings(feature, precision)
  expect written.map(corners) == rings(expected, precision).map(corners)
  expect report(feature, precision) == report(expected, precision)
  if not written.is_empty() {
    expect member(feature, "bbox", precision) == member(expected, "bbox", precision)
  }

  for ring in written {
    [south_west, south_east, _, _] = corners(ring) else panic("not a rectangle")
    is_wide = exact(south_east).0 - exact(south_west).0 > turn / 2
    expect ring.size == if is_wide { 7 } else { 5 }
    expect pairs(ring).all(((a, b)) => (exact(b).0 - exact(a).0).abs() <= turn / 2)
  }
}

test "a row of boxes round the world is written with no gap or overlap" (seed: u32) {
  for rng in take batch(seed) { check_row(rng) }
}

fn check_row(take rng: Rng) {
  precision: Precision = rng.below(13)
  meridians = Set.of(List.filled_by(6, _ => pick_longitude(edit rng, precision).floor_mod(turn)))
    .keys()
    .sorted()

  // Each box gives its sides on any copy of the map that doesn't make it a full turn wide.
  var spans = List<(i128, i128)>()
  for index, from in meridians {
    to = meridians.get(index + 1) else (meridians[0] + turn)
    west = from - turn * rng.below(2)
    east = west + (to - from) - turn * rng.below(2)
    for ring in rings(Sides { west, south: 0, east, north: degree }.feature(), precision) {
      spans.push((exact(corners(ring)[0]).0, exact(corners(ring)[1]).0))
    }
  }

  var reached: i128 = -turn / 2
  for (west, east) in spans.sorted() {
    expect west == reached
    reached = east
  }

  expect reached == turn / 2
}

test "a view that's computed to be 360 degrees wide is the whole world" (seed: u32) {
  for rng in take batch(seed) { check_view(rng) }
}

fn check_view(take rng: Rng) {
  middle = (rng.float() - 0.5) * 10.0.powi(rng.below(16))
  world = rings(box(-180.0, 0.0, 180.0, 5.0), 12)
  for (west, east) in [
    (middle - 180.0, middle + 180.0),
    (middle, middle + 360.0),
    (middle - 360.0, middle),
  ] {
    expect rings(box(west, 0.0, east, 5.0), 12) == world
    expect report(box(west, 0.0, east, 5.0), 12).is_empty()
  }
}

test "a box from a meridian to itself vanishes at every precision, however it's computed" (
  seed: u32,
) {
  for rng in take batch(seed) { check_meridian(rng) }
}

fn check_meridian(take rng: Rng) {
  // It's often a half, where the least error changes the rounding.
  precision: Precision = rng.below(13)
  meridian = if rng.chance(0.5) {
    degrees(pick_longitude(edit rng, precision))
  } else {
    (rng.float() - 0.5) * 10.0.powi(rng.below(16))
  }

  turns = 360.0 * F64(rng.below(30))
  for (west, east) in [
    (meridian + turns, meridian),
    (meridian, meridian - turns),
    (meridian.nextafter(F64.infinity()), meridian),
    (meridian + 1e-13, meridian),
  ] {
    for places in [precision, 0, 12] {
      expect kinds(box(west, 0.0, east, 5.0), places) == "vanished"
      expect rings(box(west, 0.0, east, 5.0), places).is_empty()
    }
  }
}
