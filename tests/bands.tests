// Bands round the world, whose ends are written on the two sides of the map.

import mapwriter { Feature, area, at }
import random { Rng }
import ./helpers { drawn, kinds, path, report, shape }
import ./scribbles { batch }

const fiji = "177 -21, -178 -21, -178 -12, 177 -12"

fn world(holes: [Str], west: Str = "-180", east: Str = "180") -> Feature {
  shape("{west} -90, 0 -90, {east} -90, {east} 90, 0 90, {west} 90", holes)
}

test "a band's ends are joined if they meet off the date line" {
  band = area(path("10 0, 130 0, 250 0, 370 0, 370 5, 250 5, 130 5, 10 5"))
  expect drawn(band)
    == "Polygon [[[-180,0],[-110,0],[10,0],[130,0],[180,0],[180,5],[130,5],[10,5],[-110,5],"
      + "[-180,5],[-180,0]]]"
  expect kinds(band) == "flattened"
}

test "a hole across a band's ends is no loss to it" {
  expect drawn(world([fiji]))
    == "Polygon [[[-180,-90],[0,-90],[180,-90],[180,-21],[177,-21],[177,-12],[180,-12],[180,90],"
      + "[0,90],[-180,90],[-180,-12],[-178,-12],[-178,-21],[-180,-21],[-180,-90]]]"

  precision = each(0, 6, 12)
  expect kinds(world([fiji]), precision) == ""

  band = path("-180 -10, -60 -10, 60 -10, 180 -10, 180 10, 60 10, -60 10, -180 10")
  expect kinds(area(band, [path("178 0, 181 -2, 183 0, 179 2")]), precision) == ""
}

test "nor is it if they overlap by the error in floats" {
  hole = each(fiji, "177 0, 180 -2, 183 0, 180 2")
  expect kinds(world([hole], west: "-180.00000000000003", east: "180.00000000000003")) == ""
}

test "a hole that's a band loses nothing at its own ends either" {
  expect kinds(world(["-180 -10, 0 -10, 180 -10, 180 10, 0 10, -180 10"])) == ""
}

test "a band's other holes can be outside or vanish, as any area's can" {
  within_fiji = "179 -18, 181 -18, 181 -16, 179 -16"
  feature = world([fiji, within_fiji, "20 20, 20.001 20, 20.001 20.001, 20 20.001"])
  expect drawn(feature, 2) == drawn(world([fiji]), 2)
  expect kinds(feature, 2) == "hole 1 outside, hole 2 vanished"
}

test "a band whose ends were apart is still reported" {
  expect kinds(world([fiji], east: each("179.9", "179.99999999999997")), 0) == "flattened"
}

test "so is an edge along the date line that meets no other" {
  expect kinds(area(path("170 0, 180 0, 180 10, 170 10"), [path("175 2, 185 2, 185 4, 175 4")]))
    == "flattened, hole 0 flattened"

  // The east end is the longer, and the hole is across the part that's only its.
  uneven = path("-180 0, 0 0, 180 0, 180 9, 0 9, -180 4")
  expect kinds(area(uneven, [path("178 1, 182 1, 182 3, 178 3")])) == ""
  expect kinds(area(uneven, [path("178 6, 182 6, 182 8, 178 8")])) == "flattened, hole 0 flattened"
}

test "a hole isn't pinched against the part of a band's ends that it takes away" {
  hole = each(
    "177 0, 183 0, 183 6, 177 6, 179.9 3",
    "177 0, 183 0, 183 6, 179.9 6, 179.9 4, 179.9 2, 177 2",
    "179.9 0, 183 0, 183 6, 179.9 6, 179.9 3",
  )

  expect kinds(world([hole]), each(0, 1)) == ""
}

test "but it is against the rest" {
  expect kinds(area(path("-180 0, 0 0, 170 0, 179.9 5, 175 0, 180 0, 180 9, 0 9, -180 9")), 0)
    == "pinched"

  expect kinds(world([fiji, "178 4, 179.9 5, 178 6"]), 0) == "hole 1 pinched"
  expect kinds(world(["170 0, 183 0, 183 2, 175 2, 179.9 6, 170 6"]), 0) == "hole 0 pinched"
  expect kinds(world(["175 0, 179.9 0, 179.9 6, 175 6"]), 0) == "hole 0 pinched"
}

test "holes across a band's ends are reported as they are across a cut" (seed: u32) {
  for rng in take batch(seed) { check_against_cut(rng) }
}

fn check_against_cut(take rng: Rng) {
  // Their corners are quarters of a degree, and are often on or beside the date line.
  holes = List.filled_by(1 + rng.below(2), _ => List.filled_by(3 + rng.below(3), _ => {
    reach = if rng.chance(0.4) { 2 } else { 20 }
    at(180.0 + F64(rng.below(2 * reach + 1) - reach) / 4.0, F64(rng.below(41) - 20) / 4.0)
  }))

  // The band may start anywhere, run either way, and be given whole turns away.
  corners = path("-180 -9, -60 -9, 60 -9, 180 -9, 180 7, 180 9, 60 9, -60 9, -180 9, -180 -8")
  (start, turns) = (rng.below(corners.size), 360.0 * F64(rng.below(3) - 1))
  var band = (corners[start..] + corners[..start]).map(p => at(p.longitude + turns, p.latitude))
  if rng.chance(0.5) { band.reverse() }

  cut = area(path("170 -9, 190 -9, 190 9, 170 9"), holes)
  expect report(area(band, holes), 6) == report(cut, 6)

  // The one difference is that rounding can pinch a hole against the band's ends.
  (around, across) = (report(area(band, holes), 0), report(cut, 0))
  expect across.all(entry => around.has(entry))
  expect around.all(
    entry => across.has(entry) or (entry.kind == :pinched and entry.place.hole is not none)
  )
}
