import mapwriter { Position, Precision, Refusal, area, at, route, write }
import random { Rng }
import ./helpers {
  bbox, curved_area, curved_route, drawn, kinds, kinds_by_ring, lines, path, polygons, report,
}
import ./model { goes_round, merged_count, pairs }
import ./scribbles { batch, pick_setting }
import ./validity { expect_no_jumps, expect_valid }

const outline = "150 40, -150 40, -150 60, 150 60"
const north_hole = "175 61, 178 61, 178 62, 175 62"
const south_hole = "175 41, 178 41, 178 42, 175 42"

test "the curves decide where an area is cut, and which holes are inside it" {
  feature = curved_area(outline, [north_hole, south_hole])
  pieces = polygons(feature, 4)
  expect pieces.size == 2
  for (piece, side) in [(pieces[0], -180.0), (pieces[1], 180.0)] {
    expect pairs(piece[0]).any(((a, b)) => {
      [a, b].sorted_by(end => end.latitude) == [at(side, 44.0953), at(side, 63.4349)]
    })
  }

  expect bbox(feature, 4) == [150.0, 40.0, -150.0, 63.4349]
  expect pieces[0].size == 1 and pieces[1].size == 2 and pieces[1][1][0] == at(175.0, 61.0)
  expect kinds(feature, 4) == "hole 1 outside"

  straight = area(path(outline), [path(north_hole), path(south_hole)])
  expect polygons(straight, 4)[1][1][0] == at(175.0, 41.0)
  expect kinds(straight, 4) == "hole 0 outside"
}

test "neighbors and a route have the same positions along a border" {
  border = lines(curved_route("-150 40, 150 40"), 4).flat_map(line => pairs(line))
  (north, south) = (curved_area(outline), curved_area("150 20, -150 20, -150 40, 150 40"))
  expect border.size > 10
  expect border.all(((a, b)) => polygons(north, 4).any(piece => pairs(piece[0]).has((b, a))))
  expect border.all(((a, b)) => polygons(south, 4).any(piece => pairs(piece[0]).has((a, b))))
  expect kinds(north, 4) == "" and kinds(south, 4) == ""
}

test "the curves decide whether a ring crosses itself, or has any ground" {
  notched = "0 40, 60 40, 60 60, 30 42, 0 60"
  expect kinds(area(path(notched)), 4) == ""
  expect kinds(curved_area(notched), 4) == "crossed"

  sliver = "0 40, 30 40, 60 40"
  expect kinds(area(path(sliver)), 4) == "vanished"
  expect kinds(curved_area(sliver), 4) == ""
}

test "the curves decide whether a ring is pinched" {
  // The arc along the bottom rises to 44.0953 in the middle.
  notched = "0 40, 60 40, 60 60, 30 44.4, 0 60"
  expect kinds(area(path(notched)), 0) == ""
  expect kinds(curved_area(notched), 0) == "pinched"
  expect kinds(curved_area(notched), 1) == ""
}

test "each ring counts only its given positions as merged" {
  feature = curved_area("179.9 0, -170 0, -170 0.1, -170 30", ["-173 4, -171 4, -171 8, -173 4.1"])
  expect kinds(feature, 0) == "merged_points(1), hole 0 merged_points(1)"
}

// A line with the positions that each of its legs gets as a route of its own.
fn filled_in(line: [Position], tolerance: F64, precision: Precision) -> List<Position> {
  pairs(line).flat_map(((a, b)) => {
    if lines(route([a, b]), precision).is_empty() { return [model.wrapped(a), model.wrapped(b)] }
    lines(route([a, b]).with_great_circles(max(tolerance, 10.0.powi(-precision))), 12).join([])
  })
}

// The lattice has no ends that are nearly opposite, but not quite.
fn has_opposite_ends(line: [Position]) -> Bool {
  pairs(line).any(((a, b)) => {
    a.latitude == -b.latitude
      and (a.latitude.abs() == 90.0 or (a.longitude - b.longitude).abs() == 180.0)
  })
}

test "a curved area is written and reported as if its added positions were given" (seed: u32) {
  for rng in take batch(seed) { check_area(rng) }
}

fn check_area(take rng: Rng) {
  setting = pick_setting(edit rng)
  (precision, tolerance) = (setting.precision, [1.0, 0.3, 0.05][rng.below(3)])
  rings = [setting.closed_scribble(edit rng, 12)]
    + List.filled_by(rng.below(4), _ => setting.closed_scribble(edit rng, [1, 2, 9][rng.below(3)]))
  feature = area(rings[0], rings[1..]).with_great_circles(tolerance)
  if rings.any(has_opposite_ends) {
    expect write([feature], precision) fails Refusal { reason: :opposite_ends(_), .. }
    return
  }

  if rings.any(goes_round) {
    expect write([feature], precision) fails Refusal { reason: :encircles_pole, .. }
    return
  }

  expect_no_jumps(feature, precision, polygons(feature, precision).join([]))
  expect_valid(polygons(feature, precision))

  filled = rings.map(ring => filled_in(ring, tolerance, precision))
  by_hand = area(filled[0], filled[1..])
  expect drawn(feature, precision) == drawn(by_hand, precision)

  expect report(feature, precision).filter(entry => entry.kind is not :merged_points(_))
    == report(by_hand, precision).filter(entry => entry.kind is not :merged_points(_))

  if polygons(feature, precision).is_empty() { return }
  for ring, own in kinds_by_ring(feature, rings.size, precision) {
    if own.any(kind => kind is :vanished | :outside) { continue }
    merged = own.sum(kind => if kind is :merged_points(count) { count } else { 0 })
    expect merged == merged_count(rings[ring], precision)
  }
}
