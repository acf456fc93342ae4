// Edges that crossed as given, and only touch once they're rounded.

import mapwriter { Position, area, at }
import math { tau }
import ./helpers { drawn, kinds, lost, path, report, shape }

const square = "0 0, 10 0, 10 10, 0 10"
const both = "crossed, hole 0 crossed"

test "a ring that crossed itself is reported if it's written touching" {
  feature = shape("0 0, 2 2.1, 4 0, 4 4, 2 1.9, 0 4")
  expect drawn(feature, 0)
    == "MultiPolygon [[[[0,0],[2,2],[0,4],[0,0]]],[[[2,2],[4,0],[4,4],[2,2]]]]"
  expect kinds(feature, each(0, 6)) == "crossed"
  expect lost("178 0, 180 2.1, 182 0, 182 4, 180 1.9, 178 4") == "crossed"

  expect lost("0 0, 2 1.9, 4 0, 4 4, 2 2.1, 0 4") == "pinched"
  expect lost("0 0, 2 2, 4 0, 4 4, 2 2, 0 4") == ""
}

test "so are two rings that crossed each other" {
  (crossing, touching) = (shape(square, ["5 10.1, 4 8, 6 8"]), shape(square, ["5 10, 4 8, 6 8"]))
  expect drawn(crossing, 0).ends_with(",[[4,8],[5,10],[6,8],[4,8]]]")
  expect drawn(crossing, 0) == drawn(touching, 0)
  expect kinds(crossing, 0) == both and kinds(touching, 0) == ""

  expect lost(square, ["1 1, 5.1 5, 1 9", "9 1, 4.9 5, 9 9"]) == "hole 0 crossed, hole 1 crossed"
}

test "a crossing that rounding removes altogether isn't reported" {
  expect lost("0 0, 10 0, 10 9.6, 0 10.5", ["5 10.1, 4 8, 6 8"]) == ""

  // The loop at this corner all rounds to one point, which is where the hole touches.
  looped = "0 0, 10 0, 10 10.2, 10.2 10.2, 10.2 10, 0 10"
  expect lost(looped) == "merged_points(2)"
  expect lost(looped, ["10 10, 7 8, 8 7"]) == "merged_points(2)"
}

test "a crossing is judged to 13 places" {
  expect lost(square, ["5 10.0000000000001, 4 8, 6 8"]) == both
  expect lost(square, ["5 10.00000000000009, 4 8, 6 8"]) == ""
}

test "a touch at the same point doesn't hide a crossing, and isn't one itself" {
  expect lost(square, ["5.2 10.1, 4.8 10, 4 8, 6 8"]).ends_with("hole 0 crossed")
  expect lost(square, ["4.6 10, 1 9, 2 8", "5.3 10.1, 8 8, 9 9"]) == "crossed, hole 1 crossed"
}

test "a ring that's crossed isn't pinched too" {
  expect lost("0 0, 2 2.1, 4 0, 6 1.9, 8 0, 8 4, 6 2.1, 4 4, 2 1.9, 0 4") == "crossed"
}

test "a hole is still pinched against a ring that only crossed as given" {
  // The hole touches the outline's south side, and is apart from its north side.
  outline = "0 0, 10 0, 10 8, 5 -0.2, 0 8"
  expect lost(outline) == "crossed"
  expect lost(outline, ["5.3 0, 9 1, 9 3"]) == "crossed, hole 0 pinched"
}

test "a ring is crossed even if something else happened to it" {
  spiked = "0 0, 10 0, 10 5, 13 5, 10 5.1, 10 10, 0 10"
  expect lost(spiked, ["5 10.1, 4 8, 6 8"]) == "crossed, flattened, hole 0 crossed"
  expect lost("0 0, 2 2.1, 4 0, 4 1, 7 2, 4 1.2, 4 4, 2 1.9, 0 4") == "crossed, flattened"
  expect lost("0 0, 10 0, 14 10, 14 0, 10 10, 0 10", ["5 10.1, 4 8, 6 8"]) == both

  // This edge folds back on itself, and the hole only crosses the innermost of its three layers.
  expect lost("0 -0.2, 5 -0.2, 1 0, 1 0.2, 6 0.2, 6 6, 0 6", ["3 0.1, 4 2, 2 2"])
    == "merged_points(1), crossed, flattened, hole 0 crossed"
}

test "nothing crosses what isn't written touching it" {
  expect lost(square, ["5 9.9, 4 12, 6 12"]) == "hole 0 outside"

  x = each(175, 180)
  inlet = "170 0, 190 0, 190 9, {x}.2 9, {x} 3, {x - 1}.9 9, 170 9"
  expect lost(inlet, ["{x}.3 6, {x - 2} 7, {x - 2} 5"]) == "flattened"
}

test "an edge along the date line can be crossed, unless it's where a band's ends meet" {
  tip = "178 4, 180.1 5, 178 6"
  expect lost("170 0, 180 0, 180 9, 170 9", [tip]) == both
  expect lost("-179.9 0, 0 0, 179.9 0, 179.9 9, 0 9, -179.9 9", [tip]) == both
  expect lost("-180 0, 0 0, 180 0, 180 9, 0 9, -180 9", [tip]) == ""
  expect lost("170 0, 190 0, 190 9, 170 9", [tip]) == ""
}

test "of many holes that meet at one point, just those that crossed are reported" {
  // One hole's tip is pushed sideways, to the middle of the next hole.
  (count, pushed) = (40, each(0..40))
  holes = List.filled_by(count, hole => {
    angle = tau * F64(hole) / F64(count)
    tip = if hole == pushed { polar(1e-7, angle + 1.25 * tau / F64(count)) } else { at(5.0, 5.0) }
    ring: List<Position> = [tip, polar(4.0, angle), polar(4.0, angle + 0.5 * tau / F64(count))]
    ring
  })

  crossed = report(area(path(square), holes)).filter(entry => entry.kind == :crossed)
  expect crossed.filter_map(entry => entry.place.hole) == [pushed, (pushed + 1) % count].sorted()
}

fn polar(radius: F64, angle: F64) -> Position {
  at(5.0 + radius * angle.cos(), 5.0 + radius * angle.sin())
}

test "a band's ends are reported if they crossed each other" {
  expect lost("-180 0, 0 0, 179.9 0, 180.1 9, 90 9, 0 9, -180 9") == "crossed"
}
