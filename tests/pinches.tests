import mapwriter { Area, Feature, Precision, area, areas, at, route }
import ./helpers { drawn, kinds, lost, path, polygons, report, shape }

const square = "0 0, 6 0, 6 6, 0 6"
const pacific = "170 0, 190 0, 190 10, 170 10"

// How many holes each piece has.
fn pieces(feature: Feature, precision: Precision) -> List<Int> {
  polygons(feature, precision).map(rings => rings.size - 1)
}

test "a neck that closes to a point is reported" {
  feature = shape("0 0, 1 0.999, 2 0, 2 2, 1 1.001, 0 2")
  expect pieces(feature, 2) == [0, 0]
  expect report(feature, 2).map(collapse => "{collapse}")
    == ["feature 0, part 0: a narrow part closed to a point"]

  expect pieces(feature, 3) == [0] and kinds(feature, 3) == ""
}

test "so is a bay's mouth" {
  feature = shape("0 0, 6 0, 6 6, 3.1 6, 4 3, 2 3, 2.9 6, 0 6")
  expect pieces(feature, 0) == [1]
  expect kinds(feature, 0) == "pinched" and kinds(feature, 1) == ""
}

test "a wall that closes is reported for the hole, unless it touches as given" {
  (near, touching) = (shape(square, ["3 0.2, 4 2, 2 2"]), shape(square, ["3 0, 4 2, 2 2"]))
  expect drawn(near, 0) == drawn(touching, 0)
  expect kinds(near, 0) == "hole 0 pinched" and kinds(touching, 0) == ""
}

test "of two holes, the later is pinched" {
  holes = ["1 1, 2.9 3, 1 5", "5 1, 3.1 3, 5 5"]
  expect lost(square, each(holes, [holes[1], holes[0]])) == "hole 1 pinched"
}

test "a neck on the date line is reported like any other" {
  feature = shape("178 0, 180 1.9, 182 0, 182 4, 180 2.1, 178 4")
  expect pieces(feature, 0) == [0, 0] and pieces(feature, 1) == [0, 0]
  expect kinds(feature, 0) == "pinched" and kinds(feature, 1) == ""
  expect kinds(shape("178 0, 180 2, 182 0, 182 4, -180 2, 178 4"), each(0, 1)) == ""
}

test "a cut isn't a pinch, even if its pieces touch" {
  feature = shape("170 0, 190 0, 190 10, 170 10, 170 7, 179.8 5, 170 3")
  expect pieces(feature, 0) == [0, 0, 0] and kinds(feature, 0) == ""
  expect lost(pacific, ["178 4, 179.8 5, 178 6"]) == ""
}

test "an edge that's bent by a tangle elsewhere can close a neck" {
  outline = "0 0, 20 1, 20 5, 13 1, 0 5"
  expect pieces(shape(outline), 0) == [0] and lost(outline) == ""
  expect pieces(shape(outline, ["0 3, 2 2, 2 3"]), 0) == [1, 0]
  expect lost(outline, ["0 3, 2 2, 2 3"]) == "pinched"
}

test "a ring is pinched once, after what merged, and not if it has a worse entry" {
  expect lost("0 0, 0.1 0, 2 1.9, 4 0, 6 1.9, 8 0, 8 4, 6 2.1, 4 4, 2 2.1, 0 4")
    == "merged_points(1), pinched"

  expect lost("0 0, 2 1.9, 4 0, 4 1, 7 2, 4 1.2, 4 4, 2 2.1, 0 4") == "flattened"
  expect lost("0 0, 2 1.9, 4 0, 8 4, 8 0, 4 4, 2 2.1, 0 4") == "crossed"
  expect lost(square, ["3 -0.2, 4 -2, 2 -2"]) == "hole 0 outside"
}

test "routes aren't pinched, and nor are the parts of a feature by each other" {
  expect kinds(route(path("0 0, 2 1.9, 4 0, 4 4, 2 2.1, 0 4")), 0) == ""
  parts = ["0 0, 1.9 2, 0 4", "4 0, 2.1 2, 4 4"].map(outline => Area { outline: path(outline) })
  expect kinds(areas(parts), 0) == ""
}

test "a touch is judged to 13 places" {
  expect lost(square, ["3 1e-13, 4 2, 2 2"]) == "hole 0 pinched"
  expect lost(square, ["3 9e-14, 4 2, 2 2"]) == ""
  expect kinds(shape("0 0, 1 1, 2 0, 2 2, 1 1.0000000000001, 0 2"), 12) == "pinched"
  expect kinds(shape("0 0, 1 1, 2 0, 2 2, 1 1.00000000000009, 0 2"), 12) == ""
  expect lost("0 0, 6 6, 0 6", ["3 3.0000000000001, 2 5, 1 4"]) == "hole 0 pinched"

  // No decimal is exactly on this edge at that longitude.
  outline = "0 0, 30 10, 0 10"
  expect lost(outline, ["{each("9.1 3.033333333333333", "9.2 3.066666666666667")}, 9 8, 7 8"]) == ""
  expect lost(outline, ["9.1 3.0333333333335, 9 8, 7 8"]) == "hole 0 pinched"
}

test "a corner that's on an edge across the date line touches as given" {
  outline = "171 0, 189 6, 189 9, 171 9"
  expect lost(outline, ["{each("180 3", "-180 3", "180.3 3.1", "183 4")}, 183 8, 176 8"]) == ""
  expect lost(outline, ["{each("180 3.1", "179.9 3", "183 4.1")}, 183 8, 176 8"])
    == "hole 0 pinched"
}

test "edges that crossed had no gap to close" {
  expect lost("0 0, 2 2.1, 4 0, 4 4, 2 1.9, 0 4") == "crossed"
  expect lost(square, ["3 -0.2, 4 2, 2 2"]) == "crossed, hole 0 crossed"
}

test "a touch as given doesn't hide a pinch of the same rings, or at the same point" {
  expect lost(square, ["3 0, 4 3, 3 5.8, 2 3"]) == "hole 0 pinched"
  expect lost(square, ["3 0, 2 2, 1 1", "3 0, 5 1, 4 2"]) == ""
  expect lost(square, ["2.9 0, 2 2, 1 1", "3.1 0, 5 1, 4 2"]) == "hole 1 pinched"

  // The touch at the hole's first corner opens, and the gap at the other end of that edge closes.
  x = each("5.25", "5.2500000000001")
  expect lost("0 0, 20 0, 20 9, 10 1.6, 0 9.6", ["{x} 5.4, 9.8 1.6, 3 3"]) == "hole 0 pinched"
}

test "a touch may be at any of the positions that merged" {
  expect lost(square, ["2.8 0.2, 3 0, 3.2 0.2, 4 2, 2 2"]) == "hole 0 merged_points(2)"
  expect lost(square, ["3.2 0.2, 4 2, 2 2, 2.8 0.2, 3 0"]) == "hole 0 merged_points(2)"
  expect lost(square, ["3.2 0.2, 4 2, 2 2, 2.8 0.2, 3 0.1"])
    == "hole 0 merged_points(2), hole 0 pinched"
}

test "a neck may close between two cuts, with no corner near" {
  outline = "170 0, 189 1, 190 2, 171 1"
  expect lost(outline) == "pinched" and kinds(shape(outline), 1) == ""
}

test "a wall may close against an edge along the date line, from either side" {
  outline = "170 0, {each(180, -180)} 0, {each(180, -180)} 9, 170 9"
  expect lost(outline, ["178 4, 179.9 5, 178 6"]) == "hole 0 pinched"
  expect lost(pacific, ["178 5, 180 2, 180 8", "180.1 5, 182 4, 182 6"]) == "hole 1 pinched"
  expect lost(pacific, ["178 5, 180 2, 180 8", "-180 5, 182 4, 182 6"]) == ""
}

test "a hole is pinched against what's written of a flattened outline" {
  spiked = "170 0, 180 0, 180 9, 175 9, 175 12, 174.9 9, 170 9"
  expect lost(spiked, [each("175 0.1, 176 2, 174 2", "178 4, 179.9 5, 178 6")])
    == "flattened, hole 0 pinched"

  expect lost(spiked, [each("175 0, 176 2, 174 2", "178 4, 180 5, 178 6")]) == "flattened"

  eastern = "-170 0, -180 0, -180 9, -175 9, -175 12, -174.9 9, -170 9"
  expect lost(eastern, ["-178 4, -179.9 5, -178 6"]) == "flattened, hole 0 pinched"

  // This edge folds back on itself, and the hole is on the innermost of its three layers.
  expect lost("0 -0.2, 5 -0.2, 1 0, 1 0.2, 6 0.2, 6 6, 0 6", ["3 0.2, 4 2, 2 2"])
    == "merged_points(1), flattened"
}

test "a hole isn't pinched against what was left out" {
  (x, y) = (each(175, 180), each(3, 6))
  inlet = "170 0, 190 0, 190 9, {x}.2 9, {x} 3, {x - 1}.9 9, 170 9"
  expect lost(inlet, ["{x - 1}.7 {y}, {x - 2} 7, {x - 2} 5"]) == "flattened"
  expect lost(square, ["3 -0.2, 4 -2, 2 -2", "3 0, 4 2, 2 2"]) == "hole 0 outside"
}

test "a gap that a bent edge closes along the date line is a pinch" {
  outline = "176 -3.5, 179.75 -6, 185.5 -5.75, 185.5 6, 179.75 -6, 179.75 5.5"
  expect lost(outline) == ""
  expect lost(outline, ["180.25 -5.25, 179.75 -6, 185.5 -0.5, 180 -5.75, 181.25 -4"])
    == "pinched, hole 0 vanished"
}

test "a corner that touched one edge is pinched if it's written on another" {
  outline = "-4.25 -4.5, -5.75 -6, 5.5 -5.75, 5.5 6, -5.75 5.5"
  expect lost(outline, ["4 -1, 5.25 4, -5.5 -5.75"]) == "hole 0 pinched"
}

test "an edge that's bent onto the date line can be touched from the other side" {
  // The hole with a corner on the outline is the tangle, and the other one bends the edge.
  outline = "179 0, 180 10, 185 10, 180 9, 188 0, 188 14, 170 14, 170 0"
  holes = ["170 5, 172 4, 172 6", "180 7, 179 -10, 180 -10"]
  expect lost(outline, holes[..1]) == ""
  expect lost(outline, holes) == "pinched, hole 1 outside"

  // This hole is bent by its own tangle, before it's taken from the outline.
  bent = "179 0, 180 10, 176 10, 172 4, 174 12, 172 12, 172 -15, 180 -15, 180 7, 179 -10, 176 -2"
  expect lost("160 -20, 200 -20, 200 20, 160 20", [bent, "180 9, 184 8, 184 10"])
    == "hole 0 pinched, hole 1 pinched"
}

test "the ends of a band around the world are like any other edges" {
  band = "-180 0, 0 0, 180 0, 180 9, 0 9, -180 9"
  expect lost(band, ["178 4, 180 5, 178 6"]) == ""
  expect lost(band, ["178 4, 179.9 5, 178 6"]) == "hole 0 pinched"
  expect lost("-179.9 5, -90 0, 90 0, 179.9 5, 90 9, -90 9") == "pinched"
}

test "a touch is found anywhere among many positions that merge" {
  (touch, gap) = (each(0..40), each(0.0, 0.01))
  south = List.filled_by(41, i => at(F64(i) / 100.0 - 0.005, -0.1))
  north = List.filled_by(40, i => at(F64(i) / 100.0, if i == touch { gap - 0.1 } else { 0.1 }))
  outline = path("-3 3, -3 -3") + south + path("3 -3, 3 3") + north.reversed()
  expect kinds(area(outline), 0) == "merged_points(79)" + if gap > 0.0 { ", pinched" } else { "" }
}
