import mapwriter { Area, Feature, Precision, area, areas, route }
import ./helpers { drawn, kinds, member, path, report }
import ./model

const square = "0 0, 6 0, 6 6, 0 6"
const pacific = "170 0, 190 0, 190 10, 170 10"

fn shape(outline: Str, holes: [Str] = []) -> Feature { area(path(outline), holes.map(path)) }

fn lost(outline: Str, holes: [Str] = []) -> Text { kinds(shape(outline, holes), 0) }

// How many holes each piece has.
fn pieces(feature: Feature, precision: Precision) -> List<Int> {
  model.pieces(
    member(feature, "geometry", precision),
    piece => piece.list(f: model.read_positions).size - 1,
  )
}

test "a neck that closes to a point is reported" {
  feature = shape("0 0, 1 0.999, 2 0, 2 2, 1 1.001, 0 2")
  expect pieces(feature, 2) == [0, 0]
  expect report(feature, 2).map(collapse => "{collapse}")
    == ["feature 0, part 0: a narrow part closed to a point"]

  expect pieces(feature, 3) == [0] and kinds(feature, 3) == ""
}

test "so is a bay's mouth" {
  feature = shape("0 0, 6 0, 6 6, 3.1 6, 4 3, 2 3, 2.9 6, 0 6")
  expect pieces(feature, 0) == [1]
  expect kinds(feature, 0) == "pinched" and kinds(feature, 1) == ""
}

test "a wall that closes is reported for the hole, unless it touches as given" {
  (near, touching) = (shape(square, ["3 0.2, 4 2, 2 2"]), shape(square, ["3 0, 4 2, 2 2"]))
  expect drawn(near, 0) == drawn(touching, 0)
  expect kinds(near, 0) == "hole 0 pinched" and kinds(touching, 0) == ""
}

test "of two holes, the later is pinched" {
  holes = ["1 1, 2.9 3, 1 5", "5 1, 3.1 3, 5 5"]
  expect lost(square, each(holes, [holes[1], holes[0]])) == "hole 1 pinched"
}

test "a neck on the date line is reported like any other" {
  feature = shape("178 0, 180 1.9, 182 0, 182 4, 180 2.1, 178 4")
  expect pieces(feature, 0) == [0, 0] and pieces(feature, 1) == [0, 0]
  expect kinds(feature, 0) == "pinched" and kinds(feature, 1) == ""
  expect kinds(shape("178 0, 180 2, 182 0, 182 4, -180 2, 178 4"), each(0, 1)) == ""
}

test "a cut isn't a pinch, even if its pieces touch" {
  feature = shape("170 0, 190 0, 190 10, 170 10, 170 7, 179.8 5, 170 3")
  expect pieces(feature, 0) == [0, 0, 0] and kinds(feature, 0) == ""
  expect lost(pacific, ["178 4, 179.8 5, 178 6"]) == ""
}

test "an edge that's bent by a tangle elsewhere can close a neck" {
  outline = "0 0, 20 1, 20 5, 13 1, 0 5"
  expect pieces(shape(outline), 0) == [0] and lost(outline) == ""
  expect pieces(shape(outline, ["0 3, 2 2, 2 3"]), 0) == [1, 0]
  expect lost(outline, ["0 3, 2 2, 2 3"]) == "pinched"
}

test "a ring is pinched once, after what merged, and not if it has a worse entry" {
  expect lost("0 0, 0.1 0, 2 1.9, 4 0, 6 1.9, 8 0, 8 4, 6 2.1, 4 4, 2 2.1, 0 4")
    == "merged_points(1), pinched"

  expect lost("0 0, 2 1.9, 4 0, 4 1, 7 2, 4 1.2, 4 4, 2 2.1, 0 4") == "flattened"
  expect lost("0 0, 2 1.9, 4 0, 8 4, 8 0, 4 4, 2 2.1, 0 4") == "crossed"
  expect lost(square, ["3 -0.2, 4 -2, 2 -2"]) == "hole 0 outside"
}

test "routes aren't pinched, and nor are the parts of a feature by each other" {
  expect kinds(route(path("0 0, 2 1.9, 4 0, 4 4, 2 2.1, 0 4")), 0) == ""
  parts = ["0 0, 1.9 2, 0 4", "4 0, 2.1 2, 4 4"].map(outline => Area { outline: path(outline) })
  expect kinds(areas(parts), 0) == ""
}
