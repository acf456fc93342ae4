import mapwriter { Feature, Place, Refusal, area, write }
import ./helpers { drawn, kinds, path, shape }

const west_piece = "[[170,0],[180,0],[180,9],[170,9],[170,0]]"
const east_piece = "[[-180,0],[-170,0],[-170,9],[-180,9],[-180,0]]"

fn pacific(holes: [Str]) -> Feature { shape("170 0, -170 0, -170 9, 170 9", holes) }

fn square(holes: [Str]) -> Feature { shape("0 0, 9 0, 9 9, 0 9", holes) }

test "a hole is clockwise, however it's given" {
  feature = square([each("1 1, 4 1, 1 4", "4 1, 1 1, 1 4, 4 1", "361 1, 364 1, 361 4")])
  expect drawn(feature) == "Polygon [[[0,0],[9,0],[9,9],[0,9],[0,0]],[[1,1],[1,4],[4,1],[1,1]]]"
  expect kinds(feature) == ""
}

test "each hole goes to the piece that surrounds it" {
  feature = pacific(["171 1, 172 1, 171 2", "-172 1, -171 1, -171 2"])
  expect drawn(feature)
    == "MultiPolygon [[{east_piece},[[-172,1],[-171,2],[-171,1],[-172,1]]],"
      + "[{west_piece},[[171,1],[171,2],[172,1],[171,1]]]]"
}

test "a hole across the date line becomes a notch in each piece" {
  feature = pacific(["178 4, -178 4, -178 6, 178 6"])
  expect kinds(feature) == ""
  expect drawn(feature)
    == "MultiPolygon ["
      + "[[[-180,0],[-170,0],[-170,9],[-180,9],[-180,6],[-178,6],[-178,4],[-180,4],[-180,0]]],"
      + "[[[170,0],[180,0],[180,4],[178,4],[178,6],[180,6],[180,9],[170,9],[170,0]]]]"
}

test "a hole that touches the date line at a point stays a hole" {
  feature = pacific(["178 4, {each(180, -180)} 5, 178 6"])
  expect kinds(feature) == ""
  expect drawn(feature)
    .ends_with("[180,5],[180,9],[170,9],[170,0]],[[178,4],[178,6],[180,5],[178,4]]]]")
}

test "an outline along the date line loses nothing where a hole touches it" {
  feature = area(path("170 0, 180 0, 180 9, 170 9"), [path("178 4, 180 5, 178 6")])
  expect kinds(feature) == ""
}

test "an outline whose whole rim is under holes isn't called outside" {
  feature = square([
    "-1 -1, 10 -1, 10 4, 6 4, 6 2, 2 2, 2 4, -1 4",
    "-2 3, 2 3, 2 6, 6 6, 6 3, 11 3, 11 10, -2 10",
  ])
  expect drawn(feature).starts_with("Polygon [[[2,2],[6,2],")
  expect kinds(feature).starts_with("crossed, flattened, hole 0")
}

test "a hole that rounds to nothing is reported" {
  feature = square(["1 1, 4 1, 1 4", "5 5, 5.1 5, 5 5.1"])
  expect drawn(feature, 0) == drawn(square(["1 1, 4 1, 1 4"]))
  expect kinds(feature, 0) == "hole 1 vanished"
}

const tangle = "5 10, 4 8, 6 8"

fn ten_wide(holes: [Str]) -> Feature { shape("0 0, 10 0, 10 10, 0 10", holes) }

test "so is one that closes up as its edges are bent, wherever it lies" {
  thin = each("1 1, 9 1.01, 5 1.01", "21 1, 29 1.01, 25 1.01")
  expect drawn(ten_wide([thin, tangle]), 2) == drawn(ten_wide([tangle]), 2)
  expect kinds(ten_wide([thin, tangle]), 2) == "hole 0 vanished"
  expect kinds(ten_wide([thin, thin, tangle]), 2) == "hole 0 vanished, hole 1 vanished"
}

test "a hole that doesn't close up is still outside, even if it's thin" {
  expect kinds(ten_wide(["20 20, 21 20, 21 21, 20 21", tangle]), 2) == "hole 0 outside"
  expect kinds(ten_wide(["21 1, 29 1.01, 25 1.01"]), 2) == "hole 0 outside"
}

test "a hole that's outside has no entry for its merged positions" {
  feature = ten_wide(["20 20, 20.1 20, 24 20, 20 24", "1 1, 1.1 1, 4 1, 1 4"])
  expect drawn(feature, 0)
    == "Polygon [[[0,0],[10,0],[10,10],[0,10],[0,0]],[[1,1],[1,4],[4,1],[1,1]]]"
  expect kinds(feature, 0) == "hole 0 outside, hole 1 merged_points(1)"
}

test "a hole that closes up against another takes nothing from it" {
  (thin, wide) = ("2 1, 6 1.01, 9 1.02", "1 1, 9 1.02, 5 4")
  expect kinds(ten_wide([thin, wide, tangle]), 2) == "hole 0 vanished"
  expect kinds(ten_wide([wide, thin, tangle]), 2) == "hole 1 vanished"
}

test "thin holes that share an edge can close up together" {
  pair = ["1 1, 9 1.01, 8 1.01", "1 1, 9 1.01, 2 1"]
  expect kinds(ten_wide([pair[0], pair[1], tangle]), 2) == "hole 0 vanished, hole 1 vanished"
}

test "a hole that isn't in the area is reported, and isn't drawn as ground" {
  feature = square(["1 1, 8 1, 1 8", each("20 0, 24 0, 20 4", "2 2, 2 3, 3 2")])
  expect drawn(feature) == drawn(square(["1 1, 8 1, 1 8"]))
  expect kinds(feature) == "hole 1 outside"
}

test "so is one that lies against the outline, which loses nothing" {
  south = each(-2, 2)
  expect kinds(square(["9 {south}, 12 {south}, 12 5, 9 5"])) == "hole 0 outside"
}

test "a hole that takes away a whole piece isn't called outside" {
  lagoon = pacific(["180.2 0.2, 189.8 0.2, 189.8 8.8, 180.2 8.8"])
  expect drawn(lagoon, 0) == "Polygon [{west_piece}]"
  expect kinds(lagoon, 0) == "flattened, hole 0 flattened"

  atoll = area(path("0 0, 4 4, 8 0, 8 8, 4 4.2, 0 8"), [path("4.4 4.1, 7.8 0.4, 7.8 7.6")])
  expect drawn(atoll, 0) == "Polygon [[[0,0],[4,4],[0,8],[0,0]]]"
  expect kinds(atoll, 0) == "flattened, hole 0 flattened"
}

test "of holes that take the same ground, the earliest is used" {
  lagoon = path("180.2 0.2, 189.8 0.2, 189.8 9.8, 180.2 9.8")
  twice = area(path("170 0, 190 0, 190 10, 170 10"), [lagoon, lagoon])
  expect drawn(twice, 0) == "Polygon [[[170,0],[180,0],[180,10],[170,10],[170,0]]]"
  expect kinds(twice, 0) == "flattened, hole 0 flattened, hole 1 outside"
  expect kinds(twice, 1) == "hole 1 outside"

  holes = ["1 0, 5 0, 5 2, 1 2", "2 0, 7 0, 7 4, 2 4", "4 0, 6 0, 6 4, 4 4"]
  overlapping = shape("0 0, 6 0, 6 2, 0 2", holes)
  expect drawn(overlapping) == "Polygon [[[0,0],[1,0],[1,2],[0,2],[0,0]]]"
  expect kinds(overlapping)
    == "crossed, flattened, hole 0 crossed, hole 0 flattened, hole 1 crossed, hole 1 flattened, "
      + "hole 2 outside"
}

test "but not if its ground is all taken by a later hole that's used anyway" {
  feature = pacific(["182 2, 184 2, 184 4", "180 0, 190 0, 190 9, 180 9"])
  expect kinds(feature) == "flattened, hole 0 outside, hole 1 flattened"
}

test "a wall that rounds to nothing opens the hole" {
  feature = square(["3 0.1, 6 0.1, 3 3"])
  expect drawn(feature, 0) == "Polygon [[[0,0],[3,0],[3,3],[6,0],[9,0],[9,9],[0,9],[0,0]]]"
  expect kinds(feature, 0) == "flattened, hole 0 flattened"
}

test "so does a wall along the date line" {
  feature = area(path("170 0, 180 0, 180 9, 170 9"), [path("179.9 3, 179.9 6, 175 3")])
  expect kinds(feature, 0) == "flattened, hole 0 flattened" and kinds(feature, 1) == ""
}

test "a hole's spike that closes up along the date line is reported" {
  feature = pacific(["175 2, 180 2, 180 8, 179.9 4"])
  expect kinds(feature, 0) == "hole 0 flattened" and kinds(feature, 1) == ""
}

test "a hole that sticks out only takes ground away" {
  feature = square(["7 7, 12 7, 12 12, 7 12"])
  expect drawn(feature) == "Polygon [[[0,0],[9,0],[9,7],[7,7],[7,9],[0,9],[0,0]]]"
  expect kinds(feature) == "crossed, flattened, hole 0 crossed, hole 0 flattened"
}

test "an area vanishes if its hole rounds to its outline" {
  feature = square(["0.1 0.1, 8.9 0.1, 8.9 8.9, 0.1 8.9"])
  expect drawn(feature, 0) == "null" and kinds(feature, 0) == "vanished"
}

test "a hole isn't drawn if its outline vanishes" {
  expect drawn(area(path("0 0, 1 1"), [path("1 1, 4 1, 1 4")])) == "null"
}

test "a refusal names the hole" {
  expect write([square(["1 1, 4 1, 1 4", "0 5, 120 5, 240 5"])], 6) fails Refusal {
    place: Place { hole: 1, .. },
    reason: :encircles_pole,
  }

  expect write([square(["1 1, 4 91, 1 4"])], 6) fails Refusal {
    place: Place { hole: 0, .. },
    reason: :bad_latitude(1),
  }
}
