import mapwriter { Area, Precision, Refusal, area, areas, write }
import ./helpers { drawn, kinds, member, path, shape }

fn cut(outline: Str, precision: Precision = 6) -> Text { drawn(shape(outline), precision) }

test "a ring is closed and counterclockwise, however it's given" {
  outline = each("0 0, 4 0, 0 3", "0 0, 0 3, 4 0", "4 0, 0 0, 0 0, 0 3, 4 0")
  expect cut(outline) == "Polygon [[[0,0],[4,0],[0,3],[0,0]]]"
  expect kinds(shape(outline)) == ""
}

test "the rectangle in RFC 7946 is cut in two" {
  outline = each("170 40, -170 40, -170 50, 170 50", "170 40, 170 50, 190 50, 190 40")
  expect cut(outline)
    == "MultiPolygon [[[[-180,40],[-170,40],[-170,50],[-180,50],[-180,40]]],"
      + "[[[170,40],[180,40],[180,50],[170,50],[170,40]]]]"

  expect member(shape(outline), "bbox") == "[170,40,-170,50]"
  expect kinds(shape(outline)) == ""
}

test "each arm that reaches across is a piece of its own" {
  expect cut("170 0, 190 0, 190 1, 175 1, 175 2, 190 2, 190 3, 170 3")
    == "MultiPolygon [[[[-180,0],[-170,0],[-170,1],[-180,1],[-180,0]]],"
      + "[[[-180,2],[-170,2],[-170,3],[-180,3],[-180,2]]],"
      + "[[[170,0],[180,0],[180,1],[175,1],[175,2],[180,2],[180,3],[170,3],[170,0]]]]"
}

test "an area that only touches the date line isn't cut" {
  outline = "170 0, {each(180, -180)} 0, {each(180, -180)} 2, {each(180, -180)} 5"
  expect cut(outline) == "Polygon [[[170,0],[180,0],[180,2],[180,5],[170,0]]]"
  expect kinds(shape(outline)) == ""
  expect cut("-170 0, {each(180, -180)} 1, -170 2")
    == "Polygon [[[-180,1],[-170,0],[-170,2],[-180,1]]]"
}

test "a notch that reaches the date line splits the piece beyond it" {
  expect cut("170 2, 180 0, 190 0, 180 2, 190 4, 180 4")
    == "MultiPolygon [[[[-180,0],[-170,0],[-180,2],[-180,0]]],[[[-180,2],[-170,4],[-180,4],[-180,2]]],"
      + "[[[170,2],[180,0],[180,2],[180,4],[170,2]]]]"
}

test "the whole world can be drawn, given a position halfway along" {
  expect cut("-180 -90, 0 -90, 180 -90, 180 90, 0 90, -180 90")
    == "Polygon [[[-180,-90],[0,-90],[180,-90],[180,90],[0,90],[-180,90],[-180,-90]]]"

  expect kinds(shape("-180 -90, 180 -90, 180 90, -180 90")) == "vanished"
}

test "a band around the world loses nothing where its ends meet, unless they were apart" {
  (west, east, expected) =
    each(("-180", "180", ""), ("-179.9", "179.9", "pinched"), ("180", "540", ""))
  middle = if west == "180" { 360 } else { 0 }
  expect kinds(shape("{west} 0, {middle} 0, {east} 0, {east} 9, {middle} 9, {west} 9"), 0)
    == expected
}

test "an area that's half the world wide stays on its own half" {
  west = 170.6 - 180.0
  expect cut("{west} 0, 170.6 0, 170.6 9, {west} 9")
    == "Polygon [[[-9.4,0],[170.6,0],[170.6,9],[-9.4,9],[-9.4,0]]]"

  edge = "-180.00000000000003"
  expect cut("{edge} -90, 0 -90, 180 -90, 180 90, 0 90, {edge} 90")
    == cut("-180 -90, 0 -90, 180 -90, 180 90, 0 90, -180 90")
}

test "a ring that encircles a pole is refused" {
  outline = each(
    "0 80, 120 80, -120 80",
    "0 -60, -120 -70, 120 -60",
    "0 0, 120 0, 240 0, 360 0",
    "-180 -84, -60 -70, 60 -70, 180 -84, 180 -90, -180 -90",
  )

  refusal = {
    _ = write([shape(outline)], each(0, 12))
    panic("it was written")
  } catch e {
    e
  }

  expect refusal.reason == :encircles_pole
  expect "{refusal}".starts_with("feature 0, part 0: the ring goes all the way round in longitude")
}

test "one that comes back along the pole in steps is written" {
  outline = "-180 -84, -60 -70, 60 -70, 180 -84, 180 -90, 0 -90, -180 -90"
  expect cut(outline)
    == "Polygon [[[-180,-90],[0,-90],[180,-90],[180,-84],[60,-70],[-60,-70],[-180,-84],[-180,-90]]]"

  expect member(shape(outline), "bbox") == "[-180,-90,180,-70]"
  expect kinds(shape(outline)) == ""
}

test "sectors may meet at a pole" {
  halves = ["-90 80, 90 80, 90 90, -90 90", "90 80, 270 80, 270 90, 90 90"]
  feature = areas(halves.map(half => Area { outline: path(half) }))
  expect member(feature, "bbox") == "[-180,80,180,90]" and kinds(feature) == ""
}

test "parts that overlap aren't merged or reported" {
  squares = ["0 0, 4 0, 4 4, 0 4", "2 2, 6 2, 6 6, 2 6"]
  feature = areas(squares.map(square => Area { outline: path(square) }))
  expect drawn(feature)
    == "MultiPolygon [[[[0,0],[4,0],[4,4],[0,4],[0,0]]],[[[2,2],[6,2],[6,6],[2,6],[2,2]]]]"
  expect kinds(feature) == ""
}

test "an area with nothing inside vanishes" {
  outline =
    each("1 1", "0 0, 5 5", "0 0, 1 1, 2 2", "0 0, 9 0, 9 0.4", "179.9 0, -179.9 0, -179.9 9")
  expect cut(outline, 0) == "null" and kinds(shape(outline), 0) == "vanished"
  expect kinds(area([])) == "vanished"
}

test "a triangle that rounding turns over is still counterclockwise" {
  expect cut("0 0.4, 10 1.4, 5 0.6", 0) == "Polygon [[[0,0],[10,1],[5,1],[0,0]]]"
}

test "a tip that is too thin beyond the date line is reported" {
  expect cut("170 0, -179 0, 170 1", 0) == "Polygon [[[170,0],[180,0],[170,1],[170,0]]]"
  expect kinds(shape("170 0, -179 0, 170 1"), 0) == "flattened"
}

test "a strip that flattens onto the date line is reported" {
  outline = "170 0, 180 0, 180 9, 179.9 9, 179.9 2"
  expect cut(outline, 0) == "Polygon [[[170,0],[180,0],[180,2],[170,0]]]"
  expect kinds(shape(outline), 0) == "merged_points(1), flattened"
}

test "an inlet that closes up is reported, even where the area is cut" {
  mouth = each("175.1 9, 175 3, 174.9 9", "180.1 9, 180 3, 179.9 9", "179.9 9, 179.8 3, 179.7 9")
  expect kinds(shape("170 0, 190 0, 190 9, {mouth}, 170 9"), 0) == "flattened"
}

test "a neck that closes up leaves two pieces" {
  outline = "0 -2, 2 -0.1, 4 -0.1, 6 -2, 6 2, 4 0.1, 2 0.1, 0 2"
  expect cut(outline, 0)
    == "MultiPolygon [[[[0,-2],[2,0],[0,2],[0,-2]]],[[[4,0],[6,-2],[6,2],[4,0]]]]"
  expect kinds(shape(outline), 0) == "flattened" and kinds(shape(outline), 1) == ""
}

test "a ring that crosses itself is redrawn and reported" {
  outline = "0 0, 4 4, 4 0, 0 4"
  expect cut(outline) == "MultiPolygon [[[[0,0],[2,2],[0,4],[0,0]]],[[[2,2],[4,0],[4,4],[2,2]]]]"
  expect kinds(shape(outline)) == "crossed"
}

test "so is one that crosses itself at a corner, or on the date line" {
  expect kinds(shape(each("0 0, 2 2, 4 4, 4 0, 2 2, 0 4", "170 0, 190 4, 190 0, 170 4")))
    == "crossed"
}

test "a ring that only touches itself at a corner loses nothing" {
  outline = "0 0, 2 2, 4 0, 4 4, 2 2, 0 4"
  expect cut(outline) == cut("0 0, 4 4, 4 0, 0 4") and kinds(shape(outline)) == ""
}
