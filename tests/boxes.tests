import mapwriter {
  Collapse, Feature, Place, Precision, Reason, Refusal, area, at, box, point, write,
}
import ./helpers { drawn, kinds, member, path, report }

// A box's geometry, when there's nothing to report.
fn sound(feature: Feature, precision: Precision = 6) -> Text {
  expect report(feature, precision).is_empty()
  drawn(feature, precision)
}

test "a box is written as the area with its corners" {
  europe = box(-10.0, 35.0, 30.0, 60.0)
  expect sound(europe) == "Polygon [[[-10,35],[30,35],[30,60],[-10,60],[-10,35]]]"
  expect member(europe, "bbox") == "[-10,35,30,60]"

  spelled_out = area(path("-10 35, 30 35, 30 60, -10 60"))
  expect write([europe.with_id("eu").with_property("zoom", 4)], 6)
    == write([spelled_out.with_id("eu").with_property("zoom", 4)], 6)
}

test "a box may reach a pole" {
  expect sound(box(-30.0, 80.0, 30.0, 90.0))
    == "Polygon [[[-30,80],[30,80],[30,90],[-30,90],[-30,80]]]"
  expect sound(box(0.0, -90.0, 1.0, 90.0)) == "Polygon [[[0,-90],[1,-90],[1,90],[0,90],[0,-90]]]"
}

test "a box is cut at the date line, however its longitudes are given" {
  fiji = box(177.0, -21.0, -178.0, -12.0)
  expect sound(fiji)
    == "MultiPolygon [[[[-180,-21],[-178,-21],[-178,-12],[-180,-12],[-180,-21]]],"
      + "[[[177,-21],[180,-21],[180,-12],[177,-12],[177,-21]]]]"
  expect member(fiji, "bbox") == "[177,-21,-178,-12]"
  expect write([box(177.0, -21.0, 182.0, -12.0)], 6) == write([fiji], 6)
  expect write([box(-183.0, -21.0, -178.0, -12.0)], 6) == write([fiji], 6)
}

test "a box goes east, even if that's the long way round" {
  pacific = box(100.0, -10.0, -70.0, 10.0)
  expect sound(pacific)
    == "MultiPolygon [[[[-180,-10],[-70,-10],[-70,10],[-180,10],[-180,-10]]],"
      + "[[[100,-10],[180,-10],[180,10],[100,10],[100,-10]]]]"
  expect member(pacific, "bbox") == "[100,-10,-70,10]"
}

test "a box with a side on the date line has one piece" {
  expect sound(box(170.0, 0.0, each(180.0, -180.0), 10.0))
    == "Polygon [[[170,0],[180,0],[180,10],[170,10],[170,0]]]"

  (west, precision) = each((180.0, 6), (-180.0, 6), (179.6, 0))
  expect sound(box(west, 0.0, -170.0, 10.0), precision)
    == "Polygon [[[-180,0],[-170,0],[-170,10],[-180,10],[-180,0]]]"
}

test "only a piece that's written over 180 degrees wide gets more than its corners" {
  expect sound(box(-100.0, 0.0, 100.0, 5.0))
    == "Polygon [[[-100,0],[0,0],[100,0],[100,5],[0,5],[-100,5],[-100,0]]]"
  expect sound(box(-10.0, 0.0, -20.0, 5.0))
    == "MultiPolygon [[[[-180,0],[-20,0],[-20,5],[-180,5],[-180,0]]],"
      + "[[[-10,0],[0,0],[180,0],[180,5],[0,5],[-10,5],[-10,0]]]]"
  expect sound(box(-90.0, 0.0, each(90.0, 90.4), 5.0), 0)
    == "Polygon [[[-90,0],[90,0],[90,5],[-90,5],[-90,0]]]"
  expect sound(box(0.0, 0.0, -180.0, 5.0)) == "Polygon [[[0,0],[180,0],[180,5],[0,5],[0,0]]]"
}

const band = "Polygon [[[-180,0],[0,0],[180,0],[180,5],[0,5],[-180,5],[-180,0]]]"

test "a box whose east is 360 or more above its west covers every longitude" {
  (west, east) = each(
    (-180.0, 180.0),
    (0.0, 360.0),
    (10.0, 370.0),
    (180.0, 540.0),
    (-200.5, 170.0),
    (-540.0, 540.0),
    (F64.min_value(), F64.max_value()),
  )

  expect sound(box(west, 0.0, east, 5.0), each(0, 1, 12)) == band
  expect member(box(west, -90.0, east, 90.0), "bbox") == "[-180,-90,180,90]"
}

test "so does one that's short of 360 by the error in floats, but no more" {
  (west, east) = each(
    (152.3, 512.3),
    (-179.99999999999997, 179.99999999999994),
    (10.0, 369.9999999999996),
    (8000.3, 8360.3),
    (1e17, 1e17 + 360.0),
  )

  expect east - west < 360.0
  expect sound(box(west, 0.0, east, 5.0), 12) == band
  expect member(box(10.0, 0.0, 369.999999999999, 5.0), "bbox", 12) == "[10,0,9.999999999999,5]"
}

test "otherwise sides on the same meridian have no width, whatever the error in floats" {
  (west, east) = each(
    (370.0, 10.0),
    (190.1, -169.9),
    (540.0, 180.0),
    (370.2, 370.2 - 360.0),
    (180.0, -180.00000000000003),
    (1e22, 1e22),
    (1e22, -80.0),
  )

  expect drawn(box(west, 0.0, east, 5.0), 12) == "null"
  expect kinds(box(west, 0.0, east, 5.0), 12) == "vanished"
}

test "nor has a box whose west is above its east, or whole turns above, by the error in floats" {
  (west, east, precision) = each(
    (0.30000000000000004, 0.3, 6),
    (8360.3, 8000.299999999999, 6),
    (0.45, 0.44999999999999996, 1),
    (327.78499999999997, -32.215, 2),
    (16.45705504026148, -343.5429449597385, 12),
    (10.000000000000002, 10.0, 12),
    (10.0000000000004, 10.0, 12),
    (F64.max_value(), F64.min_value(), 0),
  )

  feature = box(west, 0.0, east, 5.0)
  expect drawn(feature, precision) == "null"
  expect not write([feature], precision).geojson.contains("bbox")
  expect report(feature, precision) == [Collapse { place: Place { feature: 0 }, kind: :vanished }]
}

test "a west that's any further above east goes all the way round" {
  expect sound(box(10.000000000001, 0.0, 10.0, 5.0), 12)
    == "MultiPolygon [[[[-180,0],[0,0],[10,0],[10,5],[0,5],[-180,5],[-180,0]]],"
      + "[[[10.000000000001,0],[180,0],[180,5],[10.000000000001,5],[10.000000000001,0]]]]"

  expect member(box(each(10.000000000001, 370.000000000001), 0.0, 10.0, 5.0), "bbox", 12)
    == "[10.000000000001,0,10,5]"

  expect drawn(box(10.0000000000005, 0.0, 10.0, 5.0)) == band
}

test "sides that are turns apart are also one meridian if they all but meet once they're read" {
  line = box(181.00000000000045, 0.0, -179.0, 5.0)
  expect drawn(line, 12) == "null" and kinds(line, 12) == "vanished"

  wide = box(181.0000000000005, 0.0, -179.0, 5.0)
  expect sound(wide, 12)
    == "MultiPolygon [[[[-180,0],[-179,0],[-179,5],[-180,5],[-180,0]]],"
      + "[[[-178.999999999999,0],[0,0],[180,0],[180,5],[0,5],[-178.999999999999,5],"
      + "[-178.999999999999,0]]]]"
  expect member(wide, "bbox", 12) == "[-178.999999999999,0,-179,5]"

  // This has the same gap as the first, but its sides aren't a turn apart.
  round = box(1.00000000000045, 0.0, 1.0, 5.0)
  expect drawn(round) == band and kinds(round) == "flattened"
}

test "a west that's below east by the error in floats may round a step from it" {
  expect sound(box(0.44999999999999996, 0.0, 0.45, 5.0), 1)
    == "Polygon [[[0.4,0],[0.5,0],[0.5,5],[0.4,5],[0.4,0]]]"
}

test "sides that round together are joined, and reported as a band's ends are" {
  (west, east, expected) = each(
    (10.2, 10.1, "flattened"),
    (0.0, 359.9, "flattened"),
    (-179.9, 179.9, "pinched"),
    (180.0, 179.9, "pinched"),
    (179.9, 179.8, "pinched"),
    (-179.8, -179.9, "pinched"),
  )

  expect drawn(box(west, 0.0, east, 5.0), 0) == band
  expect kinds(box(west, 0.0, east, 5.0), 0) == expected
  expect kinds(box(west, 0.0, east, 5.0), 1) == ""
  expect kinds(box(west, 0.0, east, 0.4), 0) == "vanished"
}

test "neighboring tiles round their shared side alike" {
  expect sound(box(11.25, 48.922499, 16.875, 52.48278), 2)
    == "Polygon [[[11.25,48.92],[16.88,48.92],[16.88,52.48],[11.25,52.48],[11.25,48.92]]]"
  expect sound(box(16.875, 48.922499, 22.5, 52.48278), 2)
    == "Polygon [[[16.88,48.92],[22.5,48.92],[22.5,52.48],[16.88,52.48],[16.88,48.92]]]"
}

test "great circles have no effect on a box, even if its corners are opposite" {
  bering = box(150.0, 40.0, -150.0, 60.0)
  expect member(bering, "bbox") == "[150,40,-150,60]"

  feature = each(bering, box(0.0, -90.0, 10.0, 90.0), box(0.0, 0.0, 180.0, 10.0))
  expect write([feature.with_great_circles(0.01)], 6) == write([feature], 6)
  expect report(feature).is_empty()
}

test "a box with no width or no height vanishes" {
  (feature, precision) = each(
    (box(10.0, 0.0, 10.0, 5.0), 6),
    (box(180.0, 0.0, -180.0, 5.0), 6),
    (box(0.0, 5.0, 10.0, 5.0), 6),
    (box(10.1, 0.0, 10.4, 5.0), 0),
    (box(179.9, 0.0, -179.9, 5.0), 0),
    (box(170.0, 5.1, -170.0, 5.2), 0),
  )

  expect drawn(feature, precision) == "null"
  expect not write([feature], precision).geojson.contains("bbox")
  expect write([point(at(0.0, 0.0)), feature], precision).collapsed
    == [Collapse { place: Place { feature: 1 }, kind: :vanished }]
}

fn refusal(feature: Feature, precision: Precision = 6) -> Reason? {
  _ = write([point(at(0.0, 0.0)), feature], precision) catch refused {
    expect refused.place == Place { feature: 1, part: 0, hole: none }
    return refused.reason
  }

  none
}

test "a box whose south is above its north as given is refused, with an explanation" {
  expect refusal(box(0.0, 10.0, 5.0, -10.0)) == :south_above_north
  expect refusal(box(0.0, 10.2, 5.0, 10.1), 0) == :south_above_north
  expect refusal(box(0.0, 10.000000000000002, 0.0, 10.0)) == :south_above_north
  expect refusal(box(0.0, 0.0, 5.0, -0.0)) is none
  expect "{Refusal { place: Place { feature: 3 }, reason: :south_above_north }}"
    == "feature 3, part 0: the box's south is above its north (the order is west, south, east, north)"
}

test "a bad tolerance is refused first, and then each bad number in order" {
  expect refusal(box(150.0, 40.0, -150.0, 60.0).with_great_circles(0.0)) == :bad_tolerance
  expect refusal(box(F64.nan(), 95.0, 5.0, 10.0).with_great_circles(0.0)) == :bad_tolerance
  expect refusal(box(-F64.infinity(), 95.0, 5.0, 10.0)) == :bad_longitude(0)
  expect refusal(box(0.0, 95.0, each(5.0, F64.nan()), 10.0)) == :bad_latitude(0)
  expect refusal(box(0.0, 10.0, each(F64.nan(), F64.infinity()), -10.0)) == :bad_longitude(1)
  expect refusal(box(0.0, 0.0, 5.0, each(95.0, -95.0, F64.nan()))) == :bad_latitude(1)
}
