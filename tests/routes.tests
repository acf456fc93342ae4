import mapwriter { Collapse, Place, Precision, Refusal, route, routes, write }
import ./helpers { drawn, kinds, member, path, report }

fn cut(positions: Str, precision: Precision = 6) -> Text {
  drawn(route(path(positions)), precision)
}

test "a Pacific route is cut at the date line, at the same latitude in both directions" {
  expect cut("170 0, -160 10")
    == "MultiLineString [[[170,0],[180,3.333333]],[[-180,3.333333],[-160,10]]]"
  expect cut("-160 10, 170 0")
    == "MultiLineString [[[-160,10],[-180,3.333333]],[[180,3.333333],[170,0]]]"
  expect member(route(path("170 0, -160 10")), "bbox") == "[170,0,-160,10]"
}

test "longitudes from 0 to 360 give the same route" {
  expect cut("170 0, 200 10, 359 5") == cut("170 0, -160 10, -1 5")
}

test "a route that only touches the date line isn't cut, whichever sign it's given" {
  line = each("180", "-180")
  expect cut("170 0, {line} 1, 170 2") == "LineString [[170,0],[180,1],[170,2]]"
  expect cut("{line} 0, -170 2") == "LineString [[-180,0],[-170,2]]"
  expect cut("170 0, {line} 1, {each("180", "-180")} 2, 170 3")
    == "LineString [[170,0],[180,1],[180,2],[170,3]]"
}

test "a stretch along the date line stays with its neighbor" {
  start = "{each("180", "-180")} 0, {each("180", "-180")} 1"
  expect cut("{start}, -170 2") == "LineString [[-180,0],[-180,1],[-170,2]]"
  expect cut("170 0, {start}, -170 2")
    == "MultiLineString [[[170,0],[180,0],[180,1]],[[-180,1],[-170,2]]]"
  expect cut("180 0, 180 1, -180 2") == "LineString [[180,0],[180,1],[180,2]]"
}

test "a route that was already cut isn't drawn across the world, and loses nothing" {
  given = "170 0, 180 5, -180 5, -170 10"
  expect cut(given) == cut("170 0, -170 10")
  expect kinds(route(path(given))) == ""
}

test "a segment of exactly 180 degrees goes the way that it's given" {
  expect cut("90 0, -90 0") == "LineString [[90,0],[-90,0]]"
  expect cut("90 0, 270 0") == "MultiLineString [[[90,0],[180,0]],[[-180,0],[-90,0]]]"
  expect cut("270 0, 90 0") == "MultiLineString [[[-90,0],[-180,0]],[[180,0],[90,0]]]"
}

test "so does one whose longitudes print as a hair further apart" {
  west = 170.6 - 180.0  // This prints as -9.400000000000006.
  expect cut("{west} 0, 170.6 0") == "LineString [[-9.4,0],[170.6,0]]"
  expect cut("170.6 0, {west} 0") == "LineString [[170.6,0],[-9.4,0]]"
}

test "rounding neither turns a long segment round nor stretches it" {
  expect cut("90.2 0, -90.2 0", 0) == "MultiLineString [[[90,0],[180,0]],[[-180,0],[-90,0]]]"
  expect cut("-0.5 0, 179.5 0", 0) == "LineString [[0,0],[180,0]]"
}

test "one whose ends round further apart than 180 degrees gets a point in between" {
  expect cut("-0.5000000000000001 0, 179.5 9", 0) == "LineString [[-1,0],[0,0],[180,9]]"
}

test "that point is on the segment" {
  given = path("{170.605 - 180.0} 0, 170.605 60")
  expect drawn(route(given), 2) == "LineString [[-9.4,0],[0,3.13],[170.61,60]]"
  expect drawn(route(given.reversed()), 2) == "LineString [[170.61,60],[0,3.13],[-9.4,0]]"
  expect kinds(route(each(given, given.reversed())), 2) == ""
}

test "a segment that's longer in the twelfth place goes the short way" {
  expect cut("-90 0, 90.000000000001 0") == "MultiLineString [[[-90,0],[-180,0]],[[180,0],[90,0]]]"
}

test "a route may go round the world" {
  feature = route(path("0 80, 120 80, -120 80, 0 80"))
  expect drawn(feature)
    == "MultiLineString [[[0,80],[120,80],[180,80]],[[-180,80],[-120,80],[0,80]]]"
  expect member(feature, "bbox") == "[-180,80,180,80]"
}

test "what collapses is left out and reported" {
  feature =
    routes([path("0 0, 0 0, 0.1 0, 0.2 0, 5 5"), path("179.9 0, -179.9 0"), path("1 1"), []])
  expect drawn(feature, 0) == "LineString [[0,0],[5,5]]"
  expect report(feature, 0) == [
    Collapse { place: Place { feature: 0, part: 0 }, kind: :merged_points(2) },
    Collapse { place: Place { feature: 0, part: 1 }, kind: :vanished },
    Collapse { place: Place { feature: 0, part: 2 }, kind: :vanished },
    Collapse { place: Place { feature: 0, part: 3 }, kind: :vanished },
  ]

  expect "{report(feature, 0)[0]}" == "feature 0, part 0: 2 positions merged with a neighbor"
}

test "a feature that vanishes keeps its properties" {
  feature = route(path("1 1, 1.1 1")).with_property("name", "pier")
  expect write([feature], 0).geojson.lines()[1]
    == `{"type":"Feature","geometry":null,"properties":{"name":"pier"}}`
}

test "a refusal says which position is wrong" {
  expect write([route(path("0 0, 1 1, 35 139"))], 6) fails Refusal { reason: :bad_latitude(2), .. }
}
