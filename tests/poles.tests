// Great circles that pass over a pole, or end at one.

import mapwriter { Refusal, area, route, write }
import ./helpers { curved_area, curved_route, drawn, kinds, path }

fn flown(positions: Str) -> Text {
  expect kinds(curved_route(positions), 4) == ""
  drawn(curved_route(positions), 4)
}

test "a leg of 180 degrees passes over the nearer pole" {
  expect flown("10 80, -170 70") == "LineString [[10,80],[10,90],[-170,90],[-170,70]]"
  expect flown("10 20, -170 -21") == "LineString [[10,20],[10,-90],[-170,-90],[-170,-21]]"
  expect flown("-170 70, 10 80") == "LineString [[-170,70],[-170,90],[10,90],[10,80]]"
}

test "it runs along the pole the way that its longitudes are given" {
  expect flown("10 80, 190 70")
    == "MultiLineString [[[10,80],[10,90],[180,90]],[[-180,90],[-170,90],[-170,70]]]"
  expect flown("190 70, 10 80")
    == "MultiLineString [[[-170,70],[-170,90],[-180,90]],[[180,90],[10,90],[10,80]]]"
  expect flown("0 80, -180 70") == "LineString [[0,80],[0,90],[-180,90],[-180,70]]"
}

test "so does one whose longitudes print as a hair more or less than 180 apart" {
  expect flown("{each(170.6 - 180.0, -9.3999999999996)} 10, 170.6 10")
    == "LineString [[-9.4,10],[-9.4,90],[170.6,90],[170.6,10]]"
}

test "a leg with an end at a pole follows the other end's meridian" {
  expect flown("20 60, 50 90") == "LineString [[20,60],[20,90],[50,90]]"
  expect flown("50 90, 20 60") == "LineString [[50,90],[20,90],[20,60]]"
  expect flown("20 60, 50 -90") == "LineString [[20,60],[20,-90],[50,-90]]"
  expect flown("20 60, 20 90") == "LineString [[20,60],[20,90]]"
  expect flown("20 60, -160 90") == "LineString [[20,60],[20,90],[-160,90]]"
  expect flown("20 60, 200 90")
    == "MultiLineString [[[20,60],[20,90],[180,90]],[[-180,90],[-160,90]]]"
}

test "a leg with both ends at one pole is drawn straight" {
  given = each("20 90, 50 90", "170 -90, -170 -90", "10 90, 190 90", "10 90, -170 90")
  expect flown(given) == drawn(route(path(given)), 4)
}

test "an area may have a corner at a pole" {
  octant = curved_area("0 0, 90 0, 45 90")
  expect drawn(octant, 4) == "Polygon [[[0,0],[90,0],[90,90],[45,90],[0,90],[0,0]]]"
  expect kinds(octant, 4) == ""
  expect kinds(curved_area("0 0, 90 0, 120 90"), 4) == "flattened"
}

test "a ring over a pole is refused just when the straight one is" {
  expect write([curved_area("0 60, 90 50, 180 60")], 4) succeeds

  round = path(each("0 60, 90 50, -180 60", "170 80, -170 80, 0 90"))
  expect write([each(area(round), area(round).with_great_circles(0.01))], 4) fails Refusal {
    reason: :encircles_pole,
    ..,
  }
}

test "a corner that rounds onto a given position doesn't count as merged" {
  expect kinds(curved_route("20 89.9, 50 90"), 0) == ""
  expect kinds(curved_route("20 89.9, 20.1 90, 50 60"), 0) == "merged_points(1)"
}
