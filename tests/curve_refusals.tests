import mapwriter { Area, Place, Reason, Refusal, area, areas, at, point, route, routes, write }
import ./helpers { curved_area, curved_route, drawn, path }

test "a tolerance that isn't from 0.000001 to 1 is refused, on any kind of feature" {
  good = point(at(1.0, 2.0))
  feature = each(good, route(path("0 0, 9 9")), routes([]), curved_area("0 0, 9 0, 0 9"))
  tolerance = each(0.0, 1.5, F64.nan(), F64.infinity(), -0.01, 0.99999999e-6, 1.0000000000000002)
  expect write([good, feature.with_great_circles(tolerance)], 4) fails Refusal {
    place: Place { feature: 1, part: 0, hole: none },
    reason: :bad_tolerance,
  }
}

test "a tolerance at either limit is allowed, and has no effect on points" {
  cities = mapwriter.points(path("10 20, -170 -20, 100 50"))
  expect write([cities.with_great_circles(each(0.000001, 1.0))], 4) == write([cities], 4)
}

test "asking again replaces the tolerance" {
  expect write([curved_route("0 0, 90 50", each(0.0, 1.0)).with_great_circles(0.01)], 4)
    == write([curved_route("0 0, 90 50")], 4)
  expect write([curved_route("0 0, 90 50").with_great_circles(0.0)], 4) fails Refusal {
    reason: :bad_tolerance,
    ..,
  }
}

test "a leg whose ends are opposite is refused, by its first position" {
  expect write([curved_route("0 0, 10 20, -170 {each("-20", "-19.9995")}")], 4) fails Refusal {
    reason: :opposite_ends(1),
    ..,
  }

  expect write([curved_route("0 0, 10 20, -170 -19.99")], 4) succeeds
  expect write([curved_route("0 90, 0 -90")], 4) fails Refusal { reason: :opposite_ends(0), .. }
  expect drawn(route(path("0 90, 0 -90"))) == "LineString [[0,90],[0,-90]]"
}

test "so is a ring's closing leg, whether or not its first position is repeated" {
  ring = "10 20, -40 0, -170 -20" + each("", ", 10 20")
  expect write([curved_area(ring)], 4) fails Refusal { reason: :opposite_ends(2), .. }

  sound = Area { outline: path("0 0, 9 0, 0 9") }
  holed = Area { ..sound, holes: [path("1 1, 2 1, 1 2"), path(ring)] }
  expect write([areas([sound, holed]).with_great_circles(0.01)], 4) fails Refusal {
    place: Place { feature: 0, part: 1, hole: 1 },
    reason: :opposite_ends(2),
  }
}

fn is_refused(positions: Str) -> Bool {
  _ = write([curved_route(positions)], 4) catch _ { return true }
  false
}

// The 0.001 degrees are measured over the globe, where longitudes are closer toward the poles.
test is_refused {
  "10 20, -170 -19.999"      => true
  "10 20, -170 -19.998999"   => false
  "0 0, 179.999 0"           => true
  "0 0, -179.999 0"          => true
  "0 0, 179.998999 0"        => false
  "0 0, 179.9993 0.0007"     => true
  "0 0, 179.9992 0.0008"     => false
  "0 60, 180.0019 -60"       => true
  "0 60, 180.0021 -60"       => false
  "0 89.9996, 0 -89.9996"    => true
  "0 89.9994, 0 -89.9994"    => false
  "35 -90, 100 89.9995"      => true
  "-180 0, 180 0, -180 0.00" => false
}

test "a refusal only counts the positions that were given" {
  expect write([curved_route("0 0, 90 50, 100 95")], 4) fails Refusal {
    reason: :bad_latitude(2),
    ..,
  }

  expect write([curved_route("0 0, 90 50, -90 -50")], 4) fails Refusal {
    reason: :opposite_ends(1),
    ..,
  }
}

test "a curved ring that encircles a pole is refused" {
  expect write([curved_area("0 80, 120 80, -120 80")], 4) fails Refusal {
    reason: :encircles_pole,
    ..,
  }
}

test "a hole's fault is refused before an outline that encircles a pole" {
  polar = "0 80, 120 80, -120 80"
  expect write([area(path(polar), [path("1 1, 4 91, 1 4")])], 6) fails Refusal {
    place: Place { feature: 0, part: 0, hole: 0 },
    reason: :bad_latitude(1),
  }

  expect write([curved_area(polar, ["10 20, -170 -20, -40 0"])], 6) fails Refusal {
    place: Place { feature: 0, part: 0, hole: 0 },
    reason: :opposite_ends(0),
  }
}

test "a bad position is refused before an earlier leg whose ends are opposite" {
  expect write([curved_route("10 20, -170 -20, 0 95")], 6) fails Refusal {
    reason: :bad_latitude(2),
    ..,
  }
}

fn explained(reason: Reason) -> Text { "{Refusal { place: Place { feature: 3 }, reason }}" }

test "a bad tolerance and opposite ends are each explained" {
  expect explained(:bad_tolerance)
    == "feature 3, part 0: the tolerance for great circles isn't from 0.000001 to 1 degree"
  expect explained(:opposite_ends(2))
    == "feature 3, part 0: the leg from position 2 ends on the opposite side of the globe, so a "
      + "great circle could go any way round. Add a position in between"
}
