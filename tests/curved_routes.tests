import mapwriter { Feature, Position, at, route, write }
import ./helpers { bbox, curved_route, drawn, kinds, lines, path }
import ./model { is_near }

const pacific = "139.78 35.55, -122.38 37.62"

// The lines at four places, of a route that has nothing to report.
fn flown(feature: Feature) -> List<List<Position>> {
  expect kinds(feature, 4) == ""
  lines(feature, 4)
}

test "Tokyo to San Francisco is cut where its arc meets the date line" {
  pieces = flown(curved_route(pacific))
  expect pieces.size == 2 and pieces.join([]).size <= 100
  expect pieces[0].last() == at(180.0, 48.0233) and pieces[1].first() == at(-180.0, 48.0233)

  box = bbox(curved_route(pacific), 4)
  expect box[..3] == [139.78, 35.55, -122.38] and 48.5017 <= box[3] <= 48.5117
}

test "it's the same a whole turn away, and in reverse" {
  expect write([curved_route("139.78 35.55, 237.62 37.62")], 4) == write([curved_route(pacific)], 4)
  expect flown(curved_route("-122.38 37.62, 139.78 35.55")).join([]).reversed()
    == flown(curved_route(pacific)).join([])
}

test "a feature beside it that doesn't ask is still straight" {
  text = write([curved_route(pacific), route(path(pacific))], 4).geojson.lines()
  expect text[1].contains("[180,48.0233]],[[-180,48.0233]")
  expect text[2].contains("[[[139.78,35.55],[180,36.4009]],[[-180,36.4009],[-122.38,37.62]]]")
}

test "an arc across the equator bends both ways, though its middle is on the straight line" {
  pieces = flown(curved_route("-60 -40, 60 40", 0.1))
  expect pieces.size == 1 and pieces[0].size <= 45
  expect is_near(pieces[0], each(at(30.0, 25.848), at(-30.0, -25.848)), 0.101)
}

test "the equator, a meridian and a short hop get no positions" {
  given = each("10 0, 100 0", "5 -80, 5 80", "-0.46 51.47, 0.24 51.89")
  expect flown(curved_route(given)) == [path(given)]
}

test "a leg that's nearly straight gets just its cut" {
  expect drawn(curved_route("170 0, -100 0"), 4)
    == "MultiLineString [[[170,0],[180,0]],[[-180,0],[-100,0]]]"
  expect drawn(curved_route("179.5 50, -179.5 50"), 4)
    == "MultiLineString [[[179.5,50],[180,50.0011]],[[-180,50.0011],[-179.5,50]]]"
}

test "a leg that ends on the date line isn't cut, whichever sign it's given" {
  line = each("180", "-180")
  expect flown(curved_route("100 40, {line} 50")) == flown(curved_route("100 40, 180 50"))
  expect flown(curved_route("{line} 50, -100 40")) == flown(curved_route("-180 50, -100 40"))
  expect flown(curved_route("100 40, {line} 50, 100 60")).size == 1
}

test "a leg that's all written on the date line is on the same side in both directions" {
  (given, side) = each(
    ("180 0, -179.9 9", -180.0),
    ("179.9 0, -180 9", 180.0),
    ("179.9 0, -179.9 9", 180.0),
    ("179.999 0, -179.9 9", 180.0),
    ("180 0, -180 9", 180.0),
    ("-180 0, -180 9", -180.0),
  )

  feature = route(each(path(given), path(given).reversed())).with_great_circles(1.0)
  pieces = lines(feature, 0)
  expect pieces.size == 1 and pieces[0].all(point => point.longitude == side)
}

test "a steep leg gets no position that would round onto the date line, and move its cut" {
  given = path(each("179 -80, -178 85", "178 -85, -179 80", "179 89, -179 -60"))
  pieces = lines(route(given).with_great_circles(1.0), 0)
  expect pieces.join([]).count(point => point.longitude.abs() == 180.0) == 2
  expect lines(route(given.reversed()).with_great_circles(1.0), 0).join([]).reversed()
    == pieces.join([])
}

test "a stretch along the date line stays on the side that a curved route came from" {
  expect drawn(curved_route("170 0, 179.7 0, -178 20"), 0)
    == "MultiLineString [[[170,0],[180,0],[180,3]],[[-180,3],[-178,20]]]"
  expect drawn(curved_route("-178 20, 179.7 0, 170 0"), 0)
    == "MultiLineString [[[-178,20],[-180,3],[-180,0]],[[180,0],[170,0]]]"
}

test "a leg that just misses the pole is one line" {
  feature = curved_route("0 60, 179.9 60")
  pieces = flown(feature)
  expect pieces.size == 1 and pieces[0].size <= 120
  expect 89.9611 <= bbox(feature, 4)[3] <= 89.9711
}

test "a tolerance finer than a step counts as a step, and only given positions merge" {
  given = "0 50, 0.1 50, 90 50"
  feature = curved_route(given, 0.000001)
  expect write([feature], 0) == write([curved_route(given, 1.0)], 0)
  expect [58.0, 59.0].has(bbox(feature, 0)[3])
  expect kinds(feature, 0) == "merged_points(1)"
}

test "the top of a level leg is halfway along it, and a half rounds east" {
  west = each(0..40)
  expect lines(curved_route("{west} 50, {west + 45} 50"), 0)[0][1] == at(F64(west + 23), 52.0)
}

test "a cut that rounds onto a given position doesn't count as merged" {
  expect kinds(curved_route("179.9 10, -170 10"), 0) == ""
}

test "a route that rounds to one place vanishes, even if its cut would round to another" {
  expect kinds(curved_route("179.75 -10.5, -179.75 -10.5"), 0) == "vanished"
}
