import json { Json }
import mapwriter { Collapse, Place, Refusal, area, at, box, point, points, route, write }
import ./helpers { drawn, member, path }

test "a collection has a line for each feature" {
  suva = point(at(178.4419, -18.1416)).with_id("SUV").with_property("name", "Suva")
  expect write([suva, point(at(0.0, 0.0))], 2).geojson == """
    \{"type":"FeatureCollection","bbox":[0,-18.14,178.44,0],"features":[
    \{"type":"Feature","id":"SUV","bbox":[178.44,-18.14,178.44,-18.14],"geometry":\{"type":"Point","coordinates":[178.44,-18.14]},"properties":\{"name":"Suva"}},
    \{"type":"Feature","bbox":[0,0,0,0],"geometry":\{"type":"Point","coordinates":[0,0]},"properties":\{}}
    ]}
    """
}

test "a collection may be empty" {
  expect json.parse(write([], 6).geojson).json() == `{"type":"FeatureCollection","features":[]}`
}

test "the type of a geometry follows its number of pieces" {
  expect drawn(points([])) == "null"
  expect drawn(points([at(1.0, 2.0)])) == "Point [1,2]"
  expect drawn(points([at(190.0, 90.0), at(180.0, -90.0)])) == "MultiPoint [[-170,90],[180,-90]]"
}

test "a box reaches across the date line if that makes it narrower" {
  fiji = [at(177.0, -20.0), at(-178.0, -16.0)]
  expect member(points(fiji), "bbox") == "[177,-20,-178,-16]"
  expect json.parse(write(fiji.map(point), 6).geojson).at("bbox").json() == "[177,-20,-178,-16]"
}

test "a box holds all of a feature's points, and the collection's holds every feature" {
  cities = points(path("0 0, 1 1, -5 2, 3 -7, 9 4, 2 8"))
  expect member(cities, "bbox") == "[-5,-7,9,8]"

  features = [
    point(at(1.0, 1.0)),
    cities,
    route(path("0 0, 20 -30")),
    area(path("0 0, -40 0, 0 50")),
  ]
  expect json.parse(write(features, 6).geojson).at("bbox").json() == "[-40,-30,20,50]"
}

test "a feature that vanishes doesn't count toward the collection's box" {
  fiji = box(177.0, -21.0, -178.0, -12.0)
  written = write([fiji, route(path("0 0, 0.001 0")), point(at(-171.755, -13.855))], 2)
  expect written.collapsed == [Collapse { place: Place { feature: 1 }, kind: :vanished }]

  document = json.parse(written.geojson)
  expect document.at("features").item(2).at("geometry").at("coordinates").json()
    == "[-171.75,-13.85]"
  expect document.at("bbox").json() == "[177,-21,-171.75,-12]"
}

data Depth is Json { meters: F64, surveys: List<Int> }

test "properties keep their order and their precision, and the last value wins" {
  feature = point(at(0.0, 0.0))
    .with_property("open", false)
    .with_property("depth", Depth { meters: 10.125, surveys: [1998, 2020] })
    .with_property("open", true)
    .with_property("slope", F64.nan())

  expect member(feature, "properties", 0)
    == `{"open":true,"depth":{"meters":10.125,"surveys":[1998,2020]},"slope":"NaN"}`

  expect member(feature.with_numeric_id(7), "id") == "7"
}

test "any name, value and id reads back" (name: Text, value: Text, id: Text) {
  feature = point(at(0.0, 0.0)).with_property(name, value).with_id(id)
  expect json.parse(member(feature, "properties")).at(name).text() == value
  expect json.decode<Text>(member(feature, "id")) == id
}

test "a position that isn't on the globe is refused" {
  good = at(1.0, 2.0)
  place = Place { feature: 1, part: 1 }
  expect write(
    [point(good), points([good, at(each(F64.nan(), F64.infinity()), 0.0)])],
    6,
  ) fails Refusal { place: Place { feature: 1, part: 1, hole: none }, reason: :bad_longitude(0) }

  expect write([point(at(0.0, each(90.000001, -91.0, F64.nan())))], 0) fails Refusal {
    reason: :bad_latitude(0),
    ..,
  }

  expect "{Refusal { place, reason: :bad_latitude(0) }}"
    == "feature 1, part 1: the latitude of position 0 isn't from -90 to 90 (longitude comes first)"
  expect "{Refusal { place, reason: :bad_longitude(4) }}"
    == "feature 1, part 1: the longitude of position 4 isn't a finite number"
}
