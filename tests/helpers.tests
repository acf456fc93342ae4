import json
import mapwriter { Collapse, CollapseKind, Feature, Position, Precision, area, at, route }
import ./model { Ring }

// Reads positions that are written as in "170 0, -170 10".
pub fn path(text: Str) -> List<Position> {
  text.split(',').map(pair => {
    numbers = pair.words().map(word => word.to_float() else panic("not a number"))
    at(numbers[0], numbers[1])
  })
}

// A straight area, whose rings are written as for `path`.
pub fn shape(outline: Str, holes: [Str] = []) -> Feature { area(path(outline), holes.map(path)) }

pub fn curved_route(positions: Str, tolerance: F64 = 0.01) -> Feature {
  route(path(positions)).with_great_circles(tolerance)
}

pub fn curved_area(outline: Str, holes: [Str] = []) -> Feature {
  shape(outline, holes).with_great_circles(0.01)
}

// One member of a feature, as it's written.
pub fn member(feature: Feature, name: Str, precision: Precision = 6) -> Text {
  document = json.parse(mapwriter.write([feature], precision).geojson)
  document.at("features").item(0).at(name).json()
}

// A feature's geometry in short, such as "Point [1,2]".
pub fn drawn(feature: Feature, precision: Precision = 6) -> Text {
  geometry = json.parse(member(feature, "geometry", precision))
  if geometry.json() == "null" { return "null" }
  "{geometry.at("type").text()} {geometry.at("coordinates").json()}"
}

// The lines of a route's geometry, as they're written.
pub fn lines(feature: Feature, precision: Precision) -> List<List<Position>> {
  model.pieces(member(feature, "geometry", precision), model.read_positions)
}

// The polygons of an area's geometry, as they're written.
pub fn polygons(feature: Feature, precision: Precision) -> List<List<Ring>> {
  model.pieces(member(feature, "geometry", precision), model.read_rings)
}

pub fn bbox(feature: Feature, precision: Precision) -> List<F64> {
  json.decode<List<F64>>(member(feature, "bbox", precision))
}

pub fn report(feature: Feature, precision: Precision = 6) -> List<Collapse> {
  mapwriter.write([feature], precision).collapsed
}

// What collapsed in a feature that has one part. Each kind comes with its hole, if it's in one.
pub fn kinds(feature: Feature, precision: Precision = 6) -> Text {
  report(feature, precision)
    .map(collapse => {
      (collapse.place.hole.map(hole => "hole {hole} ") else "") + "{collapse.kind}"
    })
    .join(", ")
}

// What collapses in a straight area when it's written in whole degrees.
pub fn lost(outline: Str, holes: [Str] = []) -> Text { kinds(shape(outline, holes), 0) }

// What collapsed in each ring of a feature that's one area. The outline is first.
pub fn kinds_by_ring(
  feature: Feature,
  ring_count: Size,
  precision: Precision,
) -> List<List<CollapseKind>> {
  collapsed = report(feature, precision)
  List.filled_by(ring_count, ring => {
    collapsed.filter(entry => entry.place.hole == Size.of(ring - 1)).map(entry => entry.kind)
  })
}
