// The text of GeoJSON (RFC 7946), for geometry that has already been cut and rounded.

import json
import ./geometry/bounds { Bounds, Extent }
import ./geometry/grid { Grid, Longitude, Point }
import ./geometry/polygons { Polygon }
import ./geometry/routes { Line }
import ./numerals { add_degrees }

pub type Geometry = points(List<Point>) | lines(List<Line>) | polygons(List<Polygon>)

pub spec fn Geometry.is_on(self, rounding: Grid) -> Bool {
  match self {
    :points(points) => rounding.has_all(points)
    :lines(lines) => routes.all_on_grid(lines, rounding)
    :polygons(pieces) => polygons.all_on_grid(pieces, rounding)
  }
}

pub spec fn Geometry.piece_count(self) -> Int {
  match self {
    :points(points) => points.size
    :lines(lines) => lines.size
    :polygons(polygons) => polygons.size
  }
}

pub spec fn Geometry.is_within(self, box: Bounds) -> Bool {
  match self {
    :points(points) => box.holds_all(points)
    :lines(lines) => every line in lines { box.holds_all(line.points) }
    :polygons(polygons) => every polygon in polygons { polygon.is_within(box) }
  }
}

pub fn Geometry.extents(self) -> List<Extent> {
  claim result.size == @piece_count()
  claim every box: Bounds {
    if box.covers(result) { @is_within(box) }
  }

  match self {
    :points(points) => points.map(point => bounds.extent([point]))
    :lines(lines) => lines.map(line => bounds.extent(line.points))
    :polygons(polygons) => polygons.map(polygon => polygon.extent())
  }
}

// The id and the properties' values are JSON already.
pub fn add_feature(edit out: Text, id: Text?, properties: Map<Text, Text>, geometry: Geometry) {
  out.add(`{"type":"Feature"`)
  if id is some(value) { out.add(`,"id":` + value) }
  add_bbox(edit out, geometry.extents())

  out.add(`,"geometry":`)
  match geometry {
    :points(points) => add_geometry(edit out, "Point", points, add_point)
    :lines(lines) => add_geometry(edit out, "LineString", lines, add_line)
    :polygons(polygons) => add_geometry(edit out, "Polygon", polygons, add_polygon)
  }

  members = properties.map((name, value) => "{json.quote(name)}:{value}")
  out.add(`,"properties":{` + members.join(",") + "}}")
}

// Joins features that were written by add_feature, one to a line.
pub fn collection(features: [Text], extents: [Extent]) -> Text {
  var out = `{"type":"FeatureCollection"`
  add_bbox(edit out, extents)
  out.add(`,"features":[`)
  for index, feature in features {
    out.add(if index == 0 { "\n" } else { ",\n" })
    out.add(feature)
  }

  out.add("\n]}")
  out
}

fn add_bbox(edit out: Text, extents: [Extent]) {
  box = bounds.around(extents) else return
  sides: [Longitude; 4] = [box.west, box.south, box.east, box.north]
  out.add(`,"bbox":`)
  add_list(edit out, sides, add_degrees)
}

fn add_geometry<T>(edit out: Text, kind: Str, pieces: [T], add_piece: fn(edit Text, T)) {
  match pieces {
    [] => return out.add("null")
    [piece] => {
      out.add(`{"type":"` + kind + `","coordinates":`)
      add_piece(edit out, piece)
    }
    else => {
      out.add(`{"type":"Multi` + kind + `","coordinates":`)
      add_list(edit out, pieces, add_piece)
    }
  }

  out.push('}')
}

fn add_list<T>(edit out: Text, items: [T], add_item: fn(edit Text, T)) {
  out.push('[')
  for index, item in items {
    if index > 0 { out.push(',') }
    add_item(edit out, item)
  }

  out.push(']')
}

fn add_polygon(edit out: Text, polygon: Polygon) {
  out.push('[')
  add_list(edit out, polygon.outline.points, add_point)
  for hole in polygon.holes {
    out.push(',')
    add_list(edit out, hole.points, add_point)
  }

  out.push(']')
}

fn add_line(edit out: Text, line: Line) { add_list(edit out, line.points, add_point) }

fn add_point(edit out: Text, point: Point) {
  out.push('[')
  add_degrees(edit out, point.x)
  out.push(',')
  add_degrees(edit out, point.y)
  out.push(']')
}
