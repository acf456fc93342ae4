// The text of GeoJSON (RFC 7946), for geometry that has already been cut and rounded.

part geojson_spec

import json
import ./geometry/bounds { Bounds, Extent }
import ./geometry/grid { Grid, Longitude, Point }
import ./geometry/polygons { Polygon }
import ./geometry/routes { Line }
import ./numerals { add_degrees, numeral }

pub type Geometry = points(List<Point>) | lines(List<Line>) | polygons(List<Polygon>)

pub spec fn Geometry.is_on(self, rounding: Grid) -> Bool {
  match self {
    :points(points) => rounding.has_all(points)
    :lines(lines) => routes.all_on_grid(lines, rounding)
    :polygons(pieces) => polygons.all_on_grid(pieces, rounding)
  }
}

pub spec fn Geometry.piece_count(self) -> Int {
  match self {
    :points(points) => points.size
    :lines(lines) => lines.size
    :polygons(polygons) => polygons.size
  }
}

pub spec fn Geometry.is_within(self, box: Bounds) -> Bool {
  match self {
    :points(points) => box.holds_all(points)
    :lines(lines) => every line in lines { box.holds_path(line.points) }
    :polygons(polygons) => every polygon in polygons { polygon.is_within(box) }
  }
}

// There's a box if there's anything to put in it, and it holds every point and segment.
pub spec fn is_box_of(bbox: Bounds?, geometries: [Geometry]) -> Bool {
  (bbox is none) == geometries.all(geometry => geometry.piece_count() == 0)
    and if bbox is some(box) {
      every geometry in geometries { geometry.is_within(box) }
    }
}

pub fn Geometry.extents(self) -> List<Extent> {
  claim result.size == @piece_count()
  claim every box: Bounds {
    if box.covers(result) { @is_within(box) }
  }

  match self {
    :points(points) => points.map(point => bounds.extent([point]))
    :lines(lines) => lines.map(line => bounds.extent(line.points))
    :polygons(polygons) => polygons.map(polygon => polygon.extent())
  }
}

// The id and the properties' values are JSON already.
pub fn feature(id: Text?, properties: Map<Text, Text>, geometry: Geometry, bbox: Bounds?) -> Text {
  claim result == feature_text(id, properties, geometry, bbox)

  var out = `{"type":"Feature"`
  if id is some(value) { out.add(`,"id":` + value) }
  add_bbox(edit out, bbox)
  out.add(`,"geometry":`)
  add_geometry(edit out, geometry)
  out.add(`,"properties":`)
  add_properties(edit out, properties)
  out.push('}')
  out
}

// Joins features that were written by `feature`, one to a line.
pub fn collection(features: [Text], bbox: Bounds?) -> Text {
  claim result == collection_text(features, bbox)

  var out = `{"type":"FeatureCollection"`
  add_bbox(edit out, bbox)
  out.add(`,"features":[`)
  for index, text in features {
    out.add(if index == 0 { "\n" } else { ",\n" })
    out.add(text)
  }

  out.add("\n]}")
  out
}

fn add_properties(edit out: Text, properties: Map<Text, Text>) {
  claim out == old out + properties_text(properties)

  members = properties.map((name, value) => "{json.quote(name)}:{value}")
  out.add("\{" + members.join(",") + "}")
}

fn add_bbox(edit out: Text, bbox: Bounds?) {
  claim out == old out + bbox_text(bbox)

  box = bbox else return
  sides: [Longitude; 4] = [box.west, box.south, box.east, box.north]
  out.add(`,"bbox":`)
  add_list(edit out, sides, add_degrees)
}

fn add_geometry(edit out: Text, geometry: Geometry) {
  claim out == old out + geometry_text(geometry)

  match geometry {
    :points(points) => add_pieces(edit out, "Point", points, add_point)
    :lines(lines) => add_pieces(edit out, "LineString", lines, add_line)
    :polygons(polygons) => add_polygons(edit out, polygons)
  }
}

fn add_polygons(edit out: Text, polygons: [Polygon]) {
  claim out == old out + pieces_text("Polygon", polygons.map(polygon => polygon_text(polygon)))

  add_pieces(edit out, "Polygon", polygons, add_polygon)
}

fn add_pieces<T>(edit out: Text, kind: Str, pieces: [T], add_piece: fn(edit Text, T)) {
  match pieces {
    [] => return out.add("null")
    [piece] => {
      out.add(`{"type":"` + kind + `","coordinates":`)
      add_piece(edit out, piece)
    }
    else => {
      out.add(`{"type":"Multi` + kind + `","coordinates":`)
      add_list(edit out, pieces, add_piece)
    }
  }

  out.push('}')
}

fn add_list<T>(edit out: Text, items: [T], add_item: fn(edit Text, T)) {
  out.push('[')
  for index, item in items {
    if index > 0 { out.push(',') }
    add_item(edit out, item)
  }

  out.push(']')
}

fn add_polygon(edit out: Text, polygon: Polygon) {
  claim out == old out + polygon_text(polygon)

  out.push('[')
  add_path(edit out, polygon.outline.points)
  for at, hole in polygon.holes {
    invariant out
      == old out
        + "["
        + (
          [path_text(polygon.outline.points)]
            + polygon.holes[..at].map(done => path_text(done.points))
        ).join(",")

    out.push(',')
    add_path(edit out, hole.points)
  }

  out.push(']')
}

fn add_line(edit out: Text, line: Line) { add_path(edit out, line.points) }

fn add_path(edit out: Text, points: [Point]) {
  claim out == old out + path_text(points)

  add_list(edit out, points, add_point)
}

fn add_point(edit out: Text, point: Point) {
  claim out == old out + point_text(point)

  out.push('[')
  add_degrees(edit out, point.x)
  out.push(',')
  add_degrees(edit out, point.y)
  out.push(']')
}
