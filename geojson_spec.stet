// The exact text that geojson.stet is proved to write.

part of geojson

pub spec fn collection_text(features: [[u8]], bbox: Bounds?) -> [u8] {
  lines = if features.is_empty() { "" } else { "\n" + features.join(",\n") }
  `{"type":"FeatureCollection"` + bbox_text(bbox) + `,"features":[` + lines + "\n]}"
}

pub spec fn feature_text(
  id: Text?,
  properties: Map<Text, Text>,
  geometry: Geometry,
  bbox: Bounds?,
) -> [u8] {
  id_text = if id is some(value) { `,"id":` + value } else { "" }
  `{"type":"Feature"`
    + id_text
    + bbox_text(bbox)
    + `,"geometry":`
    + geometry_text(geometry)
    + `,"properties":`
    + properties_text(properties)
    + "}"
}

spec fn properties_text(properties: Map<Text, Text>) -> [u8] {
  "\{"
    + properties.entry_list().map(entry => json.quoted(entry.key) + ":" + entry.value).join(",")
    + "}"
}

spec fn bbox_text(bbox: Bounds?) -> [u8] {
  box = bbox else return ""
  `,"bbox":`
    + list_text([numeral(box.west), numeral(box.south), numeral(box.east), numeral(box.north)])
}

spec fn geometry_text(geometry: Geometry) -> [u8] {
  match geometry {
    :points(points) => pieces_text("Point", points.map(point => point_text(point)))
    :lines(lines) => pieces_text("LineString", lines.map(line => path_text(line.points)))
    :polygons(polygons) => pieces_text("Polygon", polygons.map(polygon => polygon_text(polygon)))
  }
}

spec fn pieces_text(kind: [u8], pieces: [[u8]]) -> [u8] {
  match pieces.size {
    0 => "null"
    1 => `{"type":"` + kind + `","coordinates":` + pieces[0] + "}"
    else => `{"type":"Multi` + kind + `","coordinates":` + list_text(pieces) + "}"
  }
}

spec fn polygon_text(polygon: Polygon) -> [u8] {
  opaque
  list_text([path_text(polygon.outline.points)] + polygon.holes.map(hole => path_text(hole.points)))
}

spec fn path_text(points: [Point]) -> [u8] { list_text(points.map(point => point_text(point))) }

spec fn point_text(point: Point) -> [u8] { "[" + numeral(point.x) + "," + numeral(point.y) + "]" }

spec fn list_text(items: [[u8]]) -> [u8] { "[" + items.join(",") + "]" }
