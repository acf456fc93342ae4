// The terms of the claims on `write`.

part of mapwriter

// What a written collection has in it: a figure for each feature, and a box around them all. The
// types of a geometry's lines and rings say that they don't jump, and are closed and oriented.
spec data Sheet { figures: List<Figure>, bbox: Bounds? }
spec data Figure { geometry: Geometry, bbox: Bounds? }

spec fn Sheet.shows(self, features: [Feature], rounding: Grid) -> Bool {
  @figures.size == features.size
    and is_box_of(@bbox, @figures.map(figure => figure.geometry))
    and every i in 0..features.size { @figures[i].shows(features[i].shape, rounding) }
}

spec fn Figure.shows(self, shape: Shape, rounding: Grid) -> Bool {
  shape.is_drawn_as(@geometry, rounding) and is_box_of(@bbox, [@geometry])
}

spec fn Shape.is_drawn_as(self, geometry: Geometry, rounding: Grid) -> Bool {
  geometry.is_on(rounding) and match self {
    :points(given) => geometry is :points(drawn)
      and drawn.size == given.size
      and every i in 0..given.size {
        rounding.is_nearest(drawn[i].x, point_of(given[i]).x)
          and rounding.is_nearest(drawn[i].y, point_of(given[i]).y)
      }
    :routes(given) => geometry is :lines(drawn)
      and drawn.is_empty() == every positions in given {
        dateline.rounds_to_one_place(vertices_of(positions), rounding)
      }
    :areas(_) => geometry is :polygons(_)
    :box(south_west, north_east) => geometry is :polygons(drawn)
      and boxes.is_drawn_as(sides_of(south_west, north_east), drawn, rounding)
  }
}

spec fn Sheet.is_reported(self, features: [Feature], rounding: Grid, report: [Collapse]) -> Bool {
  every i in 0..min(@figures.size, features.size) {
    features[i].shape.is_reported(i, @figures[i].geometry, rounding, report)
  }
}

// Each route's losses are in the report, and so is each area of a feature that has nothing left.
spec fn Shape.is_reported(
  self,
  feature: Int,
  geometry: Geometry,
  rounding: Grid,
  report: [Collapse],
) -> Bool {
  match self {
    :points(_) => true
    :routes(parts) => every part, positions in parts {
      is_route_reported(positions, feature, part, rounding, report)
    }
    :areas(parts) => geometry.piece_count() > 0
      or every part in 0..parts.size { has_vanished(feature, part, report) }
    :box(_, _) => geometry.piece_count() > 0 or has_vanished(feature, 0, report)
  }
}

spec fn is_route_reported(
  positions: [Position],
  feature: Int,
  part: Int,
  rounding: Grid,
  report: [Collapse],
) -> Bool {
  vertices = vertices_of(positions)
  merged = dateline.merged_count(vertices, rounding)
  if dateline.rounds_to_one_place(vertices, rounding) { return has_vanished(feature, part, report) }
  merged == 0 or any entry in report {
    is_about(entry, feature, part) and entry.kind is :merged_points(count) and count == merged
  }
}

spec fn has_vanished(feature: Int, part: Int, report: [Collapse]) -> Bool {
  any entry in report { is_about(entry, feature, part) and entry.kind is :vanished }
}

spec fn is_about(entry: Collapse, feature: Int, part: Int) -> Bool {
  entry.place.feature == feature and entry.place.part == part and entry.place.hole is none
}

spec fn Feature.is_refused(self) -> Bool {
  @has_bad_tolerance() or @shape.is_refused(@tolerance is not none)
}

spec fn Feature.has_bad_tolerance(self) -> Bool {
  @tolerance is some(degrees) and arcs.tolerance(degrees) is none
}

spec fn Shape.is_refused(self, is_curved: Bool) -> Bool {
  match self {
    :points(parts) => not are_valid(parts)
    :routes(parts) => any positions in parts { is_refused_route(positions, is_curved) }
    :areas(parts) => any given in parts { is_refused_area(given, is_curved) }
    :box(south_west, north_east) => is_refused_box(south_west, north_east)
  }
}

spec fn is_refused_route(positions: [Position], is_curved: Bool) -> Bool {
  not are_valid(positions) or (is_curved and curves.has_opposite_ends(vertices_of(positions)))
}

spec fn is_refused_area(given: Area, is_curved: Bool) -> Bool {
  is_refused_ring(given.outline, is_curved)
    or any hole in given.holes { is_refused_ring(hole, is_curved) }
}

spec fn is_refused_ring(ring: [Position], is_curved: Bool) -> Bool {
  vertices = vertices_of(ring)
  not are_valid(ring)
    or dateline.encircles_pole(vertices)
    or (is_curved and curves.has_opposite_ends(vertices + vertices.first_items(1)))
}

spec fn is_refused_box(south_west: Position, north_east: Position) -> Bool {
  not is_valid(south_west) or not is_valid(north_east) or south_west.latitude > north_east.latitude
}

spec fn are_valid(positions: [Position]) -> Bool {
  every position in positions { is_valid(position) }
}

spec fn is_valid(position: Position) -> Bool {
  grid.longitude(position.longitude) is not none and grid.latitude(position.latitude) is not none
}

spec fn point_of(position: Position) -> Point {
  Point { x: grid.longitude(position.longitude) else 0, y: grid.latitude(position.latitude) else 0 }
}

spec fn vertices_of(positions: [Position]) -> [Vertex] {
  positions.map(position => Vertex {
    point: point_of(position),
    given_longitude: position.longitude,
    given_latitude: position.latitude,
  })
}

spec fn sides_of(south_west: Position, north_east: Position) -> Bounds {
  corners = vertices_of([south_west, north_east])
  boxes.sides(corners[0], corners[1])
}

spec fn Sheet.text(self, features: [Feature]) -> [u8] {
  count = min(@figures.size, features.size)
  geojson.collection_text(range_list(0, count).map(i => @figures[i].text(features[i])), @bbox)
}

spec fn Figure.text(self, feature: Feature) -> [u8] {
  opaque
  geojson.feature_text(feature.id, feature.properties, @geometry, @bbox)
}
