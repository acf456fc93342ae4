// Writes points, routes and areas as GeoJSON. It cuts shapes at the date line, orients their rings
// and rounds their coordinates consistently.

pub module

// A panic or a hang would be in the caller's program, so each guard and loop has to be proved.
must only panic explicitly
must terminate

part mapwriter_spec

import json { Json }
import ./geojson { Geometry, is_box_of }
import ./geometry/arcs { Tolerance }
import ./geometry/areas as area_drawing
import ./geometry/bounds { Bounds, Extent }
import ./geometry/boxes
import ./geometry/curves
import ./geometry/dateline { Path, Vertex }
import ./geometry/grid { Grid, Point }
import ./geometry/polygons { Polygon }
import ./geometry/routes as route_drawing { Line }
import ./problems

// How many decimal places to write, from 0 to 12. Six is about 10 cm.
pub type Precision = grid.Precision

pub type Place = problems.Place
pub type Refusal = problems.Refusal
pub type Reason = problems.Reason
pub type Collapse = problems.Collapse
pub type CollapseKind = problems.CollapseKind

// In degrees. A longitude may be beyond 180 or -180, and then it wraps around.
pub data Position { longitude: F64, latitude: F64 }

pub fn at(longitude: F64, latitude: F64) -> Position { Position { longitude, latitude } }

// A ring may run in either direction, and needn't repeat its first position at the end. Like a
// route, it goes the short way round from each position to the next.
pub data Area { outline: List<Position>, holes: List<List<Position>> = [] }

type Shape =
  | points(List<Position>)
  | routes(List<List<Position>>)
  | areas(List<Area>)

  // Its southwest and northeast corners.
  | box(Position, Position)

// A shape and its properties. The id and the properties' values are kept as JSON.
pub type Feature {
  shape: Shape,
  id: Text? = none,
  properties: Map<Text, Text> = Map(),

  // In degrees, as it was given. It's none unless the feature follows great circles.
  tolerance: F64? = none,
}

pub fn point(position: Position) -> Feature { points([position]) }

// Several points that share their properties.
pub fn points(take positions: List<Position>) -> Feature { Feature { shape: :points(positions) } }

// A route goes the short way round from each position to the next, in a straight line on the map
// unless it's asked to follow great circles.
pub fn route(take positions: List<Position>) -> Feature { routes([positions]) }

// Several routes that share their properties.
pub fn routes(take parts: List<List<Position>>) -> Feature { Feature { shape: :routes(parts) } }

pub fn area(take outline: List<Position>, take holes: List<List<Position>> = []) -> Feature {
  areas([Area { outline, holes }])
}

// Several areas that share their properties. Each is drawn by itself, even if they overlap.
pub fn areas(take parts: List<Area>) -> Feature { Feature { shape: :areas(parts) } }

// The area from south to north, and going east from west until it reaches east, so west may be the
// greater number. If east is 360 or more above west, it covers every longitude.
pub fn box(west: F64, south: F64, east: F64, north: F64) -> Feature {
  Feature { shape: :box(at(west, south), at(east, north)) }
}

// Sets a property to anything that can be written as JSON, replacing any earlier value.
pub fn Feature.with_property<T: Json>(take self, name: Str, value: T) -> Feature {
  @properties[name] = json.encode(value)
  self
}

pub fn Feature.with_id(take self, id: Str) -> Feature { Feature { ..self, id: json.quote(id) } }

pub fn Feature.with_numeric_id(take self, id: Int) -> Feature { Feature { ..self, id: "{id}" } }

// Has each leg follow the shorter great-circle arc on a sphere, to within a tolerance of 0.000001
// to 1 degree on the flat map. It replaces any earlier tolerance, and has no effect on points
// or a box.
pub fn Feature.with_great_circles(take self, tolerance: F64) -> Feature {
  Feature { ..self, tolerance }
}

pub data Written { geojson: Text, collapsed: List<Collapse> }

// Writes a FeatureCollection that has each of the features, in order. A feature of which nothing
// remains keeps its properties, and has a null geometry.
pub fn write(features: [Feature], precision: Precision) -> Written fails Refusal {
  claim fails == features.any(feature => feature.is_refused())
  claim if succeeds {
    any sheet: Sheet {
      sheet.shows(features, Grid(precision))
        and result.geojson == sheet.text(features)
        and sheet.is_reported(features, Grid(precision), result.collapsed)
    }
  }

  rounding = Grid(precision)
  var texts = List<Text>(), extents = List<Extent>(), collapsed = List<Collapse>()
  spec var figures: List<Figure> = []
  for index, feature in features {
    invariant every done in features[..index] { not done.is_refused() }
    invariant figures.size == index and texts.size == index
    invariant every i in 0..index { texts[i] == figures[i].text(features[i]) }
    invariant every i in 0..index {
      features[i].shape.is_reported(i, figures[i].geometry, rounding, collapsed)
    }

    invariant extents.is_empty() == figures.all(figure => figure.geometry.piece_count() == 0)
    invariant every box: Bounds {
      if box.covers(extents) {
        every figure in figures { figure.geometry.is_within(box) }
      }
    }

    tolerance = read_tolerance(feature, index)
    geometry = draw(feature.shape, tolerance, index, rounding, edit collapsed)
    own = geometry.extents()
    bbox = bounds.around(own)
    texts.push(geojson.feature(feature.id, feature.properties, geometry, bbox))
    extents.append(own)
    spec figures = figures + [Figure { geometry, bbox }]
  }

  bbox = bounds.around(extents)
  text = geojson.collection(texts, bbox)
  spec sheet = Sheet { figures, bbox }
  prove sheet.shows(features, rounding)
  Written { geojson: text, collapsed }
}

fn draw(
  shape: Shape,
  tolerance: Tolerance?,
  feature: Size,
  rounding: Grid,
  edit report: List<Collapse>,
) -> Geometry {
  claim fails == shape.is_refused(tolerance is not none)
  claim if succeeds { shape.is_drawn_as(result, rounding) }
  claim if succeeds { shape.is_reported(feature, result, rounding, report) }
  claim every entry in old report { report.has(entry) }

  match shape {
    :points(parts) => {
      var drawn = List<Point>()
      for part, position in parts {
        drawn.push(rounding.round(read_position(position, Place { feature, part }, 0)))
      }

      :points(drawn)
    }
    :routes(parts) => {
      var drawn = List<Line>()
      for part, positions in parts {
        place = Place { feature, part }
        drawn.append(draw_route(positions, tolerance, place, rounding, edit report))
      }

      :lines(drawn)
    }
    :areas(parts) => {
      var drawn = List<Polygon>()
      for part, given in parts {
        invariant drawn.size > 0 or every done in 0..part { has_vanished(feature, done, report) }

        drawn.append(draw_area(given, tolerance, Place { feature, part }, rounding, edit report))
      }

      :polygons(drawn)
    }
    :box(south_west, north_east) => {
      place = Place { feature }
      :polygons(boxes.draw(read_box(south_west, north_east, place), place, rounding, edit report))
    }
  }
}

fn draw_route(
  positions: [Position],
  tolerance: Tolerance?,
  place: Place,
  rounding: Grid,
  edit report: List<Collapse>,
) -> List<Line> {
  claim fails == is_refused_route(positions, tolerance is not none)

  // A route is never left out without being reported.
  claim if succeeds and result.is_empty() { report.has(Collapse { place, kind: :vanished }) }
  claim if succeeds and place.hole is none {
    is_route_reported(positions, place.feature, place.part, rounding, report)
  }

  claim every entry in old report { report.has(entry) }
  claim if succeeds {
    result.is_empty() == dateline.rounds_to_one_place(vertices_of(positions), rounding)
  }

  claim if succeeds { route_drawing.all_on_grid(result, rounding) }

  path = curves.follow(read_vertices(positions, place), tolerance, place, rounding)
  if path.segments.is_empty() {
    report.push(Collapse { place, kind: :vanished })
  } else if path.merged > 0 {
    report.push(Collapse { place, kind: :merged_points(path.merged) })
  }

  route_drawing.join(path.segments)
}

fn draw_area(
  given: Area,
  tolerance: Tolerance?,
  place: Place,
  rounding: Grid,
  edit report: List<Collapse>,
) -> List<Polygon> {
  claim fails == is_refused_area(given, tolerance is not none)
  claim if succeeds and result.is_empty() { report.has(Collapse { place, kind: :vanished }) }
  claim every entry in old report { report.has(entry) }
  claim if succeeds { polygons.all_on_grid(result, rounding) }

  outline = curves.follow_ring(read_vertices(given.outline, place), tolerance, place, rounding)
  var rings: List<Path> = [outline]
  for hole, positions in given.holes {
    own = Place { ..place, hole }
    rings.push(curves.follow_ring(read_vertices(positions, own), tolerance, own, rounding))
  }

  area_drawing.draw(rings, place, rounding, edit report)
}

fn read_tolerance(given: Feature, feature: Size) -> Tolerance? {
  claim fails == given.has_bad_tolerance()
  claim if succeeds { (result is none) == (given.tolerance is none) }

  degrees = try given.tolerance
  arcs.tolerance(degrees) else fail Refusal { place: Place { feature }, reason: :bad_tolerance }
}

fn read_box(south_west: Position, north_east: Position, place: Place) -> Bounds {
  claim fails == is_refused_box(south_west, north_east)
  claim if succeeds { result == sides_of(south_west, north_east) }

  corners = read_vertices([south_west, north_east], place)
  if south_west.latitude > north_east.latitude {
    fail Refusal { place, reason: :south_above_north }
  }

  boxes.sides(corners[0], corners[1])
}

fn read_vertices(positions: [Position], place: Place) -> List<Vertex> {
  claim fails == not are_valid(positions)
  claim if succeeds { identical(result, vertices_of(positions)) }

  List.filled_by(positions.size, index => Vertex {
    point: read_position(positions[index], place, index),
    given_longitude: positions[index].longitude,
    given_latitude: positions[index].latitude,
  })
}

fn read_position(position: Position, place: Place, index: Size) -> Point {
  claim fails == not is_valid(position)
  claim if succeeds { result == point_of(position) }

  x = grid.longitude(position.longitude) else fail Refusal { place, reason: :bad_longitude(index) }
  y = grid.latitude(position.latitude) else fail Refusal { place, reason: :bad_latitude(index) }
  Point { x, y }
}
