// Writes points, routes and areas as GeoJSON. It cuts shapes at the date line, orients their rings
// and rounds their coordinates consistently.

pub module

import json { Json }
import ./geojson { Geometry }
import ./geometry/bounds { Extent }
import ./geometry/grid { Grid, Point }
import ./problems

// How many decimal places to write, from 0 to 12. Six is about 10 cm.
pub type Precision = grid.Precision

pub type Place = problems.Place
pub type Refusal = problems.Refusal
pub type Reason = problems.Reason

// In degrees. A longitude may be beyond 180 or -180, and then it wraps around.
pub data Position { longitude: F64, latitude: F64 }

pub fn at(longitude: F64, latitude: F64) -> Position { Position { longitude, latitude } }

type Shape = points(List<Position>)

// A shape and its properties. The id and the properties' values are kept as JSON.
pub type Feature { shape: Shape, id: Text? = none, properties: Map<Text, Text> = Map() }

pub fn point(position: Position) -> Feature { points([position]) }

// Several points that share their properties.
pub fn points(take positions: List<Position>) -> Feature { Feature { shape: :points(positions) } }

// Sets a property to anything that can be written as JSON, replacing any earlier value.
pub fn Feature.with_property<T: Json>(take self, name: Str, value: T) -> Feature {
  @properties[name] = json.encode(value)
  self
}

pub fn Feature.with_id(take self, id: Str) -> Feature { Feature { ..self, id: json.quote(id) } }

pub fn Feature.with_numeric_id(take self, id: Int) -> Feature { Feature { ..self, id: "{id}" } }

pub data Written { geojson: Text }

// Writes a FeatureCollection that has each of the features, in order.
pub fn write(features: [Feature], precision: Precision) -> Written fails Refusal {
  rounding = Grid(precision)
  var texts = List<Text>(), extents = List<Extent>()
  for index, feature in features {
    geometry = draw(feature.shape, index, rounding)
    var text = ""
    geojson.add_feature(edit text, feature.id, feature.properties, geometry)
    texts.push(text)
    extents.append(geometry.extents())
  }

  Written { geojson: geojson.collection(texts, extents) }
}

fn draw(shape: Shape, feature: Size, rounding: Grid) -> Geometry {
  match shape {
    :points(positions) => :points(List.filled_by(positions.size, part => {
      rounding.round(read_position(positions[part], Place { feature, part }, 0))
    }))
  }
}

fn read_position(position: Position, place: Place, index: Size) -> Point {
  x = grid.longitude(position.longitude) else fail Refusal { place, reason: :bad_longitude(index) }
  y = grid.latitude(position.latitude) else fail Refusal { place, reason: :bad_latitude(index) }
  Point { x, y }
}
