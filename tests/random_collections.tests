// Collections of points, routes and areas that have several parts. random_shapes.tests checks how
// one part is drawn, so each part here is compared with what's written for it alone.

import json
import mapwriter { Area, Collapse, Feature, Place, Position, Precision, Refusal, Written, write }
import random { Rng }
import ./helpers { member, report }
import ./model { goes_round, read_positions, rounded, wrapped }
import ./scribbles { Setting, batch, pick_setting }

type Sketch = points(List<Position>) | routes(List<List<Position>>) | areas(List<Area>)

fn pick_sketch(edit rng: Rng, setting: Setting) -> Sketch {
  match rng.below(3) {
    0 => :points(setting.scribble(edit rng, 12).first_items(rng.below(8)))
    1 => :routes(List.filled_by(rng.below(4), _ => setting.scribble(edit rng, 1 + rng.below(12))))
    else => :areas(List.filled_by(rng.below(4), _ => Area {
      outline: setting.closed_scribble(edit rng, 1 + rng.below(12)),
      holes: List.filled_by(rng.below(3), _ => setting.closed_scribble(edit rng, 2)),
    }))
  }
}

fn Sketch.feature(self) -> Feature {
  match self {
    :points(parts) => mapwriter.points(parts)
    :routes(parts) => mapwriter.routes(parts)
    :areas(parts) => mapwriter.areas(parts)
  }
}

fn Sketch.parts(self) -> List<Feature> {
  match self {
    :points(parts) => parts.map(part => mapwriter.point(part))
    :routes(parts) => parts.map(part => mapwriter.route(part))
    :areas(parts) => parts.map(part => mapwriter.area(part.outline, part.holes))
  }
}

// Every line and ring of a geometry, with each point as a line of its own.
fn Sketch.lines_in(self, geometry: Str) -> List<List<Position>> {
  match self {
    :points(_) => model.pieces(geometry, piece => model.read_position(piece)).map(point => [point])
    :routes(_) => model.pieces(geometry, read_positions)
    :areas(_) => model.pieces(geometry, model.read_rings).join([])
  }
}

fn first_ring_round_a_pole(sketches: [Sketch]) -> Place? {
  for feature, sketch in sketches {
    :areas(parts) = sketch else continue
    for part, given in parts {
      if goes_round(given.outline) { return Place { feature, part } }
      if given.holes.find_where(goes_round) is some(hole) { return Place { feature, part, hole } }
    }
  }

  none
}

fn expect_narrowest_box(object: json.Node, lines: [List<Position>]) {
  if lines.is_empty() {
    expect object.get("bbox") is none
    return
  }

  box = object.at("bbox").decode<List<F64>>()
  narrowest = model.narrowest_boxes(lines)
  expect narrowest.has(box)

  // It only reaches across the date line if that makes it narrower.
  expect box[0] <= box[2] or narrowest.all(other => other[0] > other[2])
}

fn expect_same_as_parts(written: Written, sketches: [Sketch], precision: Precision) {
  document = json.parse(written.geojson)
  expect document.at("features").list(f: feature => feature.at("id").int())
    == List.filled_by(sketches.size, index => index)

  var all_lines = List<List<Position>>(), collapsed = List<Collapse>()
  for feature, sketch in sketches {
    var expected = List<List<Position>>()
    for part, alone in sketch.parts() {
      expected.append(sketch.lines_in(member(alone, "geometry", precision)))
      for collapse in report(alone, precision) {
        collapsed.push(Collapse { ..collapse, place: Place { ..collapse.place, feature, part } })
      }
    }

    object = document.at("features").item(feature)
    lines = sketch.lines_in(object.at("geometry").json())
    expect lines == expected
    expect lines.join([]).all(point => model.is_on_grid(point, precision))
    if sketch is :points(given) {
      expect lines.join([]) == given.map(point => rounded(wrapped(point), precision))
    }

    expect_narrowest_box(object, lines)
    all_lines.append(lines)
  }

  expect_narrowest_box(document.root(), all_lines)
  expect written.collapsed == collapsed
}

test "a collection has each of its parts, their reports and the narrowest boxes" (seed: u32) {
  for rng in take batch(seed) { check_collection(rng) }
}

fn check_collection(take rng: Rng) {
  setting = pick_setting(edit rng)
  sketches = List.filled_by(rng.below(5), _ => pick_sketch(edit rng, setting))
  features = List.filled_by(sketches.size, id => sketches[id].feature().with_numeric_id(id))
  expected_refusal =
    first_ring_round_a_pole(sketches).map(place => Refusal { place, reason: :encircles_pole })

  written = write(features, setting.precision) catch refusal {
    expect refusal == expected_refusal
    return
  }

  expect expected_refusal is none
  expect_same_as_parts(written, sketches, setting.precision)
}
