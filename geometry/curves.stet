// Follows a route or a ring, along great circles if it has a tolerance.

part curves_proof

import ../problems { Place, Refusal }
import ./arcs { Tolerance }
import ./dateline { Path, Vertex, eastward, rounds_to_one_place, travel }
import ./grid { Grid, Latitude, Longitude, Point, half_turn, quarter_turn }

pub spec fn has_opposite_ends(vertices: [Vertex]) -> Bool {
  any i in 1..vertices.size { arcs.are_opposite(vertices[i - 1].point, vertices[i].point) }
}

pub fn follow(take given: List<Vertex>, tolerance: Tolerance?, place: Place, rounding: Grid) -> Path
    fails Refusal {
  claim fails == (tolerance is not none and has_opposite_ends(given))
  claim if succeeds { result.is_drawn_for(given, rounding) }

  asked = tolerance else return dateline.follow(given, rounding)
  refuse_opposite_ends(given, place)
  follow_arcs(given, max(asked, rounding.step), rounding)
}

// A ring may repeat its first vertex at the end, but doesn't have to.
pub fn follow_ring(given: [Vertex], tolerance: Tolerance?, place: Place, rounding: Grid) -> Path
    fails Refusal {
  claim fails == (tolerance is not none and has_opposite_ends(given + given.first_items(1)))
  claim if succeeds { dateline.all_on_grid(result.segments, rounding) }
  claim if succeeds { (result.laps != 0) == dateline.encircles_pole(given) }

  follow(given + given.first_items(1), tolerance, place, rounding)
}

fn refuse_opposite_ends(given: [Vertex], place: Place) fails Refusal {
  claim fails == has_opposite_ends(given)

  for index in 1..given.size {
    if arcs.are_opposite(given[index - 1].point, given[index].point) {
      fail Refusal { place, reason: :opposite_ends(index - 1) }
    }
  }
}

// The path is drawn as if the added vertices had been given, except that they don't count as
// merged.
fn follow_arcs(given: [Vertex], tolerance: Tolerance, rounding: Grid) -> Path {
  claim result.is_drawn_for(given, rounding)

  var vertices = copy given.first_items(1), merged: Size = 0
  for index in 1..given.size {
    invariant merged == dateline.merged_count(given.first_items(index), rounding)
    invariant is_filled_in(vertices, given.first_items(index), rounding)

    (from, to) = (given[index - 1], given[index])
    is_one_place = rounding.round(from.point).on_globe() == rounding.round(to.point).on_globe()
    if is_one_place and dateline.has_moved(from, to) { merged += 1 }

    between: List<Vertex> = if is_one_place { [] } else { added(from, to, tolerance) }
    proof one_more_leg(vertices, given[..index], between, to, rounding)
    vertices.append(between)
    vertices.push(to)
  }

  var path = Path { ..dateline.follow(vertices, rounding), merged }
  if path.segments.all(segment => segment.is_on_date_line()) { choose_side(edit path) }
  path
}

// A straight path that's all on the date line takes the side of its first segment, which depends on
// its direction. A curved one takes the side that it's really on, and 180 if that's both.
fn choose_side(edit path: Path) {
  claim path.segments.size == old path.segments.size
  claim path.merged == old path.merged and path.laps == old path.laps
  claim every rounding: Grid {
    if dateline.all_on_grid(old path.segments, rounding) {
      dateline.all_on_grid(path.segments, rounding)
    }
  }

  lead = path.vertices.max_by(vertex => (vertex.point.x.abs() != half_turn, vertex.point.x))
  for edit segment in path.segments {
    if segment.from.x.sign() != lead?.point.x.sign() { segment = segment.on_other_side() }
  }
}

// The vertices that a leg gets between its ends.
fn added(from: Vertex, to: Vertex, tolerance: Tolerance) -> List<Vertex> {
  // The leg goes the same way round as a straight one.
  claim travel([from] + result + [to]) == eastward(from, to)

  width = dateline.leg_width(from, to)
  if width == 0 or (from.point.is_pole() and to.point.is_pole()) { return [] }

  pole = if from.point.y + to.point.y > 0 { quarter_turn } else { -quarter_turn }
  if from.point.is_pole() { return [corner(to, pole)] }
  if to.point.is_pole() { return [corner(from, pole)] }
  if dateline.is_half_turn(width) { return [corner(from, pole), corner(to, pole)] }

  // The points are always worked out from the west, so that they're the same in both directions.
  points = if width > 0 {
    arcs.between(from.point, to.point, tolerance)
  } else {
    arcs.between(to.point, from.point, tolerance).reversed()
  }

  vertices = points.map(point => Vertex {
    point,
    given_longitude: grid.to_degrees(point.x),
    given_latitude: grid.to_degrees(point.y),
  })

  proof travel_within([from] + vertices + [to], if width > 0 { from.point.x } else { to.point.x })
  vertices
}

// Where a vertex's meridian meets the pole. It keeps the longitude as given, which chooses the way
// along the pole for a span of 180 degrees.
fn corner(vertex: Vertex, pole: Latitude) -> Vertex {
  Vertex {
    ..vertex,
    point: Point { ..vertex.point, y: pole },
    given_latitude: grid.to_degrees(pole),
  }
}
