// What's proved of the vertices that are added to a path.

part of curves

// A leg gets the same points in both directions.
pub proof fn same_both_ways(a: Vertex, b: Vertex, tolerance: Tolerance) {
  claim added(a, b, tolerance).map(vertex => vertex.point)
    == added(b, a, tolerance).map(vertex => vertex.point).reversed()
}

// The vertices have the given ends, go as far round the world, and vanish just when those do.
spec fn is_filled_in(vertices: [Vertex], given: [Vertex], rounding: Grid) -> Bool {
  vertices.first()?.point == given.first()?.point
    and identical(vertices.last(), given.last())
    and travel(vertices) == travel(given)
    and rounds_to_one_place(vertices, rounding) == rounds_to_one_place(given, rounding)
}

proof fn one_more_leg(
  vertices: [Vertex],
  given: [Vertex],
  between: [Vertex],
  to: Vertex,
  rounding: Grid,
) {
  require given.size > 0 and is_filled_in(vertices, given, rounding)

  spec from = given[given.size - 1]

  require travel([from] + between + [to]) == eastward(from, to)
  require between.is_empty() or not dateline.round_together(from.point, to.point, rounding)

  claim is_filled_in(vertices + between + [to], given + [to], rounding)

  joined(vertices, between + [to], rounding)
  joined(given, [to], rounding)
  ends_round_together([from] + between + [to], rounding)
}

proof fn joined(start: [Vertex], rest: [Vertex], rounding: Grid) {
  require start.size > 0

  spec end = [start[start.size - 1]] + rest
  claim travel(start + rest) == travel(start) + travel(end)
  claim rounds_to_one_place(start + rest, rounding)
    == (rounds_to_one_place(start, rounding) and rounds_to_one_place(end, rounding))

  if rest.size > 0 {
    joined(start, rest[..rest.size - 1], rounding)
    last_leg(start + rest, rounding)
  }
}

proof fn last_leg(vertices: [Vertex], rounding: Grid) {
  require vertices.size > 1

  spec (before, from, to) =
    (vertices[..vertices.size - 1], vertices[vertices.size - 2], vertices[vertices.size - 1])
  claim travel(vertices) == travel(before) + eastward(from, to)
  claim rounds_to_one_place(vertices, rounding)
    == (rounds_to_one_place(before, rounding)
      and dateline.round_together(from.point, to.point, rounding))
}

proof fn ends_round_together(vertices: [Vertex], rounding: Grid) {
  require vertices.size > 0
  claim if rounds_to_one_place(vertices, rounding) {
    dateline.round_together(vertices[0].point, vertices[vertices.size - 1].point, rounding)
  }

  if vertices.size > 1 { ends_round_together(vertices[..vertices.size - 1], rounding) }
}

// Within less than 180 degrees of longitude, there's only one short way round.
proof fn travel_within(vertices: [Vertex], west: Longitude) {
  require vertices.size > 0
  require every vertex in vertices {
    arcs.east_of(west, vertex.point.x) < half_turn - dateline.slack
  }

  claim travel(vertices)
    == arcs.east_of(west, vertices[vertices.size - 1].point.x)
      - arcs.east_of(west, vertices[0].point.x)

  if vertices.size > 1 { travel_within(vertices[..vertices.size - 1], west) }
}
