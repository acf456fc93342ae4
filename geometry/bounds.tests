import ./grid { degree }

type Degrees = Int where -180 <= it <= 180

fn band(a: Degrees, b: Degrees) -> Extent {
  extent([Point { x: a * degree, y: 0 }, Point { x: b * degree, y: 0 }])
}

fn sides(extents: [Extent]) -> (Int, Int)? {
  around(extents).map(bounds => (bounds.west / degree, bounds.east / degree))
}

expect sides([]) is none
expect sides([band(-180, -170), band(170, 180)]) == (170, -170)
expect sides([band(-180, 0), band(0, 180)]) == (-180, 180)
expect sides([band(90, 90), band(-90, -90)]) == (-90, 90)
expect sides([band(-170, 170), band(-160, -160), band(160, 160)]) == (-170, 170)

test "no narrower box holds every extent" (ends: List<(Degrees, Degrees)>) {
  extents = ends.map(((a, b)) => band(a, b))
  bounds = around(extents) else return

  // The width that a box needs, if it starts at each extent in turn.
  widths = extents.filter_map(start => {
    extents
      .map(other => (other.west - start.west).floor_mod(full_turn) + other.east - other.west)
      .max()
  })

  width = bounds.east - bounds.west + if bounds.west > bounds.east { full_turn } else { 0 }
  expect widths.all(other => width <= other)
}
