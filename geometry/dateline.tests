import ./samples { at }

test "both halves of a cut have the same leg, and a leg that merges has no segment" {
  vertices = [(170, 0), (-170, 2), (-170, 2), (-160, 2)].map(((x, y)) => {
    Vertex { point: at(x, y), given_longitude: F64(x), given_latitude: F64(y) }
  })

  expect follow(vertices, Grid(0)).segments.map(segment => segment.leg) == [0, 0, 2]
}
