import ./grid { degree }
import ./samples { merged, ring }

fn corners(of: Ring) -> Text {
  of.points.map(point => "{point.x / degree} {point.y / degree}").join(", ")
}

// Each polygon's outline, followed by its holes.
fn assembled(take boundary: List<Edge>) -> List<Text> {
  assemble(merged(boundary)).map(polygon => {
    ([polygon.outline] + polygon.holes).map(corners).join(" minus ")
  })
}

fn square(x: Int, y: Int, size: Int) -> List<Edge> {
  ring([(x, y), (x + size, y), (x + size, y + size), (x, y + size)])
}

fn hole(x: Int, y: Int, size: Int) -> List<Edge> {
  square(x, y, size).map(edge => edge.with_weight(-edge.weight))
}

test "pieces that touch at a corner are separate polygons" {
  expect assembled(square(0, 0, 1) + square(1, 1, 1))
    == ["0 0, 1 0, 1 1, 0 1, 0 0", "1 1, 2 1, 2 2, 1 2, 1 1"]
}

test "a hole that touches its outline is a ring of its own" {
  expect assembled(square(0, 0, 4) + ring([(0, 0), (1, 2), (2, 1)]))
    == ["0 0, 4 0, 4 4, 0 4, 0 0 minus 0 0, 1 2, 2 1, 0 0"]
}

test "a hole that touches its outline twice splits it" {
  expect assembled(square(0, 0, 4) + ring([(0, 0), (1, 3), (4, 4), (3, 1)]))
    == ["0 0, 4 0, 4 4, 3 1, 0 0", "0 0, 1 3, 4 4, 0 4, 0 0"]
}

test "holes go to the innermost outline, even from above another hole" {
  island = square(2, 2, 3) + hole(3, 3, 1)
  expect assembled(square(0, 0, 9) + hole(1, 1, 5) + island + hole(3, 7, 1)) == [
    "0 0, 9 0, 9 9, 0 9, 0 0 minus 1 1, 1 6, 6 6, 6 1, 1 1 minus 3 7, 3 8, 4 8, 4 7, 3 7",
    "2 2, 5 2, 5 5, 2 5, 2 2 minus 3 3, 3 4, 4 4, 4 3, 3 3",
  ]
}
