import ./grid { Point }

test "a search finds just the extents that pass" (corners: List<(i8, i8, i8, i8)>, x: i8, y: i8) {
  extents =
    corners.map(((a, b, c, d)) => bounds.extent([Point { x: a, y: b }, Point { x: c, y: d }]))
  found = BoxTree(extents).search(box => box.west <= x and box.north >= y)
  indexes = List.filled_by(extents.size, index => index)
  expect found.sorted() == indexes.filter(i => extents[i].west <= x and extents[i].north >= y)
}
