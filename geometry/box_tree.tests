import ./edges { side }
import ./grid { Point }

type Ends = (i8, i8, i8, i8)

fn stroke_of(ends: Ends) -> Stroke {
  Stroke { from: Point { x: ends.0, y: ends.1 }, to: Point { x: ends.2, y: ends.3 } }
}

test "a search finds just the extents that pass" (ends: List<Ends>, x: i8, y: i8) {
  strokes = ends.map(stroke_of)
  extents = strokes.map(stroke => bounds.extent([stroke.from, stroke.to]))
  found = BoxTree(strokes).search(box => box.west <= x and box.north >= y, _ => true)
  indexes = List.filled_by(extents.size, index => index)
  expect found.sorted() == indexes.filter(i => extents[i].west <= x and extents[i].north >= y)
}

fn separates(a: Stroke, b: Stroke) -> Bool {
  side(a.from, a.to, b.from).sign() * side(a.from, a.to, b.to).sign() < 0
}

test "a search by strips finds every stroke that's crossed" (ends: List<Ends>) {
  strokes = ends.map(stroke_of)
  tree = BoxTree(strokes)
  for stroke in strokes {
    found = tree.search(_ => true, strip => strip.meets(stroke))
    for index, other in strokes {
      if separates(stroke, other) and separates(other, stroke) { expect found.has(index) }
    }
  }
}
