import ./samples { Corner, is_tangled, loose_edges, merged }

test "each edge is given the one under its low end" {
  given =
    loose_edges([((-3, -3), (3, -3)), ((-3, -3), (-3, 3)), ((0, 0), (1, 0)), ((2, 1), (3, 1))])
  expect edges_below(merged(given)) == [none, 0, 0, 0]
}

test "the sweep finds a tangle exactly when there is one" (ends: List<(Corner, Corner)>) {
  // Each edge is tried against the earlier ones that were kept, so there's at most one to blame.
  var kept = List<Edge>()
  for edge in loose_edges(ends) {
    tried = merged(kept + [edge])
    expect (edges_below(tried) is none) == is_tangled(tried)
    if not is_tangled(tried) { kept = tried }
  }
}
