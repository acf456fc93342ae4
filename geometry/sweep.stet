// Moves a line across the map from west to east, to find how edges lie above one another.

import ./edges { Edge }

// For each edge, finds the one that's directly below its low end, which is always an earlier one.
// Returns none if two edges meet anywhere but at an end of both. The edges must be in sweep order,
// and it also returns none if it misses one because they aren't.
pub fn edges_below(edges: [Edge]) -> List<Size?>? {
  claim if result is some(below) {
    below.size == edges.size and every index, under in below { (under else -1) < index }
  }

  var stops = edges.map(edge => edge.high) + edges.map(edge => edge.low)
  stops.sort()
  stops.dedup()

  // The edges that the line passes through, from the bottom up.
  var active = List<Size>(), below = List<Size?>()
  for stop in stops {
    invariant below.size <= edges.size and active.all(index => index < below.size)
    invariant every index, under in below { (under else -1) < index }

    first = active.partition_point(index => edges[index].side_of(stop) > 0)
    var end = first
    while end < active.size and edges[active[end]].side_of(stop) == 0 {
      if edges[active[end]].high != stop { return none }
      end += 1
    }

    var starting = List<Size>(), under: Size? = active.get(first - 1)
    while edges.get(below.size) is some(edge) and edge.low == stop {
      invariant starting.all(index => index < below.size) and (under else -1) < below.size

      if under is some(index)
          and edges[index].side_of(edge.high) == 0
          and edges[index].low == stop {
        return none
      }

      starting.push(below.size)
      below.push(under)
      under = below.size - 1
    }

    // Two edges become neighbors before they cross, so only new neighbors need to be compared.
    top = first + starting.size
    active.replace_range(first, end, starting)
    if crosses_previous(edges, active, first) or crosses_previous(edges, active, top) {
      return none
    }
  }

  if below.size == edges.size { below } else { none }
}

fn crosses_previous(edges: [Edge], active: [Size], at: Int) -> Bool {
  proved require active.all(index => index < edges.size)

  0 < at < active.size and edges[active[at]].crosses(edges[active[at - 1]])
}
