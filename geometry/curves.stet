// Follows a route or a ring, along great circles if it has a tolerance.

import ../problems { Place, Refusal }
import ./arcs { Tolerance }
import ./dateline { Path, Vertex }
import ./grid { Grid }

pub spec fn has_opposite_ends(vertices: [Vertex]) -> Bool {
  any i in 1..vertices.size { arcs.are_opposite(vertices[i - 1].point, vertices[i].point) }
}

pub fn follow(take given: List<Vertex>, tolerance: Tolerance?, place: Place, rounding: Grid) -> Path
    fails Refusal {
  claim fails == (tolerance is not none and has_opposite_ends(given))
  claim if succeeds { result.is_drawn_for(given, rounding) }

  if tolerance is none { return dateline.follow(given, rounding) }
  for index in 1..given.size {
    if arcs.are_opposite(given[index - 1].point, given[index].point) {
      fail Refusal { place, reason: :opposite_ends(index - 1) }
    }
  }

  dateline.follow(given, rounding)
}

// A ring may repeat its first vertex at the end, but doesn't have to.
pub fn follow_ring(given: [Vertex], tolerance: Tolerance?, place: Place, rounding: Grid) -> Path
    fails Refusal {
  claim fails == (tolerance is not none and has_opposite_ends(given + given.first_items(1)))
  claim if succeeds { dateline.all_on_grid(result.segments, rounding) }
  claim if succeeds { (result.laps != 0) == dateline.encircles_pole(given) }

  follow(given + given.first_items(1), tolerance, place, rounding)
}
