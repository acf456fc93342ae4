// Finds the rings whose legs crossed as given, and are written touching. Rounding has undone such a
// crossing before the edges are untangled, so nothing else comes upon it.

import ./edges { Edge, RingId }
import ./grid { Longitude, Point, half_turn }
import ./junctions { Survey }
import ./legs { Leg, any_pair }
import ./passes { Pass }
import ./sweep

// The result also has the rings that were redrawn because they crossed, which needn't be searched.
pub fn find(survey: Survey) -> Set<RingId> {
  var crossed = Set<RingId>()
  for ring in survey.rings {
    if ring.fate.is_crossed() { crossed.add(ring.id) }
  }

  for place, junction in survey.junctions_for_crossings() {
    if junction.size > 1 { add_crossed(junction, place, edit crossed) }
  }

  crossed
}

const few = 8

// Adds the ring of each pass that crosses another.
fn add_crossed(junction: [Pass], place: Point, edit crossed: Set<RingId>) {
  if junction.size <= few {
    for index, pass in junction {
      for other in junction[..index] {
        if any_pair(pass.legs, other.legs, (a, b) => a.crosses(b)) {
          crossed.extend([pass.ring, other.ring])
        }
      }
    }
  } else if may_be_tangled(junction.flat_map(pass => pass.legs), place) {
    var strands = List<Strand>()
    for index, pass in junction {
      strands.append(pass.legs.map(leg => Strand(leg, index, pass.ring)))
    }

    add_crossing(strands, strands, false, edit crossed)
  }
}

// A sweep quickly shows that legs only meet at their ends, however many there are. They're moved
// to the middle of the map for it, and this gives up on any that are too long to fit.
fn may_be_tangled(legs: [Leg], place: Point) -> Bool {
  var moved = List<Edge>()
  for leg in legs {
    from = Point { x: Longitude.of(leg.from.x - place.x) else return true, y: leg.from.y }
    to = Point { x: Longitude.of(leg.to.x - place.x) else return true, y: leg.to.y }
    if (to.x - from.x).abs() > half_turn { return true }
    if from != to { moved.push(Edge(from, to)) }
  }

  edges.sort(edit moved)
  sweep.edges_below(edges.distinct(moved)) is none
}

// A leg, turned to start at the written point if it can, and the pass that it's in.
data Strand { leg: Leg, pass: Size, ring: RingId }

fn Strand.new(leg: Leg, pass: Size, ring: RingId) -> Strand {
  Strand { leg: if leg.to.is_here { Leg { from: leg.to, to: leg.from } } else { leg }, pass, ring }
}

// Adds the ring of each strand that crosses one of the others, in another pass.
//
// Thousands of rings may fan out from one point, where a box around their legs would rule nothing
// out. So this has one box for the others' starts and one for their ends, and only goes on with the
// strands that run between those. Then it halves the others, by their starts and their ends in
// turn.
// allow(deep-input): each level halves the others.
fn add_crossing(
  strands: [Strand],
  take others: List<Strand>,
  is_by_start: Bool,
  edit crossed: Set<RingId>,
) {
  decreases others.size

  if others.size <= few {
    for strand in strands {
      if others.any(other => other.pass != strand.pass and strand.leg.crosses(other.leg)) {
        crossed.add(strand.ring)
      }
    }

    return
  }

  var starts = others[0].leg.from.box(), ends = others[0].leg.to.box()
  for other in others {
    starts = starts.union(other.leg.from.box())
    ends = ends.union(other.leg.to.box())
  }

  between =
    strands.filter(strand => not crossed.has(strand.ring) and strand.leg.may_cross(starts, ends))
  if between.is_empty() { return }

  is_by_longitude = (if is_by_start { starts } else { ends }).is_wide()
  others.sort_by_int(other => {
    corner = if is_by_start { other.leg.from } else { other.leg.to }
    if is_by_longitude { corner.x } else { corner.y }
  })

  rest = others.split_off(others.size / 2)
  add_crossing(between, others, not is_by_start, edit crossed)
  add_crossing(between, rest, not is_by_start, edit crossed)
}
