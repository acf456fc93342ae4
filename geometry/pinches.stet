// Finds the rings that are written touching themselves or an earlier ring, where they were apart as
// given.

import ./edges { Edge, RingId }
import ./grid { Grid, Point }
import ./legs { Corner, any_pair }
import ./passes { Pass }
import ./rings { AreaRing }
import ./seams { Seam }
import ./visits { Visit, Visits, arrivals }

// Only a whole ring can be pinched, but it may touch one that was redrawn.
pub fn find(rings: [AreaRing], visited: Visits, rounding: Grid) -> Set<RingId> {
  require rings.size > 0

  seam = Seam(rings[0].path)

  // This goes backward, so that a redrawn ring is only looked at where a later one touches it.
  var junctions = Map<Point, List<Pass>>(), pinched = Set<RingId>()
  for AreaRing { id: ring, path, enclosed, fate } in reverse rings {
    match fate {
      :whole => {
        var along = visited.along_date_line(path, enclosed)
        if ring == 0 { along.retain(visit => not seam.surrounds(visit.place)) }

        var at_seam = List<Pass>()
        for Visit { place, leg } in arrivals(path, visited.written(ring) + along, rounding) {
          pass = Pass(ring, path, [leg], place, rounding)
          if seam.surrounds(place) { at_seam.push(pass) }
          junctions.get_or_insert(place, []).push(pass)
        }

        hole: [Edge] = if ring == 0 { [] } else { enclosed }
        if rings[0].fate is :whole and not at_seam.is_empty() and seams.is_pinched(at_seam, hole) {
          pinched.add(ring)
        }
      }
      :redrawn(_) => {
        var places = visited.places(ring, enclosed)
        places.retain(place => junctions.has(place))

        // Any of its legs that come near may be part of what's written, so they make one pass.
        // Two steps is further than rounding, cutting and bending can take a segment from a place
        // where its leg touched or is written.
        nearby = arrivals(path, visits.near(path, places.keys(), 2, rounding), rounding)
        for place, group in nearby.group_by(visit => visit.place) {
          pass = Pass(none, path, group.map(visit => visit.leg), place, rounding)
          junctions.get_or_insert(place, []).push(pass)
        }
      }
      :vanished | :outside => {}
    }
  }

  for _, edit junction in junctions {
    junction.reverse()
    if junction.size > 1 { add_pinched(junction, edit pinched) }
  }

  pinched
}

// The passes through one point are in order of their rings. This adds a ring to `pinched` if
// it has a pass that was apart from an earlier one.
fn add_pinched(passes: [Pass], edit pinched: Set<RingId>) {
  var uses = Map<Corner, Int>()
  for pass in passes {
    for leg in pass.legs {
      if leg.to.is_here { uses.increment(leg.to) }
    }
  }

  // Any number of rings may share a corner, so those that do aren't compared with each other.
  var earlier = Map<Corner?, List<read Pass>>()
  for pass in passes {
    hub = pass.legs.filter(leg => leg.to.is_here).max_by(leg => uses.get(leg.to) else 0)?.to
    if pass.ring is some(ring) and not pinched.has(ring) {
      was_apart = earlier.any((corner, group) => {
        (hub is none or corner != hub)
          and group.any(other => not any_pair(pass.legs, other.legs, (a, b) => a.meets(b)))
      })

      if was_apart { pinched.add(ring) }
    }

    earlier.get_or_insert(hub, []).push(pass)
  }
}
