// Finds the rings that are written touching themselves or an earlier ring, where they were apart as
// given.

import ./edges { RingId }
import ./junctions { Survey }
import ./legs { Corner, any_pair }
import ./passes { Pass }
import ./seams

// Only a whole ring can be pinched, but it may touch one that was redrawn.
pub fn find(survey: Survey) -> Set<RingId> {
  junctions = survey.junctions_for_pinches()
  var pinched = seams.pinched(survey.rings, junctions)
  for _, junction in junctions {
    if junction.size > 1 { add_pinched(junction, edit pinched) }
  }

  pinched
}

// The passes through one point are in order of their rings. This adds a whole ring to `pinched` if
// it has a pass that was apart from an earlier one.
fn add_pinched(passes: [Pass], edit pinched: Set<RingId>) {
  var uses = Map<Corner, Int>()
  for pass in passes {
    for leg in pass.legs {
      if leg.to.is_here { uses.increment(leg.to) }
    }
  }

  // Any number of rings may share a corner, so those that do aren't compared with each other.
  var earlier = Map<Corner?, List<read Pass>>()
  for pass in passes {
    hub = pass.legs.filter(leg => leg.to.is_here).max_by(leg => uses.get(leg.to) else 0)?.to
    if pass.is_whole and not pinched.has(pass.ring) {
      was_apart = earlier.any((corner, group) => {
        (hub is none or corner != hub)
          and group.any(other => not any_pair(pass.legs, other.legs, (a, b) => a.meets(b)))
      })

      if was_apart { pinched.add(pass.ring) }
    }

    earlier.get_or_insert(hub, []).push(pass)
  }
}
