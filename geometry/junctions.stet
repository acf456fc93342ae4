// Gathers the passes that an area's rings make through each place where its boundary may touch
// itself. Pinches and crossings are both judged from these.
//
// They need different legs of a redrawn ring, since it isn't known just which are written at a
// place. A pinch is reported if no legs met, so it takes every leg that might be written there. A
// crossing is reported if any legs crossed, so it only takes those that do go through the place.

import ./fates { Settled }
import ./grid { Grid, Point }
import ./passes { Pass }
import ./rings { AreaRing }
import ./seams
import ./visits { Visit, Visits, arrivals }

// The passes through each place, in order of their rings.
type Junctions = Map<Point, List<Pass>>

// An area's rings, and the places where they're written.
pub type Survey { pub readonly rings: [AreaRing], visited: Visits, rounding: Grid }
  where rings.size > 0

pub fn Survey.new(area: Settled, rounding: Grid) -> Survey {
  Survey { rings: area.rings, visited: Visits(area.boundary), rounding }
}

pub fn Survey.junctions_for_pinches(self) -> Junctions {
  @gather((ring, later) => match ring.fate {
    :whole => {
      var along = @visited.along_date_line(ring.path, ring.enclosed)
      if ring.id == 0 { seams.leave_out_visits(ring.path, edit along) }
      @passes(ring, @visited.written(ring.id) + along)
    }
    // It can't be pinched itself, so it only matters where a later ring touches it.
    :redrawn(_) => @nearby_legs(ring, @places(ring, place => later.has(place)))
    :vanished | :outside => []
  })
}

pub fn Survey.junctions_for_crossings(self) -> Junctions {
  @gather((ring, _) => {
    var own = match ring.fate {
      :whole => @passes(ring, @visits(ring))
      :redrawn(_) => @passes_at(ring, @places(ring, place => @visited.is_touch(place)))
      :vanished | :outside => return []
    }

    seams.leave_out_legs(ring.path, edit own)
    own
  })
}

// This goes backward, so that `passes_of` can see where the later rings are.
fn Survey.gather(self, passes_of: fn(AreaRing, Junctions) -> List<Pass>) -> Junctions {
  var junctions = Junctions()
  for ring in reverse @rings {
    for pass in take passes_of(ring, junctions) {
      junctions.get_or_insert(pass.place, []).push(pass)
    }
  }

  for _, edit junction in junctions { junction.reverse() }
  junctions
}

fn Survey.visits(self, ring: AreaRing) -> List<Visit> {
  @visited.written(ring.id) + @visited.along_date_line(ring.path, ring.enclosed)
}

// One pass for each time that the ring comes to the place of a visit.
fn Survey.passes(self, ring: AreaRing, own: [Visit]) -> List<Pass> {
  arrivals(ring.path, own, @rounding).map(visit => Pass(ring, [visit.leg], visit.place, @rounding))
}

// The wanted places where what's left of a redrawn ring is written.
fn Survey.places(self, ring: AreaRing, is_wanted: fn(Point) -> Bool) -> Set<Point> {
  var places = @visited.places(ring.id, ring.enclosed)
  places.retain(is_wanted)
  places
}

// A redrawn ring may come to a place twice and be written there once. And where its legs have
// fallen together, the edge that's written names just one of them. So this also looks for the legs
// that go through each place.
fn Survey.passes_at(self, ring: AreaRing, places: Set<Point>) -> List<Pass> {
  named = @visits(ring).filter(visit => places.has(visit.place))
  @passes(ring, named + visits.near(ring.path, places.keys(), 0, @rounding))
}

// One pass for each place, which has all of a redrawn ring's legs that come near it. Two steps is
// further than rounding, cutting and bending can take a segment from a place where its leg touched
// or is written.
fn Survey.nearby_legs(self, ring: AreaRing, places: Set<Point>) -> List<Pass> {
  nearby = arrivals(ring.path, visits.near(ring.path, places.keys(), 2, @rounding), @rounding)
  nearby
    .group_by(visit => visit.place)
    .map((place, group) => Pass(ring, group.map(visit => visit.leg), place, @rounding))
}
