// Areas whose corners are often on or beside another part of their boundary. They are given in
// quarters of a degree and written in whole ones, so walking along each ring finds where it
// touches.

import mapwriter { CollapseKind, Feature, area, at }
import random { Rng }
import ./helpers { kinds_by_ring, polygons }
import ./scribbles { batch }

// In quarters of a degree from the middle of the area, which may be on the date line.
type Spot = (Int, Int)
type Side = (Spot, Spot)
type Ring = List<Spot>

fn sides(ring: Ring) -> List<Side> {
  List.filled_by(ring.size, i => (ring[i], ring[(i + 1) % ring.size]))
}

fn turn(side: Side, spot: Spot) -> Int {
  ((ax, ay), (bx, by)) = side
  ((bx - ax) * (spot.1 - ay) - (by - ay) * (spot.0 - ax)).sign()
}

fn crosses(a: Side, b: Side) -> Bool {
  turn(a, b.0) * turn(a, b.1) < 0 and turn(b, a.0) * turn(b, a.1) < 0
}

// The spots along a side that are a multiple of `unit` from its start.
fn spots_on(side: Side, unit: Int) -> List<Spot> {
  ((ax, ay), (bx, by)) = side
  count = max((bx - ax).gcd(by - ay) / unit, 1)
  List.filled_by(count + 1, i => (ax + (bx - ax) * i / count, ay + (by - ay) * i / count))
}

fn shared_spots(a: Side, b: Side) -> List<Spot> {
  spots_on(a, 1).filter(spot => spots_on(b, 1).has(spot))
}

fn rounded(spot: Spot) -> Spot {
  ((spot.0 + 2).floor_div(4) * 4, (spot.1 + 2).floor_div(4) * 4)
}

fn pick_spot(edit rng: Rng, rings: [Ring]) -> Spot {
  if rng.chance(0.6) { return (rng.below(49) - 24, rng.below(49) - 24) }
  own = rings.flat_map(sides)
  along = spots_on(own[rng.below(own.size)], 1)
  (x, y) = along[rng.below(along.size)]
  if rng.chance(0.4) { (x, y) } else { (x + rng.below(3) - 1, y + rng.below(3) - 1) }
}

// Whether sides at most touch each other, and don't cross or overlap.
fn is_untangled(rings: [Ring]) -> Bool {
  own = rings.flat_map(sides)
  for i, a in own {
    if a.0 == a.1 { return false }
    for b in own[..i] {
      is_in_line = turn(a, b.0) == 0 and turn(a, b.1) == 0
      if crosses(a, b) or (is_in_line and shared_spots(a, b).size > 1) { return false }
    }
  }

  true
}

// Starts from a rectangle, and tries adding corners and holes.
fn pick_rings(edit rng: Rng) -> List<Ring> {
  (west, east) = ([-24, -23, -1, 0][rng.below(4)], 22 + rng.below(3))
  var rings: List<Ring> = [[(west, -24), (east, -23), (east, 24), (west, 22)]]
  for _ in 0..rng.below(40) {
    var changed = copy rings
    if rng.chance(0.4) {
      changed.push(List.filled_by(3, _ => pick_spot(edit rng, rings)))
    } else {
      ring = rng.below(rings.size)
      changed[ring].insert(rng.below(rings[ring].size), pick_spot(edit rng, rings))
    }

    if is_untangled(changed) { rings = changed }
  }

  rings
}

// A side once it's rounded, as the points of the grid that it passes through.
fn track(side: Side, middle: Int) -> List<Spot> {
  (from, to) = (rounded(side.0), rounded(side.1))
  if middle == 0 or from.0 * to.0 >= 0 { return spots_on((from, to), 4) }
  cut = rounded((0, from.1 + ((to.1 - from.1) * from.0.abs()).floor_div((to.0 - from.0).abs())))
  spots_on((from, cut), 4) + spots_on((cut, to), 4)
}

// One time that a ring comes to a point: the sides that do so, and the points before and after.
data Visit { ring: Int, point: Spot, sides: List<Side>, neighbors: List<Spot> }

fn visits_of(ring: Int, corners: Ring, middle: Int) -> List<Visit> {
  var visits = List<Visit>()
  for side in sides(corners) {
    for point in track(side, middle) {
      if visits.last()?.point != point {
        visits.push(Visit { ring, point, sides: [], neighbors: [] })
      }

      visits[visits.size - 1].sides.push(side)
    }
  }

  // The ring ends where it began.
  if visits.size > 1 and visits.pop() is some(last) { visits[0].sides.extend(last.sides) }
  for i in 0..visits.size {
    visits[i].neighbors = [i - 1, i + 1].map(other => visits[other.floor_mod(visits.size)].point)
  }

  visits
}

fn steps_from(visit: Visit) -> List<Side> { visit.neighbors.map(other => (visit.point, other)) }

fn touch_as_given(a: [Side], b: [Side], point: Spot) -> Bool {
  a.any(one => b.any(other => shared_spots(one, other).any(spot => rounded(spot) == point)))
}

fn whole(degrees: F64) -> Int { degrees.to_int() else panic("not finite") }

// The written boundary as steps between points of the grid. The two sides of a cut cancel out.
fn written_steps(feature: Feature, middle: Int) -> Set<Side> {
  var steps = Set<Side>()
  for ring in polygons(feature, 0).join([]) {
    corners = ring[1..].map(position => {
      (x, y) = (whole(position.longitude), whole(position.latitude))
      (4 * ((x - middle + 180).floor_mod(360) - 180), 4 * y)
    })

    for side in sides(corners) {
      points = spots_on(side, 4)
      for i in 1..points.size {
        (from, to) = (points[i - 1], points[i])
        if steps.has((to, from)) {
          _ = steps.swap_remove((to, from))
        } else {
          steps.add((from, to))
        }
      }
    }
  }

  steps
}

// An area, and what was written and reported for it.
data Trial { rings: List<Ring>, middle: Int, steps: Set<Side>, kinds: List<List<CollapseKind>> }

fn Trial.new(take rng: Rng) -> Trial {
  rings = pick_rings(edit rng)
  Trial.of(rings, [0, 180][rng.below(2)])
}

fn Trial.of(take rings: List<Ring>, middle: Int) -> Trial {
  given = rings.map(ring => ring.map(((x, y)) => at(F64(middle) + F64(x) / 4.0, F64(y) / 4.0)))
  feature = area(given[0], given[1..])
  kinds = kinds_by_ring(feature, rings.size, 0)
  Trial { rings, middle, steps: written_steps(feature, middle), kinds }
}

fn has_pinch(kinds: [CollapseKind]) -> Bool { kinds.has(:pinched) }

fn is_whole(kinds: [CollapseKind]) -> Bool {
  not kinds.any(kind => kind is :vanished | :outside | :crossed | :flattened)
}

fn Trial.is_written(self, step: Side) -> Bool { @steps.has(step) or @steps.has((step.1, step.0)) }

// The steps of the rings that are written whole, in both directions, before any are bent.
fn Trial.whole_steps(self) -> Set<Side> {
  var steps = Set<Side>()
  for ring, corners in @rings {
    if is_whole(@kinds[ring]) {
      steps.extend(visits_of(ring, corners, @middle).flat_map(steps_from))
    }
  }

  steps
}

test "an area that didn't touch itself is pinched just if it's written touching" (seed: u32) {
  for rng in take batch(seed) { check_touches(Trial(rng)) }
}

// This holds however edges were bent.
fn check_touches(trial: Trial) {
  // A ring's own step along the date line only cancels out if another edge is against it.
  is_touching = Set.of(trial.steps.map(step => step.0)).size < trial.steps.size
    or trial.whole_steps().any(((a, b)) => a.0 == 0 and b.0 == 0 and not trial.is_written((a, b)))

  is_pinched = trial.kinds.any(has_pinch)
  if is_pinched { expect is_touching }

  given = trial.rings.flat_map(sides).flat_map(side => copy spots_on(side, 1)[1..])
  if trial.kinds.all(is_whole) and Set.of(given).size == given.size {
    expect is_pinched == is_touching
  }
}

test "a ring is pinched just if it meets itself or an earlier one where they were apart" (
  seed: u32,
) {
  for rng in take batch(seed) { check_rings(Trial(rng)) }
}

fn check_rings(trial: Trial) {
  // An area that vanishes has one entry for all of its rings.
  if trial.steps.is_empty() {
    expect trial.kinds.join([]) == [:vanished]
    return
  }

  var visits = List<Visit>()
  for ring, corners in trial.rings {
    if not trial.kinds[ring].any(kind => kind is :vanished | :outside) {
      visits.append(visits_of(ring, corners, trial.middle))
    }
  }

  // The model doesn't bend edges.
  walked = Set.of(visits.flat_map(steps_from))
  if not walked.has_all(trial.steps) { return }

  // A redrawn ring is only written where it has a step that isn't a whole ring's. If there are
  // several, the text doesn't say whose a step is, so only pinches between whole rings are certain.
  is_exact = trial.kinds.count(kinds => kinds.has(:crossed) or kinds.has(:flattened)) <= 1
  taken = trial.whole_steps()
  visits.retain(
    visit => is_whole(trial.kinds[visit.ring])
      or (is_exact
        and steps_from(visit).any(step => trial.is_written(step) and not taken.has(step)))
  )

  var pinched = Set<Int>()
  for i, visit in visits {
    for earlier in visits[..i].filter(other => other.point == visit.point) {
      // If a ring was redrawn, any of its sides may have become what's written here.
      own = if is_whole(trial.kinds[earlier.ring]) {
        earlier.sides
      } else {
        sides(trial.rings[earlier.ring])
      }

      if not touch_as_given(own, visit.sides, visit.point) { pinched.add(visit.ring) }
    }
  }

  for ring, kinds in trial.kinds {
    if is_exact or pinched.has(ring) or not is_whole(kinds) {
      expect has_pinch(kinds) == (is_whole(kinds) and pinched.has(ring))
    }
  }
}

test "rings are crossed just if sides that crossed as given are written touching" (seed: u32) {
  for rng in take batch(seed) { check_crossings(rng) }
}

// A spot that rounds to the same point.
fn nudged(spot: Spot, edit rng: Rng) -> Spot {
  (x, y) = rounded(spot)
  (x + rng.below(4) - 2, y + rng.below(4) - 2)
}

fn Trial.crossed(self) -> List<Bool> { @kinds.map(kinds => kinds.has(:crossed)) }

fn check_crossings(take rng: Rng) {
  // Nothing crosses once it's rounded, and nudging the corners doesn't change what's written.
  sound = Trial.of(pick_rings(edit rng), [0, 180][rng.below(2)])
  if sound.kinds.any(kinds => kinds.has(:crossed) or kinds.has(:flattened)) { return }
  trial = Trial.of(sound.rings.map(ring => ring.map(spot => nudged(spot, edit rng))), sound.middle)

  var visits = List<Visit>()
  for ring, corners in trial.rings {
    if is_whole(sound.kinds[ring]) { visits.append(visits_of(ring, corners, trial.middle)) }
  }

  // The model doesn't bend edges.
  if not Set.of(visits.flat_map(steps_from)).has_all(trial.steps) { return }

  var crossed = List.filled(trial.rings.size, false)
  for i, visit in visits {
    for earlier in visits[..i].filter(other => other.point == visit.point) {
      if visit.sides.any(a => earlier.sides.any(b => crosses(a, b))) {
        crossed[visit.ring] = true
        crossed[earlier.ring] = true
      }
    }
  }

  expect trial.crossed() == crossed

  // It's the same if the outline is flattened, by a spike from a corner that nothing else is at.
  outline = trial.rings[0]
  at = outline.find_max_by(spot => rounded(spot)) else panic("no corners")
  if visits.count(visit => visit.point == rounded(outline[at])) != 1 { return }
  spiked = outline[..at + 1] + [(200, outline[at].1)] + outline[at..]
  expect Trial.of([spiked] + trial.rings[1..], trial.middle).crossed() == crossed
}
