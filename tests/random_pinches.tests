// The rings that are called pinched are those that a walk along each one finds.

import mapwriter { CollapseKind }
import random { Rng }
import ./scribbles { batch }
import ./trials { Trial, is_whole }
import ./walks { Side, Visit, sides, spots_on, steps_from, touch_as_given, visits_of }

fn has_pinch(kinds: [CollapseKind]) -> Bool { kinds.has(:pinched) }

fn Trial.is_written(self, step: Side) -> Bool { @steps.has(step) or @steps.has((step.1, step.0)) }

// The steps of the rings that are written whole, in both directions, before any are bent.
fn Trial.whole_steps(self) -> Set<Side> {
  var steps = Set<Side>()
  for ring, corners in @rings {
    if is_whole(@kinds[ring]) {
      steps.extend(visits_of(ring, corners, @middle).flat_map(steps_from))
    }
  }

  steps
}

test "an area that didn't touch itself is pinched just if it's written touching" (seed: u32) {
  for rng in take batch(seed) { check_touches(rng) }
}

// This holds however edges were bent.
fn check_touches(take rng: Rng) {
  trial = Trial.pick(edit rng)

  // A ring's own step along the date line only cancels out if another edge is against it.
  is_touching = Set.of(trial.steps.map(step => step.0)).size < trial.steps.size
    or trial.whole_steps().any(((a, b)) => a.0 == 0 and b.0 == 0 and not trial.is_written((a, b)))

  is_pinched = trial.kinds.any(has_pinch)
  if is_pinched { expect is_touching }

  given = trial.rings.flat_map(sides).flat_map(side => copy spots_on(side, 1)[1..])
  if trial.kinds.all(is_whole) and Set.of(given).size == given.size {
    expect is_pinched == is_touching
  }
}

test "a ring is pinched just if it meets itself or an earlier one where they were apart" (
  seed: u32,
) {
  for rng in take batch(seed) { check_rings(rng) }
}

fn check_rings(take rng: Rng) {
  trial = Trial.pick(edit rng)

  // An area that vanishes has one entry for all of its rings.
  if trial.steps.is_empty() {
    expect trial.kinds.join([]) == [:vanished]
    return
  }

  var visits = List<Visit>()
  for ring, corners in trial.rings {
    if not trial.kinds[ring].any(kind => kind is :vanished | :outside) {
      visits.append(visits_of(ring, corners, trial.middle))
    }
  }

  // The model doesn't bend edges.
  walked = Set.of(visits.flat_map(steps_from))
  if not walked.has_all(trial.steps) { return }

  // A redrawn ring is only written where it has a step that isn't a whole ring's. If there are
  // several, the text doesn't say whose a step is, so only pinches between whole rings are certain.
  is_exact = trial.kinds.count(kinds => kinds.has(:crossed) or kinds.has(:flattened)) <= 1
  taken = trial.whole_steps()
  visits.retain(
    visit => is_whole(trial.kinds[visit.ring])
      or (is_exact
        and steps_from(visit).any(step => trial.is_written(step) and not taken.has(step)))
  )

  var pinched = Set<Int>()
  for i, visit in visits {
    for earlier in visits[..i].filter(other => other.point == visit.point) {
      // If a ring was redrawn, any of its sides may have become what's written here.
      own = if is_whole(trial.kinds[earlier.ring]) {
        earlier.sides
      } else {
        sides(trial.rings[earlier.ring])
      }

      if not touch_as_given(own, visit.sides, visit.point) { pinched.add(visit.ring) }
    }
  }

  for ring, kinds in trial.kinds {
    if is_exact or pinched.has(ring) or not is_whole(kinds) {
      expect has_pinch(kinds) == (is_whole(kinds) and pinched.has(ring))
    }
  }
}
