// Areas whose corners are nudged within their cells, so that sides cross as given and only touch
// once they're rounded.

import random { Rng }
import ./scribbles { batch }
import ./trials { Trial, is_whole }
import ./walks { Spot, Visit, crosses, rounded, steps_from, visits_of }

test "rings are crossed just if sides that crossed as given are written touching" (seed: u32) {
  for rng in take batch(seed) { check_crossings(rng) }
}

// A spot that rounds to the same point.
fn nudged(spot: Spot, edit rng: Rng) -> Spot {
  (x, y) = rounded(spot)
  (x + rng.below(4) - 2, y + rng.below(4) - 2)
}

fn Trial.crossed(self) -> List<Bool> { @kinds.map(kinds => kinds.has(:crossed)) }

fn check_crossings(take rng: Rng) {
  // Nothing crosses once it's rounded, and nudging the corners doesn't change what's written.
  sound = Trial.pick(edit rng)
  if sound.kinds.any(kinds => kinds.has(:crossed) or kinds.has(:flattened)) { return }
  trial = Trial.of(sound.rings.map(ring => ring.map(spot => nudged(spot, edit rng))), sound.middle)

  var visits = List<Visit>()
  for ring, corners in trial.rings {
    if is_whole(sound.kinds[ring]) { visits.append(visits_of(ring, corners, trial.middle)) }
  }

  // The model doesn't bend edges.
  if not Set.of(visits.flat_map(steps_from)).has_all(trial.steps) { return }

  var crossed = List.filled(trial.rings.size, false)
  for i, visit in visits {
    for earlier in visits[..i].filter(other => other.point == visit.point) {
      if visit.sides.any(a => earlier.sides.any(b => crosses(a, b))) {
        crossed[visit.ring] = true
        crossed[earlier.ring] = true
      }
    }
  }

  expect trial.crossed() == crossed

  // It's the same if the outline is flattened, by a spike from a corner that nothing else is at.
  outline = trial.rings[0]
  at = outline.find_max_by(spot => rounded(spot)) else panic("no corners")
  if visits.count(visit => visit.point == rounded(outline[at])) != 1 { return }
  spiked = outline[..at + 1] + [(200, outline[at].1)] + outline[at..]
  expect Trial.of([spiked] + trial.rings[1..], trial.middle).crossed() == crossed
}
