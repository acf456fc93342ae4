// Random lines around the date line. Their corners are on a small lattice, so they often cross,
// touch, overlap and collapse.

import mapwriter { Position, Precision, at }
import random { Rng }
import ./model { Ring }

// The lattice is 25 points wide and is centered on the date line. The widest is the whole world.
pub data Setting { spacing: F64, precision: Precision }

pub fn pick_setting(edit rng: Rng) -> Setting {
  spacings = [0.125, 0.5, 1.0, 2.25, 15.0]
  precisions: [Precision; 5] = [0, 0, 1, 6, 12]
  Setting { spacing: spacings[rng.below(5)], precision: precisions[rng.below(5)] }
}

pub fn Setting.step(self) -> F64 { 10.0.powi(-@precision) }

pub fn Setting.position(self, across: F64, up: F64) -> Position {
  at(180.0 + across * @spacing, up * min(@spacing, 7.5))
}

// Its corners are within `reach` of some point of the lattice, and favor the date line.
pub fn Setting.scribble(self, edit rng: Rng, reach: Int) -> List<Position> {
  (x, y) = (offset(edit rng, 12 - reach), offset(edit rng, 12 - reach))
  List.filled_by(3 + rng.below(min(reach, 8)), _ => {
    across = if x.abs() <= reach and rng.chance(0.15) { 0 } else { x + offset(edit rng, reach) }
    @position(F64(across), F64(y + offset(edit rng, reach)))
  })
}

fn offset(edit rng: Rng, reach: Int) -> Int { rng.below(2 * reach + 1) - reach }

pub fn Setting.closed_scribble(self, edit rng: Rng, reach: Int) -> Ring {
  corners = @scribble(edit rng, reach)
  corners + [corners[0]]
}

// A ring near the rim of the lattice, which has room for holes. Some of its corners are doubled.
pub fn Setting.frame(self, edit rng: Rng) -> Ring {
  var ring = Ring()
  for (x, y) in [(-11, -11), (0, -11), (11, -11), (11, 11), (0, 11), (-11, 11)] {
    for _ in 0..1 + rng.below(2) {
      ring.push(@position(F64(x + offset(edit rng, 1)), F64(y + offset(edit rng, 1))))
    }
  }

  ring + [ring[0]]
}

// A test gets some hundred seeds, which is too few for the rarer tangles. So each seed starts a
// batch.
pub fn batch(seed: u32) -> List<Rng> {
  List.filled_by(20, index => random.new(Int(seed) * 20 + index))
}
