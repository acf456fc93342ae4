// Writes large areas that touch in many places, as given or once rounded, and counts the pinches
// and crossings. Each takes a second or less, and would take minutes if every pair of legs were
// compared.

import mapwriter { CollapseKind, Position, Precision, area, at }
import math { tau }

data Wrong { what: Text, entries: Int, time: Duration }

type Ring = List<Position>

const size = 100_000

fn square() -> Ring {
  [at(171.0, -9.0), at(189.0, -9.0), at(189.0, 9.0), at(171.0, 9.0)]
}

// Two saws with their teeth together.
fn necklace(gap: F64) -> Ring {
  saw = List.filled_by(2 * size + 1, i => at(F64(i) / 4096.0, F64(1 - i % 2)))
  saw.map(tooth => at(tooth.longitude, -tooth.latitude - gap)) + saw.reversed()
}

// One neck, where a great many positions on each side round to the same point.
fn hourglass(gap: F64) -> Ring {
  side = List.filled_by(4 * size + 1, i => {
    x = F64(i - 2 * size) / F64(size) * 0.2
    at(x, x.abs())
  })

  north = [at(-3.0, 3.0)] + side + [at(3.0, 3.0)]
  north.map(corner => at(corner.longitude, -corner.latitude - gap)) + north.reversed()
}

// Holes along the south edge of the square.
fn row(gap: F64) -> List<Ring> {
  List.filled_by(size, i => {
    x = 171.5 + F64(i) * 0.00008
    hole: Ring = [at(x, gap - 9.0), at(x + 0.00002, -8.0), at(x - 0.00002, -8.0)]
    hole
  })
}

// Holes around one point, which each have another position that merges with it.
fn fan(gap: F64) -> List<Ring> {
  List.filled_by(size / 2, i => {
    (from, to) = (tau * F64(2 * i) / F64(size), tau * F64(2 * i + 1) / F64(size))
    [(gap, from), (4.0, from), (4.0, to), (1e-7, to)].map(
      ((radius, angle)) => at(175.5 + radius * angle.cos(), radius * angle.sin())
    )
  })
}

fn check(
  what: Str,
  outline: Ring,
  holes: List<Ring>,
  precision: Precision,
  expected: Int,
  kind: CollapseKind = :pinched,
) {
  start = Clock.monotonic()
  written = mapwriter.write([area(outline, holes)], precision)
  time = Clock.monotonic() - start
  entries = written.collapsed.count(collapse => collapse.kind == kind)
  if entries != expected or time > 20s { fail Wrong { what, entries, time } }
}

fn main() {
  spiked = square() + [at(171.0, 5.0), at(168.0, 5.0), at(171.0, 5.0)]
  for (gap, each_pinch) in [(0.0, 0), (1e-7, 1)] {
    check("the necklace at {gap}", necklace(gap), [], 6, each_pinch)
    check("the hourglass at {gap}", hourglass(gap), [], 0, each_pinch)
    check("the row at {gap}", square(), row(gap), 6, size * each_pinch)
    check("the row in a flattened outline at {gap}", spiked, row(gap), 6, size * each_pinch)
    check("the fan at {gap}", square(), fan(gap), 6, (size / 2 - 1) * each_pinch)
  }

  // With less than no gap, they cross as given.
  check("the crossed necklace", necklace(-1e-7), [], 6, 1, :crossed)
  check("the crossed hourglass", hourglass(-1e-7), [], 0, 1, :crossed)
  check("the crossed row", square(), row(-1e-7), 6, size + 1, :crossed)
  check("the crossed row in a flattened outline", spiked, row(-1e-7), 6, size + 1, :crossed)

  // One hole's tip is pushed into the next hole.
  var pushed = fan(1e-7)
  pushed[0][3] = at(175.5 + 4e-7, 4e-7 * 2.5 * tau / F64(size))
  check("the crossed fan", square(), pushed, 6, 2, :crossed)
}
