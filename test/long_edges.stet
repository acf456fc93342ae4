// Writes areas that have many long edges side by side, and checks that a single place where two
// rings touch doesn't make that slow. Each takes under a second, and would take minutes if every
// pair of edges were compared.

import mapwriter { Position, area, at }

data TooSlow { what: Text, time: Duration }

const size = 100_000

// Slanting teeth, as in a survey's swaths.
fn comb() -> List<Position> {
  List.filled_by(size, index => {
    across = F64(index / 2) * 0.0001
    if index % 2 == 0 { at(across, 0.0) } else { at(across + 10.0, 10.0) }
  })
}

fn check(what: Str, outline: [Position]) {
  // The second hole has a corner on an edge of the first.
  holes: List<List<Position>> = [
    [at(50.0, 0.0), at(52.0, 0.0), at(50.0, 2.0)],
    [at(51.0, 1.0), at(53.0, 1.0), at(51.0, 3.0)],
  ]

  start = Clock.monotonic()
  _ = mapwriter.write([area(outline, holes)], 9)
  time = Clock.monotonic() - start
  if time > 20s { fail TooSlow { what, time } }
}

fn main() {
  check("the comb", comb() + [at(60.0, 10.0), at(60.0, -1.0), at(0.0, -1.0)])
}
