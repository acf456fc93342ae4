// The report of a random shape says what the model says happened, and nothing more.

import mapwriter { Collapse, CollapseKind, Place, Position, Precision, area, at, route }
import random { Rng }
import ./helpers { lines, polygons, report }
import ./model {
  Ring, exact, exact_turn, goes_round, merged_count, pairs, rounded, surrounds, unwrapped,
}
import ./scribbles { batch, pick_setting }

const date_line = 180_000_000_000_000

// A line once it's rounded, without its repeats, and before it's cut.
fn on_grid(line: [Position], precision: Precision) -> List<Position> {
  var corners = unwrapped(line).map(position => rounded(position, precision))
  corners.dedup()
  corners
}

test "a route's report counts what merged, and is otherwise empty" (seed: u32) {
  for rng in take batch(seed) { check_route_report(rng) }
}

fn check_route_report(take rng: Rng) {
  setting = pick_setting(edit rng)
  given = setting.scribble(edit rng, 1 + rng.below(12))
  merged = merged_count(given, setting.precision)
  expected: List<CollapseKind> = if on_grid(given, setting.precision).size < 2 {
    [:vanished]
  } else if merged > 0 {
    [:merged_points(merged)]
  } else {
    []
  }

  expect report(route(given), setting.precision).map(collapse => collapse.kind) == expected

  // Each position is written just where it rounds to, in order, and only a cut adds others.
  written = lines(route(given), setting.precision)
  if not written.is_empty() {
    expect off_date_line(written.join([])) == off_date_line(on_grid(given, setting.precision))
  }
}

fn off_date_line(line: [Position]) -> List<(i128, i128)> {
  line.map(place_on_globe).filter(((x, _)) => x != date_line)
}

data Side { from: Position, to: Position }

fn Side.has(self, point: Position) -> Bool {
  (from, to) = (exact(@from), exact(@to))
  exact_turn(@from, @to, point) == 0 and min(from, to) <= exact(point) <= max(from, to)
}

fn Side.separates(self, other: Side) -> Bool {
  exact_turn(@from, @to, other.from).sign() * exact_turn(@from, @to, other.to).sign() < 0
}

fn Side.crosses(self, other: Side) -> Bool { @separates(other) and other.separates(self) }

fn Side.is_cut(self) -> Bool {
  (west, east) = (min(@from.longitude, @to.longitude), max(@from.longitude, @to.longitude))
  180.0 + 360.0 * (((west - 180.0) / 360.0).floor() + 1.0) < east
}

fn Side.copies(self) -> List<Side> {
  (starts, ends) = (model.copies(@from), model.copies(@to))
  List.filled_by(starts.size, lap => Side { from: starts[lap], to: ends[lap] })
}

fn sides(ring: Ring) -> List<Side> { pairs(ring).map(((from, to)) => Side { from, to }) }

fn crosses_itself(ring: Ring) -> Bool {
  own = sides(ring)
  own.any(side => own.any(other => side.crosses(other)))
}

// Whether no sides cross, each corner is on just its own two, and the holes are apart and inside.
fn is_sound(rings: [Ring]) -> Bool {
  own = rings.flat_map(sides)
  everywhere = own.flat_map(side => side.copies())
  rings.all(ring => ring.size >= 4)
    and own.all(side => not everywhere.any(other => side.crosses(other)))
    and own.all(side => everywhere.count(other => other.has(side.from)) == 2)
    and rings[1..].all(hole => {
      surrounds(rings[0], hole[0])
        and not rings[1..].any(other => other != hole and surrounds(other, hole[0]))
    })
}

// The same for 180 and -180.
fn place_on_globe(position: Position) -> (i128, i128) {
  (x, y) = exact(position)
  (x.floor_mod(2 * date_line), y)
}

test "an area's report counts what merged, and is otherwise empty if its rings are sound" (
  seed: u32,
) {
  for rng in take batch(seed) { check_area_report(rng) }
}

fn check_area_report(take rng: Rng) {
  setting = pick_setting(edit rng)
  outline = if rng.chance(0.5) {
    setting.closed_scribble(edit rng, 1 + rng.below(12))
  } else {
    setting.frame(edit rng)
  }

  holes = List.filled_by(rng.below(4), _ => setting.closed_scribble(edit rng, 1 + rng.below(2)))
  given = [outline] + holes
  if given.any(goes_round) { return }

  feature = area(outline, holes)
  precision = setting.precision
  collapsed = report(feature, precision)
  written = polygons(feature, precision)

  // A ring that's reported as left out has no other entry.
  var merges = List<Collapse>()
  for index, ring in given {
    place = Place { feature: 0, hole: Size.of(index - 1) }
    is_left_out = written.is_empty()
      or collapsed.any(
        collapse => collapse.place == place and collapse.kind is :vanished | :outside
      )
    count = merged_count(ring, precision)
    if count > 0 and not is_left_out {
      merges.push(Collapse { place, kind: :merged_points(count) })
    }
  }

  expect collapsed.filter(collapse => collapse.kind is :merged_points(_)) == merges

  // On a grid as coarse as the lattice, rounding a cut can itself flatten something.
  rings = given.map(ring => on_grid(ring, precision))
  is_cut = rings.flat_map(sides).any(side => side.is_cut())
  if is_cut and precision < 6 { return }
  if rings.any(crosses_itself) { expect collapsed != merges }
  if not is_sound(rings) { return }
  expect collapsed == merges

  // Each corner is written just where it rounds to, and only a cut adds others.
  corners = Set.of(rings.join([]).map(place_on_globe))
  written_corners = Set.of(written.join([]).join([]).map(place_on_globe))
  expect written_corners.has_all(corners)
  expect written_corners.difference(corners).all(((x, _)) => x == date_line)
}
