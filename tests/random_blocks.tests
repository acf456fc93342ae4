// Areas that round to whole squares of one degree. Counting squares then says exactly what's ground
// and what each ring lost, and the answer is the same on the date line as anywhere else.

import mapwriter { CollapseKind, area, at }
import random { Rng }
import ./helpers { kinds_by_ring }
import ./model { winding }
import ./scribbles { batch }

// A square is named by its southwest corner, and a wall by the two squares that it's between.
type Square = (Int, Int)
type Wall = (Square, Square)

const size = 6

data Block { inside: Set<Square>, walls: List<Wall> }

// A closed ring that turns at right angles, and often overlaps itself.
fn pick_corners(edit rng: Rng) -> List<Square> {
  turns = List.filled_by(2 + rng.below(3), _ => (rng.below(size + 1), rng.below(size + 1)))
  var corners = List<Square>()
  for i, (x, y) in turns { corners.extend([(x, y), (turns[(i + 1) % turns.size].0, y)]) }
  corners + [corners[0]]
}

fn Block.new(corners: [Square]) -> Block {
  var block = Block { inside: Set(), walls: [] }
  ring = corners.map(((x, y)) => at(F64(x), F64(y)))
  for x in 0..size {
    for y in 0..size {
      if winding(ring, at(F64(x) + 0.5, F64(y) + 0.5)) != 0 { block.inside.add((x, y)) }
    }
  }

  for i in 1..corners.size {
    ((west, south), (east, north)) =
      (min(corners[i - 1], corners[i]), max(corners[i - 1], corners[i]))
    for x in west..east { block.walls.push(((x, south - 1), (x, south))) }
    for y in south..north { block.walls.push(((west - 1, y), (west, y))) }
  }

  block
}

// Whether the ring runs along a wall twice, or along one that doesn't divide both its own inside
// and the ground from the rest.
fn Block.loses_a_wall(self, ground: Set<Square>) -> Bool {
  Set.of(@walls).size < @walls.size
    or @walls.any(((a, b)) => @inside.has(a) == @inside.has(b) or ground.has(a) == ground.has(b))
}

// The first block is the outline.
fn ground_of(blocks: [Block]) -> Set<Square> {
  var ground = blocks[0].inside
  for hole in blocks[1..] { ground = ground.difference(hole.inside) }
  ground
}

// What's reported for each ring, if its corners are given a little off, around this longitude.
fn kinds_around(rings: [List<Square>], middle: Int, edit rng: Rng) -> List<List<CollapseKind>> {
  given = rings.map(corners => corners[1..].map(((x, y)) => {
    at(F64(middle - size / 2 + x) + 0.25 * F64(rng.below(3) - 1), F64(y))
  }))

  kinds_by_ring(area(given[0], given[1..]), rings.size, 0)
}

test "the report says what became of each ring, wherever the area is" (seed: u32) {
  for rng in take batch(seed) { check_blocks(rng) }
}

fn check_blocks(take rng: Rng) {
  rings = List.filled_by(1 + rng.below(4), _ => pick_corners(edit rng))
  blocks = rings.map(corners => Block(corners))
  ground = ground_of(blocks)
  if ground.is_empty() { return }

  for middle in [0, 180] {
    for ring, kinds in kinds_around(rings, middle, edit rng) {
      block = blocks[ring]
      expect kinds.has(:vanished) == block.inside.is_empty()
      if kinds.has(:vanished) { continue }

      others = blocks[..ring] + blocks[ring + 1..]
      if not block.inside.has_any(blocks[0].inside) { expect kinds == [:outside] }
      if kinds.has(:outside) {
        expect ring > 0 and ground_of(others) == ground
      } else if block.loses_a_wall(ground) {
        expect kinds.has(:flattened)
      } else if ring == 0
          or not others.any(other => other.walls.any(wall => block.walls.has(wall))) {
        // If rings share a wall, it's only written for one of them, and the outline comes first.
        expect not kinds.has(:flattened)
      }
    }
  }
}

test "the holes that are called outside can all be deleted" (seed: u32) {
  for rng in take batch(seed) { check_overlaps(rng) }
}

// Holes that reach past the outline's east side, and so often take all of it between them.
fn pick_overlapping_holes(edit rng: Rng) -> List<List<Square>> {
  var holes = List<List<Square>>()
  for _ in 0..2 + rng.below(5) {
    (west, east) = (1 + rng.below(4), size - rng.below(2))
    (south, north) = (rng.below(3), size - rng.below(3))
    holes.push(
      if not holes.is_empty() and rng.chance(0.25) {
        holes[rng.below(holes.size)]
      } else {
        [(west, south), (east, south), (east, north), (west, north), (west, south)]
      }
    )
  }

  holes
}

fn check_overlaps(take rng: Rng) {
  outline: List<Square> = if rng.chance(0.5) {
    pick_corners(edit rng)
  } else {
    [(0, 1), (5, 1), (5, 5), (0, 5), (0, 1)]
  }

  rings = [outline] + pick_overlapping_holes(edit rng)
  blocks = rings.map(corners => Block(corners))
  ground = ground_of(blocks)
  if ground.is_empty() { return }

  // The holes over each of the outline's squares that has any.
  holes = List.filled_by(rings.size - 1, hole => hole + 1)
  piles = blocks[0].inside
    .map(square => holes.filter(hole => blocks[hole].inside.has(square)))
    .filter(pile => not pile.is_empty())

  // Any other hole is only used if it's the earliest in a pile of such holes.
  may_be_used = Set.of(holes.filter(hole => piles.has([hole]) or blocks[hole].borders(ground)))

  for middle in [0, 180] {
    kinds = kinds_around(rings, middle, edit rng)
    used = holes.filter(hole => not kinds[hole].has(:outside))
    expect ground_of([blocks[0]] + used.map(hole => blocks[hole])) == ground
    expect used.all(hole => may_be_used.has(hole) or piles.any(pile => pile[0] == hole))
    for pile in piles {
      if not pile.any(hole => may_be_used.has(hole)) { expect used.has(pile[0]) }
    }
  }
}

fn Block.borders(self, ground: Set<Square>) -> Bool {
  @walls.any(((a, b)) => ground.has(a) != ground.has(b))
}
