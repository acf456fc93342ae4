// Lays an area's rings over one another, to find which holes cover each part of the outline. A
// winding number could only count them.

import ./edges { Edge, RingId, coinciding, distinct }
import ./grid { Grid }
import ./regions
import ./rings { AreaRing }
import ./snap

// The rings divide the map into faces. This is a walk that starts outside them all, and comes to
// each face.
pub type Overlay { walk: List<Event> }

type Event = crosses(RingId) | arrives

pub fn Overlay.new(rings: [AreaRing], rounding: Grid) -> Overlay {
  // Edges that coincide don't cancel out here, since each ring has to be kept track of. So one of
  // them is swept, but all of them are bent.
  given = rings.flat_map(ring => ring.enclosed)
  var laid = laid_out(given)
  untangled = snap.untangle(distinct(laid), rounding, (_, hot) => {
    // The cuts aren't swept, but their ends are hot like those of any other edges.
    cuts = regions.close_cuts(given).filter(edge => edge.is_on_date_line())
    laid = laid_out(snap.with_ends(hot, cuts).fragments(laid, rounding))
    distinct(laid)
  })

  groups = coinciding(laid)
  var walk = List<Event>()
  for index in tour(untangled.below) {
    for ring in groups[index].filter_map(edge => edge.ring()) { walk.push(:crosses(ring)) }
    walk.push(:arrives)
  }

  Overlay { walk }
}

// The edges in sweep order. Those on the date line are left out, as no face is beyond them.
fn laid_out(given: [Edge]) -> List<Edge> {
  var laid = given.filter(edge => not edge.is_on_date_line())
  edges.sort(edit laid)
  laid
}

// The order in which to cross the edges, given the one below each. The walk goes up over an edge,
// then over each that has it below, and then back down.
fn tour(below: [Size?]) -> List<Size> {
  proved require every index, under in below { (under else -1) < index }
  claim result.all(index => index < below.size)

  var above = List<List<Size>>.filled(below.size, []), pending = List<Size>()
  for index, under in below {
    invariant above.size == below.size and pending.all(edge => edge < below.size)
    invariant every own in above { own.all(edge => edge < below.size) }

    if under is some(other) { above[other].push(index) } else { pending.push(index) }
  }

  var order = List<Size>(), is_crossed = List.filled(below.size, false)
  for _ in 0..2 * below.size {
    invariant pending.all(edge => edge < below.size) and order.all(edge => edge < below.size)

    index = pending.pop() else break
    order.push(index)
    if not replace(edit is_crossed[index], true) {
      pending.push(index)
      pending.extend(above[index])
    }
  }

  order
}

// The holes over one face of the outline: how many there are, and which comes first.
pub data Pile { size: Size, first: RingId }

// Holes come in order, except that those in `spare` come after all of the others.
pub fn Overlay.piles(self, spare: Set<RingId>) -> List<Pile> {
  var piles = List<Pile>(), is_in_outline = false, holes = Set<RingId>()

  // A hole that the walk has left is only removed from this once it comes to the top.
  var entered = Heap<(Bool, RingId)>()
  for event in @walk {
    match event {
      :crosses(0) => is_in_outline = not is_in_outline
      :crosses(ring) => if not holes.swap_remove(ring) {
        holes.add(ring)
        entered.push((spare.has(ring), ring), (a, b) => a < b)
      }
      :arrives => while entered.peek() is some((_, first)) {
        decreases entered.size

        if holes.has(first) {
          if is_in_outline { piles.push(Pile { size: holes.size, first }) }
          break
        }

        entered.pop((a, b) => a < b)
      }
    }
  }

  piles
}
