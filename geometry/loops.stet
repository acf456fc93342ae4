// Links a boundary's edges into loops that have the inside on their left.

import ./edges { Edge, side }
import ./grid { Point }

// `edge` is the index of the edge that the step runs along.
pub data Step { from: Point, to: Point, edge: Size }

// No loop visits a point twice. Pieces of ground that only touch at points get loops of their own,
// and so does a hole that touches its outline.
pub fn link(boundary: [Edge]) -> List<List<Step>> {
  var steps = List.filled_by(boundary.size, edge => {
    Edge { low, high, weight, .. } = boundary[edge]
    if weight > 0 { Step { from: low, to: high, edge } } else { Step { from: high, to: low, edge } }
  })

  steps.sort_with(is_before)

  var loops = List<List<Step>>(), is_walked = List.filled(steps.size, false)
  var trail = List<Step>(), place_in_trail = Map<Point, Size>()
  for start in 0..steps.size {
    var at = start
    while not is_walked[at] {
      is_walked[at] = true
      step = steps[at]
      place_in_trail[step.from] = trail.size
      trail.push(step)
      if place_in_trail.get(step.to) is some(place) {
        closed = trail.split_off(place)
        for done in closed { _ = place_in_trail.swap_remove(done.from) }
        loops.push(closed)
      }

      at = sharpest_left(steps, step)
    }
  }

  loops
}

// Steps from the same point are ordered counterclockwise, starting just after due south.
fn is_before(a: Step, b: Step) -> Bool {
  if a.from != b.from { return a.from < b.from }
  if (a.from < a.to) != (b.from < b.to) { return a.from < a.to }
  side(a.from, a.to, b.to) > 0
}

// Finds the step that follows: the first one clockwise from the way back.
fn sharpest_left(steps: [Step], arrival: Step) -> Size {
  back = Step { ..arrival, from: arrival.to, to: arrival.from }
  at = steps.partition_point(step => is_before(step, back))
  if at > 0 and steps[at - 1].from == back.from { return at - 1 }
  steps.partition_point(step => step.from <= back.from) - 1
}
