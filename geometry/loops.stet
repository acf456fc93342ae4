// Links a boundary's edges into loops that have the inside on their left.

import ./edges { Edge, side }
import ./grid { Point }

// `edge` is the index of the edge that the step runs along.
pub data Step { from: Point, to: Point, edge: Size }

pub spec fn Step.runs_along(self, boundary: [Edge]) -> Bool {
  @edge < boundary.size
    and ((@from == boundary[@edge].low and @to == boundary[@edge].high)
      or (@from == boundary[@edge].high and @to == boundary[@edge].low))
}

// Whether each step is along one of the edges, and starts where the one before it ends.
pub spec fn is_walk(steps: [Step], boundary: [Edge]) -> Bool {
  (every step in steps { step.runs_along(boundary) })
    and every i in 1..steps.size { steps[i - 1].to == steps[i].from }
}

pub spec fn is_loop(steps: [Step], boundary: [Edge]) -> Bool {
  steps.size > 0 and is_walk(steps, boundary) and steps[steps.size - 1].to == steps[0].from
}

// No loop visits a point twice. Pieces of ground that only touch at points get loops of their own,
// and so does a hole that touches its outline.
pub fn link(boundary: [Edge]) -> List<List<Step>> {
  claim every steps in result { is_loop(steps, boundary) }

  var steps = List.filled_by(boundary.size, edge => {
    Edge { low, high, weight, .. } = boundary[edge]
    if weight > 0 { Step { from: low, to: high, edge } } else { Step { from: high, to: low, edge } }
  })

  steps.sort_with(is_before)

  var loops = List<List<Step>>(), is_walked = List.filled(steps.size, false)
  for start in 0..steps.size {
    var trail = Trail {}, at: Size = start
    for _ in 0..steps.size {
      // The trail is unbroken up to the next step, so a loop that's cut from it can't jump.
      invariant is_walk(trail.steps, boundary)
      invariant trail.steps.is_empty() or trail.steps[trail.steps.size - 1].to == steps[at].from
      invariant every found in loops { is_loop(found, boundary) }

      if is_walked[at] { break }
      is_walked[at] = true
      if trail.add(steps[at]) is some(closed) { loops.push(closed) }
      at = sharpest_left(steps, steps[at]) else break
    }

    if not trail.steps.is_empty() { panic("a boundary has no loose ends") }
  }

  loops
}

// The steps that have been walked and aren't yet in a loop, and which of them leaves each point.
type Trail { steps: List<Step> = [], places: Map<Point, Size> = Map() }
  claim every point, place in @places { place < @steps.size and @steps[place].from == point }

// If the step comes back to a point on the trail, this removes the loop that it closes.
fn Trail.add(edit self, step: Step) -> List<Step>? {
  claim @steps + (result else []) == old @steps + [step]
  claim if result is some(closed) { closed.size > 0 and closed[0].from == step.to }

  @places[step.from] = @steps.size
  @steps.push(step)
  place = try @places.get(step.to)
  closed = @steps.split_off(place)
  for done in closed { _ = @places.swap_remove(done.from) }
  closed
}

// Steps from the same point are ordered counterclockwise, starting just after due south.
fn is_before(a: Step, b: Step) -> Bool {
  if a.from != b.from { return a.from < b.from }
  if (a.from < a.to) != (b.from < b.to) { return a.from < a.to }
  side(a.from, a.to, b.to) > 0
}

// Finds the step that follows: the first one clockwise from the way back.
fn sharpest_left(steps: [Step], arrival: Step) -> Size? {
  claim if result is some(at) { at < steps.size and steps[at].from == arrival.to }

  back = Step { ..arrival, from: arrival.to, to: arrival.from }
  last_of(steps, back.from, step => is_before(step, back))
    else last_of(steps, back.from, step => step.from <= back.from)
}

// The last step that passes a test, if it leaves from the point. Those that pass must come first.
fn last_of(steps: [Step], from: Point, passes: fn(Step) -> Bool) -> Size? {
  end = steps.partition_point(passes)
  if end > 0 and steps[end - 1].from == from { end - 1 } else { none }
}
