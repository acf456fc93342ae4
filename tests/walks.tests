// A plain model of where rings touch, which shares nothing with the writer. They are given in
// quarters of a degree and written in whole ones, so walking along each ring finds every touch.

// In quarters of a degree from the middle of the area, which may be on the date line.
pub type Spot = (Int, Int)
pub type Side = (Spot, Spot)
pub type Ring = List<Spot>

pub fn sides(ring: Ring) -> List<Side> {
  List.filled_by(ring.size, i => (ring[i], ring[(i + 1) % ring.size]))
}

pub fn turn(side: Side, spot: Spot) -> Int {
  ((ax, ay), (bx, by)) = side
  ((bx - ax) * (spot.1 - ay) - (by - ay) * (spot.0 - ax)).sign()
}

pub fn crosses(a: Side, b: Side) -> Bool {
  turn(a, b.0) * turn(a, b.1) < 0 and turn(b, a.0) * turn(b, a.1) < 0
}

// The spots along a side that are a multiple of `unit` from its start.
pub fn spots_on(side: Side, unit: Int) -> List<Spot> {
  ((ax, ay), (bx, by)) = side
  count = max((bx - ax).gcd(by - ay) / unit, 1)
  List.filled_by(count + 1, i => (ax + (bx - ax) * i / count, ay + (by - ay) * i / count))
}

pub fn shared_spots(a: Side, b: Side) -> List<Spot> {
  spots_on(a, 1).filter(spot => spots_on(b, 1).has(spot))
}

pub fn rounded(spot: Spot) -> Spot {
  ((spot.0 + 2).floor_div(4) * 4, (spot.1 + 2).floor_div(4) * 4)
}

// A side once it's rounded, as the points of the grid that it passes through.
fn track(side: Side, middle: Int) -> List<Spot> {
  (from, to) = (rounded(side.0), rounded(side.1))
  if middle == 0 or from.0 * to.0 >= 0 { return spots_on((from, to), 4) }
  cut = rounded((0, from.1 + ((to.1 - from.1) * from.0.abs()).floor_div((to.0 - from.0).abs())))
  spots_on((from, cut), 4) + spots_on((cut, to), 4)
}

// One time that a ring comes to a point: the sides that do so, and the points before and after.
pub data Visit { ring: Int, point: Spot, sides: List<Side>, neighbors: List<Spot> }

pub fn visits_of(ring: Int, corners: Ring, middle: Int) -> List<Visit> {
  var visits = List<Visit>()
  for side in sides(corners) {
    for point in track(side, middle) {
      if visits.last()?.point != point {
        visits.push(Visit { ring, point, sides: [], neighbors: [] })
      }

      visits[visits.size - 1].sides.push(side)
    }
  }

  // The ring ends where it began.
  if visits.size > 1 and visits.pop() is some(last) { visits[0].sides.extend(last.sides) }
  for i in 0..visits.size {
    visits[i].neighbors = [i - 1, i + 1].map(other => visits[other.floor_mod(visits.size)].point)
  }

  visits
}

pub fn steps_from(visit: Visit) -> List<Side> { visit.neighbors.map(other => (visit.point, other)) }

pub fn touch_as_given(a: [Side], b: [Side], point: Spot) -> Bool {
  a.any(one => b.any(other => shared_spots(one, other).any(spot => rounded(spot) == point)))
}
