// Turns a boundary into GeoJSON's polygons, with each hole in the piece that surrounds it.

import ./bounds { Bounds, Extent }
import ./dateline { is_short }
import ./edges { Edge }
import ./grid { Grid, Longitude, Point, half_turn }
import ./loops { Step, is_loop }
import ./sweep

pub type Ring { pub readonly points: List<Point> }
  claim @points.size >= 4 and @points[0] == @points[@points.size - 1]
  claim every i in 1..@points.size { is_short(@points[i - 1], @points[i]) }

pub type Polygon { pub readonly outline: Ring, pub readonly holes: List<Ring> }
  claim shoelace(@outline.points) > 0
  claim every hole in @holes { shoelace(hole.points) < 0 }

pub spec fn Polygon.is_on(self, rounding: Grid) -> Bool {
  rounding.has_all(@outline.points) and every hole in @holes { rounding.has_all(hole.points) }
}

pub spec fn all_on_grid(polygons: [Polygon], rounding: Grid) -> Bool {
  every polygon in polygons { polygon.is_on(rounding) }
}

pub spec fn Polygon.is_within(self, box: Bounds) -> Bool {
  box.holds_path(@outline.points) and every hole in @holes { box.holds_path(hole.points) }
}

// The holes are counted too, so that the box doesn't depend on their being inside the outline.
pub fn Polygon.extent(self) -> Extent {
  claim @is_within(result)

  var whole = bounds.extent(@outline.points)
  for hole in @holes { whole = bounds.union(whole, bounds.extent(hole.points)) }

  whole
}

// Twice a closed ring's area, which is positive if it runs counterclockwise.
spec fn shoelace(points: [Point]) -> Int {
  range_list(1, points.size).sum(i => points[i - 1].x * points[i].y - points[i].x * points[i - 1].y)
}

// A rectangle's ring starts at its southwest corner, and is at its northeast one halfway along.
pub spec fn Polygon.sides(self) -> Bounds {
  (low, high) = (@outline.points[0], @outline.points[(@outline.points.size - 1) / 2])
  Bounds { west: low.x, south: low.y, east: high.x, north: high.y }
}

// It has only its corners, and if it's over 180 degrees wide, two points on the prime meridian.
pub spec fn Polygon.is_rectangle(self) -> Bool {
  Bounds { west, south, east, north } = @sides()
  stops: [Longitude] = if east - west > half_turn { [west, 0, east] } else { [west, east] }
  west < east
    and south < north
    and @holes.is_empty()
    and @outline.points
      == stops.map(x => Point { x, y: south })
        + stops.reversed().map(x => Point { x, y: north })
        + [Point { x: west, y: south }]
}

// No segment may span over 180 degrees, so a wider rectangle gets points on the prime meridian,
// which it's sure to cross.
pub fn rectangle(extent: Extent) -> Polygon {
  require extent.west < extent.east and extent.south < extent.north
  claim result.is_rectangle() and result.sides() == extent

  Bounds { west, south, east, north } = extent
  (south_west, south_east) = (Point { x: west, y: south }, Point { x: east, y: south })
  (north_west, north_east) = (Point { x: west, y: north }, Point { x: east, y: north })
  points: List<Point> = if east - west <= half_turn {
    [south_west, south_east, north_east, north_west, south_west]
  } else {
    (south_stop, north_stop) = (Point { x: 0, y: south }, Point { x: 0, y: north })
    [south_west, south_stop, south_east, north_east, north_stop, north_west, south_west]
  }

  prove shoelace(points) == 2 * (east - west) * (north - south)
  Polygon { outline: Ring { points }, holes: [] }
}

// The boundary is one that `regions.find` returned. Polygons and holes are in order of their
// westernmost points.
pub fn assemble(boundary: [Edge]) -> List<Polygon> {
  claim every rounding: Grid {
    if edges.all_on_grid(boundary, rounding) { all_on_grid(result, rounding) }
  }

  below = sweep.edges_below(boundary) else panic("a boundary has no tangles")
  var found = loops.link(boundary).map(steps => (first_edge(steps), steps))
  found.sort_by(((first, _)) => first)

  var polygons = List<Polygon>(), owners = List<Size?>.filled(boundary.size, none)
  for (first, steps) in found {
    invariant owners.size == boundary.size
    invariant every owner in owners { (owner else -1) < polygons.size }

    points = closed(steps, boundary)
    direction = area_sign(points)
    if direction == 0 { panic("a loop that doesn't touch itself has an area") }

    ring = Ring { points }
    var owner = polygons.size
    if direction > 0 {
      polygons.push(Polygon { outline: ring, holes: [] })
    } else {
      // The ground just under a hole's first edge is its polygon's. So the next edge down is too,
      // whether it's on the outline or on another hole, and its loop came earlier.
      owner = owner_of(below[first], owners) else panic("a hole has ground under it")
      polygons[owner].holes.push(ring)
    }

    for step in steps { owners[step.edge] = owner }
  }

  polygons
}

fn owner_of(edge: Size?, owners: [Size?]) -> Size? { try owners.get(try edge) }

fn first_edge(steps: [Step]) -> Size {
  require steps.size > 0
  claim steps.any(step => step.edge == result)

  var first = steps[0].edge
  for step in steps { first = min(first, step.edge) }
  first
}

// Starts at the westernmost corner, so that a ring is written the same wherever its input began.
fn closed(steps: [Step], boundary: [Edge]) -> List<Point> {
  require steps.size > 0
  proved require is_loop(steps, boundary)
  claim result.size >= 2 and result[0] == result[result.size - 1]
  claim every i in 1..result.size { is_short(result[i - 1], result[i]) }
  claim every rounding: Grid {
    if edges.all_on_grid(boundary, rounding) { rounding.has_all(result) }
  }

  corners = steps.map(step => step.from)
  start = corners.find_min_by(corner => corner) else never
  corners[start..] + corners[..start + 1]
}

const limb: i128 = 1 << 64

// The sum is kept in two limbs, since partway round a long enough spiral it wouldn't fit in one.
fn area_sign(points: [Point]) -> Int {
  require points.size > 0
  claim result == shoelace(points).sign()

  var high: i128 = 0, low: i128 = 0
  for i in 1..points.size {
    invariant high * limb + low == shoelace(points[..i])
    invariant -i * limb <= high <= i * limb and -i * limb <= low <= i * limb

    term = i128(points[i - 1].x) * points[i].y - i128(points[i].x) * points[i - 1].y
    high += term / limb
    low += term % limb
  }

  high += low / limb
  Int(if high != 0 { high.sign() } else { (low % limb).sign() })
}
