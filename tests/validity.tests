// What has to be true of any lines or rings that are written, whatever was given.

import mapwriter { Feature, Position, Precision }
import ./helpers
import ./model { Ring, bbox_holds, exact, exact_turn, is_near, pairs, samples, winding }

pub fn expect_no_jumps(feature: Feature, precision: Precision, lines: [List<Position>]) {
  if lines.is_empty() { return }
  bbox = helpers.bbox(feature, precision)
  for line in lines {
    expect line.size >= 2
    expect line.all(point => point.longitude.abs() <= 180.0 and bbox_holds(bbox, point))
    expect pairs(line).all(((a, b)) => a != b and (a.longitude - b.longitude).abs() <= 180.0)
  }
}

pub fn expect_valid(polygons: [List<Ring>]) {
  for polygon in polygons {
    for point in polygon[1..].flat_map(samples) {
      expect winding(polygon[0], point) == 1 or is_near(polygon[0], point, 1e-11)
    }

    for index, ring in polygon {
      expect ring.size >= 4 and ring.first() == ring.last()
      expect Set.of(ring.map(exact)).size == ring.size - 1
      expect pairs(ring).sum(((a, b)) => exact_turn(ring[0], a, b)).sign()
        == if index == 0 { 1 } else { -1 }
    }
  }

  edges = polygons.flat_map(polygon => polygon.flat_map(pairs))
  for (a, b) in edges {
    expect not edges.any(((c, d)) => {
      (c, d) == (b, a)
        or (exact_turn(a, b, c).sign() * exact_turn(a, b, d).sign() < 0
          and exact_turn(c, d, a).sign() * exact_turn(c, d, b).sign() < 0)
    })
  }
}
