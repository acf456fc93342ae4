// Turns an area's rings into polygons, and adds what became of each to the report.

import ../problems { Collapse, Place, Refusal }
import ./dateline { Path }
import ./fates
import ./grid { Grid }
import ./polygons { Polygon }
import ./ring_reports
import ./rings { AreaRing, ground_of }

// The first path is the outline, and the rest are holes.
pub fn draw(
  paths: [Path],
  place: Place,
  rounding: Grid,
  edit report: List<Collapse>,
) -> List<Polygon> fails Refusal {
  require paths.size > 0
  claim fails == paths.any(path => path.laps != 0)
  claim if succeeds and result.is_empty() { report.has(Collapse { place, kind: :vanished }) }
  claim every entry in old report { report.has(entry) }
  claim if succeeds and every path in paths { dateline.all_on_grid(path.segments, rounding) } {
    polygons.all_on_grid(result, rounding)
  }

  // Such a ring divides the globe in two, and nothing says which half is meant.
  if paths.find_where(path => path.laps != 0) is some(ring) {
    fail Refusal { place: place.of_ring(ring), reason: :encircles_pole }
  }

  rings = List.filled_by(paths.size, id => AreaRing(id, paths[id], rounding))
  ground = ground_of(rings, rounding)
  drawn = polygons.assemble(ground.boundary)
  if drawn.is_empty() {
    report.push(Collapse { place, kind: :vanished })
    return drawn
  }

  for ring, kinds in ring_reports.kinds(fates.settle(rings, ground, rounding), rounding) {
    for kind in kinds { report.push(Collapse { place: place.of_ring(ring), kind }) }
  }

  drawn
}
