// Says what's reported for each ring of an area that was written.

import ../problems { CollapseKind }
import ./crossings
import ./fates { Settled }
import ./grid { Grid }
import ./junctions { Survey }
import ./pinches

// A ring that's pinched, or that only crossed as given, was drawn whole all the same. So finding
// those reads the fates, and doesn't change them.
pub fn kinds(area: Settled, rounding: Grid) -> List<List<CollapseKind>> {
  survey = Survey(area, rounding)
  pinched = pinches.find(survey)
  crossed = crossings.find(survey)

  area.rings.map(ring => {
    if ring.fate is :vanished { return [:vanished] }
    if ring.fate is :outside { return [:outside] }

    var own = List<CollapseKind>()
    if ring.path.merged > 0 { own.push(:merged_points(ring.path.merged)) }
    if crossed.has(ring.id) {
      own.push(:crossed)
    } else if pinched.has(ring.id) {
      own.push(:pinched)
    }

    if ring.fate.is_flattened() { own.push(:flattened) }
    own
  })
}
