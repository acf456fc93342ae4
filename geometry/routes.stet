// Joins a route's segments into one line for each stretch between crossings of the date line.

import ./dateline { Segment, is_short }
import ./grid { Grid, Point }

pub type Line { pub readonly points: List<Point> }
  claim @points.size >= 2
  claim every i in 1..@points.size { is_short(@points[i - 1], @points[i]) }

pub spec fn all_on_grid(lines: [Line], rounding: Grid) -> Bool {
  every line in lines { rounding.has_all(line.points) }
}

pub fn join(segments: [Segment]) -> List<Line> {
  claim result.is_empty() == segments.is_empty()
  claim every rounding: Grid {
    if dateline.all_on_grid(segments, rounding) { all_on_grid(result, rounding) }
  }

  // A route that only runs along the date line hasn't crossed it. So such a segment is drawn on the
  // side that the route came from, or at the start, on the side where the route goes next.
  first = segments.first_where(segment => not segment.is_on_date_line()) else segments.first()
  var lines = List<Line>(), last_x = first?.from.x
  for given in segments {
    segment = if given.is_on_date_line() and last_x != given.from.x {
      given.on_other_side()
    } else {
      given
    }

    if edit lines.last() is some(line) and line.points.last() == segment.from {
      line.points.push(segment.to)
    } else {
      lines.push(Line { points: [segment.from, segment.to] })
    }

    last_x = segment.to.x
  }

  lines
}
