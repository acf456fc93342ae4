# Notes

## Open questions
None.

## Rules that must always hold
1. No written segment jumps across the date line: none spans more than 180 degrees of longitude.
2. Every ring is closed, with outer rings counterclockwise and holes clockwise.
3. A shape covers the same ground after it's cut, to within the rounding, and each hole is in the
   piece that surrounds it.
4. Equal points round identically, to the nearest value at the chosen precision.
5. Nothing collapses without being in the report.
6. An area that encircles a pole is refused, with an explanation.
7. A bounding box holds everything that it's written for.
8. If an area that was sound as given is written with a neck, a mouth or a wall closed, the report
   says so.
9. Nothing is called pinched unless a gap that was given has closed.
10. A curved feature is written within its tolerance of the true arcs, give or take the rounding.
11. A curved leg is drawn the same in both directions.
12. Rules 1 to 9 hold for a curved feature too, as if its added positions had been given.
13. A box covers just the ground between its sides, to within the rounding.
14. Boxes that share a side, given as the same number, are written with no gap or overlap between
    them.
15. Whether a box's sides are the same meridian doesn't depend on the precision.
16. Deleting every hole that's reported as `:outside` leaves the same ground, to within the rounding.

## Other rules
- A route round the world is written. Only an area's outline or hole can encircle a pole.
- A ring whose longitudes make a full turn is refused. That includes the usual Antarctica, whose
  last edge goes from 180 straight to -180, and a wedge whose corner on the pole takes it round,
  such as (170, 80), (-170, 80), (0, 90). One that comes back along the pole in steps, such as 180,
  0, -180, is written.
- An edge from -180 to 180 has no width, since data that's already cut has such edges. So the usual
  rectangle of the whole world vanishes, and is reported. A route drops such an edge as a repeat.
- A ring that crosses itself is redrawn and reported. Everything that it goes around is kept, except
  that ground which it goes round once each way, a whole turn apart, may be left out.
- One tangle may bend an area's other edges. If its rings cross anywhere, or a corner lies on an
  edge, each edge that passes within half a step of a corner is bent through it. That's only
  reported if something collapses by it.
- A ring is pinched whether rounding closed the gap or a bent edge did. Longitudes 180 and -180 are
  one place for this, but a cut is never itself a pinch, even where it leaves pieces that touch.
- A touch is there as given if, with positions read to 13 places, a corner is less than 1e-13 from
  the other edge, due north, south, east or west. That only excuses those two parts of the boundary,
  at the point that the corner rounds to. Edges that crossed or overlapped as given had no gap.
- A hole can be pinched against what's written of a crossed or flattened ring, unless it touched
  any part of that ring there as given. It isn't pinched against anything that was left out. A ring
  that only crossed as given counts as a whole one for this.
- Where edges that crossed as given are written touching, the crossing needn't have been near, and
  the edges include those that merged into the point or were flattened through it. A touch as given
  is never such a crossing, even if a ring passes through it to the other side.
- A coordinate is rounded as the decimal that it prints as, so 1.005 is a half and becomes 1.01.
- The precision stops at 12 places, since an F64 is good for 15 digits and a longitude uses three.
- A segment of 180 degrees, give or take 4e-13 for the error in floats, goes east if the given
  longitude rises, and otherwise west. If rounding stretches it, it gets a point at longitude 0.
- A point keeps the sign of 180 or -180. In a route or a ring, it takes the side of its piece.
- Positions are rounded before cutting, so a shape that rounds back to the date line isn't cut.
  Nothing is reported for that.
- A geometry with one piece is a Point, LineString or Polygon, whichever call made it. One with
  several is the Multi type, and one with none is null and has no bounding box.
- A route or a ring with too few positions is reported as vanished, and isn't refused. An area that
  vanishes gets just one entry, and so does a hole that's left out.
- A position that's repeated exactly is dropped without a report. So is one that's repeated whole
  turns away, such as -169.9 and 190.1, if the longitudes then agree to 13 places.
- A ring starts at its westernmost point, or the southernmost of those. An area's pieces and holes
  are in the same order.
- A written edge that two rings share counts as the earlier one's, so only the other is reported. But
  a hole that vanishes as it's bent comes after all of the others. A ring that it crossed is still
  `:crossed`, and one whose edge it cancelled before any bending is still `:flattened`.
- A hole that only crosses another ring at corners or along the date line is `:flattened`, and not
  `:crossed`, unless the edges that crossed are written touching. One whose overlap with the area is
  too thin to write may be `:outside`.
- A hole is used if one of its edges is written, or if it has ground to itself. Where some ground is
  taken only by holes that have neither, the earliest that covers it is used too, and is reported
  for what happened to it.
- A band around the world whose ends are written meeting on the date line is `:pinched` if they were
  apart as given and `:crossed` if they crossed, even if they meet along a line, and otherwise isn't
  reported. If they meet along a line anywhere else, they're joined, and it's `:flattened`.
- A band's ends meet as given where both are on the date line, or at most 4e-13 past it. A hole across
  them there is no loss to the band, even if the band is itself a hole. A hole can be pinched against
  them, but not where it takes the ground on the other side.
- A bounding box reaches across the date line, with west greater than east, whenever that makes it
  narrower, even if none of its shapes crosses.
- Properties keep their order and aren't rounded. Setting one again replaces it. A float that isn't
  finite is written as a string, such as "NaN".

### Great circles
- A tolerance's limits, 0.000001 and 1, are allowed. Ends that are exactly 0.001 degrees from being
  opposite, measured over the globe, are refused.
- A bad tolerance is refused first, even on a feature with no parts. Then each route or ring in turn
  is checked for bad positions and then for opposite ends. Encircling a pole comes after an area's
  other faults.
- An arc joins the positions as they're read to 13 places, before rounding. Longitudes whole turns
  apart give the same arc if they then agree to 13 places.
- Positions on an arc are worked out to 12 places, and then rounded to the precision.
- A leg whose ends round to one point gets no positions, not even on the date line. So a curved
  route vanishes just when the straight one does.
- Apart from a cut or a corner at a pole, no position is added that would round onto the date line.
  So a leg is cut at the same place in both directions.
- If a given position rounds onto the date line, its leg may run along the line to where the arc
  crosses. Like any stretch of a route along the line, that's written on the side that the route
  came from, so its 180 may be -180 in the other direction.
- A curved route that's all written on the date line takes the side that its arcs are on. If that's
  both, or if it runs from 180 to -180, it's written at 180.
- A corner at a pole keeps the longitude that it was given. If that isn't between its neighbors',
  the ring doubles back along the pole, and is `:flattened`.

### Boxes
- A piece that's more than 180 degrees wide has a position at longitude 0 on its south and north
  sides, since rule 1 needs one. No other piece has more than its corners.
- Equal numbers never count as a full turn, however large.
- If west is a turn or more above east, they're also the same meridian if, read to 13 places, west is
  at most 4e-13 past whole turns.
- If rounding closes the gap between a box's sides, it's written from -180 to 180, and reported as a
  band around the world is: `:pinched` if they meet on the date line, and otherwise `:flattened`.
