# Notes

## Open questions
None.

## Rules that must always hold
1. No written segment jumps across the date line: none spans more than 180 degrees of longitude.
2. Every ring is closed, with outer rings counterclockwise and holes clockwise.
3. An area or a box covers just the ground that it was given, to within the rounding, and each hole
   is in the piece that surrounds it.
4. Equal points round identically, to the nearest value at the chosen precision.
5. Nothing collapses without being in the report. That includes a neck, a mouth or a wall that
   closes in an area that was sound as given.
6. Nothing is called pinched unless a gap that was given has closed.
7. Deleting every hole that's reported as `:outside` leaves the same ground, to within the rounding.
8. An area that encircles a pole is refused, with an explanation.
9. A bounding box holds everything that it's written for.
10. A curved feature is written within its tolerance of the true arcs, give or take the rounding.
11. A curved leg is drawn the same in both directions.
12. Boxes that share a side, given as the same number, are written with no gap or overlap between
    them.
13. Whether a box's sides are the same meridian doesn't depend on the precision.

## Other rules

### The text
- A geometry with one piece is a Point, LineString or Polygon, whichever call made it. One with
  several is the Multi type.
- A ring starts at its westernmost point, or the southernmost of those. An area's pieces and holes
  are in the same order.
- A bounding box reaches across the date line, with west greater than east, whenever that makes it
  narrower, even if none of its shapes crosses.
- Properties keep their order and aren't rounded. Setting one again replaces it. A float that isn't
  finite is written as a string, such as "NaN".

### Positions
- A coordinate is rounded as the decimal that it prints as, so 1.005 is a half and becomes 1.01.
- A position that's repeated exactly is dropped without a report. So is one that's repeated whole
  turns away, such as -169.9 and 190.1, if the longitudes then agree to 13 places.
- A route or a ring with too few positions is reported as vanished, and isn't refused.

### The date line and the poles
- A point keeps the sign of 180 or -180. In a route or a ring, it takes the side of its piece.
- Positions are rounded before cutting, so a shape that rounds back to the date line isn't cut.
  Nothing is reported for that.
- A route drops an edge from -180 to 180 as a repeat, since data that's already cut has such edges.
  The usual rectangle of the whole world has two of them, so it vanishes, and is reported.
- A segment counts as 180 degrees if it's within 4e-13 of that, for the error in floats. It goes
  east if the given longitude rises, and otherwise west. If rounding stretches it, it gets a point
  at longitude 0.
- A ring whose longitudes make a full turn is refused, but a route round the world is written. Such
  rings include the usual Antarctica, whose last edge goes from 180 straight to -180, and a wedge
  whose corner on the pole takes it round, such as (170, 80), (-170, 80), (0, 90). One that comes
  back along the pole in steps, such as 180, 0, -180, is written.

### Rings
- An area that vanishes gets just one entry, and so does a hole that's left out.
- If a ring crosses itself, everything that it goes around is kept, except that ground which it goes
  round once each way, a whole turn apart, may be left out.
- One tangle may bend an area's other edges. If its rings cross anywhere, or a corner lies on an
  edge, each edge that passes within half a step of a corner is bent through it. That's only
  reported if something collapses by it.
- A written edge that two rings share counts as the earlier one's, so only the other is reported.

### Holes
- A hole is used if one of its edges is written, or if it has ground to itself. Where some ground is
  taken only by holes that have neither, the earliest that covers it is used too, and is reported
  for what happened to it.
- A hole whose overlap with the area is too thin to write may be `:outside`.
- A hole that only crosses another ring at corners or along the date line is `:flattened`, and not
  `:crossed`, unless the edges that crossed are written touching.
- A hole that vanishes as it's bent counts as the last ring for an edge that it shares. But a ring
  that it crossed is `:crossed`, and one whose edge it cancelled before any bending is `:flattened`.

### Pinches and crossings
- A ring is pinched whether rounding closed the gap or a bent edge did. Longitudes 180 and -180 are
  one place for this, but a cut is never itself a pinch, even where it leaves pieces that touch.
- A touch is there as given if, with positions read to 13 places, a corner is less than 1e-13 from
  the other edge, due north, south, east or west. That only excuses those two parts of the boundary,
  at the point that the corner rounds to. Edges that crossed or overlapped as given had no gap.
- A hole can be pinched against what's written of a crossed or flattened ring, unless it touched
  any part of that ring there as given. It isn't pinched against anything that was left out. A ring
  that only crossed as given counts as a whole one for this.
- Where edges that crossed as given are written touching, the crossing needn't have been near, and
  the edges include those that merged into the point or were flattened through it. A touch as given
  is never such a crossing, even if a ring passes through it to the other side.

### Bands round the world
- A band's ends meet as given where both are on the date line, or at most 4e-13 past it. A hole
  across them there is no loss to a band that's itself a hole, just as it's none to an outline. A
  hole can be pinched against them, but not where it takes the ground on the other side.
- A band whose ends are written meeting on the date line is `:pinched` if they were apart as given
  and `:crossed` if they crossed, even if they meet along a line, and otherwise isn't reported. If
  they meet along a line anywhere else, they're joined, and it's `:flattened`.

### Boxes
- Equal numbers never count as a full turn, however large.
- If west is a turn or more above east, they're also the same meridian if, read to 13 places, west
  is at most 4e-13 past whole turns.
- If rounding closes the gap between a box's sides, it's written from -180 to 180, and reported as a
  band round the world is: `:pinched` if they meet on the date line, and otherwise `:flattened`.

### Great circles
- A tolerance's limits, 0.000001 and 1, are allowed. Ends that are exactly 0.001 degrees from being
  opposite, measured over the globe, are refused.
- A bad tolerance is refused first, even on a feature with no parts. Then each route or ring in turn
  is checked for bad positions and then for opposite ends. Encircling a pole comes after an area's
  other faults.
- An arc joins the positions as they're read to 13 places, before rounding. Longitudes whole turns
  apart give the same arc if they then agree to 13 places.
- Positions on an arc are worked out to 12 places, and then rounded to the precision.
- A leg whose ends round to one point gets no positions, not even on the date line. So a curved
  route vanishes just when the straight one does.
- Apart from a cut or a corner at a pole, no position is added that would round onto the date line.
  So a leg is cut at the same place in both directions.
- If a given position rounds onto the date line, its leg may run along the line to where the arc
  crosses. Like any stretch of a route along the line, that's written on the side that the route
  came from, so its 180 may be -180 in the other direction.
- A curved route that's all written on the date line takes the side that its arcs are on. If that's
  both, or if it runs from 180 to -180, it's written at 180.
- A corner at a pole keeps the longitude that it was given. If that isn't between its neighbors',
  the ring doubles back along the pole, and is `:flattened`.
