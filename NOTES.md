# Notes

## Open questions
- **Is a route round the world "a shape that encircles a pole"?** We say no, and write it. A route
  has no inside to be unsure of. Only an area's outline or hole is refused.
- **What about an area that is closed along the pole itself?** It's refused if its longitudes make
  a full turn, as in the usual Antarctica, whose last edge goes from 180 straight to -180. It's
  written if it comes back along the pole in steps, such as 180, 0, -180, since its inside is plain.
  A wedge that only has a corner on the pole, such as (170, 80), (-170, 80), (0, 90), is refused too
  if that corner's longitude takes it round.
- **Should an edge from -180 to 180 go across the map?** We say no, as those are the same place. So
  the usual rectangle of the whole world vanishes, with its holes, and is reported. In a route such
  an edge is dropped as a repeat, with no report. It could instead be drawn by way of longitude 0.
- **What about a ring that crosses itself?** Rounding alone can cause that, so it isn't refused.
  Everything that it goes around is kept, as rings that don't cross, and the report says so.
- **Has a neck collapsed if it rounds to a single point?** We say no. It leaves two pieces that
  touch, and isn't reported, since no part of the ring is left out. One that rounds to a line is.
  Likewise a bay whose mouth rounds to a point becomes a hole, unreported. Reporting these would
  take a new kind of entry.
- **May one tangle move an area's other edges?** We say yes. If its rings cross anywhere, or a
  corner lies on an edge, then all its edges that pass within half a step of a corner are bent
  through it. Its border may then differ from a neighbor's by about that much, and a narrow neck may
  close to a point, even far from the tangle. Neither is reported. Bending only the edges near a
  tangle would take another way of untangling.

## Rules that must always hold
1. No written segment jumps across the date line: none spans more than 180 degrees of longitude.
2. Every ring is closed, with outer rings counterclockwise and holes clockwise.
3. A shape covers the same ground after it's cut, to within the rounding, and each hole is in the
   piece that surrounds it.
4. Equal points round identically, to the nearest value at the chosen precision.
5. Nothing collapses without being in the report.
6. An area that encircles a pole is refused, with an explanation.
7. A bounding box holds everything that it's written for.

## Other rules
- A coordinate is rounded as the decimal that it prints as, so 1.005 is a half and becomes 1.01.
- The precision stops at 12 places, since an F64 is good for 15 digits and a longitude uses three.
- A segment of 180 degrees, give or take 4e-13 for the error in floats, goes east if the given
  longitude rises, and otherwise west. If rounding stretches it, it gets a point at longitude 0.
- A point keeps the sign of 180 or -180. In a route or a ring, it takes the side of its piece.
- Positions are rounded before cutting, so a shape that rounds back to the date line isn't cut.
  Nothing is reported for that.
- A geometry with one piece is a Point, LineString or Polygon, whichever call made it. One with
  several is the Multi type, and one with none is null and has no bounding box.
- A route or a ring with too few positions is reported as vanished, and isn't refused. An area that
  vanishes gets just one entry, and so does a hole that's left out.
- A position that's repeated exactly is dropped without a report. So is one that's repeated whole
  turns away, such as -169.9 and 190.1, if the longitudes then agree to 13 places.
- A ring starts at its westernmost point, or the southernmost of those. An area's pieces and holes
  are in the same order.
- A written edge that two rings share counts as the earlier one's, so only the other is reported.
- A hole that only crosses another ring at corners or along the date line is `:flattened`, and not
  `:crossed`. One whose overlap with the area is too thin to write may be `:outside`.
- A band around the world isn't reported where its ends meet on the date line. If they meet anywhere
  else, they're joined, and it's `:flattened`.
- The parts of `areas` aren't merged or checked against each other.
- A bounding box reaches across the date line, with west greater than east, whenever that makes it
  narrower, even if none of its shapes crosses.
- Properties keep their order and aren't rounded. Setting one again replaces it. A float that isn't
  finite is written as a string, such as "NaN".
