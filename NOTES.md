# Notes

## Open questions
- **Is a route round the world "a shape that encircles a pole"?** We say no, and write it. A route
  has no inside to be unsure of. Only an area's outline or hole is refused.
- **What about an area that is closed along the pole itself?** It's refused if its longitudes make
  a full turn, as in the usual Antarctica, whose last edge goes from 180 straight to -180. It's
  written if it comes back along the pole in steps, such as 180, 0, -180, since its inside is plain.
- **What about a ring that crosses itself?** Rounding alone can cause that, so it isn't refused.
  Everything that it goes around is kept, as rings that don't cross, and the report says so.

## Rules that must always hold
1. No written segment jumps across the date line: none spans more than 180 degrees of longitude.
2. Every ring is closed, with outer rings counterclockwise and holes clockwise.
3. A shape covers the same ground after it's cut, to within the rounding, and each hole is in the
   piece that surrounds it.
4. Equal points round identically, to the nearest value at the chosen precision.
5. Nothing collapses without being in the report.
6. An area that encircles a pole is refused, with an explanation.
7. A bounding box holds everything that it's written for.
