# Reviews

## 2027-01-09, of d83ea5c

One small bug was found. Nothing panicked.

### What was tried
A caller that isn't committed wrote these, and separate models checked the text.

- 180,000 small areas with holes, on and off the date line: valid rings, the ground covered, and
  that a sound area with no entry keeps its corners and rings, and gains no touch.
- 120,000 world-sized areas and 80,000 routes with 180-degree legs and corners at the poles. In 28
  tangles, ground that a ring goes round once each way, a whole turn apart, was left out. Those that
  were read were reported as `:crossed`, so that isn't counted as a bug.
- 120,000 curved legs near the poles, the date line and opposite ends, against arcs worked out to 45
  digits: the tolerance, the refusals, and the same line in reverse.
- 300,000 boxes against exact fractions, including computed sides, halves and whole turns.
- Odd property names, values and ids, and the same feature or hole many times.
- Large shapes at several precisions: 50,000 lakes, 125,000 touching holes, a coast of a million
  positions, combs and stars. A star of 360,000 rays took up to 28 s, and the rest 5 s at most.
  Scribbles that cross themselves all over take longer: 29 s for 36,000 positions, and over 40 s for
  100,000.

### Bugs
1. **A box whose sides are the same meridian can be written one step wide, with an empty report.**
   - Input: `write([box(-32.215 + 360.0, 0.0, -32.215, 5.0)], 2)`. West is 327.78499999999997.
   - Right answer: a null geometry, no bounding box, and `:vanished` for part 0. NOTES.md says, "If
     west is whole turns above east, give or take 4e-13, they're the same meridian", and these are
     3e-14 short of a turn. README.md says that such a box has no width and is reported.
   - What it did: it wrote the ring `[[-32.22,0],[-32.21,0],[-32.21,5],[-32.22,5],[-32.22,0]]`, which
     is about a kilometer wide, and reported nothing.
   - Others: `box(-232.05 + 360.0, 0.0, -232.05, 5.0)` at 1 place is written from 127.9 to 128, and
     `box(16.45705504026148, -58.0, -343.5429449597385, -21.0)` at 12 places is a sliver. Of the
     36,000 values of x from -360 to 0 that are halves at 2 places, 5,536 give a box from x + 360 to x
     some width.

### For the owner to decide
Each of these follows the written rules, but could hurt a user.

1. **Should a west that's above east only by the error in floats cover the world?**
   `box(0.1 + 0.2, 0.0, 0.3, 5.0)` is a band from -180 to 180, with an empty report. So the computed
   extent of a north-south line can fill the map. `box(8360.3, 0.0, 8360.3 - 360.0, 5.0)` does too,
   as `:flattened`, although that much error is forgiven in a full turn.
2. **Should sides that differ only by the error in floats count as shared?** At 1 place, the boxes
   from 0.3 to `0.3 + 0.15` and from 0.45 to 0.6 are written with a gap from 0.4 to 0.5. At 2 places,
   a row from -32.215 round to `-32.215 + 360.0` has a gap from -32.22 to -32.21. Neither is reported.
3. **Should a hole across the date line get a whole-world outline reported?** Take the outline
   -180 -90, 0 -90, 180 -90, 180 90, 0 90, -180 90, with the hole 177 -21, -178 -21, -178 -12, 177 -12.
   The ground is right, but the outline is `:flattened` even at 6 places, which reads as a loss. With
   the hole from 7 to 12, the report is empty.
4. **Should overlapping parts of `areas` be reported?** The squares from 0 0 to 2 2 and from 1 1 to
   3 3 are written as one MultiPolygon with an empty report. Strict readers call that invalid.

The other gaps that README.md and NOTES.md name were as described where they were tried: the usual
world rectangle vanishes, the usual Antarctica is refused, a route drops an edge from -180 to 180
(the owner has settled all three), and 400,000 crossings of the date line took 16 s.

## 2027-01-09, of 0abe12a

One small bug was found, in the report. No wrong geometry was found, and nothing panicked. The code
hasn't changed since the review above, so its bug and questions are still open.

### What was tried
This looked where the review above didn't, from a separate project that used `stet add`.

- 25,000 areas, straight and curved, given in other ways: from another corner, reversed, closed, with
  repeats, whole turns away and with the holes reordered. The text was always the same, and so was
  the report, apart from reordering. Writing the output again changed and reported nothing.
- 36,000 curved areas and routes of several legs, with corners at the poles and on the date line,
  against the ground and path on a sphere. 40,000 pairs of neighbors added up to exactly their whole.
- 400,000 sound areas at 0 places, some with touches as given, against an exact model of which rings
  are pinched, looking for false entries. Entries weren't judged in the 4% where an edge may be bent.
- 120,000 rectangles with overlapping holes, written again without the holes that were `:outside`.
- 40,000 mixed collections: the narrowest bounding boxes, and each feature the same as by itself.
- 20,000 points at every precision, from the smallest float to the largest. Properties that are
  none, raw JSON, times, variants and large numbers, and 200,000 on one feature.
- Large inputs: 50,000 holes across the date line, 100,000 outside their outline, thousands that
  overlap or nest, 500,000 parts, a closed track of 500,000 positions, and curved areas at the finest
  tolerance. None took over 11 s. A coarse precision can cost more than a fine one: an outline of
  100,000 thin bars of random heights took 0.1 s at 6 places, and 7 s and 2.6 GB at 2.

### Bugs
1. **Holes that overlap can take away a whole piece of an area, and all be reported as left out.**
   - Input: the outline 170 0, 190 0, 190 10, 170 10, with the hole 180.2 0.2, 189.8 0.2, 189.8 9.8,
     180.2 9.8 given twice, at 0 places.
   - Right answer: the first hole is `:flattened`, as it is when it's given once, and only its copy is
     `:outside`. README.md says that an `:outside` hole "was left out", but with both left out, the
     area has two pieces. At 1 place, only the copy is `:outside`.
   - What it did: it wrote just the piece from 170 to 180, which is right, with the outline
     `:flattened` and both holes `:outside`. So the report says that no hole was used, when they took
     half of the area. A caller who deletes the holes that were left out gets a different map.
   - It needs no repeat, rounding or date line. At 6 places, take the rectangle from 0 0 to 6 2, with
     rectangular holes from 1 0 to 5 2, from 2 0 to 7 4, and from 4 0 to 6 4. The last two are both
     `:outside`, but the ground from 5 to 6, which only they cover, is gone. Of the 120,000
     rectangles above, 222 were like that.

### For the owner to decide
NOTES.md allows this, but it could mislead a user.

1. **Should a thin hole that's well inside its outline be called `:outside`?** At 2 places, the square
   from 0 0 to 10 10 with the hole 1 1, 9 1.01, 5 1.01 is written whole, with an empty report. Add the
   hole 5 10, 4 8, 6 8, which touches the far side as a hole may. The first hole is then dropped, "as
   it's outside the outline or within other holes", though it's neither. That reads as a mistake in
   the data, where `:vanished` would point to the precision.
