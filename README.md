# mapwriter

mapwriter is a Stet package that writes points, routes and areas as GeoJSON (RFC 7946), the usual
text format for web maps. Use it so that a route over the Pacific isn't drawn across the whole
world. It cuts shapes at the date line, puts each hole in the right piece, gives rings the direction
that readers expect, rounds coordinates consistently and adds bounding boxes. It also reports
anything that collapsed, such as a hole that's too small to draw.

## Writing a map

Add the package to your project with `stet add PATH/TO/mapwriter local/mapwriter`. Make features
from longitudes and latitudes, and pass them to `write` with the number of decimal places to keep.

```stet
import local/mapwriter { area, at, route }

fn main() {
  flight = route([at(170.0, 0.0), at(-160.0, 10.0)]).with_property("name", "Pacific")

  outline = [at(176.0, -21.0), at(-176.0, -21.0), at(-176.0, -15.0), at(176.0, -15.0)]
  rock = [at(177.001, -20.001), at(177.002, -20.001), at(177.002, -20.003)]
  survey = area(outline, holes: [rock]).with_property("name", "Survey")

  written = mapwriter.write([flight, survey], precision: 2)
  Console.print(written.geojson)
  for collapse in written.collapsed { Log.line("{collapse}") }
}
```

If that's your src/main.stet, `stet run src/main.stet` prints this. Both shapes have been cut in
two.

```json
{"type":"FeatureCollection","bbox":[170,-21,-160,10],"features":[
{"type":"Feature","bbox":[170,0,-160,10],"geometry":{"type":"MultiLineString","coordinates":[[[170,0],[180,3.33]],[[-180,3.33],[-160,10]]]},"properties":{"name":"Pacific"}},
{"type":"Feature","bbox":[176,-21,-176,-15],"geometry":{"type":"MultiPolygon","coordinates":[[[[-180,-21],[-176,-21],[-176,-15],[-180,-15],[-180,-21]]],[[[176,-21],[180,-21],[180,-15],[176,-15],[176,-21]]]]},"properties":{"name":"Survey"}}
]}
```

The rock is too small to draw at two places, so it's in the report, which the last line logs:

```text
"feature 1, part 0, hole 0: left out, as nothing remains of it at this precision"
```

`write` refuses what it can't draw, such as an area that encircles a pole, and says why. You can
also make an area from the four sides of a [box](#boxes), and have a route or an area curve along
[great circles](#great-circles). demo/main.stet is another example.

## What's proved

Stet proves the rules below, for curved features as well as straight ones. mapwriter_spec.stet has
the terms of the claims on `write`. Two things are only tested throughout:

- The proofs start once each position has been read into whole numbers. So they leave out the calls
  that make a feature, and reading its floats: wrapping a longitude, and deciding that a position or
  a tolerance is valid.
- They don't show that a route follows the path that was given, that an area covers the ground that
  was given with each hole in the right piece, or that their corners are rounded as points are.

These are the rules:

- **The text** is the layout in geojson_spec.stet, with one feature for each that was given, in
  order. That the layout is valid GeoJSON, and how ids and property values are encoded, is only
  tested.
- **No segment** of a route or a ring spans more than 180 degrees of longitude.
- **Every ring is closed.** Outer rings run counterclockwise and holes clockwise, by the sign of
  their area. That no ring has an area of zero is checked on every call.
- **Every coordinate** of a point, a line or a ring is printed exactly, as a plain decimal with no
  more places than the precision.
- **A point** is written at the nearest value, with halves going east and north, so equal points
  round identically.
- **A box covers just its ground.** Think of the map as squares that are one step of the precision
  wide. A square is covered once if its middle is in the box, and otherwise not at all. Each piece
  is a rectangle with no spare positions. Telling that a box is 360 degrees wide or more, or that
  its sides are the same meridian, is only tested. So are the longitudes that are covered by a box
  that wide, or by one whose sides are within 4e-13 of the same meridian once they're read.
- **Boxes that share a side have no gap or overlap,** if both give that side as the same number.
  Sides that differ by the error in floats, such as 0.45 and 0.3 + 0.15, can round a step apart.
- **A bounding box** holds every point and segment of its feature, or of the whole collection, and
  is only left out if there are none. That it's the narrowest is only tested.
- **`write` refuses** exactly when a position or a tolerance isn't valid, a curved leg has opposite
  ends, a box's south is above its north, or a ring encircles a pole. That means that the ring as
  given goes further one way in longitude than it comes back, so curving it makes no difference.
  Deciding that ends are opposite is only tested, and so are the refusal's place and reason.
- **A curved leg gets the same added positions in both directions,** before they're rounded and cut.
  That it's then written the same is only tested. So is all of the trigonometry: that the positions
  are on the arc, and that the line is within the tolerance.
- **The report** has each route that rounds to one place, and each other route's count of merged
  positions. If nothing at all is left of a feature, it has each of its areas, or its box. These
  entries are at the right places. The rest is only tested: an area that vanishes beside others that
  are written, what happens to rings and holes, telling a merged position from an exact repeat, and
  that no entry is false.
- **Every loop ends,** and no index, conversion or sum in the package can fail, apart from the
  checks below.

### What's checked on every call

Six facts about an area's boundary and one about arcs aren't proved, and `write` panics if one is
false. No input is known to do that. `stet add` counts them as the package's 7 panics.

- Snap rounding leaves no edges tangled.
- The edges that are then kept aren't tangled either.
- The edges link up into loops with no loose ends.
- Each loop has an area.
- Each hole has ground around it.
- No tally of overlapping edges or rings passes 2^56.
- The latitude that's worked out for a point on an arc is a number from -90 to 90.

## What's tested

Besides worked examples, the tests write random shapes, read the text back and compare it with plain
models that share no code with the writer. The shapes often cross, touch and collapse, and they
favor the date line and the poles. The tests check these things:

- Routes follow their paths and areas cover their ground, to within the rounding. Holes are inside
  their outlines, and no rings cross.
- The report says what happened to each ring, and a sound shape has no entry but its merged
  positions. For an area that's cut, that last check is only made at 6 and 12 places. Which ring is
  pinched by a bent edge, and judging a touch to 13 places, are only tested by examples.
- Curved legs stay within their tolerance and are written the same in reverse. Legs over or to a
  pole are only tested by examples. A curved area is written as a straight one with the added
  positions would be.
- A box is written as the area that spells it out, and a row of boxes has no gap or overlap.
- A collection has each of its parts, the right places in its report and its refusals, and the
  narrowest bounding boxes.

`stet prove` checks the proofs, and `stet test --scripts` runs the tests and the large inputs in
test/.

## Calls

| Call | What it does |
|-|-|
| `at(longitude, latitude)` | Makes a position, in degrees. A longitude such as 190 wraps around. |
| `point(position)`, `route(positions)`, `area(outline, holes)` | Make a feature. Holes are optional. A ring may run either way, and needn't be closed. |
| `points`, `routes`, `areas` | Make one feature from a list of positions, of routes, or of `Area { outline, holes }`. |
| `box(west, south, east, north)` | Makes an area from the four numbers of a map view, a tile or an extent. |
| `feature.with_property(name, value)` | Sets a property to any value that is `Json`. |
| `feature.with_id(text)`, `with_numeric_id(n)` | Set the feature's id. |
| `feature.with_great_circles(tolerance)` | Has its legs follow great circles, to within a tolerance in degrees. |
| `write(features, precision)` | Returns the `geojson` text, and what `collapsed`. The precision is 0 to 12 decimal places, and 6 is about 10 cm. |

**Every segment goes the short way round,** in a straight line on the flat map unless you ask for
great circles. So one from -100 to 100 crosses the Pacific, and one from -180 to 180 has no width.
To go the long way, add a position in between. One of 180 degrees goes the way that its longitudes
are given.

**The parts of one feature aren't merged or checked against each other.** Strict readers reject a
MultiPolygon whose parts overlap or share a border, so merge those first, or make them separate
features.

`write` fails with a `Refusal` if a ring encircles a pole, a latitude isn't from -90 to 90, or a
longitude isn't finite. It has the `place` and the `reason`, and prints as an explanation.

## Boxes

```stet
fiji = box(177.0, -21.0, -178.0, -12.0).with_property("name", "Fiji")
```

The numbers are west, south, east and north, as in a GeoJSON bounding box. **A box goes east from
west until it reaches east,** even if that's the long way round, so west may be the greater number.
If east is 360 or more above west, give or take the error in floats, it covers every longitude.
Otherwise, if both are the same meridian, it has no width and is reported as `:vanished`.

**The error in floats** is up to 4e-13 degrees, plus 2^-52 of the larger longitude. If west is the
greater number, and is within that of a whole number of turns above east, zero included, they're the
same meridian at every precision. So the box from 0.1 + 0.2 to 0.3 vanishes, but the one from
10.000000000001 to 10 goes round the world. The boxes on either side of one that vanishes this way
don't count as sharing a side.

A box is rounded, cut and reported like any other area. Each piece is a rectangle with just its
corners, except that one over 180 degrees wide also has two positions at longitude 0, so that no
segment jumps. Its sides stay on their meridians and parallels, even if you ask for great circles.

`write` refuses a box whose south is above its north (`:south_above_north`). For a bad longitude or
latitude, west and south are position 0, and east and north are position 1.

## Great circles

```stet
flight = route([at(139.78, 35.55), at(-122.38, 37.62)]).with_great_circles(tolerance: 0.01)
```

Each leg of the feature's routes, outlines and holes then follows the shorter great-circle arc, and
is cut where that meets the date line. Tokyo to San Francisco is cut at 48.02 north, and not 36.4.
**This assumes that the Earth is a sphere,** so on a long leg, the shortest path over the real
ellipsoid can be further away than the tolerance.

- **The tolerance** is how far the line may be from the arc before rounding, in degrees on the flat
  map. It's from 0.000001 to 1, and counts as one step of the precision if it's finer than that.
  Asking again replaces it, and it has no effect on points or a box.
- **Positions are added** on the arc where they're needed. A long flight gets about 50 at 0.01, and
  ten times as many for a tolerance that's a hundred times finer. At one tolerance, a leg gets the
  same ones in either direction and in any feature, so neighbors have no slivers between them.
- **A leg of 180 degrees** runs up its meridian to the nearer pole, along the pole, and down the
  other side. One with an end at a pole follows the other end's meridian.
- **An area** is cut, checked and reported as if you had given the added positions. But they never
  count as merged, or in a refusal's numbers.

`write` refuses any other tolerance (`:bad_tolerance`), and a leg whose ends are within 0.001
degrees of being opposite on the globe (`:opposite_ends`). Add a position in between to say which
way it goes.

## The report

Each `Collapse` has a `place` (the feature, its part and perhaps a hole, counted from 0) and a
`kind`.

| Kind | What happened |
|-|-|
| `:merged_points(n)` | n positions rounded to the same point as the one before, and were left out. |
| `:vanished` | A route, area or hole has no length or area, and was left out. That includes a hole that closes up as its edges are bent, wherever it lies. If nothing remains of a feature, its geometry is null. |
| `:flattened` | Part of a ring was left out, such as a spike with no width, or the wall between a hole and the outside. |
| `:crossed` | A ring crossed itself or another, as given or once rounded, and was redrawn so as not to. That includes edges that crossed as given and are written touching at a point. |
| `:outside` | A hole is outside its outline or within other holes, and was left out. Deleting all such holes leaves the same ground, to within the rounding. |
| `:pinched` | A neck, a bay's mouth or the wall beside a hole closed to a point. The ring is written touching itself, or another ring of its area, where they were apart as given. |

Where two rings touch, only the later one is pinched. The outline comes first, and then the holes in
order. A ring gets one `:pinched` at most, after any `:merged_points`, and none if it has any other
kind of entry. Routes aren't pinched.

A crossing that rounding removes altogether isn't reported, and nor is a touch as given. So an empty
report doesn't show that the data was sound.

If the ends of a band round the world meet on the date line as given, a hole across them is no loss
to it. So a mask of the world with a hole round Fiji has an empty report.

If a band round the world is already `:crossed` or `:flattened`, a hole that's written touching its
ends may get no `:pinched` or `:crossed`, and the band may get no `:crossed` for it.

## Limits on size and speed

The package sets no limit on the number of features or positions, but it builds the whole text in
memory. These times are rough.

| Input | Time |
|-|-|
| An area of a million positions | 1 second, or 2 if it's tangled |
| A million boxes | 1 second |
| Ten thousand long flights, at a tolerance of 0.01 | 0.3 seconds |
| A million short legs along great circles | Up to a quarter longer than straight ones |
| An area with up to 100,000 touches | A few microseconds more for each |

Some unusual areas are slower:

- Time grows quadratically when very many edges span the same longitudes. An area that crosses the
  date line 400,000 times takes about 13 seconds, and a tangled one with 100,000 long edges side by
  side takes 2 to 7.
- It's also quadratic if thousands of rings come to one written point, and either all overlapped
  there as given or touch a flattened ring that comes there as often. With 20,000 of the latter, it
  takes 4 seconds. It can be for thousands of slanting edges that interleave within one step of a
  touch, too.
- If 50,000 rings come to one point and any of them crossed there as given, finding those can take
  up to about 20 seconds.
