# mapwriter

A Stet package that writes points, routes and areas as GeoJSON (RFC 7946). It cuts shapes at the
date line, puts each hole in the right piece, orients rings, rounds coordinates consistently, adds
bounding boxes and reports whatever collapsed. Routes and areas can follow great circles, and
an area can be made from a box's four numbers.

Add it to your project with `stet add PATH/TO/mapwriter local/mapwriter`, and then:

```stet
import local/mapwriter { at, route }

fn main() {
  flight = route([at(170.0, 0.0), at(-160.0, 10.0)]).with_property("name", "Pacific")
  written = mapwriter.write([flight], precision: 2)
  Console.print(written.geojson)
  for collapse in written.collapsed { Log.line("{collapse}") }
}
```

```json
{"type":"FeatureCollection","bbox":[170,0,-160,10],"features":[
{"type":"Feature","bbox":[170,0,-160,10],"geometry":{"type":"MultiLineString","coordinates":[[[170,0],[180,3.33]],[[-180,3.33],[-160,10]]]},"properties":{"name":"Pacific"}}
]}
```

demo/main.stet also draws an area with holes. Run it with `stet run demo/main.stet`.

## Calls

| Call | What it does |
|-|-|
| `at(longitude, latitude)` | Makes a position, in degrees. A longitude such as 190 wraps around. |
| `point(position)`, `route(positions)`, `area(outline, holes)` | Make a feature. Holes are optional. A ring may run either way, and needn't be closed. |
| `points`, `routes`, `areas` | Make one feature from a list of positions, of routes, or of `Area { outline, holes }`. |
| `box(west, south, east, north)` | Makes an area from the four numbers of a map view, a tile or an extent. |
| `feature.with_property(name, value)` | Sets a property to any value that is `Json`. |
| `feature.with_id(text)`, `with_numeric_id(n)` | Set the feature's id. |
| `feature.with_great_circles(tolerance)` | Has its legs follow great circles, to within a tolerance in degrees. |
| `write(features, precision)` | Returns the `geojson` text, and what `collapsed`. The precision is 0 to 12 decimal places, and 6 is about 10 cm. |

**Every segment goes the short way round,** in a straight line on the flat map unless you ask for
great circles. So one from -100 to 100 crosses the Pacific, and one from -180 to 180 has no width. To
go the long way, add a position in between. One of 180 degrees goes the way that its longitudes are
given.

**The parts of one feature aren't merged or checked against each other.** Strict readers reject a
MultiPolygon whose parts overlap or share a border, so merge those first, or make them separate
features.

`write` fails with a `Refusal` if a ring encircles a pole, a latitude isn't from -90 to 90, or a
longitude isn't finite. It has the `place` and the `reason`, and prints as an explanation.

## Boxes

```stet
fiji = box(177.0, -21.0, -178.0, -12.0).with_property("name", "Fiji")
```

The numbers are west, south, east and north, as in a GeoJSON bounding box. **A box goes east from
west until it reaches east,** even if that's the long way round, so west may be the greater number.
If east is 360 or more above west, give or take the error in floats, it covers every longitude.
Otherwise, if both are the same meridian, it has no width and is reported as `:vanished`.

**The error in floats** is up to 4e-13 degrees, plus 2^-52 of the larger longitude. If west is the
greater number, and is within that of a whole number of turns above east, zero included, they're the
same meridian at every precision. So the box from 0.1 + 0.2 to 0.3 vanishes, but the one from
10.000000000001 to 10 goes round the world. The boxes on either side of one that vanishes this way
don't count as sharing a side.

A box is rounded, cut and reported like any other area. Each piece is a rectangle with just its
corners, except that one over 180 degrees wide also has two positions at longitude 0, so that no
segment jumps. Its sides stay on their meridians and parallels, even if you ask for great circles.

`write` refuses a box whose south is above its north (`:south_above_north`). For a bad longitude or
latitude, west and south are position 0, and east and north are position 1.

## Great circles

```stet
flight = route([at(139.78, 35.55), at(-122.38, 37.62)]).with_great_circles(tolerance: 0.01)
```

Each leg of the feature's routes, outlines and holes then follows the shorter great-circle arc, and
is cut where that meets the date line. Tokyo to San Francisco is cut at 48.02 north, and not 36.4.
**This assumes that the Earth is a sphere,** so on a long leg, the shortest path over the real
ellipsoid can be further away than the tolerance.

- **The tolerance** is how far the line may be from the arc before rounding, in degrees on the flat
  map. It's from 0.000001 to 1, and counts as one step of the precision if it's finer than that.
  Asking again replaces it, and it has no effect on points or a box.
- **Positions are added** on the arc where they're needed. A long flight gets about 50 at 0.01, and
  ten times as many for a tolerance that's a hundred times finer. At one tolerance, a leg gets the
  same ones in either direction and in any feature, so neighbors have no slivers between them.
- **A leg of 180 degrees** runs up its meridian to the nearer pole, along the pole, and down the
  other side. One with an end at a pole follows the other end's meridian.
- **An area** is cut, checked and reported as if you had given the added positions. But they never
  count as merged, or in a refusal's numbers.

`write` refuses any other tolerance (`:bad_tolerance`), and a leg whose ends are within 0.001 degrees
of being opposite on the globe (`:opposite_ends`). Add a position in between to say which way it goes.

## The report

Each `Collapse` has a `place` (the feature, its part and perhaps a hole, counted from 0) and a `kind`.

| Kind | What happened |
|-|-|
| `:merged_points(n)` | n positions rounded to the same point as the one before, and were left out. |
| `:vanished` | A route, area or hole has no length or area, and was left out. That includes a hole that closes up as its edges are bent, wherever it lies. If nothing remains of a feature, its geometry is null. |
| `:flattened` | Part of a ring was left out, such as a spike with no width, or the wall between a hole and the outside. |
| `:crossed` | A ring crossed itself or another, as given or once rounded, and was redrawn so as not to. That includes edges that crossed as given and are written touching at a point. |
| `:outside` | A hole is outside its outline or within other holes, and was left out. Deleting all such holes leaves the same ground, to within the rounding. |
| `:pinched` | A neck, a bay's mouth or the wall beside a hole closed to a point. The ring is written touching itself, or another ring of its area, where they were apart as given. |

Where two rings touch, only the later one is pinched. The outline comes first, and then the holes in
order. A ring gets one `:pinched` at most, after any `:merged_points`, and none if it has any other
kind of entry. Routes aren't pinched.

A crossing that rounding removes altogether isn't reported, and nor is a touch as given. So an empty
report doesn't show that the data was sound.

If the ends of a band round the world meet on the date line as given, a hole across them is no loss
to it. So a mask of the world with a hole round Fiji has an empty report.

If a band is already `:crossed` or `:flattened`, a hole that's written touching its ends may get no
`:pinched` or `:crossed`, and the band may get no `:crossed` for it.

## What's proved

These hold for curved features as well as straight ones. mapwriter_spec.stet has the terms of the
claims on `write`. Two gaps apply throughout:

- The proofs start once each position has been read into whole numbers. The calls that make a
  feature are only tested, and so is reading its floats: wrapping a longitude, and deciding that a
  position or a tolerance is valid.
- That a route follows the path that was given, or that an area covers the ground that was given
  with each hole in the right piece, is only tested. So is rounding their corners as points are.

The rules:

- **The text** is the layout in geojson_spec.stet, with one feature for each that was given, in
  order. That the layout is valid GeoJSON, and how ids and property values are encoded, is only
  tested.
- **No segment** of a route or a ring spans more than 180 degrees of longitude.
- **Every ring is closed.** Outer rings run counterclockwise and holes clockwise, by the sign of
  their area. That no ring has an area of zero is checked on every call.
- **Every coordinate** of a point, a line or a ring is printed exactly, as a plain decimal with no
  more places than the precision.
- **A point** is written at the nearest value, with halves going east and north, so equal points
  round identically.
- **A box covers just its ground.** Think of the map as squares that are one step of the precision
  wide. A square is covered once if its middle is in the box, and otherwise not at all. Each piece
  is a rectangle with no spare positions. Telling that a box is 360 degrees wide or more, or that
  its sides are the same meridian, is only tested. So are the longitudes that are covered by a box
  that wide, or by one whose sides are within 4e-13 of the same meridian once they're read.
- **Boxes that share a side have no gap or overlap,** if both give that side as the same number.
  Sides that differ by the error in floats, such as 0.45 and 0.3 + 0.15, can round a step apart.
- **A bounding box** holds every point and segment of its feature, or of the whole collection, and
  is only left out if there are none. That it's the narrowest is only tested.
- **`write` refuses** exactly when a position or a tolerance isn't valid, a curved leg has opposite
  ends, a box's south is above its north, or a ring encircles a pole. That means that the ring as
  given goes further one way in longitude than it comes back, so curving it makes no difference.
  Deciding that ends are opposite is only tested, and so are the refusal's place and reason.
- **A curved leg gets the same added positions in both directions,** before they're rounded and cut.
  That it's then written the same is only tested. So is all of the trigonometry: that the positions
  are on the arc, and that the line is within the tolerance.
- **The report** has each route that rounds to one place, and each other route's count of merged
  positions. If nothing at all is left of a feature, it has each of its areas, or its box. These
  entries are at the right places. The rest is only tested: an area that vanishes beside others that
  are written, what happens to rings and holes, telling a merged position from an exact repeat, and
  that no entry is false.
- **Every loop ends,** and no index, conversion or sum in the package can fail, apart from the checks
  below.

## What's checked on every call

Six facts about an area's boundary and one about arcs aren't proved, and `write` panics if one is
false. No input is known to do that. `stet add` counts them as the package's 7 panics.

- Snap rounding leaves no edges tangled.
- The edges that are then kept aren't tangled either.
- The edges link up into loops with no loose ends.
- Each loop has an area.
- Each hole has ground around it.
- No tally of overlapping edges or rings passes 2^56.
- The latitude that's worked out for a point on an arc is a number from -90 to 90.

## What's tested

Random routes and areas, which often cross, touch and collapse, are written, read back and compared
with a plain model. The tests check that they cover the same ground to within the rounding, that
holes are inside their outlines, that no rings cross, and that no part of a ring is lost unreported.
Merged positions are counted as the model counts them, and a sound shape has nothing else in its
report and keeps its rounded corners. For an area that's cut, that last check is only made at 6 and
12 places. Dense tangles are tried at every precision, and so are computed spans of 180 degrees.
If rounding stretches such a span, the point that it gets is checked to be on the segment.

For areas made of whole squares, on the date line and off it, counting the squares says which rings
have to be reported as vanished, flattened or outside, and which mustn't be. Where holes overlap,
those that are outside have to be ones that can all be deleted together. Random thin holes have to
be reported as vanished just if they close up, whether they're on the ground, in a hole or outside.

Random areas whose corners are on or beside their other edges are written at 0 places, on the date
line and off it. A pinch has to be a touch in the text, and if nothing touched as given, a touch in
the text has to be reported. Where no edge was bent, a walk along each ring says which are pinched.
Which ring is pinched by a bent edge, and judging to 13 places, are tested by examples. When the
corners are nudged, the same walk says which rings crossed as given and have to be reported.

Random holes across the ends of a band have to be reported as they are across a cut, apart from a
pinch against those ends.

Random collections of points, routes and areas with several parts are checked for their pieces, the
places in their reports and refusals, and the narrowest bounding boxes.

Random curved legs, which favor the poles, the date line and ends that are nearly opposite, are
compared with a model that halves arcs in space. They have to be within the tolerance, get nothing
but a cut if they're nearly straight, and be written the same in reverse and whole turns away. Legs
over or to a pole are tested by examples. Random curved areas have to be written and reported just as
straight ones that are given the added positions, apart from the count of merged positions.

Random boxes have to get the same corners, bounding box and report as the areas that spell them out.
A row of them round the world has to be written with no gap or overlap, and a view that's computed
to be 360 degrees wide has to be the whole world. One that's computed to go from a meridian to
itself has to vanish. test/tiles.stet writes a million tiles, which takes about a second.

test/great_circles.stet times curves. Ten thousand long flights at 0.01 take about 0.3 seconds, and a
million short legs take up to a quarter longer than they do straight.

test/large.stet writes shapes of a million positions. Such an area takes about a second, or two if
it's tangled. Time grows quadratically when very many edges span the same longitudes: an area that
crosses the date line 400,000 times takes about 13 seconds. A tangled one with 100,000 long edges
side by side takes 2 to 7, and test/long_edges.stet times shapes like that.

test/pinches.stet times areas with up to 100,000 touches, which add a few microseconds each. Time
is quadratic if thousands of rings come to one written point, and either all overlapped there as
given or touch a flattened ring that comes there as often: 20,000 of the latter take 4 seconds. It
can also be for thousands of slanting edges that interleave within one step of a touch. If 50,000
rings come to one point and any of them crossed there as given, finding those can take up to about
20 seconds.
