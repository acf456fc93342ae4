# mapwriter

A Stet package that writes points, routes and areas as GeoJSON (RFC 7946). It cuts shapes at the
date line, puts each hole in the right piece, orients rings, rounds coordinates consistently, adds
bounding boxes and reports whatever collapsed.

Add it to your project with `stet add PATH/TO/mapwriter local/mapwriter`, and then:

```stet
import local/mapwriter { at, route }

fn main() {
  flight = route([at(170.0, 0.0), at(-160.0, 10.0)]).with_property("name", "Pacific")
  written = mapwriter.write([flight], precision: 2)
  Console.print(written.geojson)
  for collapse in written.collapsed { Log.line("{collapse}") }
}
```

```json
{"type":"FeatureCollection","bbox":[170,0,-160,10],"features":[
{"type":"Feature","bbox":[170,0,-160,10],"geometry":{"type":"MultiLineString","coordinates":[[[170,0],[180,3.33]],[[-180,3.33],[-160,10]]]},"properties":{"name":"Pacific"}}
]}
```

demo/main.stet also draws an area with holes. Run it with `stet run demo/main.stet`.

## Calls

| Call | What it does |
|-|-|
| `at(longitude, latitude)` | Makes a position, in degrees. A longitude such as 190 wraps around. |
| `point(position)`, `route(positions)`, `area(outline, holes)` | Make a feature. Holes are optional. A ring may run either way, and needn't be closed. |
| `points`, `routes`, `areas` | Make one feature from a list of positions, of routes, or of `Area { outline, holes }`. |
| `feature.with_property(name, value)` | Sets a property to any value that is `Json`. |
| `feature.with_id(text)`, `with_numeric_id(n)` | Set the feature's id. |
| `write(features, precision)` | Returns the `geojson` text, and what `collapsed`. The precision is 0 to 12 decimal places, and 6 is about 10 cm. |

**Every segment goes the short way round,** in a straight line on the flat map. So one from -100 to
100 crosses the Pacific, and one from -180 to 180 has no width. To go the long way, add a position
in between.

`write` fails with a `Refusal` if a ring encircles a pole, a latitude isn't from -90 to 90, or a
longitude isn't finite. It has the `place` and the `reason`, and prints as an explanation.

## The report

Each `Collapse` has a `place` (the feature, its part and perhaps a hole, counted from 0) and a `kind`.

| Kind | What happened |
|-|-|
| `:merged_points(n)` | n positions rounded to the same point as the one before, and were left out. |
| `:vanished` | A route, area or hole has no length or area, and was left out. If nothing remains of a feature, its geometry is null. |
| `:flattened` | Part of a ring was left out, such as a spike with no width, or the wall between a hole and the outside. |
| `:crossed` | A ring crossed itself or another, as given or once rounded, and was redrawn so as not to. |
| `:outside` | A hole is outside its outline or within other holes, and was left out. |

## What's proved

These are about the exact coordinates that the package works in. Reading floats into those, and
printing them as text, is only tested.

- A position is rounded to the nearest point at the chosen precision, with halves going east and
  north. So equal points round identically.
- No segment of a route or a ring spans more than 180 degrees.
- Every ring is closed. Every outer ring runs counterclockwise and every hole clockwise, by the sign
  of its area. Rings are sorted into the two by that sign, and it's checked on every call that it
  isn't zero. That the right rings end up as holes is only tested.
- A bounding box holds every point that it's computed from. That it's computed from the right ones,
  and is the narrowest, is only tested.
- An area whose positions are valid is refused exactly when one of its rings crosses the date line
  more often one way than the other. Counting the crossings is only tested.
- Drawing a route or an area of which nothing remains adds it to the report. The rest of the report
  is only tested.

## What's tested

Random routes and areas, which often cross, touch and collapse, are written, read back and compared
with a plain model. The tests check that they cover the same ground to within the rounding, that
holes are inside their outlines, that no rings cross, and that no part of a ring is lost unreported.

test/large.stet writes shapes of a million positions. Such an area takes about a second, or two if
it's tangled. Time grows quadratically when very many edges span the same longitudes: an area that
crosses the date line 400,000 times takes about 10 seconds.
