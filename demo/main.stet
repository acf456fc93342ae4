// Prints a small map of the Pacific as GeoJSON, and logs whatever was too small to draw.

import mapwriter { area, at, point, route }

fn main() {
  suva = at(178.4419, -18.1416)
  apia = at(-171.7513, -13.8507)
  outline = [at(176.0, -21.0), at(-176.0, -21.0), at(-176.0, -15.0), at(176.0, -15.0)]
  bank = [at(-178.9, -19.2), at(-178.1, -19.2), at(-178.5, -18.4)]
  rock = [at(177.001, -20.001), at(177.002, -20.001), at(177.002, -20.003)]

  features = [
    point(suva).with_id("suva").with_property("population", 93_970),
    route([suva, apia]).with_property("name", "Suva to Apia"),
    area(outline, holes: [bank, rock]).with_property("name", "Survey area"),
  ]

  written = mapwriter.write(features, precision: 2)
  Console.print(written.geojson)
  for collapse in written.collapsed { Log.line("{collapse}") }
}
