// Writes shapes the size of a detailed coastline, and checks that they come out whole.

import json
import mapwriter { Position, area, at, route }
import math { tau }
import random

data Wrong { what: Text }

type Rings = List<List<[F64; 2]>>

// A wavy ring around the date line, whose radius averages 30 degrees.
fn coast(size: Int, roughness: F64) -> List<Position> {
  var rng = random.new(1)
  List.filled_by(size, index => {
    angle = tau * F64(index) / F64(size)
    radius = 30.0 + (angle * 97.0).sin() + roughness * (rng.float() - 0.5)
    at(180.0 + radius * angle.cos(), radius * angle.sin())
  })
}

fn coordinates<T: json.Json + Owned>(geojson: Str) -> T {
  json.parse(geojson).at("features").item(0).at("geometry").at("coordinates").decode<T>()
}

fn signed_area(ring: [[F64; 2]]) -> F64 {
  var total = 0.0
  for i in 1..ring.size {
    total += (ring[i - 1][0] - ring[i][0]) * (ring[i - 1][1] + ring[i][1])
  }

  total / 2.0
}

fn check_area(what: Str, polygons: [Rings], expected: F64) {
  total = polygons.sum(rings => rings.sum(ring => signed_area(ring)))
  if not total.is_near(expected, 0.05) {
    fail Wrong { what: "{what} covers {total}, not {expected}" }
  }
}

fn main() {
  ground = tau / 2.0 * (30.0 * 30.0 + 0.5)

  lines = coordinates<Rings>(mapwriter.write([route(coast(1_000_000, 0.0))], 9).geojson)
  if lines.size != 3 or lines.sum(line => line.size) != 1_000_002 {
    fail Wrong { what: "the route" }
  }

  // At three places, this one crosses itself thousands of times.
  rough = mapwriter.write([area(coast(1_000_000, 0.005))], 3)
  if not rough.collapsed.any(collapse => collapse.kind == :crossed) {
    fail Wrong { what: "the report" }
  }

  check_area("the rough coast", coordinates<List<Rings>>(rough.geojson), ground)

  lakes = List.filled_by(90_000, index => {
    (x, y) = (171.0 + F64(index % 300) * 0.07, F64(index / 300) * 0.06 - 9.0)
    corners: List<Position> = [at(x, y), at(x + 0.05, y), at(x, y + 0.05)]
    corners
  })

  holed = mapwriter.write([area(coast(100_000, 0.0), lakes)], 6)
  if not holed.collapsed.is_empty() { fail Wrong { what: "{holed.collapsed[0]}" } }
  check_area(
    "the lake district",
    coordinates<List<Rings>>(holed.geojson),
    ground - 90_000.0 * 0.00125,
  )
}
