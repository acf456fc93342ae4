// Times a million tiles that cover the world, and counts their positions. The limit leaves room for
// a slow machine.

import mapwriter { box }

data Wrong { what: Text }

const across = 1000

// The columns start off the date line, so one of them is cut.
fn meridian(column: Int) -> F64 { 0.1 + 360.0 * F64(column) / F64(across) }

fn parallel(row: Int) -> F64 { 180.0 * F64(row) / F64(across) - 90.0 }

fn main() {
  tiles = List.filled_by(across * across, index => {
    (column, row) = (index % across, index / across)
    box(meridian(column), parallel(row), meridian(column + 1), parallel(row + 1))
  })

  start = Clock.monotonic()
  written = mapwriter.write(tiles, 6)
  time = Clock.monotonic() - start
  Log.line("{tiles.size} tiles in {time}")

  if written.collapsed.first() is some(collapse) { fail Wrong { what: "{collapse}" } }
  if time > 30s { fail Wrong { what: "the time" } }
  if not written.geojson.starts_with(`{"type":"FeatureCollection","bbox":[-180,-90,180,90],`) {
    fail Wrong { what: "the bounding box" }
  }

  if written.geojson.count("],[") + tiles.size != 5 * (tiles.size + across) {
    fail Wrong { what: "the number of positions" }
  }
}
