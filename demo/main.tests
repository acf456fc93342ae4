import json
import system { FakeLog, FakeStdout }

test "the route and the area are cut, and the map is a narrow one" {
  var stdout = FakeStdout.new()
  code = with Console = edit stdout, Log = FakeLog.new() { main() }
  expect code == 0

  map = json.parse(stdout.out)
  expect map.at("bbox").json() == "[176,-21,-171.75,-13.85]"
  expect map.at("features").list(f: feature => feature.at("geometry").at("type").text())
    == ["Point", "MultiLineString", "MultiPolygon"]
}
