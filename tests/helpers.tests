import json
import mapwriter { Feature, Precision }

// One member of a feature, as it's written.
pub fn member(feature: Feature, name: Str, precision: Precision = 6) -> Text {
  document = json.parse(mapwriter.write([feature], precision).geojson)
  document.at("features").item(0).at(name).json()
}

// A feature's geometry in short, such as "Point [1,2]".
pub fn drawn(feature: Feature, precision: Precision = 6) -> Text {
  geometry = json.parse(member(feature, "geometry", precision))
  if geometry.json() == "null" { return "null" }
  "{geometry.at("type").text()} {geometry.at("coordinates").json()}"
}
