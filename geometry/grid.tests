import ../numerals { add_degrees }

fn rounded(degrees: F64, precision: Precision) -> Text {
  point = Point { x: longitude(degrees) else panic("not finite"), y: 0 }
  var out = ""
  add_degrees(edit out, Grid(precision).round(point).x)
  out
}

test "a coordinate is rounded as the decimal that it prints as" {
  expect rounded(12.3456789, 6) == "12.345679"
  expect rounded(1.005, 2) == "1.01"
  expect rounded(0.49999999999999994, 0) == "0"
  expect rounded(-0.5000000000000001, 0) == "-1"
  expect rounded(179.123456789012, 12) == "179.123456789012"
}

test "halves round east" { expect rounded(2.5, 0) == "3" and rounded(-2.5, 0) == "-2" }

test "numbers are written plainly" {
  expect rounded(10.0, 6) == "10" and rounded(-0.05, 6) == "-0.05"
  expect rounded(1e-9, 12) == "0.000000001"
  expect rounded(each(-0.0, -0.0004, -1e-300, 5e-324), 3) == "0"
}

test "a longitude beyond the date line wraps" {
  expect longitude(each(190.1, 550.1, -529.9)) == longitude(-169.9)
  expect rounded(180.0, 0) == "180" and rounded(-180.0, 0) == "-180"
  expect rounded(9e15, 0) == "0" and rounded(1e22, 0) == "-80"
}

test "only finite longitudes, and latitudes between the poles, are read" (degrees: F64) {
  expect (longitude(degrees) is not none) == degrees.is_finite()
  expect (latitude(degrees) is not none) == (degrees.abs() <= 90.0)
}

test "a written number is near, and is written the same way again" (
  units: Longitude,
  precision: Precision,
) {
  degrees = F64.from_decimal(units, -13)
  text = rounded(degrees, precision)
  written = text.to_float() else panic("not a number")
  expect (written - degrees).abs() <= F64.from_decimal(5, -precision - 1) + 1e-13
  expect (text.cut('.').1 else "").size <= precision
  expect rounded(written, precision) == text
}
