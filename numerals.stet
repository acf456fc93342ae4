// Coordinates as decimal text.

import ./geometry/grid { Grid, Longitude, Precision, degree, unit_places }

// Writes a coordinate in degrees, with no exponent, trailing zeros or negative zero.
pub fn add_degrees(edit out: Text, units: Longitude) {
  claim out == old out + numeral(units)

  if units < 0 { out.push('-') }
  out.add_int(units.abs() / degree)

  var rest = units.abs() % degree
  if rest > 0 { out.push('.') }

  spec whole = out.bytes + fraction(rest, unit_places)
  for place in 0..unit_places {
    invariant 0 <= rest < degree and out + fraction(rest, unit_places - place) == whole

    if rest == 0 { break }
    out.push('0' + u8(rest * 10 / degree))
    rest = rest * 10 % degree
  }
}

pub spec fn numeral(units: Int) -> [u8] {
  sign = if units < 0 { "-" } else { "" }
  rest = units.abs() % degree
  sign
    + signed_decimal(units.abs() / degree)
    + if rest > 0 { "." + fraction(rest, unit_places) } else { "" }
}

spec fn fraction(rest: Int, places: Int) -> [u8] {
  decreases places

  if places <= 0 or not 0 < rest < degree { return [] }
  ['0' + u8(rest * 10 / degree)] + fraction(rest * 10 % degree, places - 1)
}

// Whether a reader takes the text for exactly this coordinate, with at most so many decimal places.
pub spec fn reads_as(text: [u8], units: Int, places: Int) -> Bool {
  unsigned = if units < 0 { text[min(1, text.size)..] } else { text }
  point = unsigned.find_where(c => c == '.') else unsigned.size
  whole = unsigned[..point]
  part = unsigned[min(point + 1, unsigned.size)..]
  scale = 10.power(part.size)
  (units >= 0 or text.first() == '-')
    and whole.size > 0
    and are_digits(whole)
    and are_digits(part)
    and part.size <= places
    and (point == unsigned.size or part.size > 0)
    and (value_of_digits(whole, 10) * scale + value_of_digits(part, 10)) * degree
      == units.abs() * scale
}

spec fn are_digits(text: [u8]) -> Bool {
  every c in text { '0' <= c <= '9' }
}

// A coordinate that's on the grid is printed exactly, and within the precision.
pub proof fn numeral_is_exact(units: Longitude, precision: Precision) {
  require units % Grid(precision).step == 0
  claim reads_as(numeral(units), units, precision)

  spec whole = signed_decimal(units.abs() / degree)
  spec rest = units.abs() % degree
  spec part = fraction(rest, unit_places)
  fraction_is_exact(rest, precision, unit_places)
  number_reads_back(units.abs() / degree, 0)
  prove are_digits(whole) and whole.size > 0
  prove (value_of_digits(whole, 10) * 10.power(part.size) + value_of_digits(part, 10)) * degree
    == units.abs() * 10.power(part.size)
}

proof fn fraction_is_exact(rest: Int, needed: Int, places: Int) {
  require 0 <= rest < degree and 0 <= needed <= places <= unit_places
  require rest % 10.power(unit_places - needed) == 0

  spec digits = fraction(rest, places)
  claim are_digits(digits) and digits.size <= needed
  claim value_of_digits(digits, 10) * degree == rest * 10.power(digits.size)

  decreases places

  if rest > 0 {
    prove needed > 0
    prove rest * 10 % degree % 10.power(unit_places - (needed - 1)) == 0
    fraction_is_exact(rest * 10 % degree, needed - 1, places - 1)
    leading_digit('0' + u8(rest * 10 / degree), fraction(rest * 10 % degree, places - 1))
  }
}

proof fn leading_digit(first: u8, others: [u8]) {
  claim value_of_digits([first] + others, 10)
    == digit_of(first) * 10.power(others.size) + value_of_digits(others, 10)

  if others.size > 0 { leading_digit(first, others[..others.size - 1]) }
}
