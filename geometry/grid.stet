// Coordinates as whole numbers, so that all the geometry is exact.

// A unit is one decimal place finer than the finest precision, so half a step is a whole number.
pub const degree = 10_000_000_000_000
pub const unit_places = 13

pub const quarter_turn = 90 * degree
pub const half_turn = 180 * degree
pub const full_turn = 360 * degree

// Decimal places. An F64 is good for 15 digits, and a longitude has three before its point.
pub type Precision = Int where 0 <= it <= 12

pub type Longitude = Int where -half_turn <= it <= half_turn
pub type Latitude = Int where -quarter_turn <= it <= quarter_turn

// Points are ordered from west to east, and then from south to north.
pub data Point { x: Longitude, y: Latitude }

pub Point is Ordered

// The same for longitudes 180 and -180, which are one place.
pub fn Point.on_globe(self) -> Point {
  if @x == -half_turn { Point { ..self, x: half_turn } } else { self }
}

pub fn Point.is_pole(self) -> Bool { @y.abs() == quarter_turn }

// The points that can be written at one precision. They are `step` units apart, and the date line
// and the poles are among them.
pub type Grid { pub readonly step: Int } where 10 <= step <= degree
  claim @step % 2 == 0 and quarter_turn % @step == 0
  claim half_turn % @step == 0 and -half_turn % @step == 0

pub fn Grid.new(precision: Precision) -> Grid {
  claim result.step * 10.power(precision) == degree

  Grid { step: 10.pow(unit_places - precision) }
}

pub spec fn Grid.has(self, point: Point) -> Bool { point.x % @step == 0 and point.y % @step == 0 }

pub spec fn Grid.has_all(self, points: [Point]) -> Bool {
  every point in points { @has(point) }
}

// Halves round east and north. Unlike rounding them away from zero, that treats every part of the
// map alike, so it can't stretch a segment of exactly 180 degrees into a longer one.
pub fn Grid.round(self, point: Point) -> Point {
  claim @is_nearest(result.x, point.x) and @is_nearest(result.y, point.y)

  Point { x: @nearest(point.x), y: @nearest(point.y) }
}

fn Grid.nearest(self, units: Longitude) -> Longitude {
  claim @is_nearest(result, units)
  claim if -quarter_turn <= units <= quarter_turn { -quarter_turn <= result <= quarter_turn }

  rounded = (units + @step / 2).floor_div(@step) * @step

  // The poles are on the grid, so rounding can't go past one.
  proof multiples_differ_by_a_step(quarter_turn, rounded, @step)
  rounded
}

pub spec fn Grid.is_nearest(self, rounded: Int, exact: Int) -> Bool {
  rounded % @step == 0 and -@step < 2 * (rounded - exact) <= @step
}

proof fn multiples_differ_by_a_step(a: Int, b: Int, step: Int) {
  require step > 0 and a % step == 0 and b % step == 0
  claim a == b or (b - a).abs() >= step
}

// The coordinate that is `part / whole` of the way from one to another, rounded down to a unit.
pub fn between(from: Longitude, to: Longitude, part: i128, whole: i128) -> Longitude {
  require 0 <= part <= whole and whole > 0
  claim min(from, to) <= result <= max(from, to)
  claim (result - from) * whole <= (to - from) * part < (result - from + 1) * whole

  if from <= to {
    from + Int(i128(to - from).mul_div(part, whole, :floor) else never)
  } else {
    to + Int(i128(from - to).mul_div(whole - part, whole, :floor) else never)
  }
}

// Wraps a longitude that is beyond the date line. Returns none for NaN and the infinities.
pub fn longitude(degrees: F64) -> Longitude? {
  claim never panics

  // Floats this large are whole numbers, so their remainder is exact.
  units = try to_units(if degrees.abs() >= 1e16 { degrees.floor_mod(360.0) } else { degrees })
  if -half_turn <= units <= half_turn { return Int(units) }
  (Int(units.floor_mod(full_turn)) + half_turn) % full_turn - half_turn
}

// Returns none for anything that isn't from -90 to 90.
pub fn latitude(degrees: F64) -> Latitude? {
  claim never panics

  // The floats just above 90 would round down to it.
  if degrees > 90.0 { return none }
  units = try to_units(degrees)
  if -quarter_turn <= units <= quarter_turn { Int(units) } else { none }
}

pub fn to_degrees(units: Longitude) -> F64 { F64(units) / F64(degree) }

// Converts the decimal that a float prints as, so that 1.005 is a tie and 190.1 wraps to exactly
// -169.9. It rounds down, which can't change the result of a later `round`. Returns none if the
// float isn't finite, or is too large.
fn to_units(degrees: F64) -> i128? {
  (digits, exponent) = try degrees.decimal_digits()
  shift = exponent + unit_places
  if shift >= 0 {
    half = try 10.checked_pow(shift / 2)
    return (i128(digits) * half).checked_mul(try 10.checked_pow(shift - shift / 2))
  }

  // There are at most 17 digits, so any longer shift gives the same answer as this one.
  digits.floor_div(10.pow(min(-shift, 18)))
}
