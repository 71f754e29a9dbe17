// Every length in the rules is a whole number of microns, so that sums are exact.

pub const mm = 1000

// A drawing's figures have two decimals.
pub const hundredth = 10

// One mark on a handwheel's dial, in microns.
pub const division = 50
pub const divisions_per_turn = 100

pub table Axis | label: Str {
  x            | "X"
  y            | "Y"
}

// X grows to the right, and Y grows away from the student.
pub data Point { x: Int = 0, y: Int = 0 }

pub fn Point.along(self, axis: Axis) -> Int {
  if axis == :x { @x } else { @y }
}

pub fn Point.plus(self, other: Point) -> Point { Point { x: @x + other.x, y: @y + other.y } }

pub fn Point.minus(self, other: Point) -> Point { Point { x: @x - other.x, y: @y - other.y } }

pub fn Point.dot(self, other: Point) -> Int { @x * other.x + @y * other.y }

pub fn Point.length_squared(self) -> Int { @x * @x + @y * @y }

pub fn Point.is_within(self, limit: Int) -> Bool { @length_squared() <= limit * limit }

// This rounds up, so a miss that's over a limit never prints as if it were on the limit.
pub fn Point.length(self) -> Int {
  claim result >= 0 and @x * @x + @y * @y <= result * result
  claim result == 0 or (result - 1) * (result - 1) < @x * @x + @y * @y

  squared = @length_squared()
  if squared == 0 { 0 } else { (squared - 1).isqrt() + 1 }
}

// This is for claims, and so shares no arithmetic with the code that they check.
pub spec fn squared_distance(from: Point, to: Point) -> Int {
  (to.x - from.x) * (to.x - from.x) + (to.y - from.y) * (to.y - from.y)
}

pub fn in_mm(microns: Int) -> F64 { F64(microns) / 1000.0 }

// Millimeters with a true minus sign, which is left off whatever rounds to zero.
pub fn mm_text(microns: Int, places: Int = 2) -> Text {
  size = in_mm(microns.abs()).round_to(places)
  sign = if microns < 0 and size > 0.0 { "−" } else { "" }
  "{sign}{size.to_fixed(places)}"
}

pub fn signed_mm_text(microns: Int, places: Int = 2) -> Text {
  sign = if in_mm(microns).round_to(places) > 0.0 { "+" } else { "" }
  "{sign}{mm_text(microns, places: places)}"
}

// For a size, a radius or a dial's setting, which is a whole or a half millimeter.
fn short_places(microns: Int) -> Int {
  if microns % mm == 0 { 0 } else { 1 }
}

pub fn short_mm_text(microns: Int) -> Text { mm_text(microns, places: short_places(microns)) }

pub fn setting_text(microns: Int) -> Text { signed_mm_text(microns, places: short_places(microns)) }

expect Point {}.length() == 0
expect Point { x: -300, y: 400 }.length() == 500
expect Point { x: 150, y: 1 }.length() == 151
expect mm_text(-3050) == "−3.05"
expect mm_text(-4) == "0.00"
expect signed_mm_text(4) == "0.00"
expect signed_mm_text(4, places: 3) == "+0.004"
expect [-2500, 0, 3000].map(setting_text) == ["−2.5", "0", "+3"]
