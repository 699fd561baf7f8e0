// Places on the cloth. Lengths are in units of 0.1 mm, x runs to the right and y runs up.

pub const units_per_mm = 10

// A length as people write it. Its `units` are ours.
pub type Millimeters = Decimal(1)

pub fn in_mm(units: Int) -> Millimeters { Millimeters.units(units) }

// The file format keeps a coordinate in 16 bits. The range is symmetric, so a mirror image fits.
pub const max_coordinate = 32_767

pub type Coordinate = Int where -max_coordinate <= it <= max_coordinate
pub type Length = Int where 0 <= it <= 2 * max_coordinate

pub data Point { x: Coordinate, y: Coordinate }

pub fn Point.describe(self) -> Text { "({in_mm(@x)}, {in_mm(@y)})" }

pub const origin = Point { x: 0, y: 0 }

// Returns none if the format can't reach that far.
pub fn point_at(x: Int, y: Int) -> Point? {
  Point { x: try Coordinate.of(x), y: try Coordinate.of(y) }
}

// The larger of the horizontal and the vertical distance.
pub fn Point.span_to(self, other: Point) -> Length {
  max((other.x - @x).abs(), (other.y - @y).abs())
}

pub fn Point.distance_to(self, other: Point) -> F64 {
  claim 0.0 <= result <= 93_000.0  // From corner to corner of the format's range.

  (dx, dy) = (other.x - @x, other.y - @y)
  F64(dx * dx + dy * dy).sqrt()
}

pub fn Point.is_within(self, limit: Length, other: Point) -> Bool {
  (dx, dy) = (other.x - @x, other.y - @y)
  dx * dx + dy * dy <= limit * limit
}

pub fn Point.is_nearer_than(self, limit: Length, other: Point) -> Bool {
  (dx, dy) = (other.x - @x, other.y - @y)
  dx * dx + dy * dy < limit * limit
}

// Where a straight move has got to after `done` of its `parts` equal parts.
pub fn Point.toward(self, to: Point, done: Length, parts: Length) -> Point {
  require done <= parts, parts >= 1

  Point { x: interpolate(@x, to.x, done, parts), y: interpolate(@y, to.y, done, parts) }
}

// Each point is worked out from the ends, and not from the one before, so rounding never builds up.
fn interpolate(from: Coordinate, to: Coordinate, done: Length, parts: Length) -> Coordinate {
  require done <= parts, parts >= 1
  claim min(from, to) <= result <= max(from, to)

  from + ((to - from) * done).floor_div(parts)
}

pub data Bounds { low: Point, high: Point } where low.x <= high.x, low.y <= high.y

pub fn Bounds.width(self) -> Length { @high.x - @low.x }
pub fn Bounds.height(self) -> Length { @high.y - @low.y }

pub spec fn Bounds.has(self, point: Point) -> Bool {
  @low.x <= point.x <= @high.x and @low.y <= point.y <= @high.y
}

pub fn Bounds.including(self, point: Point) -> Bounds {
  Bounds {
    low: Point { x: min(@low.x, point.x), y: min(@low.y, point.y) },
    high: Point { x: max(@high.x, point.x), y: max(@high.y, point.y) },
  }
}

// The area that the needle can reach, whose center is the origin.
pub data Hoop { half_width: HalfSide, half_height: HalfSide }

pub type HalfSide = Int where 1 <= it <= max_coordinate

pub fn Hoop.holds(self, x: Int, y: Int) -> Bool {
  -@half_width <= x <= @half_width and -@half_height <= y <= @half_height
}
