// The exact shape of a path, before it's rounded to the places that the needle can reach.
import math { tau }
import ./geometry { Point, point_at }

// A place or a direction, in units of 0.1 mm.
pub data Vector { x: F64, y: F64 }

pub fn Vector.plus(self, other: Vector) -> Vector { Vector { x: @x + other.x, y: @y + other.y } }
pub fn Vector.minus(self, other: Vector) -> Vector { Vector { x: @x - other.x, y: @y - other.y } }
pub fn Vector.times(self, factor: F64) -> Vector { Vector { x: @x * factor, y: @y * factor } }
fn Vector.over(self, divisor: F64) -> Vector { Vector { x: @x / divisor, y: @y / divisor } }
fn Vector.length(self) -> F64 { @x.hypot(@y) }
fn Vector.turned_left(self) -> Vector { Vector { x: -@y, y: @x } }
fn Vector.toward(self, to: Vector, share: F64) -> Vector { @plus(to.minus(self).times(share)) }

// The unit vector that points to its left.
pub fn Vector.left(self) -> Vector { @over(@length()).turned_left() }

// Counterclockwise about (0, 0).
pub fn Vector.turned(self, degrees: F64) -> Vector {
  angle = degrees.to_radians()
  @times(angle.cos()).plus(@turned_left().times(angle.sin()))
}

// How far it has to turn counterclockwise to point the other's way, from -180 to 180.
pub fn Vector.degrees_to(self, other: Vector) -> F64 {
  (@x * other.y - @y * other.x).atan2(@x * other.x + @y * other.y).to_degrees()
}

// Returns none if they're the same place, apart from floating-point error.
pub fn Vector.heading_to(self, to: Vector) -> Vector? {
  way = to.minus(self)
  if way.length() < from_fine(1) { none } else { way }
}

// Returns none if the format can't reach that far.
pub fn Vector.rounded(self) -> Point? { point_at(try nearest_unit(@x), try nearest_unit(@y)) }

// Paths often meet halfway between two units, each with its own floating-point error. Rounding to
// a much finer grid first removes that error, so they all go down the same hole.
fn nearest_unit(units: F64) -> Int? { ((units * fine_steps).round() / fine_steps).round().to_int() }

const fine_steps = F64(1 << 20)

// Measures on that finer grid, where lengths that should be equal are.
pub fn to_fine(units: F64) -> Int {
  (units * fine_steps).round().to_int() else panic("a path's numbers are in range")
}

pub fn from_fine(steps: Int) -> F64 { F64(steps) / fine_steps }

// How many times more lines than usual follow a curve.
pub type Detail = Int where it >= 1

// Each section starts where the one before ends.
pub type Path = List<Section>

// A line, or the short lines that follow a curve. It has no headings if it has no length.
pub data Section { points: List<Vector>, is_curved: Bool, headings: Headings? }

// The true directions at a section's ends, which a curve's short lines only come near.
pub data Headings { start: Vector, end: Vector }

pub fn Section.start(self) -> Vector { @points[0] }
pub fn Section.end(self) -> Vector { @points[@points.size - 1] }

pub fn line(from: Vector, to: Vector) -> Section {
  Section { points: [from, to], is_curved: false, headings: headings_of([from, to]) }
}

// Each end heads for, or comes from, the nearest control point that's somewhere else.
fn headings_of(controls: [Vector]) -> Headings? {
  (from, to) = (controls[0], controls[controls.size - 1])
  Headings {
    start: try controls.filter_map(control => from.heading_to(control)).first(),
    end: try controls.filter_map(control => control.heading_to(to)).last(),
  }
}

// A cubic Bézier curve.
pub fn curve(from: Vector, first: Vector, second: Vector, to: Vector, detail: Detail) -> Section {
  length = first.minus(from).length() + second.minus(first).length() + to.minus(second).length()
  sides = detail * sides_for(length)
  points = List.filled_by(sides, side => {
    share = F64(side) / F64(sides)
    middle = first.toward(second, share)
    early = from.toward(first, share).toward(middle, share)
    late = middle.toward(second.toward(to, share), share)
    early.toward(late, share)
  })

  Section {
    points: points + [to],
    is_curved: true,
    headings: headings_of([from, first, second, to]),
  }
}

// It goes counterclockwise from its rightmost point.
pub fn circle(center: Vector, radius: F64, detail: Detail) -> Section {
  sides = detail * sides_for(tau * radius)
  points = List.filled_by(sides + 1, side => {
    angle = tau * F64(side % sides) / F64(sides)
    center.plus(Vector { x: angle.cos(), y: angle.sin() }.times(radius))
  })

  up = center.heading_to(points[0])?.left()
  Section {
    points,
    is_curved: true,
    headings: up.map(heading => Headings { start: heading, end: heading }),
  }
}

// A line's distance from its curve falls with the square of their number. With this many it's
// under a tenth of a unit.
fn sides_for(length: F64) -> Int {
  4 + ((4.0 * length.sqrt()).to_int() else panic("a curve's points are in range"))
}

// No line is further than this from its curve.
pub fn curve_error(detail: Detail) -> F64 { 0.1 / F64(detail * detail) }

// Keeps a length that's a whole number of spacings from getting one more through rounding.
const tolerance = 1e-9

// A place on a path, and the unit vector that points to the path's left there.
pub data Station { at: Vector, left: Vector }

// Returns evenly spaced stations along the lines through `points`, from one end to the other, and
// at most `spacing` apart. Lines of no length have none.
pub fn spread(points: [Vector], spacing: F64) -> List<Station> {
  require not points.is_empty(), spacing >= 1.0

  lengths = List.filled_by(points.size - 1, side => points[side + 1].minus(points[side]).length())
  total = lengths.sum()
  gaps = (total / spacing - tolerance).ceil().to_int() else panic("the points are in range")
  if gaps == 0 { return [] }

  var stations = List<Station>(), side = 0, before_side = 0.0
  for gap in 0..gaps {
    distance = total * F64(gap) / F64(gaps)
    while before_side + lengths[side] <= distance {
      before_side += lengths[side]
      side += 1
    }

    heading = points[side + 1].minus(points[side]).over(lengths[side])
    at = points[side].plus(heading.times(distance - before_side))
    stations.push(Station { at, left: heading.turned_left() })
  }

  last = lengths.find_last_where(length => length > 0.0) else panic("the lines have a length")
  final_heading = points[last + 1].minus(points[last]).over(lengths[last])
  stations.push(Station { at: points[last + 1], left: final_heading.turned_left() })
  stations
}
