// The exact shape of a path, before it's rounded to the places that the needle can reach.
import ./geometry { Point, point_at }

// A place or a direction, in units of 0.1 mm.
pub data Vector { x: F64, y: F64 }

pub fn Vector.plus(self, other: Vector) -> Vector { Vector { x: @x + other.x, y: @y + other.y } }
pub fn Vector.minus(self, other: Vector) -> Vector { Vector { x: @x - other.x, y: @y - other.y } }
pub fn Vector.times(self, factor: F64) -> Vector { Vector { x: @x * factor, y: @y * factor } }
fn Vector.length(self) -> F64 { @x.hypot(@y) }
fn Vector.toward(self, to: Vector, share: F64) -> Vector { @plus(to.minus(self).times(share)) }

// Returns none if the format can't reach that far.
pub fn Vector.rounded(self) -> Point? { point_at(try @x.round().to_int(), try @y.round().to_int()) }

// Keeps a length that's a whole number of spacings from getting one more through rounding.
const tolerance = 1e-9

// Returns evenly spaced places along the lines through `corners`, from one end to the other, and
// at most `spacing` apart. Lines of no length have none.
pub fn spread(corners: [Vector], spacing: F64) -> List<Vector> {
  require not corners.is_empty(), spacing >= 1.0

  lengths =
    List.filled_by(corners.size - 1, side => corners[side + 1].minus(corners[side]).length())
  total = lengths.sum()
  gaps = (total / spacing - tolerance).ceil().to_int() else panic("the corners are in range")
  if gaps == 0 { return [] }

  var places = List<Vector>(), side = 0, before_side = 0.0
  for gap in 0..gaps {
    distance = total * F64(gap) / F64(gaps)
    while before_side + lengths[side] <= distance {
      before_side += lengths[side]
      side += 1
    }

    places.push(corners[side].toward(corners[side + 1], (distance - before_side) / lengths[side]))
  }

  places + [corners[corners.size - 1]]
}
