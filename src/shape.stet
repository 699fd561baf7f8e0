// Cuts a shape into rows.
import ./outline { Vector, to_fine }
import ./runs { Run }
import ./winding { Crossing }

// Each section starts where the one before ends.
pub type Path = List<List<Vector>>

pub data Shape { outline: Path, cutouts: List<Path> = [] }

// Row k lies at y = k × spacing, before the rows are turned by `angle` degrees.
pub data Rows { spacing: F64, angle: F64 }

// Passes on each stretch of a row that's inside the shape and outside its cutouts, from the lowest
// row up and from left to right. Their ends are on the fine grid, and are measured along the rows.
pub fn Shape.each_stretch<E>(self, rows: Rows, visit: fn(Run) fails E) {
  var sides = sides_of(@outline, 0, rows)
  bottom = sides.map(side => side.low.y).min() else panic("an outline has sides")
  top = sides.map(side => side.high.y).max() else panic("an outline has sides")
  for index, cutout in @cutouts { sides.append(sides_of(cutout, index + 1, rows)) }
  sides.sort_by(side => -side.low.y)

  var near = List<Side>()
  for row in rows.nearest(bottom)..=rows.nearest(top) {
    y = rows.height(row)
    while sides.last() is some(side) and side.low.y <= y {
      near.push(side)
      sides.pop()
    }

    near.retain(side => y <= side.high.y)
    crossings = near.filter_map(side => side.crossing(y))
    for span in winding.filled_spans(crossings, @cutouts.size + 1) {
      visit(Run { row, left: fine_x(span.start), right: fine_x(span.end) })
    }
  }
}

pub fn Rows.height(self, row: Int) -> F64 { F64(row) * @spacing }

fn Rows.nearest(self, y: F64) -> Int {
  (y / @spacing).round().to_int() else panic("a path's numbers are in range")
}

// Turns a corner so that the rows are level. If it only misses a row by floating-point error, it's
// put exactly on that row.
fn Rows.align(self, corner: Vector) -> Vector {
  turned = corner.turned(-@angle)
  y = @height(@nearest(turned.y))
  if (turned.y - y).abs() < 1e-8 { Vector { ..turned, y } } else { turned }
}

data Side { low: Vector, high: Vector, path: Size, is_upward: Bool }

// These include the line that closes the path.
fn sides_of(path: Path, number: Size, rows: Rows) -> List<Side> {
  var sides = List<Side>(), from = rows.align(path[0][0])
  for section in path + [[path[0][0]]] {
    for corner in section {
      to = rows.align(corner)
      is_upward = from.y < to.y
      (low, high) = if is_upward { (from, to) } else { (to, from) }
      sides.push(Side { low, high, path: number, is_upward })
      from = to
    }
  }

  sides
}

// A row on a corner counts as a hair above it, so it crosses only the sides that rise from there.
fn Side.crossing(self, y: F64) -> Crossing? {
  if not @low.y <= y < @high.y { return none }
  rise = @high.minus(@low)
  x = @low.x + rise.x * (y - @low.y) / rise.y
  Crossing { at: position(x, rise.x.atan2(rise.y)), path: @path, is_upward: @is_upward }
}

// Sides that meet on a row are in the order that they have a hair above it. So a position's low
// bits say how far its side leans to the right, in radians.
fn position(x: F64, lean: F64) -> Int { to_fine(x) * leans + to_fine(lean + 2.0) }
fn fine_x(at: Int) -> Int { at.floor_div(leans) }

const leans = to_fine(4.0)
