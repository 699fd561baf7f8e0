// Cuts a shape into rows.
import ./outline { Path, Vector, to_fine }
import ./runs { Run }
import ./winding { Crossing }

pub data Shape { outline: Path, cutouts: List<Path> = [] }

// A row that grazes a curve magnifies any error in it, so a shape's curves are followed closely.
// This also gives a circle a point at its top, bottom and sides.
pub const detail = 4

// Row k lies at y = k × spacing, before the rows are turned by `angle` degrees.
pub data Rows { spacing: F64, angle: F64 }

// Passes on each stretch of a row that's inside the shape, outside its cutouts and at least
// `margin` from all their paths, from the lowest row up and from left to right.
pub fn Shape.each_stretch<E>(self, rows: Rows, margin: F64, visit: fn(Run) fails E) {
  var sides = sides_of(@outline, 0, rows)
  bottom = sides.map(side => side.low.y).min() else panic("an outline has sides")
  top = sides.map(side => side.high.y).max() else panic("an outline has sides")
  for index, cutout in @cutouts { sides.append(sides_of(cutout, index + 1, rows)) }
  sides.sort_by(side => -side.low.y)

  margins = @cutouts.size + 1  // All that's too near a path counts as one more cutout.
  var near = List<Side>()
  for row in rows.nearest(bottom)..=rows.nearest(top) {
    y = rows.height(row)
    while sides.last() is some(side) and side.low.y - margin <= y {
      near.push(side)
      sides.pop()
    }

    near.retain(side => y <= side.high.y + margin)
    var crossings = near.filter_map(side => side.crossing(y))
    for side in near {
      (left, right) = side.too_near(y, margin) else continue
      crossings.push(Crossing { at: position(left, 0.0), path: margins, is_upward: true })
      crossings.push(Crossing { at: position(right, 0.0), path: margins, is_upward: false })
    }

    for span in winding.filled_spans(crossings, margins + 1) {
      visit(Run { row, left: fine_x(span.start), right: fine_x(span.end) })
    }
  }
}

pub fn Rows.height(self, row: Int) -> F64 { F64(row) * @spacing }

fn Rows.nearest(self, y: F64) -> Int {
  (y / @spacing).round().to_int() else panic("a path's numbers are in range")
}

// Turns a point so that the rows are level. If it only misses a row by floating-point error, it's
// put exactly on that row.
fn Rows.align(self, point: Vector) -> Vector {
  turned = point.turned(-@angle)
  y = @height(@nearest(turned.y))
  if (turned.y - y).abs() < 1e-8 { Vector { ..turned, y } } else { turned }
}

data Side { low: Vector, high: Vector, path: Size, is_upward: Bool, is_curved: Bool }

// These include the line that closes the path.
fn sides_of(path: Path, number: Size, rows: Rows) -> List<Side> {
  (start, end) = (path[0].start(), path[path.size - 1].end())
  var sides = List<Side>(), from = rows.align(start)
  for section in path + [outline.line(end, start)] {
    for point in section.points {
      to = rows.align(point)
      is_upward = from.y < to.y
      (low, high) = if is_upward { (from, to) } else { (to, from) }
      sides.push(Side { low, high, path: number, is_upward, is_curved: section.is_curved })
      from = to
    }
  }

  sides
}

// A row through the end of a side counts as a hair above it, so it crosses only the sides that rise
// from there.
fn Side.crossing(self, y: F64) -> Crossing? {
  x = try x_at_height(y, @low, @high)
  rise = @high.minus(@low)
  Crossing { at: position(x, rise.x.atan2(rise.y)), path: @path, is_upward: @is_upward }
}

fn x_at_height(y: F64, low: Vector, high: Vector) -> F64? {
  if not low.y <= y < high.y { return none }
  low.x + (high.x - low.x) * (y - low.y) / (high.y - low.y)
}

// Returns the ends of the part of a row that's nearer than the margin. Such places are bounded by a
// circle around each end of the side, and a line along each flank.
fn Side.too_near(self, y: F64, margin: F64) -> (F64, F64)? {
  reach = margin - @error()
  if reach <= 0.0 { return none }

  var xs = List<F64>()
  for end in [@low, @high] {
    spare = reach * reach - (y - end.y) * (y - end.y)
    if spare > 0.0 { xs.extend([end.x - spare.sqrt(), end.x + spare.sqrt()]) }
  }

  if @low.y < @high.y {
    aside = @high.minus(@low).left().times(reach)
    if x_at_height(y, @low.plus(aside), @high.plus(aside)) is some(x) { xs.push(x) }
    if x_at_height(y, @low.minus(aside), @high.minus(aside)) is some(x) { xs.push(x) }
  }

  (try xs.min(), try xs.max())
}

// How far it may be from the true path. A place that's exactly the margin from that has to be kept.
fn Side.error(self) -> F64 {
  if @is_curved { outline.curve_error(detail) } else { 1e-5 }
}

// Sides that meet on a row are in the order that they have a hair above it. So a position's low
// bits say how far its side leans to the right, in radians.
fn position(x: F64, lean: F64) -> Int { to_fine(x) * leans + to_fine(lean + 2.0) }
fn fine_x(at: Int) -> Int { at.floor_div(leans) }

const leans = to_fine(4.0)
