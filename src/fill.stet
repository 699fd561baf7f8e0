// Places the holes that fill a shape.
import ./geometry { Point }
import ./outline { Vector, from_fine, to_fine }
import ./runs { Run }
import ./shape { Rows, Shape }

// Its lengths are in units.
pub type Pattern = stitches(rows: Rows, length: F64) | sequins(spacing: F64, margin: F64)

// A hole that has no thread yet.
pub data Place { at: Point, is_joined: Bool }

pub type Refusal = nothing_to_fill | too_many_holes | out_of_range

pub const max_holes = 10_000_000

// Keeps floating-point error from deciding a tie.
const tolerance = from_fine(1)

// Returns them in sewing order.
pub fn Pattern.places(self, area: Shape, hole_limit: Size = max_holes) -> List<Place> {
  match self {
    :stitches(rows, length) => fill_with_stitches(area, rows, length, hole_limit)
    :sequins(spacing, margin) => fill_with_sequins(area, spacing, margin, hole_limit)
  }
}

// ## Stitches

// No run of stitches is shorter than this, and no hole inside one is nearer to its ends.
const shortest_stitch = 5.0

fn fill_with_stitches(area: Shape, rows: Rows, length: F64, hole_limit: Size) -> List<Place> {
  var found = List<Run>(), allowance = hole_limit
  area.each_stretch(rows, 0.0, stretch => {
    if stretch.right - stretch.left < to_fine(shortest_stitch) { return }
    spend(edit allowance, 2 + inner_holes(stretch, length).count)
    found.push(stretch)
  })

  sew(
    found,
    rows,
    run => stitch_xs(run, length),
    (from, to) => from.distance_to(to) <= length + tolerance,
  )
}

fn stitch_xs(run: Run, length: F64) -> List<F64> {
  inner = inner_holes(run, length)
  [from_fine(run.left)]
    + List.filled_by(inner.count, index => (F64(inner.first + index) + stagger(run.row)) * length)
    + [from_fine(run.right)]
}

// Each row's holes are a quarter of a stitch further right than those below.
fn stagger(row: Int) -> F64 { F64(row) / 4.0 }

fn inner_holes(run: Run, length: F64) -> Multiples {
  shift = stagger(run.row) * length
  (low, high) = (from_fine(run.left) + shortest_stitch, from_fine(run.right) - shortest_stitch)
  multiples_between(low - shift, high - shift, length)
}

// ## Sequins

fn fill_with_sequins(area: Shape, spacing: F64, margin: F64, hole_limit: Size) -> List<Place> {
  rows = Rows { spacing, angle: 0.0 }
  var found = List<Run>(), allowance = hole_limit
  area.each_stretch(rows, margin, stretch => {
    columns = columns_of(stretch, spacing)
    if columns.count == 0 { return }
    spend(edit allowance, columns.count)

    // A run goes from its first sequin to its last. A cutout between two of them doesn't break it.
    (left, right) = (to_fine(F64(columns.first) * spacing), to_fine(F64(columns.last()) * spacing))
    if found.last() is some(before)
        and before.row == stretch.row
        and columns.first <= columns_of(before, spacing).last() + 1 {
      found[found.size - 1].right = right
    } else {
      found.push(Run { row: stretch.row, left, right })
    }
  })

  sew(found, rows, run => sequin_xs(run, spacing), (from, to) => from.x == to.x)
}

fn sequin_xs(run: Run, spacing: F64) -> List<F64> {
  columns = columns_of(run, spacing)
  List.filled_by(columns.count, index => F64(columns.first + index) * spacing)
}

fn columns_of(run: Run, spacing: F64) -> Multiples {
  multiples_between(from_fine(run.left), from_fine(run.right), spacing)
}

// ## Both patterns

// The holes are counted as their runs are found, so too many are refused before any is made.
fn spend(edit allowance: Size, holes: Int) {
  allowance = Size.of(allowance - holes) else fail Refusal.too_many_holes
}

// `xs_of` gives a run's holes from left to right. `can_stitch_up` says whether a stitch may lead
// from a run's last hole to the first of one in the next row.
fn sew(
  found: [Run],
  rows: Rows,
  xs_of: fn(Run) -> List<F64>,
  can_stitch_up: fn(Point, Point) -> Bool,
) -> List<Place> {
  if found.is_empty() { fail Refusal.nothing_to_fill }

  var places = List<Place>()
  for pass in runs.in_sewing_order(found) {
    y = rows.height(pass.run.row)
    var holes = xs_of(pass.run).map(x => Vector { x, y }.turned(rows.angle))
    if not pass.is_rightward { holes.reverse() }
    for done, hole in holes {
      at = hole.rounded() else fail Refusal.out_of_range
      is_joined = done > 0 or (pass.follows_on and can_stitch_up(places[places.size - 1].at, at))
      places.push(Place { at, is_joined })
    }
  }

  places
}

// Consecutive multiples of some step, of which the lowest is `first` × that step.
data Multiples { first: Int, count: Size }

fn Multiples.last(self) -> Int { @first + @count - 1 }

fn multiples_between(low: F64, high: F64, step: F64) -> Multiples {
  first = ((low - tolerance) / step).ceil().to_int() else panic("a path's numbers are in range")
  last = ((high + tolerance) / step).floor().to_int() else panic("a path's numbers are in range")
  Multiples { first, count: max(last + 1 - first, 0) }
}
