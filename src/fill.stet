// Places the holes that fill a shape.
import ./geometry { Point }
import ./outline { Vector, from_fine, to_fine }
import ./runs { Run }
import ./shape { Rows, Shape }

// Its lengths are in units.
pub type Pattern = stitches(rows: Rows, length: F64)

// A hole that has no thread yet.
pub data Place { at: Point, is_joined: Bool }

pub type Refusal = nothing_to_fill | too_many_holes | out_of_range

pub const max_holes = 10_000_000

// No run is shorter than this, and no hole inside one is nearer to its ends.
const shortest_stitch = 5.0

// Keeps floating-point error from deciding a tie.
const tolerance = from_fine(1)

// Returns them in sewing order.
pub fn Pattern.places(self, area: Shape, hole_limit: Size = max_holes) -> List<Place> {
  var places = List<Place>()
  for pass in runs.in_sewing_order(@find_runs(area, hole_limit)) {
    count = @hole_count(pass.run)
    for done in 0..count {
      index = if pass.is_rightward { done } else { count - 1 - done }
      at = @hole(pass.run, index).rounded() else fail Refusal.out_of_range
      is_joined = done > 0 or (pass.follows_on and @can_stitch_up(places[places.size - 1].at, at))
      places.push(Place { at, is_joined })
    }
  }

  places
}

// The holes are counted as their runs are found, so too many are refused before any is made.
fn Pattern.find_runs(self, area: Shape, hole_limit: Size) -> List<Run> {
  :stitches(rows, _) = self
  var found = List<Run>(), holes = 0
  area.each_stretch(rows, stretch => {
    if stretch.right - stretch.left < to_fine(shortest_stitch) { return }
    holes += @hole_count(stretch)
    if holes > hole_limit { fail Refusal.too_many_holes }
    found.push(stretch)
  })

  if found.is_empty() { fail Refusal.nothing_to_fill }
  found
}

fn Pattern.hole_count(self, run: Run) -> Int {
  :stitches(_, length) = self
  2 + inner_holes(run, length).count
}

// A run's holes are numbered from the left.
fn Pattern.hole(self, run: Run, index: Int) -> Vector {
  :stitches(rows, length) = self
  inner = inner_holes(run, length)
  x = if index == 0 {
    from_fine(run.left)
  } else if index <= inner.count {
    (F64(inner.first + index - 1) + stagger(run.row)) * length
  } else {
    from_fine(run.right)
  }

  Vector { x, y: rows.height(run.row) }.turned(rows.angle)
}

// Whether a stitch leads from a run's last hole to the first of one in the next row.
fn Pattern.can_stitch_up(self, from: Point, to: Point) -> Bool {
  :stitches(_, length) = self
  from.distance_to(to) <= length + tolerance
}

// Each row's holes are a quarter of a stitch further right than those below.
fn stagger(row: Int) -> F64 { F64(row) / 4.0 }

fn inner_holes(run: Run, length: F64) -> Multiples {
  shift = stagger(run.row) * length
  (low, high) = (from_fine(run.left) + shortest_stitch, from_fine(run.right) - shortest_stitch)
  multiples_between(low - shift, high - shift, length)
}

// Consecutive multiples of some step, of which the lowest is `first` × that step.
data Multiples { first: Int, count: Size }

fn multiples_between(low: F64, high: F64, step: F64) -> Multiples {
  first = ((low - tolerance) / step).ceil().to_int() else panic("a path's numbers are in range")
  last = ((high + tolerance) / step).floor().to_int() else panic("a path's numbers are in range")
  Multiples { first, count: max(last + 1 - first, 0) }
}
