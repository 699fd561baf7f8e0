// Places the holes that fill a shape.
import ./geometry { Point }
import ./outline { Vector, from_fine, to_fine }
import ./runs { Run }
import ./shape { Rows, Shape }

// Its lengths are in units. A run of stitches has its ends on the fine grid, and a run of sequins
// has them in multiples of the spacing.
pub type Pattern = stitches(rows: Rows, length: F64) | sequins(spacing: F64, margin: F64)

// A hole that has no thread yet.
pub data Place { at: Point, is_joined: Bool }

pub type Refusal = nothing_to_fill | too_many_holes | out_of_range

pub const max_holes = 10_000_000

// No run of stitches is shorter than this, and no hole inside one is nearer to its ends.
const shortest_stitch = 5.0

// Keeps floating-point error from deciding a tie.
const tolerance = from_fine(1)

// Returns them in sewing order.
pub fn Pattern.places(self, area: Shape, hole_limit: Size = max_holes) -> List<Place> {
  var places = List<Place>()
  for pass in runs.in_sewing_order(@find_runs(area, hole_limit)) {
    var holes = @holes(pass.run)
    if not pass.is_rightward { holes.reverse() }
    for done, hole in holes {
      at = hole.rounded() else fail Refusal.out_of_range
      is_joined = done > 0 or (pass.follows_on and @can_stitch_up(places[places.size - 1].at, at))
      places.push(Place { at, is_joined })
    }
  }

  places
}

// The holes are counted as their runs are found, so too many are refused before any is made.
fn Pattern.find_runs(self, area: Shape, hole_limit: Size) -> List<Run> {
  var found = List<Run>(), holes = 0
  area.each_stretch(@rows(), @margin(), stretch => {
    run = @run_in(stretch) else return
    holes += @hole_count(run)
    if holes > hole_limit { fail Refusal.too_many_holes }

    // A cutout that falls between two sequins doesn't break their run.
    if self is :sequins(_, _)
        and found.last() is some(last)
        and last.row == run.row
        and run.left <= last.right + 1 {
      found[found.size - 1].right = run.right
    } else {
      found.push(run)
    }
  })

  if found.is_empty() { fail Refusal.nothing_to_fill }
  found
}

fn Pattern.rows(self) -> Rows {
  match self {
    :stitches(rows, _) => rows
    :sequins(spacing, _) => Rows { spacing, angle: 0.0 }
  }
}

fn Pattern.margin(self) -> F64 {
  match self {
    :stitches(_, _) => 0.0
    :sequins(_, margin) => margin
  }
}

fn Pattern.run_in(self, stretch: Run) -> Run? {
  match self {
    :stitches(_, _) => if stretch.right - stretch.left < to_fine(shortest_stitch) {
      none
    } else {
      stretch
    }
    :sequins(spacing, _) => {
      Multiples { first, count } =
        multiples_between(from_fine(stretch.left), from_fine(stretch.right), spacing)
      if count == 0 { none } else { Run { ..stretch, left: first, right: first + count - 1 } }
    }
  }
}

fn Pattern.hole_count(self, run: Run) -> Int {
  match self {
    :stitches(_, length) => 2 + inner_holes(run, length).count
    :sequins(_, _) => run.right - run.left + 1
  }
}

// Returns a run's holes from left to right.
fn Pattern.holes(self, run: Run) -> List<Vector> {
  xs = match self {
    :stitches(_, length) => {
      inner = inner_holes(run, length)
      [from_fine(run.left)]
        + List.filled_by(
          inner.count,
          index => (F64(inner.first + index) + stagger(run.row)) * length,
        )
        + [from_fine(run.right)]
    }
    :sequins(spacing, _) =>
      List.filled_by(@hole_count(run), index => F64(run.left + index) * spacing)
  }

  rows = @rows()
  xs.map(x => Vector { x, y: rows.height(run.row) }.turned(rows.angle))
}

// Whether a stitch leads from a run's last hole to the first of one in the next row.
fn Pattern.can_stitch_up(self, from: Point, to: Point) -> Bool {
  match self {
    :stitches(_, length) => from.distance_to(to) <= length + tolerance
    :sequins(_, _) => from.x == to.x
  }
}

// Each row's holes are a quarter of a stitch further right than those below.
fn stagger(row: Int) -> F64 { F64(row) / 4.0 }

fn inner_holes(run: Run, length: F64) -> Multiples {
  shift = stagger(run.row) * length
  (low, high) = (from_fine(run.left) + shortest_stitch, from_fine(run.right) - shortest_stitch)
  multiples_between(low - shift, high - shift, length)
}

// Consecutive multiples of some step, of which the lowest is `first` × that step.
data Multiples { first: Int, count: Size }

fn multiples_between(low: F64, high: F64, step: F64) -> Multiples {
  first = ((low - tolerance) / step).ceil().to_int() else panic("a path's numbers are in range")
  last = ((high + tolerance) / step).floor().to_int() else panic("a path's numbers are in range")
  Multiples { first, count: max(last + 1 - first, 0) }
}
