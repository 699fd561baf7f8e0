// Lays overlapping hoop positions over a design, in rows and columns.
import ./geometry { Bounds, Coordinate, HalfSide, Hoop, Length, Point, max_coordinate, origin }

// Two neighbors have to share enough cloth for an alignment mark.
pub const min_overlap = 40

// `shift` is how far the positions are moved from where they'd be if they were centered.
pub data Hooping { hoop: Hoop, overlap: Length, shift: Point = origin }
  where min_overlap <= overlap <= min(hoop.half_width, hoop.half_height)

// A position's number. They count along each row, starting with the bottom one.
pub type Cell = Size

pub type Grid { columns: Axis, rows: Axis }

// To reach the design's edge, a shifted position would need a center that a file can't hold.
pub data CenterOutOfRange {}

// The bounds come within half a hoop of the furthest that the format can reach.
pub spec fn is_near_limit(bounds: Bounds, hoop: Hoop) -> Bool {
  max(-bounds.low.x, bounds.high.x) + hoop.half_width > max_coordinate
    or max(-bounds.low.y, bounds.high.y) + hoop.half_height > max_coordinate
}

// Moves the centered grid by the shift, and adds positions wherever that uncovers the bounds.
pub fn covering(bounds: Bounds, hooping: Hooping) -> Grid {
  claim never panics
  claim if succeeds { result.covers(bounds, hooping) }
  claim if hooping.shift == origin { succeeds and result == centered(bounds, hooping) }
  claim if fails { is_near_limit(bounds, hooping.hoop) }

  // Any position that's added is a whole number of strides from the moved ones.
  claim if succeeds {
    result.is_in_step_with(centered(bounds, hooping), hooping.shift)
  }

  // Nothing is added or left out if the moved grid covers the bounds.
  claim every moved: Grid {
    if moved.is_moved_from(centered(bounds, hooping), hooping.shift)
        and moved.covers(bounds, hooping) {
      succeeds and result == moved
    }
  }

  Grid { columns, rows } = centered(bounds, hooping)
  Grid {
    columns: columns.shifted(hooping.shift.x, bounds.low.x, bounds.high.x, hooping.hoop.half_width),
    rows: rows.shifted(hooping.shift.y, bounds.low.y, bounds.high.y, hooping.hoop.half_height),
  }
}

// Returns the smallest grid that covers the bounds, centered on them.
fn centered(bounds: Bounds, hooping: Hooping) -> Grid {
  claim result.covers(bounds, hooping)

  Grid {
    columns: Axis.new(bounds.low.x, bounds.high.x, hooping.hoop.half_width, hooping.overlap),
    rows: Axis.new(bounds.low.y, bounds.high.y, hooping.hoop.half_height, hooping.overlap),
  }
}

pub spec fn Grid.covers(self, bounds: Bounds, hooping: Hooping) -> Bool {
  @columns.covers(bounds.low.x, bounds.high.x, hooping.hoop.half_width, hooping.overlap)
    and @rows.covers(bounds.low.y, bounds.high.y, hooping.hoop.half_height, hooping.overlap)
}

spec fn Grid.is_moved_from(self, before: Grid, shift: Point) -> Bool {
  @columns.is_moved_from(before.columns, shift.x) and @rows.is_moved_from(before.rows, shift.y)
}

spec fn Grid.is_in_step_with(self, before: Grid, shift: Point) -> Bool {
  @columns.is_in_step_with(before.columns, shift.x) and @rows.is_in_step_with(before.rows, shift.y)
}

pub spec fn Grid.is_spaced_for(self, hooping: Hooping) -> Bool {
  @columns.stride == 2 * hooping.hoop.half_width - hooping.overlap
    and @rows.stride == 2 * hooping.hoop.half_height - hooping.overlap
}

pub fn Grid.cell_count(self) -> Size { @columns.count * @rows.count }

pub fn Grid.center(self, cell: Cell) -> Point {
  require cell < @cell_count()
  claim never panics

  Point { x: @columns.center(cell % @columns.count), y: @rows.center(cell / @columns.count) }
}

pub type Side = right | left | above | below

pub fn Grid.neighbor(self, cell: Cell, side: Side) -> Cell? {
  require cell < @cell_count()
  claim never panics
  claim if result is some(next) { next < @cell_count() }

  (column, row) = (cell % @columns.count, cell / @columns.count)
  match side {
    :right => if column + 1 < @columns.count { cell + 1 } else { none }
    :left => if column > 0 { cell - 1 } else { none }
    :above => if row + 1 < @rows.count { cell + @columns.count } else { none }
    :below => if row > 0 { cell - @columns.count } else { none }
  }
}

pub spec fn Side.opposite(self) -> Side {
  match self {
    :right => :left
    :left => :right
    :above => :below
    :below => :above
  }
}

pub spec fn Grid.touches(self, cell: Cell, other: Cell) -> Bool {
  if cell >= @cell_count() { return false }
  @neighbor(cell, :right) == other
    or @neighbor(cell, :left) == other
    or @neighbor(cell, :above) == other
    or @neighbor(cell, :below) == other
}

pub spec fn Grid.has_position(self, center: Point) -> Bool {
  any cell in 0..@cell_count() { @center(cell) == center }
}

// One of its positions is at `center`, and has a neighbor on that side.
pub spec fn Grid.has_seam(self, center: Point, side: Side) -> Bool {
  any cell in 0..@cell_count() {
    @center(cell) == center and @neighbor(cell, side) is not none
  }
}

pub proof fn cell_is_a_position(layout: Grid, cell: Cell) {
  require cell < layout.cell_count()
  claim layout.has_position(layout.center(cell))
}

pub proof fn neighbors_face_each_other(layout: Grid, cell: Cell, side: Side) {
  require cell < layout.cell_count()
  claim if layout.neighbor(cell, side) is some(next) {
    layout.neighbor(next, side.opposite()) == cell
  }
}

pub proof fn neighbors_overlap(layout: Grid, hooping: Hooping, cell: Cell, side: Side) {
  require layout.is_spaced_for(hooping), cell < layout.cell_count()
  claim if layout.neighbor(cell, side) is some(next) {
    are_a_stride_apart(layout.center(cell), layout.center(next), side, hooping)
  }
}

// A hoop at `to` is on that side of one at `from`, and they share just the overlap.
pub spec fn are_a_stride_apart(from: Point, to: Point, side: Side, hooping: Hooping) -> Bool {
  (to.x - from.x, to.y - from.y) == stride_toward(side, hooping)
}

pub spec fn stride_toward(side: Side, hooping: Hooping) -> (Int, Int) {
  across = 2 * hooping.hoop.half_width - hooping.overlap
  up = 2 * hooping.hoop.half_height - hooping.overlap
  match side {
    :right => (across, 0)
    :left => (-across, 0)
    :above => (0, up)
    :below => (0, -up)
  }
}

// The position that sews a stitch is the one whose center is nearest to the stitch's middle.
pub fn Grid.owner(self, from: Point, to: Point) -> Cell {
  claim result < @cell_count()

  // It holds both ends of any stitch that's no longer than the overlap.
  claim every bounds: Bounds, hooping: Hooping {
    if @covers(bounds, hooping)
        and bounds.has(from)
        and bounds.has(to)
        and from.span_to(to) <= hooping.overlap {
      hooping.hoop.holds(from.x - @center(result).x, from.y - @center(result).y)
        and hooping.hoop.holds(to.x - @center(result).x, to.y - @center(result).y)
    }
  }

  @rows.nearest(from.y, to.y) * @columns.count + @columns.nearest(from.x, to.x)
}

type Positive = Length where it >= 1

// The hoop's positions in one direction.
type Axis { first_center: Coordinate, stride: Positive, count: Positive }
  claim @first_center + (@count - 1) * @stride <= max_coordinate

fn Axis.new(low: Coordinate, high: Coordinate, half_side: HalfSide, overlap: Length) -> Axis {
  require low <= high, min_overlap <= overlap <= half_side
  claim result.covers(low, high, half_side, overlap)

  stride = 2 * half_side - overlap
  strides = max(high - low - 2 * half_side, 0).ceil_div(stride)
  Axis { first_center: (low + high - strides * stride).floor_div(2), stride, count: strides + 1 }
}

fn Axis.shifted(
  self,
  shift: Coordinate,
  low: Coordinate,
  high: Coordinate,
  half_side: HalfSide,
) -> Axis {
  proved require low <= high and min_overlap <= 2 * half_side - @stride
  claim never panics
  claim if succeeds { result.covers(low, high, half_side, 2 * half_side - @stride) }
  claim if succeeds { result.is_in_step_with(self, shift) }
  claim if fails { max(-low, high) + half_side > max_coordinate }
  claim every moved: Axis {
    if moved.is_moved_from(self, shift)
        and moved.covers(low, high, half_side, 2 * half_side - @stride) {
      succeeds and result == moved
    }
  }

  start = @first_center + shift

  // These all count strides from `start`. Each end goes on until it reaches the design's edge,
  // but keeps to the centers that a file can hold.
  reaches_low = (low + half_side - start).floor_div(@stride)
  reaches_high = (high - half_side - start).ceil_div(@stride)
  lowest = (-max_coordinate - start).ceil_div(@stride)
  highest = (max_coordinate - start).floor_div(@stride)
  if reaches_low < lowest or reaches_high > highest { fail CenterOutOfRange {} }

  first = min(0, reaches_low).clamp(lowest, highest)
  last = max(@count - 1, reaches_high).clamp(lowest, highest)
  Axis { first_center: start + first * @stride, stride: @stride, count: last - first + 1 }
}

spec fn Axis.is_moved_from(self, before: Axis, shift: Int) -> Bool {
  @first_center == before.first_center + shift
    and @stride == before.stride
    and @count == before.count
}

spec fn Axis.is_in_step_with(self, before: Axis, shift: Int) -> Bool {
  @stride == before.stride and (@first_center - before.first_center - shift).floor_mod(@stride) == 0
}

spec fn Axis.covers(self, low: Int, high: Int, half_side: Int, overlap: Int) -> Bool {
  @stride == 2 * half_side - overlap
    and @first_center - half_side <= low
    and high <= @first_center + (@count - 1) * @stride + half_side
}

fn Axis.center(self, index: Int) -> Int { @first_center + index * @stride }

fn Axis.nearest(self, from: Coordinate, to: Coordinate) -> Int {
  // The outermost positions also own the margin beyond them.
  (from + to - 2 * @first_center + @stride).floor_div(2 * @stride).clamp(0, @count - 1)
}
