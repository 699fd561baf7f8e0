import ./steps

fn polygon(vertices: [(Int, Int)]) -> outline.Path {
  points = vertices.map(((x, y)) => Vector { x: F64(x), y: F64(y) })
  List.filled_by(points.size - 1, side => outline.line(points[side], points[side + 1]))
}

test "a shape may have as many holes as the limit, and no more" {
  square = Shape { outline: polygon([(0, 0), (60, 0), (60, 60), (0, 60)]) }
  (pattern, holes) = each(
    (Pattern.stitches(Rows { spacing: 20.0, angle: 0.0 }, 40.0), 10),
    (Pattern.sequins(10.0, 1.0), 25),
  )

  expect pattern.places(square, hole_limit: holes).size == holes
  expect pattern.places(square, hole_limit: holes - 1) fails :too_many_holes
}

// A slow model of the rules for fills in README.md and NOTES.md. It tries every row and every place
// that's in this range.
const reach = 100

type Coordinate = Int where -6 <= it <= 6
type Vertices = List<(Coordinate, Coordinate)> where 3 <= it.size <= 7

// Its vertices are on a coarse grid, so that they often fall on rows and on other paths.
data Drawing { outline: Vertices, cutouts: Cutouts, grid: Grid }
type Cutouts = List<Vertices> where it.size <= 3
type Grid = Int where 2 <= it <= 11

fn Drawing.paths(self) -> List<List<(Int, Int)>> {
  ([@outline] + @cutouts).map(vertices => vertices.map(((x, y)) => (x * @grid, y * @grid)))
}

fn Drawing.places(self, pattern: Pattern) -> List<Place> {
  paths = @paths().map(vertices => polygon(vertices))
  pattern.places(Shape { outline: paths[0], cutouts: paths[1..] }) catch :nothing_to_fill { [] }
}

type Edges = List<(Vector, Vector)>

// The edges of each path, seen from a pattern that's turned that far.
fn Drawing.edges(self, degrees: Int) -> List<Edges> {
  @paths().map(vertices => {
    points = vertices.map(((x, y)) => rotated(F64(x), F64(y), -degrees))
    List.filled_by(points.size, index => (points[index], points[(index + 1) % points.size]))
  })
}

fn rotated(x: F64, y: F64, degrees: Int) -> Vector {
  (radius, angle) = (x.hypot(y), y.atan2(x) + F64(degrees).to_radians())
  Vector { x: radius * angle.cos(), y: radius * angle.sin() }
}

// Adds up the angles that the edges take up, as seen from the place.
fn winds_around(edges: Edges, place: Vector) -> Bool {
  total = edges.sum(((from, to)) => {
    (a, b) = (from.minus(place), to.minus(place))
    (a.x * b.y - a.y * b.x).atan2(a.x * b.x + a.y * b.y)
  })

  total.abs() > 3.0
}

fn is_filled(paths: [Edges], place: Vector) -> Bool {
  winds_around(paths[0], place) and not paths[1..].any(cutout => winds_around(cutout, place))
}

fn distance(edges: Edges, place: Vector) -> F64 {
  distances = edges.map(((from, to)) => {
    (way, off) = (to.minus(from), place.minus(from))
    size = way.x * way.x + way.y * way.y
    share = if size == 0.0 { 0.0 } else { ((way.x * off.x + way.y * off.y) / size).clamp(0.0, 1.0) }
    (off.x - share * way.x).hypot(off.y - share * way.y)
  })

  distances.min() else panic("a path has edges")
}

const hair = 1e-6
const noise = 1e-10

// The x of each of a run's holes, from left to right.
data ModelRun { row: Int, y: F64, xs: List<F64> }

fn ModelRun.right(self) -> F64 { @xs[@xs.size - 1] }

// Tries the middle of each piece that the edges cut from a line a hair above the row.
fn model_stretches(paths: [Edges], y: F64) -> List<(F64, F64)> {
  var cuts = List<(F64, F64)>()
  for (from, to) in paths.flat_map(edges => edges) {
    if (from.y < y + hair) != (to.y < y + hair) {
      slope = (to.x - from.x) / (to.y - from.y)
      cuts.push((from.x + slope * (y + hair - from.y), from.x + slope * (y - from.y)))
    }
  }

  cuts.sort_by(cut => cut.0)
  var stretches = List<(F64, F64)>(), was_filled = false
  for index in 1..cuts.size {
    ((left_above, left), (right_above, right)) = (cuts[index - 1], cuts[index])
    if right_above - left_above < noise { continue }
    filled = is_filled(paths, Vector { x: (left_above + right_above) / 2.0, y: y + hair })
    if filled and not was_filled { stretches.push((left, right)) }
    if filled { stretches[stretches.size - 1].1 = right }
    was_filled = filled
  }

  stretches
}

fn model_stitch_runs(paths: [Edges], spacing: F64, length: F64) -> List<ModelRun> {
  var found = List<ModelRun>()
  for row in -reach..=reach {
    y = F64(row) * spacing
    for (left, right) in model_stretches(paths, y) {
      if right - left < 5.0 - noise { continue }
      inner = List
        .filled_by(2 * reach, j => (F64(j - reach) + F64(row) / 4.0) * length)
        .filter(x => min(x - left, right - x) >= 5.0 - noise)
      found.push(ModelRun { row, y, xs: [left] + inner + [right] })
    }
  }

  found
}

fn model_sequin_runs(paths: [Edges], spacing: F64, margin: F64) -> List<ModelRun> {
  var found = List<ModelRun>()
  for row in -reach / 10..=reach / 10 {
    var had_sequin = false
    for column in -reach / 10..=reach / 10 {
      place = Vector { x: F64(column) * spacing, y: F64(row) * spacing }
      has_sequin =
        is_filled(paths, place) and paths.all(edges => distance(edges, place) >= margin - 1e-5)
      if has_sequin and not had_sequin { found.push(ModelRun { row, y: place.y, xs: [] }) }
      if has_sequin { found[found.size - 1].xs.push(place.x) }
      had_sequin = has_sequin
    }
  }

  found
}

fn model_sewing(
  take unsewn: List<ModelRun>,
  degrees: Int,
  can_stitch: fn(Point, Point) -> Bool,
) -> List<Place> {
  var places = List<Place>()
  while unsewn.find_min_by(run => (run.row, run.xs[0])) is some(lowest) {
    var run = unsewn.remove(lowest), way = 1.0, is_first = true
    loop {
      for index, x in run.xs.sorted_by(x => way * x) {
        at = rotated(x, run.y, degrees).rounded() else panic("a drawing is small")
        is_joined = index > 0 or (not is_first and can_stitch(places[places.size - 1].at, at))
        places.push(Place { at, is_joined })
      }

      next = unsewn
          .filter(
            other => other.row == run.row + 1
              and max(other.xs[0], run.xs[0]) <= min(other.right(), run.right()) + noise
          )
          .max_by(other => way * other.xs[0])
        else break
      unsewn.retain(other => other != next)
      run = next
      way = -way
      is_first = false
    }
  }

  places
}

type RowSpacing = Int where 2 <= it <= 30
type StitchLength = Int where 10 <= it <= 100
type SequinSpacing = Int where 20 <= it <= 60  // In halves of a unit.
type Margin = Int where 1 <= it <= 15
type Degrees = Int where -180 <= it <= 180

test "a fill of stitches matches the model" (
  drawing: Drawing,
  spacing: RowSpacing,
  length: StitchLength,
  any_angle: Degrees,
) {
  // Ties are only common at round angles.
  for degrees in [0, any_angle / 15 * 15, any_angle] {
    found = model_stitch_runs(drawing.edges(degrees), F64(spacing), F64(length))
    rows = Rows { spacing: F64(spacing), angle: F64(degrees) }
    expect drawing.places(:stitches(rows, F64(length)))
      == model_sewing(found, degrees, (from, to) => from.is_within(length, to))
  }
}

test "a fill of sequins matches the model" (
  drawing: Drawing,
  halves: SequinSpacing,
  margin: Margin,
) {
  spacing = F64(halves) / 2.0
  found = model_sequin_runs(drawing.edges(0), spacing, F64(margin))
  expect drawing.places(:sequins(spacing, F64(margin)))
    == model_sewing(found, 0, (from, to) => from.x == to.x)
}

test "no hole is over 0.1 mm outside the shape or inside a cutout, and no stitch gets divided" (
  drawing: Drawing,
  spacing: RowSpacing,
  length: StitchLength,
  degrees: Degrees,
) {
  paths = drawing.edges(0)
  pattern = each(
    Pattern.stitches(Rows { spacing: F64(spacing), angle: F64(degrees) }, F64(length)),
    Pattern.sequins(F64(length) * 1.27, 1.0),
  )

  places = drawing.places(pattern)
  for index, place in places {
    at = Vector { x: F64(place.at.x), y: F64(place.at.y) }
    expect winds_around(paths[0], at) or distance(paths[0], at) <= 1.0
    expect paths[1..].all(cutout => not winds_around(cutout, at) or distance(cutout, at) <= 1.0)
    expect not place.is_joined or places[index - 1].at.span_to(place.at) <= steps.max_step
  }
}
