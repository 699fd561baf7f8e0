import ./geometry { Point, in_mm }
import ./stitch_file
import ./testing/designs { Figure, StitchSize, compiled, refusal, sketch }

fn vector(x: Int, y: Int) -> Vector { Vector { x: F64(x), y: F64(y) } }

// How far a place is from the nearest of the lines through these points.
fn distance_to_lines(place: Vector, points: [Vector]) -> F64 {
  var least = F64.infinity()
  for index, to in points {
    from = points[max(index - 1, 0)]
    (line, away) = (to.minus(from), place.minus(from))
    square = line.x * line.x + line.y * line.y
    share = if square == 0.0 { 0.0 } else { (away.x * line.x + away.y * line.y) / square }
    rest = away.minus(line.times(share.clamp(0.0, 1.0)))
    least = min(least, rest.x.hypot(rest.y))
  }

  least
}

// Where the machine's needle goes down, including the steps of a long stitch.
fn needle_places(lines: Str) -> List<Vector> {
  stitch_file.of_design(compiled("{lines}")).sewing.holes.map(hole => vector(hole.at.x, hole.at.y))
}

// ## Between corners

test "satin zigzags across its path" {
  expect sketch("satin 4 0.5; move 0 0; line 1.5 0") == ">0,20 5,-20 10,20 15,-20"
  expect refusal("thread red; satin 4 1; move 0 3276; line 9 3276")
    == "4: this path goes beyond 3276.7 mm"
}

test "satin that turns within its last stitch still ends beside its path" {
  expect sketch("satin 4 6; move 0 0; line 7 0 9.4 0.7") == ">0,20 48,-20 88,26"
}

test "satin with no corner is evenly spaced from end to end, however tightly it curves" {
  (start, up) = (vector(0, 0), vector(0, 2))
  path = each(
    [outline.circle(start, 1.0, 1), outline.circle(start, 1.0, 1)],
    [outline.line(vector(0, -9), start), outline.curve(start, vector(0, 1), vector(90, 0), up, 1)],
    [outline.line(start, up), outline.line(up, up)],
  )

  whole = Section {
    points: path.flat_map(section => section.points),
    is_curved: true,
    headings: none,
  }

  expect places(path, 60.0, 4.0) == places([whole], 60.0, 4.0)
}

// Where a hole may go that's `distance` along these lines and `aside` to their left. A joint has
// two such places, one for each of its lines.
fn places_beside(points: [Vector], distance: F64, aside: F64) -> List<Vector> {
  var found = List<Vector>(), along = distance
  for index in 1..points.size {
    line = points[index].minus(points[index - 1])
    length = line.x.hypot(line.y)
    if length > 0.0 and -1e-6 <= along <= length + 1e-6 {
      (angle, reach) = (line.y.atan2(line.x) + aside.atan2(along), along.hypot(aside))
      found.push(points[index - 1].plus(Vector { x: angle.cos(), y: angle.sin() }.times(reach)))
    }

    along -= length
  }

  found
}

fn rounds_to(place: Vector, at: Point) -> Bool {
  (place.x - F64(at.x)).abs() < 0.501 and (place.y - F64(at.y)).abs() < 0.501
}

test "each satin hole is half the width from its path, and square to it" (
  figure: Figure,
  width: StitchSize,
  spacing: StitchSize,
) {
  points = figure.offsets.map(((x, y)) => Vector {
    x: F64(figure.center.0 + x),
    y: F64(figure.center.1 + y),
  })

  lines = List.filled_by(3, index => points[index + 1].minus(points[index]))
  length = lines.sum(line => line.x.hypot(line.y))

  // These stand for the short lines of one curve, so there's no corner between them.
  curve = Section { points, is_curved: true, headings: none }
  found = places([curve], F64(width), F64(spacing))
  expect found.is_empty() == (length == 0.0)
  for index, place in found {
    advance = length / F64(found.size - 1)
    aside = F64(if index % 2 == 0 { width } else { -width }) / 2.0
    at = place.rounded() else panic("a figure is in range")
    expect advance <= F64(spacing) + 1e-6
    expect places_beside(points, advance * F64(index), aside).any(right => rounds_to(right, at))
  }
}

test "each hole of a satin ring is on its inner or its outer edge" {
  (radius, spacing) = (each(5, 26, 300), each("0.4", "4", "12.7"))
  for index, hole in compiled("satin 6 {spacing}; circle 0 0 {radius}").holes {
    edge = 10 * radius + if index % 2 == 0 { -30 } else { 30 }
    expect (hole.at.distance_to(geometry.origin) - F64(edge)).abs() < 0.81
  }
}

// ## At corners

test "satin turns on the spot at a corner, and is evenly spaced on each side of it" {
  expect sketch("satin 4 2; move 0 0; line 4 0 4 3") == ">0,20 20,-20 40,20 54,-14 20,0 60,15 20,30"
}

test "only a turn of more than 20 degrees is a corner" {
  (degrees, count) = each((20.0, 12), (-20.0, 12), (20.001, 15), (-20.001, 15))
  end = vector(55, 0).turned(degrees).plus(vector(55, 0)).times(0.1)
  expect needle_places("satin 6 1; move 0 0; line 5.5 0 {end.x} {end.y}").size == count
}

test "satin covers the outside of a square corner" {
  thread = needle_places("satin 6 0.4; move 0 0; line 20 0 20 20")
  for x in 0..=30 {
    for y in 0..=30 {
      expect x * x + y * y > 30 * 30 or distance_to_lines(vector(200 + x, -y), thread) <= 5.0
    }
  }
}

// Points are drawn from a small grid, so that many paths double back, close, or have parts of no
// length.
type Peg = Int where -4 <= it <= 4
type Pegs = (Peg, Peg)
type Part = line(Pegs) | curve(Pegs, Pegs, Pegs) | close
type PegSpacing = Int where 1 <= it <= 60

// The lines of a paths file, and the control points of each part that has any length.
fn pegged_path(parts: [Part], gap: PegSpacing) -> (Text, List<List<Vector>>) {
  var lines = "move 0 0", at: Pegs = (0, 0), controls = List<List<Vector>>()
  for part in parts {
    pegs: List<Pegs> = match part {
      :line(to) => [to]
      :curve(first, second, to) => [first, second, to]
      :close => [(0, 0)]
    }

    numbers = pegs.map(((x, y)) => "{in_mm(gap * x)} {in_mm(gap * y)}").join(" ")
    lines.add(match part {
      :line(_) => "; line {numbers}"
      :curve(_, _, _) => "; curve {numbers}"
      :close => "; close"
    })

    if pegs.any(peg => peg != at) {
      controls.push(([at] + pegs).map(((x, y)) => vector(gap * x, gap * y)))
    }

    at = pegs[pegs.size - 1]
  }

  (lines, controls)
}

// The direction in which a part leaves its first control point, in degrees.
fn bearing(controls: [Vector]) -> F64 {
  toward = controls.first_where(point => point != controls[0]) else panic("it has a length")
  (toward.y - controls[0].y).atan2(toward.x - controls[0].x).to_degrees()
}

// The outside of a corner is all that's at least a right angle from both of its parts.
fn expect_covered(before: [Vector], after: [Vector], thread: [Vector], width: Int, spacing: Int) {
  (back, on) = (bearing(before.reversed()), bearing(after))
  sweep = (on - back - 180.0).to_radians()
  turn = sweep.sin().atan2(sweep.cos()).to_degrees()
  if turn.abs() <= 20.0 { return }
  for step in 0..=12 {
    angle = back + 180.0 - 90.0 * turn / turn.abs() + turn * F64(step) / 12.0
    for share in [0.0, 0.25, 0.4, 0.5] {
      place = after[0].plus(vector(width, 0).times(share).turned(angle))
      expect distance_to_lines(place, thread) <= F64(spacing + 1)
    }
  }
}

test "satin goes round the corners where a line leaves a circle, and comes back to it" {
  thread = needle_places("satin 6 0.4; circle 0.11 0 5.22; line 5.33 0 20 0 20 -9 5.33 0")
  (start, up) = (Vector { x: 53.3, y: 0.0 }, vector(0, 1))
  expect_covered([start.minus(up), start], [start, vector(200, 0)], thread, 60, 4)
  expect_covered([vector(200, -90), start], [start, start.plus(up)], thread, 60, 4)
}

fn followed_closely(controls: List<Vector>) -> List<Vector> {
  [from, first, second, to] = controls else return controls
  List.filled_by(201, step => {
    (t, u) = (F64(step) / 200.0, F64(200 - step) / 200.0)
    from.times(u * u * u)
      .plus(first.times(3.0 * u * u * t))
      .plus(second.times(3.0 * u * t * t))
      .plus(to.times(t * t * t))
  })
}

type Fine = Int where 1 <= it <= 12

test "satin covers the outside of every corner, and keeps to its path" (
  parts: [Part; 4],
  gap: PegSpacing,
  width: StitchSize,
  fine: Fine,
  coarse: StitchSize?,
) {
  spacing = coarse else fine
  (lines, controls) = pegged_path(parts, gap)
  last = controls.last() else return
  thread = needle_places("satin {in_mm(width)} {in_mm(spacing)}; {lines}")
  for index in 1..controls.size {
    expect_covered(controls[index - 1], controls[index], thread, width, spacing)
  }

  if last.last() == controls[0][0] { expect_covered(last, controls[0], thread, width, spacing) }
  path = controls.flat_map(followed_closely)
  for hole in thread {
    expect distance_to_lines(hole, path) <= F64(width) / 2.0 + 1.0
  }
}
