// Mirrors and scales designs, about the origin.
import ./design { Design, Hole }
import ./geometry { Length, Point, point_at }

pub type Flip = horizontal | vertical

pub fn mirrored(source: Design, flip: Flip) -> Design {
  Design {
    setup: source.setup,
    holes: source.holes.map(hole => Hole { ..hole, at: reflected(hole.at, flip) }),
  }
}

fn reflected(point: Point, flip: Flip) -> Point {
  match flip {
    :horizontal => Point { x: -point.x, y: point.y }
    :vertical => Point { x: point.x, y: -point.y }
  }
}

pub proof fn mirroring_twice_changes_nothing(source: Design, flip: Flip) {
  claim mirrored(mirrored(source, flip), flip) == source
}

pub type Hundredths = Decimal(2)
pub type Percent = Hundredths where it > 0, "has to be more than 0"

pub data TooLarge {}

// Each hole is scaled from the origin and rounded once, so errors don't add up along a path.
pub fn scaled(source: Design, percent: Percent) -> Design {
  claim if succeeds { sequin_count(result.holes) == sequin_count(source.holes) }

  var holes = List<Hole>()
  for hole in source.holes {
    at = scaled_point(hole.at, percent) else fail TooLarge {}
    design.push_unless_repeated(edit holes, Hole { ..hole, at })
  }

  Design { setup: source.setup, holes }
}

fn scaled_point(point: Point, percent: Percent) -> Point? {
  point_at(
    try point.x.mul_div(percent.units, 10_000, :half_up),
    try point.y.mul_div(percent.units, 10_000, :half_up),
  )
}

// Divides each stitch that's longer than `length` into even ones, as an enlarged design needs.
pub fn with_stitches_divided(source: Design, length: Length) -> Design {
  require length >= 1
  claim sequin_count(result.holes) == sequin_count(source.holes)

  var holes = List<Hole>()
  for index, hole in source.holes {
    if index > 0 and hole.is_joined {
      from = source.holes[index - 1].at
      parts = parts_for(from, hole.at, length)
      for done in 1..parts {
        invariant sequin_count(holes) == sequin_count(source.holes[..index])

        holes.push(Hole { ..hole, at: from.toward(hole.at, done, parts), has_sequin: false })
      }
    }

    holes.push(hole)
  }

  Design { setup: source.setup, holes }
}

// A part can't be less than one unit along the stitch's longer axis.
fn parts_for(from: Point, to: Point, length: Length) -> Length {
  parts = (from.distance_to(to) / F64(length)).ceil().to_int() else panic("the length isn't 0")
  min(parts, from.span_to(to))
}

spec fn sequin_count(holes: [Hole]) -> Int { holes.count(hole => hole.has_sequin) }
