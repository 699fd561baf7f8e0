// Mirrors and scales designs, about the origin.
import ./cloth { is_off_sequins, offset_of }
import ./design { Design, Hole }
import ./geometry { Length, Point, max_coordinate, point_at, units_per_mm }
import ./sequins { Clearance, Sequins }

pub type Flip = horizontal | vertical

pub fn mirrored(source: Design, flip: Flip) -> Design {
  claim never panics

  // It keeps the threads and the jump limit, and each hole moves to the other side of one axis.
  claim result.setup == source.setup
  claim if source.is_valid() and source.setup.placement is none { result.is_valid() }
  claim result.holes.size == source.holes.size
  claim every index, hole in source.holes { is_mirror_image(result.holes[index], hole, flip) }

  Design {
    setup: source.setup,
    holes: source.holes.map(hole => Hole { ..hole, at: reflected(hole.at, flip) }),
  }
}

spec fn is_mirror_image(image: Hole, hole: Hole, flip: Flip) -> Bool {
  image == Hole { ..hole, at: image.at } and match flip {
    :horizontal => image.at.x + hole.at.x == 0 and image.at.y == hole.at.y
    :vertical => image.at.y + hole.at.y == 0 and image.at.x == hole.at.x
  }
}

fn reflected(point: Point, flip: Flip) -> Point {
  match flip {
    :horizontal => Point { x: -point.x, y: point.y }
    :vertical => Point { x: point.x, y: -point.y }
  }
}

pub proof fn mirroring_twice_changes_nothing(source: Design, flip: Flip) {
  claim mirrored(mirrored(source, flip), flip) == source
}

pub type Hundredths = Decimal(2)
pub type Percent = Hundredths where it > 0, "has to be more than 0"

pub data TooLarge {}

// Each hole is scaled from the origin and rounded once, so errors don't add up along a path.
pub fn scaled(source: Design, percent: Percent) -> Design {
  claim never panics
  claim succeeds == source.holes.all(hole => scaled_place(hole.at, percent) is not none)
  claim if succeeds { result.setup == source.setup }
  claim if succeeds and source.is_valid() and source.setup.placement is none { result.is_valid() }
  claim if succeeds { result.holes == scaled_holes(source.holes, percent) }

  // Merging holes never loses a sequin, or a place that the design sews.
  claim if succeeds { sequin_count(result.holes) == sequin_count(source.holes) }
  claim if succeeds {
    every hole in source.holes {
      result.holes.any(
        made => made.thread == hole.thread and made.at == scaled_place(hole.at, percent)
      )
    }
  }

  var holes = List<Hole>()
  for hole in source.holes {
    at = scaled_point(hole.at, percent) else fail TooLarge {}
    design.push_unless_repeated(edit holes, Hole { ..hole, at })
  }

  Design { setup: source.setup, holes }
}

// Each hole moves to its scaled place. A plain one is left out if the hole before is there already.
spec fn scaled_holes(holes: [Hole], percent: Percent) -> [Hole] {
  hole = holes.last() else return []
  before = scaled_holes(holes[..holes.size - 1], percent)
  at = scaled_place(hole.at, percent) else return before
  is_repeat = before.last() is some(last) and last.at == at and last.thread == hole.thread
  if is_repeat and not hole.has_sequin { before } else { before + [Hole { ..hole, at }] }
}

// This is none if the format can't reach that far.
spec fn scaled_place(point: Point, percent: Percent) -> Point? {
  (x, y) = (nearest_unit(point.x * percent.units), nearest_unit(point.y * percent.units))
  if x.abs() <= max_coordinate and y.abs() <= max_coordinate { Point { x, y } } else { none }
}

// A half goes away from the origin, so that a left and a right panel still match.
spec fn nearest_unit(ten_thousandths: Int) -> Int {
  claim -5000 <= result * 10_000 - ten_thousandths <= 5000

  units = (ten_thousandths.abs() + 5000) / 10_000
  if ten_thousandths < 0 { -units } else { units }
}

fn scaled_point(point: Point, percent: Percent) -> Point? {
  claim result == scaled_place(point, percent)

  point_at(
    try point.x.mul_div(percent.units, 10_000, :half_up),
    try point.y.mul_div(percent.units, 10_000, :half_up),
  )
}

// The command has no option for this, as it has for a split's.
const added_hole_clearance: Clearance = 3 * units_per_mm

// Divides each stitch that's longer than `length` into even ones, as an enlarged design needs, but
// leaves out any new hole that's too near a sequin.
pub fn with_stitches_divided(source: Design, length: Length) -> Design {
  require length >= 1
  claim never panics
  claim result.setup == source.setup
  claim if source.is_valid() and source.setup.placement is none { result.is_valid() }
  claim sequin_count(result.holes) == sequin_count(source.holes)

  // No hole is lost, and those that are added are plain stitches.
  claim every hole in source.holes { result.holes.has(hole) }
  claim sequins_and_landings(result.holes) == sequins_and_landings(source.holes)

  // None of them is nearer than 3 mm to the center of any sequin.
  claim adds_none_near_sequins(result.holes, source.holes)

  sequins = Sequins(source.holes, added_hole_clearance)
  var holes = List<Hole>()
  for index, hole in source.holes {
    invariant sequins_and_landings(holes) == sequins_and_landings(source.holes[..index])

    if index > 0 and hole.is_joined {
      from = source.holes[index - 1].at
      parts = parts_for(from, hole.at, length)
      for done in 1..parts {
        invariant sequin_count(holes) == sequin_count(source.holes[..index])
        invariant sequins_and_landings(holes) == sequins_and_landings(source.holes[..index])
        invariant adds_none_near_sequins(holes, source.holes)

        at = from.toward(hole.at, done, parts)
        if sequins.are_clear_of(at) { holes.push(Hole { ..hole, at, has_sequin: false }) }
      }
    }

    holes.push(hole)
  }

  Design { setup: source.setup, holes }
}

// A part can't be less than one unit along the stitch's longer axis.
fn parts_for(from: Point, to: Point, length: Length) -> Length {
  proved require length >= 1
  claim never panics

  parts = (from.distance_to(to) / F64(length)).ceil().to_int() else panic("the length isn't 0")
  min(parts, from.span_to(to))
}

// The 30 units are README.md's 3 mm, written out so that a slip in the code's constant is caught.
spec fn adds_none_near_sequins(divided: [Hole], holes: [Hole]) -> Bool {
  every hole in divided {
    holes.has(hole) or is_off_sequins(offset_of(hole.at), holes, 30)
  }
}

spec fn sequin_count(holes: [Hole]) -> Int { holes.count(hole => hole.has_sequin) }

// The holes that have a sequin, or that a jump lands on.
spec fn sequins_and_landings(holes: [Hole]) -> [Hole] {
  holes.filter(hole => hole.has_sequin or not hole.is_joined)
}
