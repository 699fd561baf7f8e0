// Alignment marks. Neighboring positions both sew the same two crosses on the seam between them,
// so the cloth is hooped straight when the second pair falls on the first.
import ./cloth { offset_of, on_cloth }
import ./design { Hole, basting }
import ./geometry { Hoop, Point }
import ./grid { Hooping, Side, are_a_stride_apart, min_overlap }
import ./machine { Offset }

const arm = min_overlap / 2

// How far a mark's holes have to be from the center of every sequin.
pub const default_clearance = 30

pub const holes_in_a_cross = 6
pub const holes_on_a_side = 2 * holes_in_a_cross

// Where the crosses on one side go, measured from the hoop's center.
fn centers(side: Side, hooping: Hooping) -> [Point; 2] {
  (width, height) = (hooping.hoop.half_width, hooping.hoop.half_height)

  // These add up to the overlap even if it's odd.
  near = hooping.overlap / 2
  far = hooping.overlap - near
  match side {
    :right => on_column(width - near, height / 2)
    :left => on_column(far - width, height / 2)
    :above => on_row(width / 2, height - near)
    :below => on_row(width / 2, far - height)
  }
}

fn on_column(x: Int, y: Int) -> [Point; 2] { [Point { x, y: -y }, Point { x, y }] }
fn on_row(x: Int, y: Int) -> [Point; 2] { [Point { x: -x, y }, Point { x, y }] }

pub fn crosses(side: Side, hooping: Hooping) -> List<Hole> {
  claim never panics
  claim result.size == holes_on_a_side
  claim are_well_apart(
    offset_of(result[0].at),
    offset_of(result[holes_in_a_cross].at),
    hooping.hoop,
  )
  claim result.all(hole => hooping.hoop.holds(hole.at.x, hole.at.y) and not hole.has_sequin)
  claim result.all(hole => hole.thread == basting) and cloth.in_single_steps(result)

  [first, second] = centers(side, hooping)
  cross(first) + cross(second)
}

// Two marks have to be apart to show the cloth's angle. These are half the hoop's shorter side
// apart, give or take a unit.
pub spec fn are_well_apart(first: Offset, second: Offset, hoop: Hoop) -> Bool {
  max((second.x - first.x).abs(), (second.y - first.y).abs())
    >= min(hoop.half_width, hoop.half_height) - 1
}

pub proof fn neighbors_sew_the_same_crosses(
  here: Point,
  there: Point,
  side: Side,
  hooping: Hooping,
) {
  require are_a_stride_apart(here, there, side, hooping)
  claim every index in 0..holes_on_a_side {
    on_cloth(offset_of(crosses(side, hooping)[index].at), here)
      == on_cloth(offset_of(crosses(side.opposite(), hooping)[index].at), there)
  }
}

// It starts in the middle, so the operator can check the needle before anything is sewn.
fn cross(center: Point) -> List<Hole> {
  middle = stitch_to(center.x, center.y)
  [
    Hole { ..middle, is_joined: false },
    stitch_to(center.x - arm, center.y),
    stitch_to(center.x + arm, center.y),
    middle,
    stitch_to(center.x, center.y - arm),
    stitch_to(center.x, center.y + arm),
  ]
}

fn stitch_to(x: Int, y: Int) -> Hole {
  Hole { at: Point { x, y }, thread: basting, is_joined: true }
}
