// Alignment marks. Neighboring positions both sew the same two crosses on the seam between them,
// so the cloth is hooped straight when the second pair falls on the first.
import ./cloth { offset_of, on_cloth }
import ./design { Hole, basting }
import ./gaps
import ./geometry { Bounds, Hoop, Point, in_mm, origin }
import ./grid { Hooping, Side, are_a_stride_apart, min_overlap }
import ./machine { Offset }

const arm = min_overlap / 2

// How far a mark's holes have to be from the center of every sequin.
pub type Clearance = Int where 0 <= it <= 200

pub const holes_in_a_cross = 6
pub const holes_on_a_side = 2 * holes_in_a_cross

// Where the crosses on one side usually go, measured from the hoop's center.
fn centers(side: Side, hooping: Hooping) -> [Point; 2] {
  (width, height) = (hooping.hoop.half_width, hooping.hoop.half_height)

  // These add up to the overlap even if it's odd.
  near = hooping.overlap / 2
  far = hooping.overlap - near
  match side {
    :right => on_column(width - near, height / 2)
    :left => on_column(far - width, height / 2)
    :above => on_row(width / 2, height - near)
    :below => on_row(width / 2, far - height)
  }
}

fn on_column(x: Int, y: Int) -> [Point; 2] { [Point { x, y: -y }, Point { x, y }] }
fn on_row(x: Int, y: Int) -> [Point; 2] { [Point { x: -x, y }, Point { x, y }] }

// How far each cross on a side may move: across the overlap, and outward to the hoop's edge.
fn rooms(side: Side, hooping: Hooping) -> [Bounds; 2] {
  (width, height) = (hooping.hoop.half_width, hooping.hoop.half_height)
  high = hooping.overlap / 2 - arm
  low = high + 2 * arm - hooping.overlap
  match side {
    :right | :left => {
      outward = height - height / 2 - arm
      [room_of(low, high, -outward, 0), room_of(low, high, 0, outward)]
    }
    :above | :below => {
      outward = width - width / 2 - arm
      [room_of(-outward, 0, low, high), room_of(0, outward, low, high)]
    }
  }
}

fn room_of(left: Int, right: Int, bottom: Int, top: Int) -> Bounds {
  Bounds { low: Point { x: left, y: bottom }, high: Point { x: right, y: top } }
}

// What the marks have to keep away from. The centers are on the whole design, sorted by height.
pub type Sequins { centers: List<Point>, clearance: Clearance }

pub fn Sequins.new(holes: [Hole], clearance: Clearance) -> Sequins {
  var centers = holes.filter_map(hole => if hole.has_sequin { hole.at } else { none })
  centers.sort_by_int(center => center.y)
  Sequins { centers, clearance }
}

// The least move that clears a cross at (x, y) on the whole design. It doesn't depend on which hoop
// asks, so neighbors agree.
fn Sequins.least_move(self, x: Int, y: Int, room: Bounds) -> Point? {
  reach = @clearance + arm
  var discs = List<Point>()
  for sequin in gaps.in_rows(@centers, y + room.low.y - reach, y + room.high.y + reach) {
    if x + room.low.x - reach <= sequin.x <= x + room.high.x + reach {
      // Each of these moves would put one of the cross's holes on the sequin's center.
      (dx, dy) = (sequin.x - x, sequin.y - y)
      discs.extend([
        Point { x: dx, y: dy },
        Point { x: dx - arm, y: dy },
        Point { x: dx + arm, y: dy },
        Point { x: dx, y: dy - arm },
        Point { x: dx, y: dy + arm },
      ])
    }
  }

  gaps.nearest(room, discs, @clearance)
}

// Sequins are in the way wherever this cross may go. `usual` is measured from `position`.
pub data NoClearPlace { position: Point, side: Side, usual: Point }

// Marks can lie beyond the format's range, so this place on the whole design needn't be a Point.
pub fn NoClearPlace.describe(self) -> Text {
  "({in_mm(@position.x + @usual.x)}, {in_mm(@position.y + @usual.y)})"
}

// The crosses on one side of the hoop at `position`, measured from there.
pub fn crosses(position: Point, side: Side, hooping: Hooping, sequins: Sequins) -> List<Hole> {
  claim never panics
  claim if succeeds {
    result.size == holes_on_a_side
      and are_well_apart(
        offset_of(result[0].at),
        offset_of(result[holes_in_a_cross].at),
        hooping.hoop,
      )
      and result.all(hole => hooping.hoop.holds(hole.at.x, hole.at.y) and not hole.has_sequin)
      and result.all(hole => hole.thread == basting)
      and cloth.in_single_steps(result)
  }

  [first, second] = centers(side, hooping)
  [first_room, second_room] = rooms(side, hooping)
  first_move = sequins.least_move(position.x + first.x, position.y + first.y, first_room)
    else fail NoClearPlace { position, side, usual: first }
  second_move = sequins.least_move(position.x + second.x, position.y + second.y, second_room)
    else fail NoClearPlace { position, side, usual: second }
  cross(Point { x: first.x + first_move.x, y: first.y + first_move.y })
    + cross(Point { x: second.x + second_move.x, y: second.y + second_move.y })
}

// Two marks have to be apart to show the cloth's angle. These are half the hoop's shorter side
// apart, give or take a unit.
pub spec fn are_well_apart(first: Offset, second: Offset, hoop: Hoop) -> Bool {
  max((second.x - first.x).abs(), (second.y - first.y).abs())
    >= min(hoop.half_width, hoop.half_height) - 1
}

pub proof fn neighbors_sew_the_same_crosses(
  here: Point,
  there: Point,
  side: Side,
  hooping: Hooping,
  sequins: Sequins,
) {
  require are_a_stride_apart(here, there, side, hooping)
  claim if crosses(here, side, hooping, sequins) returns ours
      and crosses(there, side.opposite(), hooping, sequins) returns theirs {
    every index in 0..holes_on_a_side {
      on_cloth(offset_of(ours[index].at), here) == on_cloth(offset_of(theirs[index].at), there)
    }
  }
}

// It starts in the middle, so the operator can check the needle before anything is sewn.
fn cross(center: Point) -> List<Hole> {
  middle = stitch_to(center.x, center.y)
  [
    Hole { ..middle, is_joined: false },
    stitch_to(center.x - arm, center.y),
    stitch_to(center.x + arm, center.y),
    middle,
    stitch_to(center.x, center.y - arm),
    stitch_to(center.x, center.y + arm),
  ]
}

fn stitch_to(x: Int, y: Int) -> Hole {
  Hole { at: Point { x, y }, thread: basting, is_joined: true }
}
