// Alignment marks. Neighboring positions both sew the same two crosses on the seam between them,
// so the cloth is hooped straight when the second pair falls on the first. A cross moves out
// of the way of any sequins.
part proofs/marks

import ./cloth { is_off_sequins, offset_of, on_cloth }
import ./design { Hole, basting }
import ./gaps
import ./geometry { Bounds, Hoop, Point, in_mm, max_coordinate, origin }
import ./grid { Hooping, Side, are_a_stride_apart, min_overlap }
import ./machine { Offset }
import ./sequins { Clearance, Sequins }

const arm = min_overlap / 2

pub const holes_in_a_cross = 6
pub const holes_on_a_side = 2 * holes_in_a_cross

// Where the crosses on one side usually go, measured from the hoop's center.
fn centers(side: Side, hooping: Hooping) -> [Point; 2] {
  (width, height) = (hooping.hoop.half_width, hooping.hoop.half_height)

  // These add up to the overlap even if it's odd.
  near = hooping.overlap / 2
  far = hooping.overlap - near
  match side {
    :right => on_column(width - near, height / 2)
    :left => on_column(far - width, height / 2)
    :above => on_row(width / 2, height - near)
    :below => on_row(width / 2, far - height)
  }
}

fn on_column(x: Int, y: Int) -> [Point; 2] { [Point { x, y: -y }, Point { x, y }] }
fn on_row(x: Int, y: Int) -> [Point; 2] { [Point { x: -x, y }, Point { x, y }] }

// How far each cross on a side may move: across the overlap, and outward to the hoop's edge.
fn rooms(side: Side, hooping: Hooping) -> [Bounds; 2] {
  (width, height) = (hooping.hoop.half_width, hooping.hoop.half_height)
  high = hooping.overlap / 2 - arm
  low = high + 2 * arm - hooping.overlap
  match side {
    :right | :left => {
      outward = height - height / 2 - arm
      [room_of(low, high, -outward, 0), room_of(low, high, 0, outward)]
    }
    :above | :below => {
      outward = width - width / 2 - arm
      [room_of(-outward, 0, low, high), room_of(0, outward, low, high)]
    }
  }
}

fn room_of(left: Int, right: Int, bottom: Int, top: Int) -> Bounds {
  Bounds { low: Point { x: left, y: bottom }, high: Point { x: right, y: top } }
}

// A mark can lie as far beyond the format's range as half of the largest hoop.
type OnCloth = Int where -2 * max_coordinate <= it <= 2 * max_coordinate

// The least move that clears a cross at (x, y) on the whole design. It doesn't depend on which hoop
// asks, so neighbors agree.
fn least_move(x: OnCloth, y: OnCloth, room: Bounds, sequins: Sequins) -> Point? {
  proved require is_room(room)
  claim never panics
  claim if result is some(move) {
    room.has(move) and all_miss_cross(sequins, x + move.x, y + move.y)
  }

  claim every other: Point {
    if room.has(other) and all_miss_cross(sequins, x + other.x, y + other.y) {
      result is some(move) and gaps.rank(move) <= gaps.rank(other)
    }
  }

  reach = sequins.clearance + arm
  nearby = sequins.within(
    x + room.low.x - reach,
    x + room.high.x + reach,
    y + room.low.y - reach,
    y + room.high.y + reach,
  )
  discs = moves_onto(nearby, x, y, sequins.clearance)
  prove every move: Point {
    if room.has(move) {
      misses_cross(nearby, x + move.x, y + move.y, sequins.clearance)
        == all_miss_cross(sequins, x + move.x, y + move.y)
    }
  } by {
    far_sequins_are_missed(sequins, nearby, x + move.x, y + move.y)
  }

  gaps.nearest(room, discs, sequins.clearance)
}

// The moves that would put a hole of the cross at (x, y) on the center of one of these sequins.
fn moves_onto(sequins: [Point], x: OnCloth, y: OnCloth, clearance: Clearance) -> List<Point> {
  proved require sequins.all(
    sequin => (sequin.x - x).abs() <= 20_000 and (sequin.y - y).abs() <= 20_000
  )
  claim every move: Point {
    gaps.is_gap(move.x, move.y, result, clearance)
      == misses_cross(sequins, x + move.x, y + move.y, clearance)
  }

  var moves = List<Point>()
  for done, sequin in sequins {
    invariant every move: Point {
      gaps.is_gap(move.x, move.y, moves, clearance)
        == misses_cross(sequins[..done], x + move.x, y + move.y, clearance)
    }

    (dx, dy) = (sequin.x - x, sequin.y - y)
    moves.push(Point { x: dx, y: dy })
    moves.push(Point { x: dx - arm, y: dy })
    moves.push(Point { x: dx + arm, y: dy })
    moves.push(Point { x: dx, y: dy - arm })
    moves.push(Point { x: dx, y: dy + arm })
  }

  moves
}

// Sequins are in the way wherever this cross may go. `usual` is measured from `position`.
pub data NoClearPlace { position: Point, side: Side, usual: Point }

// Marks can lie beyond the format's range, so this place on the whole design needn't be a Point.
pub fn NoClearPlace.describe(self) -> Text {
  "({in_mm(@position.x + @usual.x)}, {in_mm(@position.y + @usual.y)})"
}

// It's one of that side's crosses, and has a hole too near a sequin wherever it may go.
pub spec fn NoClearPlace.is_justified(
  self,
  hooping: Hooping,
  holes: [Hole],
  clearance: Int,
) -> Bool {
  centers(@side, hooping).has(@usual) and every middle: Point {
    if may_go(middle, @usual, @side, hooping) {
      not is_clear(@position.x + middle.x, @position.y + middle.y, holes, clearance)
    }
  }
}

// This is `is_justified`, for the sequins that have been gathered.
pub spec fn NoClearPlace.is_blocked_by(self, sequins: Sequins, hooping: Hooping) -> Bool {
  centers(@side, hooping).has(@usual) and every middle: Point {
    if may_go(middle, @usual, @side, hooping) {
      not all_miss_cross(sequins, @position.x + middle.x, @position.y + middle.y)
    }
  }
}

// It's wholly inside both hoops, and at least as far out along their shared side as usual.
spec fn may_go(middle: Point, usual: Point, side: Side, hooping: Hooping) -> Bool {
  (across, up) = grid.stride_toward(side, hooping)
  (along, least) = if side is :right | :left { (middle.y, usual.y) } else { (middle.x, usual.x) }
  holds_cross(hooping.hoop, middle.x, middle.y)
    and holds_cross(hooping.hoop, middle.x - across, middle.y - up)
    and if least < 0 { along <= least } else { along >= least }
}

spec fn holds_cross(hoop: Hoop, x: Int, y: Int) -> Bool {
  x.abs() + arm <= hoop.half_width and y.abs() + arm <= hoop.half_height
}

spec fn is_clear(x: Int, y: Int, holes: [Hole], clearance: Int) -> Bool {
  is_off_sequins(Offset { x, y }, holes, clearance)
    and is_off_sequins(Offset { x: x - arm, y }, holes, clearance)
    and is_off_sequins(Offset { x: x + arm, y }, holes, clearance)
    and is_off_sequins(Offset { x, y: y - arm }, holes, clearance)
    and is_off_sequins(Offset { x, y: y + arm }, holes, clearance)
}

// The crosses on one side of the hoop at `position`, measured from there.
pub fn crosses(position: Point, side: Side, hooping: Hooping, sequins: Sequins) -> List<Hole> {
  claim never panics
  claim if succeeds {
    result.size == holes_on_a_side
      and are_well_apart(
        offset_of(result[0].at),
        offset_of(result[holes_in_a_cross].at),
        hooping.hoop,
      )
      and result.all(hole => hole.thread == basting)
      and result.all(hole => hooping.hoop.holds(hole.at.x, hole.at.y) and not hole.has_sequin)
      and cloth.in_single_steps(result)
  }

  claim if succeeds {
    every hole in result { sequins.miss(on_cloth(offset_of(hole.at), position)) }
  }

  claim if fails NoClearPlace(stuck) {
    stuck.position == position and stuck.side == side and stuck.is_blocked_by(sequins, hooping)
  }

  cross(middle_of(0, position, side, hooping, sequins))
    + cross(middle_of(1, position, side, hooping, sequins))
}

// Which of a side's two crosses.
type Which = Int where 0 <= it <= 1

fn middle_of(
  which: Which,
  position: Point,
  side: Side,
  hooping: Hooping,
  sequins: Sequins,
) -> Point {
  claim never panics
  claim if succeeds {
    may_go(result, centers(side, hooping)[which], side, hooping)
      and all_miss_cross(sequins, position.x + result.x, position.y + result.y)
  }

  claim if fails NoClearPlace(stuck) {
    stuck.position == position and stuck.side == side and stuck.is_blocked_by(sequins, hooping)
  }

  usual = centers(side, hooping)[which]
  room = rooms(side, hooping)[which]
  move = least_move(position.x + usual.x, position.y + usual.y, room, sequins) else {
    prove every middle: Point {
      if may_go(middle, usual, side, hooping) {
        not all_miss_cross(sequins, position.x + middle.x, position.y + middle.y)
      }
    } by {
      spec other = Point { x: middle.x - usual.x, y: middle.y - usual.y }
      prove room.has(other)
    }

    fail NoClearPlace { position, side, usual }
  }

  Point { x: usual.x + move.x, y: usual.y + move.y }
}

// Two marks have to be apart to show the cloth's angle. These are half the hoop's shorter side
// apart, give or take a unit.
pub spec fn are_well_apart(first: Offset, second: Offset, hoop: Hoop) -> Bool {
  max((second.x - first.x).abs(), (second.y - first.y).abs())
    >= min(hoop.half_width, hoop.half_height) - 1
}

pub proof fn neighbors_sew_the_same_crosses(
  here: Point,
  there: Point,
  side: Side,
  hooping: Hooping,
  sequins: Sequins,
) {
  require are_a_stride_apart(here, there, side, hooping)
  claim if crosses(here, side, hooping, sequins) returns ours
      and crosses(there, side.opposite(), hooping, sequins) returns theirs {
    every index in 0..holes_on_a_side {
      on_cloth(offset_of(ours[index].at), here) == on_cloth(offset_of(theirs[index].at), there)
    }
  }
}

// It starts in the middle, so the operator can check the needle before anything is sewn.
fn cross(center: Point) -> List<Hole> {
  middle = stitch_to(center.x, center.y)
  [
    Hole { ..middle, is_joined: false },
    stitch_to(center.x - arm, center.y),
    stitch_to(center.x + arm, center.y),
    middle,
    stitch_to(center.x, center.y - arm),
    stitch_to(center.x, center.y + arm),
  ]
}

fn stitch_to(x: Int, y: Int) -> Hole {
  Hole { at: Point { x, y }, thread: basting, is_joined: true }
}
