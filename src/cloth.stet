// What a design's holes should leave on the cloth. Claims compare this with what the machine does.
import ./design { Hole, ThreadNumber }
import ./geometry { Point }
import ./machine { Offset, Puncture }
import ./steps { fewest_steps, max_step, share }

// Each hole in order, in its color and with its sequin, after either a stitch or a jump.
pub spec fn as_sewn(holes: [Hole]) -> [Puncture] {
  claim every hole in holes { result.any(made => is_hole(made, hole)) }

  hole = holes.last() else return []
  before = holes[..holes.size - 1]
  as_sewn(before)
    + if before.last() is some(previous) and is_stitched(previous, hole) {
      long_stitch(previous.at, hole, fewest_steps(previous.at, hole.at))
    } else {
      [puncture(none, hole)]
    }
}

// No stitch joins two colors, and a jump that goes nowhere is left out.
pub spec fn is_stitched(previous: Hole, hole: Hole) -> Bool {
  previous.thread == hole.thread and (hole.is_joined or previous.at == hole.at)
}

pub spec fn puncture(from: Offset?, hole: Hole) -> Puncture {
  Puncture { from, at: offset_of(hole.at), thread: hole.thread, has_sequin: hole.has_sequin }
}

pub spec fn is_hole(made: Puncture, hole: Hole) -> Bool { made == puncture(made.from, hole) }

pub spec fn offset_of(point: Point) -> Offset { Offset { x: point.x, y: point.y } }

// The first `done` steps of a stitch to `hole`. They're even, and only the last has its sequin.
pub spec fn long_stitch(from: Point, hole: Hole, done: Int) -> [Puncture] {
  claim if done == fewest_steps(from, hole.at) {
    result.last() is some(last) and is_hole(last, hole)
  }

  if done <= 0 { return [] }
  long_stitch(from, hole, done - 1) + [
    Puncture {
      from: along(from, hole.at, done - 1),
      at: along(from, hole.at, done),
      thread: hole.thread,
      has_sequin: hole.has_sequin and done == fewest_steps(from, hole.at),
    },
  ]
}

spec fn along(from: Point, to: Point, done: Int) -> Offset {
  count = fewest_steps(from, to)
  Offset {
    x: from.x + share(to.x - from.x, done, count),
    y: from.y + share(to.y - from.y, done, count),
  }
}

// The holes just as they're listed, with one puncture for each.
pub spec fn as_listed(holes: [Hole]) -> [Puncture] {
  claim result.size == holes.size

  hole = holes.last() else return []
  before = holes[..holes.size - 1]
  from = if before.last() is some(previous) and hole.is_joined {
    offset_of(previous.at)
  } else {
    none
  }

  as_listed(before) + [puncture(from, hole)]
}

// Each stitch is of one color, and takes one step of the machine. A file's holes are like this.
pub spec fn in_single_steps(holes: [Hole]) -> Bool {
  every index, hole in holes {
    if hole.is_joined { index > 0 and is_single_step(holes[index - 1], hole) }
  }
}

pub spec fn is_single_step(previous: Hole, hole: Hole) -> Bool {
  previous.thread == hole.thread
    and -max_step <= hole.at.x - previous.at.x <= max_step
    and -max_step <= hole.at.y - previous.at.y <= max_step
}

// Something that shows on the cloth, measured on the whole design.
pub spec data Work { piece: Piece, thread: ThreadNumber }
pub spec type Piece = stitch(from: Offset, to: Offset) | sequin(at: Offset)

// How often these punctures do it, when the hoop's center is at `center`.
pub spec fn times_done(work: Work, made: [Puncture], center: Point) -> Int {
  made.count(each => does(work, each, center))
}

pub spec fn does(work: Work, made: Puncture, center: Point) -> Bool {
  made.thread == work.thread and match work.piece {
    :stitch(from, to) => from != to
      and made.from is some(start)
      and on_cloth(start, center) == from
      and on_cloth(made.at, center) == to
    :sequin(at) => made.has_sequin and on_cloth(made.at, center) == at
  }
}

pub spec fn on_cloth(offset: Offset, center: Point) -> Offset {
  Offset { x: center.x + offset.x, y: center.y + offset.y }
}

// It's at least that far, in a straight line, from the center of each of these holes' sequins.
pub spec fn is_off_sequins(place: Offset, holes: [Hole], clearance: Int) -> Bool {
  every hole in holes {
    (dx, dy) = (place.x - hole.at.x, place.y - hole.at.y)
    not hole.has_sequin or dx * dx + dy * dy >= clearance * clearance
  }
}

// A hole at `place` is too near the sequin. One at the center of a sequin elsewhere is let off.
pub spec fn cracks(place: Offset, sequin: Offset, holes: [Hole], clearance: Int) -> Bool {
  (dx, dy) = (place.x - sequin.x, place.y - sequin.y)
  dx * dx + dy * dy < clearance * clearance
    and (place == sequin or not is_sequin_center(place, holes))
}

pub spec fn is_sequin_center(place: Offset, holes: [Hole]) -> Bool {
  holes.any(hole => hole.has_sequin and offset_of(hole.at) == place)
}

pub spec fn times_listed(work: Work, holes: [Hole], center: Point) -> Int {
  times_done(work, as_listed(holes), center)
}

pub spec fn are_holes(made: [Puncture], holes: [Hole]) -> Bool {
  made.size == holes.size and every index, hole in holes { is_hole(made[index], hole) }
}

pub proof fn single_steps_add_no_holes(holes: [Hole]) {
  require in_single_steps(holes)
  claim are_holes(as_sewn(holes), holes)

  if holes.last() is some(hole) {
    before = holes[..holes.size - 1]
    single_steps_add_no_holes(before)
    if before.last() is some(previous) and is_stitched(previous, hole) {
      prove long_stitch(previous.at, hole, 1) == [puncture(offset_of(previous.at), hole)]
    }
  }
}

pub proof fn single_steps_are_sewn_as_listed(work: Work, holes: [Hole], center: Point) {
  require in_single_steps(holes)
  claim times_done(work, as_sewn(holes), center) == times_listed(work, holes, center)

  if holes.last() is some(hole) {
    before = holes[..holes.size - 1]
    single_steps_are_sewn_as_listed(work, before, center)
    if before.last() is some(previous) and is_stitched(previous, hole) {
      prove fewest_steps(previous.at, hole.at) == 1
      prove long_stitch(previous.at, hole, 1) == [puncture(offset_of(previous.at), hole)]
    }
  }
}

// No stitch joins the two lists, so each keeps its own work.
pub proof fn work_adds_up(work: Work, first: [Hole], second: [Hole], center: Point) {
  require in_single_steps(second)
  claim times_listed(work, first + second, center)
    == times_listed(work, first, center) + times_listed(work, second, center)

  if not second.is_empty() { work_adds_up(work, first, second[..second.size - 1], center) }
}

pub proof fn other_threads_do_none(work: Work, holes: [Hole], center: Point) {
  require holes.all(hole => hole.thread != work.thread)
  claim times_listed(work, holes, center) == 0
}
