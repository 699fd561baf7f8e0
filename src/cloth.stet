// What a design's holes should leave on the cloth. Claims compare this with what the machine does.
import ./design { Hole }
import ./geometry { Point }
import ./machine { Offset, Puncture }
import ./steps { fewest_steps, share }

// Each hole in order, in its color and with its sequin, after either a stitch or a jump.
pub spec fn as_sewn(holes: [Hole]) -> [Puncture] {
  claim every hole in holes { result.any(made => is_hole(made, hole)) }

  hole = holes.last() else return []
  before = holes[..holes.size - 1]
  as_sewn(before)
    + if before.last() is some(previous) and is_stitched(previous, hole) {
      long_stitch(previous.at, hole, fewest_steps(previous.at, hole.at))
    } else {
      [puncture(none, hole)]
    }
}

// No stitch joins two colors, and a jump that goes nowhere is left out.
pub spec fn is_stitched(previous: Hole, hole: Hole) -> Bool {
  previous.thread == hole.thread and (hole.is_joined or previous.at == hole.at)
}

pub spec fn puncture(from: Offset?, hole: Hole) -> Puncture {
  Puncture { from, at: offset_of(hole.at), thread: hole.thread, has_sequin: hole.has_sequin }
}

pub spec fn is_hole(made: Puncture, hole: Hole) -> Bool { made == puncture(made.from, hole) }

pub spec fn offset_of(point: Point) -> Offset { Offset { x: point.x, y: point.y } }

// The first `done` steps of a stitch to `hole`. They're even, and only the last has its sequin.
pub spec fn long_stitch(from: Point, hole: Hole, done: Int) -> [Puncture] {
  claim if done == fewest_steps(from, hole.at) {
    result.last() is some(last) and is_hole(last, hole)
  }

  if done <= 0 { return [] }
  long_stitch(from, hole, done - 1) + [
    Puncture {
      from: along(from, hole.at, done - 1),
      at: along(from, hole.at, done),
      thread: hole.thread,
      has_sequin: hole.has_sequin and done == fewest_steps(from, hole.at),
    },
  ]
}

spec fn along(from: Point, to: Point, done: Int) -> Offset {
  count = fewest_steps(from, to)
  Offset {
    x: from.x + share(to.x - from.x, done, count),
    y: from.y + share(to.y - from.y, done, count),
  }
}

// The holes just as they're listed, with one puncture for each.
pub spec fn as_listed(holes: [Hole]) -> [Puncture] {
  claim result.size == holes.size

  hole = holes.last() else return []
  before = holes[..holes.size - 1]
  from = if before.last() is some(previous) and hole.is_joined {
    offset_of(previous.at)
  } else {
    none
  }

  as_listed(before) + [puncture(from, hole)]
}
