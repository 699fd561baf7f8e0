// Turns holes into the machine's records. Every file's records come from here.
import ./cloth { as_sewn, long_stitch, puncture }
import ./design { Hole, sequins_at, uses_threads_up_to }
import ./geometry { Hoop, Length, Point, origin }
import ./machine {
  Offset, Record, drops_at, is_in_cloth, is_threaded, loads_threads_up_to, long_jumps_are_cut,
  loose_thread, needle_after, punctures, stays_in, thread_after,
}
import ./steps

pub fn assemble(holes: [Hole], jump_limit: Length) -> List<Record> {
  // The machine sews just these holes, so none is missed.
  claim punctures(result) == as_sewn(holes)
  claim every hole in holes { punctures(result).any(made => cloth.is_hole(made, hole)) }

  claim is_threaded(result)
  claim every count: Int {
    if uses_threads_up_to(holes, count) { loads_threads_up_to(result, count) }
  }

  claim long_jumps_are_cut(result, jump_limit)
  claim every x: Int, y: Int { drops_at(result, x, y) == sequins_at(holes, x, y) }
  claim every hoop: Hoop {
    if holes.all(hole => hoop.holds(hole.at.x, hole.at.y)) { stays_in(result, hoop) }
  }

  var records = List<Record>()
  for index, hole in holes {
    invariant is_at(records, if index == 0 { origin } else { holes[index - 1].at })
    invariant punctures(records) == as_sewn(holes[..index])
    invariant index == 0
      or (is_in_cloth(records) and thread_after(records) == holes[index - 1].thread)
    invariant loose_thread(records) == Offset { x: 0, y: 0 }
    invariant is_threaded(records)
    invariant every count: Int {
      if uses_threads_up_to(holes, count) { loads_threads_up_to(records, count) }
    }

    invariant long_jumps_are_cut(records, jump_limit)
    invariant every x: Int, y: Int { drops_at(records, x, y) == sequins_at(holes[..index], x, y) }
    invariant every hoop: Hoop {
      if holes.all(each => hoop.holds(each.at.x, each.at.y)) { stays_in(records, hoop) }
    }

    var from = if index == 0 { origin } else { holes[index - 1].at }
    changes_color = index == 0 or holes[index - 1].thread != hole.thread
    if changes_color or not hole.is_joined {
      if changes_color or not from.is_within(jump_limit, hole.at) { records.push(:cut) }
      if changes_color { records.push(:color(hole.thread)) }
      if from != hole.at { jump(edit records, from, hole.at) }
      from = hole.at
    }

    sew(edit records, from, hole)
  }

  records
}

spec fn is_at(records: [Record], point: Point) -> Bool {
  needle_after(records) == Offset { x: point.x, y: point.y }
}

// Any hoop that holds both ends of a move holds all of it.
spec fn keeps_to_hoops(before: [Record], after: [Record], from: Point, to: Point) -> Bool {
  every hoop: Hoop {
    if stays_in(before, hoop) and hoop.holds(from.x, from.y) and hoop.holds(to.x, to.y) {
      stays_in(after, hoop)
    }
  }
}

spec fn keeps_threading(before: [Record], after: [Record]) -> Bool {
  is_threaded(after) == is_threaded(before) and every count: Int {
    loads_threads_up_to(after, count) == loads_threads_up_to(before, count)
  }
}

// No long jump has gone uncut, and the thread is either cut or slack enough to reach `to`.
spec fn may_jump(records: [Record], from: Point, to: Point, limit: Length) -> Bool {
  loose = loose_thread(records)
  long_jumps_are_cut(records, limit)
    and (loose is none or (loose == Offset { x: 0, y: 0 } and from.is_within(limit, to)))
}

fn jump(edit records: List<Record>, from: Point, to: Point) {
  proved require is_at(records, from)
  claim is_at(records, to) and not is_in_cloth(records)
  claim punctures(records) == punctures(old records)
  claim thread_after(records) == thread_after(old records)
  claim keeps_threading(old records, records)
  claim keeps_to_hoops(old records, records, from, to)
  claim every x: Int, y: Int { drops_at(records, x, y) == drops_at(old records, x, y) }
  claim every limit: Length {
    if may_jump(old records, from, to, limit) { long_jumps_are_cut(records, limit) }
  }

  way = steps.between(from, to)
  for done, step in way {
    invariant needle_after(records) == reached(from, way[..done])
    invariant punctures(records) == punctures(old records)
    invariant thread_after(records) == thread_after(old records)
    invariant keeps_threading(old records, records)
    invariant done == 0 or not is_in_cloth(records)
    invariant if loose_thread(old records) is none { loose_thread(records) is none }
    invariant if loose_thread(old records) == Offset { x: 0, y: 0 } {
      loose_thread(records) == reached(origin, way[..done])
    }

    // Partway through a jump, the loose thread is no longer than it will be at the end.
    proof shorter_square(steps.total_dx(way[..done + 1]), to.x - from.x)
    proof shorter_square(steps.total_dy(way[..done + 1]), to.y - from.y)
    records.push(:jump(step))
  }
}

fn sew(edit records: List<Record>, from: Point, hole: Hole) {
  proved require is_at(records, from)
  proved require thread_after(records) == hole.thread
  proved require is_in_cloth(records) or from == hole.at
  claim is_in_cloth(records) and thread_after(records) == hole.thread
  claim keeps_threading(old records, records)
  claim punctures(records)
    == punctures(old records)
      + if is_in_cloth(old records) {
        long_stitch(from, hole, steps.fewest_steps(from, hole.at))
      } else {
        [puncture(none, hole)]
      }

  claim is_at(records, hole.at) and loose_thread(records) == Offset { x: 0, y: 0 }
  claim keeps_to_hoops(old records, records, from, hole.at)
  claim every x: Int, y: Int {
    drops_at(records, x, y)
      == drops_at(old records, x, y)
        + if hole.has_sequin and x == hole.at.x and y == hole.at.y { 1 } else { 0 }
  }

  claim every limit: Length {
    if long_jumps_are_cut(old records, limit) { long_jumps_are_cut(records, limit) }
  }

  way = steps.between(from, hole.at)
  for done in 0..way.size - 1 {
    invariant needle_after(records) == reached(from, way[..done])
    invariant is_in_cloth(records) == is_in_cloth(old records)
      and thread_after(records) == hole.thread
    invariant punctures(records) == punctures(old records) + long_stitch(from, hole, done)
    invariant keeps_threading(old records, records)
    invariant keeps_to_hoops(old records, records, from, hole.at)
    invariant every x: Int, y: Int { drops_at(records, x, y) == drops_at(old records, x, y) }

    records.push(:stitch(way[done]))
  }

  last = way[way.size - 1]
  records.push(if hole.has_sequin { :sequin(last) } else { :stitch(last) })
}

spec fn reached(from: Point, way: [steps.Step]) -> Offset {
  Offset { x: from.x + steps.total_dx(way), y: from.y + steps.total_dy(way) }
}

proof fn shorter_square(part: Int, whole: Int) {
  require min(whole, 0) <= part <= max(whole, 0)
  claim part * part <= whole * whole
}
