// Turns holes into the machine's records. Every file's records come from here.
import ./design { Hole, sequins_at }
import ./geometry { Hoop, Length, Point, origin }
import ./machine {
  Offset, Record, drops_at, long_jumps_are_cut, loose_thread, needle_after, stays_in,
}
import ./steps

pub fn assemble(holes: [Hole], jump_limit: Length) -> List<Record> {
  claim long_jumps_are_cut(result, jump_limit)
  claim every x: Int, y: Int { drops_at(result, x, y) == sequins_at(holes, x, y) }
  claim every hoop: Hoop {
    if holes.all(hole => hoop.holds(hole.at.x, hole.at.y)) { stays_in(result, hoop) }
  }

  var records = List<Record>()
  for index, hole in holes {
    invariant is_at(records, if index == 0 { origin } else { holes[index - 1].at })
    invariant loose_thread(records) == Offset { x: 0, y: 0 }
    invariant long_jumps_are_cut(records, jump_limit)
    invariant every x: Int, y: Int { drops_at(records, x, y) == sequins_at(holes[..index], x, y) }
    invariant every hoop: Hoop {
      if holes.all(each => hoop.holds(each.at.x, each.at.y)) { stays_in(records, hoop) }
    }

    var from = if index == 0 { origin } else { holes[index - 1].at }
    changes_color = index == 0 or holes[index - 1].thread != hole.thread
    if changes_color or not hole.is_joined {
      if changes_color or not from.is_within(jump_limit, hole.at) { records.push(:cut) }
      if changes_color { records.push(:color(hole.thread)) }
      if from != hole.at { jump(edit records, from, hole.at) }
      from = hole.at
    }

    sew(edit records, from, hole.at, hole.has_sequin)
  }

  records
}

spec fn is_at(records: [Record], point: Point) -> Bool {
  needle_after(records) == Offset { x: point.x, y: point.y }
}

// Any hoop that holds both ends of a move holds all of it.
spec fn keeps_to_hoops(before: [Record], after: [Record], from: Point, to: Point) -> Bool {
  every hoop: Hoop {
    if stays_in(before, hoop) and hoop.holds(from.x, from.y) and hoop.holds(to.x, to.y) {
      stays_in(after, hoop)
    }
  }
}

// No long jump has gone uncut, and the thread is either cut or slack enough to reach `to`.
spec fn may_jump(records: [Record], from: Point, to: Point, limit: Length) -> Bool {
  loose = loose_thread(records)
  long_jumps_are_cut(records, limit)
    and (loose is none or (loose == Offset { x: 0, y: 0 } and from.is_within(limit, to)))
}

fn jump(edit records: List<Record>, from: Point, to: Point) {
  proved require is_at(records, from)
  claim is_at(records, to)
  claim keeps_to_hoops(old records, records, from, to)
  claim every x: Int, y: Int { drops_at(records, x, y) == drops_at(old records, x, y) }
  claim every limit: Length {
    if may_jump(old records, from, to, limit) { long_jumps_are_cut(records, limit) }
  }

  way = steps.between(from, to)
  for done, step in way {
    invariant needle_after(records) == reached(from, way[..done])
    invariant if loose_thread(old records) is none { loose_thread(records) is none }
    invariant if loose_thread(old records) == Offset { x: 0, y: 0 } {
      loose_thread(records) == reached(origin, way[..done])
    }

    // Partway through a jump, the loose thread is no longer than it will be at the end.
    proof shorter_square(steps.total_dx(way[..done + 1]), to.x - from.x)
    proof shorter_square(steps.total_dy(way[..done + 1]), to.y - from.y)
    records.push(:jump(step))
  }
}

fn sew(edit records: List<Record>, from: Point, to: Point, has_sequin: Bool) {
  proved require is_at(records, from)
  claim is_at(records, to) and loose_thread(records) == Offset { x: 0, y: 0 }
  claim keeps_to_hoops(old records, records, from, to)
  claim every x: Int, y: Int {
    drops_at(records, x, y)
      == drops_at(old records, x, y) + if has_sequin and x == to.x and y == to.y { 1 } else { 0 }
  }

  claim every limit: Length {
    if long_jumps_are_cut(old records, limit) { long_jumps_are_cut(records, limit) }
  }

  way = steps.between(from, to)
  for done in 0..way.size - 1 {
    invariant needle_after(records) == reached(from, way[..done])
    invariant keeps_to_hoops(old records, records, from, to)
    invariant every x: Int, y: Int { drops_at(records, x, y) == drops_at(old records, x, y) }

    records.push(:stitch(way[done]))
  }

  last = way[way.size - 1]
  records.push(if has_sequin { :sequin(last) } else { :stitch(last) })
}

spec fn reached(from: Point, way: [steps.Step]) -> Offset {
  Offset { x: from.x + steps.total_dx(way), y: from.y + steps.total_dy(way) }
}

proof fn shorter_square(part: Int, whole: Int) {
  require min(whole, 0) <= part <= max(whole, 0)
  claim part * part <= whole * whole
}
