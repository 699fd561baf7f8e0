// A sequin has to wait for the last position that sews near it, or that one would sew through it.
import ./cloth { cracks, is_sequin_center, offset_of }
import ./design { Hole }
import ./geometry { Point }
import ./machine { Offset }
import ./marks { Clearance }
import ./nearby { Visit, Visits }

// `turns` says when each hole is sewn, with the stitch that leads to it. Returns when its sequin is
// dropped, which is the same unless a later turn makes a hole too near.
pub fn drop_turns(holes: [Hole], turns: [Size], clearance: Clearance) -> List<Size> {
  proved require turns.size == holes.size
  claim never panics
  claim result.size == holes.size

  // No later turn sews near a sequin.
  claim every index, hole in holes {
    every other in 0..holes.size {
      if hole.has_sequin and sews_near(holes, other, hole.at, clearance) {
        turns[other] <= result[index]
      }
    }
  }

  // And it only waits for one that does.
  claim every index, hole in holes {
    result[index] == turns[index]
      or (hole.has_sequin and any other in 0..holes.size {
        turns[other] == result[index] and sews_near(holes, other, hole.at, clearance)
      })
  }

  if clearance == 0 or not holes.any(hole => hole.has_sequin) { return copy turns }

  var needle = Needle(holes)
  for index, hole in holes {
    invariant needle.has_centers_of(holes) and needle.has_only(holes, turns)
    invariant every done in 0..index { needle.has_ends_of(holes, turns, done) }

    // A stitch that's across a seam from the one before goes down that one's hole again.
    if index > 0 and hole.is_joined and turns[index - 1] != turns[index] {
      needle.add(Visit { at: holes[index - 1].at, turn: turns[index] })
    }

    needle.add(Visit { at: hole.at, turn: turns[index] })
  }

  List.filled_by(holes.size, index => if holes[index].has_sequin {
    needle.last_turn_near(holes[index].at, clearance)
  } else {
    turns[index]
  })
}

// The hole at `index`, or the stitch that leads to it, puts the needle down at `place`.
pub spec fn goes_down(holes: [Hole], index: Int, place: Offset) -> Bool {
  hole = holes.get(index) else return false
  offset_of(hole.at) == place
    or (hole.is_joined and index > 0 and offset_of(holes[index - 1].at) == place)
}

// The hole at `index`, or the stitch that leads to it, would crack a sequin at `center`.
pub spec fn sews_near(holes: [Hole], index: Int, center: Point, clearance: Int) -> Bool {
  hole = holes.get(index) else return false
  cracks(offset_of(hole.at), offset_of(center), holes, clearance)
    or (hole.is_joined
      and index > 0
      and cracks(offset_of(holes[index - 1].at), offset_of(center), holes, clearance))
}

// Where the needle goes down, and when. A hole at a sequin's center only matters to that sequin.
type Needle { last_at_center: Map<Point, Size>, elsewhere: Visits }
  claim every visit: Visit {
    not (@elsewhere.has(visit) and @last_at_center.has(visit.at))
  }

fn Needle.new(holes: [Hole]) -> Needle {
  claim result.has_centers_of(holes)
  claim every _, last in result.last_at_center { last == 0 }
  claim every visit: Visit { not result.elsewhere.has(visit) }

  var last_at_center = Map<Point, Size>()
  for hole in holes {
    if hole.has_sequin { last_at_center[hole.at] = 0 }
  }

  Needle { last_at_center, elsewhere: Visits() }
}

fn Needle.add(edit self, visit: Visit) {
  claim every at: Point { @last_at_center.has(at) == (old @last_at_center).has(at) }
  claim every other: Visit {
    if other == visit or (old self).covers(other) { @covers(other) }
  }

  claim every other: Visit {
    if @lists(other) { other == visit or (old self).lists(other) }
  }

  if edit @last_at_center.get(visit.at) is some(last) {
    last = max(last, visit.turn)
  } else {
    @elsewhere.add(visit)
  }
}

fn Needle.last_turn_near(self, center: Point, clearance: Clearance) -> Size {
  proved require @last_at_center.has(center)
  claim every visit: Visit {
    if @covers(visit) and @is_too_near(visit.at, center, clearance) { visit.turn <= result }
  }

  claim result == 0 or clearance == 0 or any visit: Visit {
    visit.turn == result and @lists(visit) and @is_too_near(visit.at, center, clearance)
  }

  own = @last_at_center.get(center) else panic("there's a sequin there")
  prove own == 0 or @lists(Visit { at: center, turn: own })
  @elsewhere.last_near(center, clearance, own + 1)?.turn else own
}

spec fn Needle.has_centers_of(self, holes: [Hole]) -> Bool {
  every at: Point {
    @last_at_center.has(at) == is_sequin_center(offset_of(at), holes)
  }
}

spec fn Needle.is_too_near(self, at: Point, center: Point, clearance: Clearance) -> Bool {
  nearby.is_near(at, center, clearance) and (at == center or not @last_at_center.has(at))
}

// It has this visit, or a later one to the same sequin's center.
spec fn Needle.covers(self, visit: Visit) -> Bool {
  if @last_at_center.get(visit.at) is some(last) {
    visit.turn <= last
  } else {
    @elsewhere.has(visit)
  }
}

// It has just this visit. Each center starts with one in turn 0, which doesn't count.
spec fn Needle.lists(self, visit: Visit) -> Bool {
  if @last_at_center.get(visit.at) is some(last) {
    visit.turn == last and last > 0
  } else {
    @elsewhere.has(visit)
  }
}

spec fn Needle.has_ends_of(self, holes: [Hole], turns: [Size], index: Int) -> Bool {
  if not (0 <= index < holes.size and index < turns.size) { return false }
  @covers(Visit { at: holes[index].at, turn: turns[index] })
    and (index == 0
      or not holes[index].is_joined
      or @covers(Visit { at: holes[index - 1].at, turn: turns[index] }))
}

spec fn Needle.has_only(self, holes: [Hole], turns: [Size]) -> Bool {
  every visit: Visit {
    if @lists(visit) {
      any index in 0..turns.size {
        turns[index] == visit.turn and goes_down(holes, index, offset_of(visit.at))
      }
    }
  }
}
