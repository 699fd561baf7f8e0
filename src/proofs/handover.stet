// Why the needle's visits show the last position that sews near a sequin.
part of handover

spec fn Needle.has_centers_of(self, holes: [Hole]) -> Bool {
  every at: Point {
    @last_at_center.has(at) == is_sequin_center(offset_of(at), holes)
  }
}

spec fn Needle.is_too_near(self, at: Point, center: Point, clearance: Clearance) -> Bool {
  nearby.is_near(at, center, clearance) and (at == center or not @last_at_center.has(at))
}

// It has this visit, or a later one to the same sequin's center.
spec fn Needle.covers(self, visit: Visit) -> Bool {
  if @last_at_center.get(visit.at) is some(last) {
    visit.turn <= last
  } else {
    @elsewhere.has(visit)
  }
}

// It has just this visit. Each center starts with one in turn 0, which doesn't count.
spec fn Needle.lists(self, visit: Visit) -> Bool {
  if @last_at_center.get(visit.at) is some(last) {
    visit.turn == last and last > 0
  } else {
    @elsewhere.has(visit)
  }
}

spec fn Needle.has_ends_of(self, holes: [Hole], turns: [Size], index: Int) -> Bool {
  if not (0 <= index < holes.size and index < turns.size) { return false }
  @covers(Visit { at: holes[index].at, turn: turns[index] })
    and (index == 0
      or not holes[index].is_joined
      or @covers(Visit { at: holes[index - 1].at, turn: turns[index] }))
}

spec fn Needle.has_only(self, holes: [Hole], turns: [Size]) -> Bool {
  every visit: Visit {
    if @lists(visit) {
      any index in 0..turns.size {
        turns[index] == visit.turn and goes_down(holes, index, offset_of(visit.at))
      }
    }
  }
}
