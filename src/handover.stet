// A sequin has to wait for the last position that sews near it, or that one would sew through it.
import ./design { Hole }
import ./geometry { Point }
import ./marks { Clearance }
import ./nearby { Visit, Visits }

// `turns` says when each hole is sewn, with the stitch that leads to it. Returns when its sequin is
// dropped, which is the same unless a later turn makes a hole too near.
pub fn drop_turns(holes: [Hole], turns: [Size], clearance: Clearance) -> List<Size> {
  proved require turns.size == holes.size

  if clearance == 0 or not holes.any(hole => hole.has_sequin) { return copy turns }

  var needle = Needle(holes)
  for index, hole in holes {
    // A stitch that's across a seam from the one before goes down that one's hole again.
    if index > 0 and hole.is_joined and turns[index - 1] != turns[index] {
      needle.add(Visit { at: holes[index - 1].at, turn: turns[index] })
    }

    needle.add(Visit { at: hole.at, turn: turns[index] })
  }

  List.filled_by(holes.size, index => if holes[index].has_sequin {
    needle.last_turn_near(holes[index].at, clearance)
  } else {
    turns[index]
  })
}

// Where the needle goes down, and when. A hole at a sequin's center only matters to that sequin.
type Needle { last_at_center: Map<Point, Size>, elsewhere: Visits }

fn Needle.new(holes: [Hole]) -> Needle {
  var last_at_center = Map<Point, Size>()
  for hole in holes {
    if hole.has_sequin { last_at_center[hole.at] = 0 }
  }

  Needle { last_at_center, elsewhere: Visits() }
}

fn Needle.add(edit self, visit: Visit) {
  if edit @last_at_center.get(visit.at) is some(last) {
    last = max(last, visit.turn)
  } else {
    @elsewhere.add(visit)
  }
}

fn Needle.last_turn_near(self, center: Point, clearance: Clearance) -> Size {
  own = @last_at_center.get(center) else panic("there's a sequin there")
  @elsewhere.last_near(center, clearance, own + 1)?.turn else own
}
