// Why the parts sew each stitch and sequin once between them.
part of parts

// Whether it does this work by going on to a hole that's measured on the whole design.
spec fn Part.times_added(self, work: Work, hole: Hole) -> Int {
  from = if hole.is_joined and @holes.last() is some(last) { @place_of(last) } else { none }
  Int(cloth.does(work, cloth.puncture(from, hole), origin))
}

// Whether one of the design's holes does this work, with or without its sequin.
spec fn times_at(work: Work, holes: [Hole], index: Int, with_sequin: Bool) -> Int {
  hole = holes.get(index) else return 0
  from = if hole.is_joined and index > 0 { offset_of(holes[index - 1].at) } else { none }
  made = cloth.puncture(from, Hole { ..hole, has_sequin: hole.has_sequin and with_sequin })
  Int(cloth.does(work, made, origin))
}

spec fn Part.ends_at(self, hole: Hole) -> Bool {
  @holes.last() is some(last)
    and last.thread == hole.thread
    and @placement.center.x + last.at.x == hole.at.x
    and @placement.center.y + last.at.y == hole.at.y
}

// Each position that went down this job's hole has its needle there.
spec fn end_at_job(parts: [Part], jobs: [Job], index: Size) -> Bool {
  Job { hole, owner, dropper } = jobs.get(index) else return false
  if owner >= parts.size or dropper >= parts.size { return false }
  parts[dropper].ends_at(hole) and (parts[owner].ends_at(hole) or not has_stitch(jobs, index))
}

spec fn keep_steps_and_basting(parts: [Part], holes: [Hole]) -> Bool {
  parts.all(part => in_single_steps(part.holes) and part.bastes_only(holes))
}

spec fn has_sequin_at(hole: Hole, x: Int, y: Int) -> Bool {
  hole.has_sequin and hole.at.x == x and hole.at.y == y
}

proof fn one_more_hole(holes: [Hole], index: Int) {
  require 0 <= index < holes.size
  claim every x: Int, y: Int {
    sequins_at(holes[..index + 1], x, y)
      == sequins_at(holes[..index], x, y) + Int(has_sequin_at(holes[index], x, y))
  }

  claim every work: Work {
    times_listed(work, holes[..index + 1], origin)
      == times_listed(work, holes[..index], origin) + times_at(work, holes, index, true)
  }
}
