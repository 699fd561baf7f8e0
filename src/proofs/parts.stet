// Why the parts sew each stitch and sequin once between them.
part of parts

// Whether it does this work by going on to a hole that's measured on the whole design.
spec fn Part.times_added(self, work: Work, hole: Hole) -> Int {
  from = if hole.is_joined and @holes.last() is some(last) { @place_of(last) } else { none }
  Int(cloth.does(work, cloth.puncture(from, hole), origin))
}

// Whether one of the design's holes does this work, with or without its sequin.
spec fn times_at(work: Work, holes: [Hole], index: Int, with_sequin: Bool) -> Int {
  hole = holes.get(index) else return 0
  from = if hole.is_joined and index > 0 { offset_of(holes[index - 1].at) } else { none }
  made = cloth.puncture(from, Hole { ..hole, has_sequin: hole.has_sequin and with_sequin })
  Int(cloth.does(work, made, origin))
}

spec fn Part.ends_at(self, hole: Hole) -> Bool {
  @holes.last() is some(last)
    and last.thread == hole.thread
    and @placement.center.x + last.at.x == hole.at.x
    and @placement.center.y + last.at.y == hole.at.y
}
