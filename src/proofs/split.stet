// Why a split sews each stitch once, and why each position after the first can be lined up.
part of split

spec fn are_placed_by(parts: [Part], order: positions.Order) -> Bool {
  parts.size == order.count()
    and every turn, part in parts { part.placement == order.placement(turn) }
}

// ## Work

spec fn Part.times(self, work: Work) -> Int { times_listed(work, @holes, @placement.center) }
spec fn times_in(work: Work, parts: [Part]) -> Int { parts.sum(part => part.times(work)) }

// Whether it does this work by going on to a hole that's measured on the whole design.
spec fn Part.times_added(self, work: Work, hole: Hole) -> Int {
  from = if hole.is_joined and @holes.last() is some(last) { @place_of(last) } else { none }
  Int(cloth.does(work, cloth.puncture(from, hole), origin))
}

// Whether one of the design's holes does this work, with or without its sequin.
spec fn times_at(work: Work, holes: [Hole], index: Int, with_sequin: Bool) -> Int {
  hole = holes.get(index) else return 0
  from = if hole.is_joined and index > 0 { offset_of(holes[index - 1].at) } else { none }
  made = cloth.puncture(from, Hole { ..hole, has_sequin: hole.has_sequin and with_sequin })
  Int(cloth.does(work, made, origin))
}

spec fn Part.ends_at(self, hole: Hole) -> Bool {
  @holes.last() is some(last)
    and last.thread == hole.thread
    and @placement.center.x + last.at.x == hole.at.x
    and @placement.center.y + last.at.y == hole.at.y
}

spec fn all_use_threads_up_to(parts: [Part], count: Int) -> Bool {
  parts.all(part => uses_threads_up_to(part.holes, count))
}

// Between them, the parts have just the work of these holes.
spec fn shares_out(parts: [Part], holes: [Hole]) -> Bool {
  parts.all(part => in_single_steps(part.holes))
    and every work: Work { times_in(work, parts) == times_listed(work, holes, origin) }
}

spec fn Part.place_of(self, hole: Hole) -> Offset {
  on_cloth(offset_of(hole.at), @placement.center)
}

// ## Sequins

// It bastes nowhere but in the design's own basted holes.
spec fn Part.bastes_only(self, holes: [Hole]) -> Bool {
  every hole in @holes {
    hole.thread != basting
      or holes.any(own => own.thread == basting and offset_of(own.at) == @place_of(hole))
  }
}

// Each hole of each part is a sequin that it drops, or else is on a stitch that it owns.
spec fn come_from(parts: [Part], jobs: [Job], holes: [Hole]) -> Bool {
  every turn, part in parts {
    every made in part.holes {
      if made.has_sequin {
        drops(turn, part.place_of(made), jobs)
      } else {
        sews(turn, part.place_of(made), jobs, holes)
      }
    }
  }
}

spec fn drops(turn: Int, place: Offset, jobs: [Job]) -> Bool {
  jobs.any(job => job.dropper == turn and job.hole.has_sequin and offset_of(job.hole.at) == place)
}

spec fn sews(turn: Int, place: Offset, jobs: [Job], holes: [Hole]) -> Bool {
  any index, job in jobs {
    job.owner == turn and handover.goes_down(holes, index, place)
  }
}

// ## Files

spec fn sews_something(part: Part, crosses: Crosses) -> Bool {
  crosses.opening.size + part.holes.size + crosses.closing.size > 0
}

spec fn is_file_of(file: StitchFile, part: Part, crosses: Crosses) -> Bool {
  file.setup.placement == part.placement
    and crosses.placement == part.placement
    and cloth.are_holes(punctures(file.records), crosses.opening + part.holes + crosses.closing)
}
