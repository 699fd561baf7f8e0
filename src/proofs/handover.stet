// Why the needle's visits show the last position that sews near a sequin.
part of handover

// Its dropper is the last position that sews near its sequin, or its owner if it has none.
spec fn is_settled(job: Job, jobs: [Job], holes: [Hole], clearance: Int) -> Bool {
  if not job.hole.has_sequin { return job.dropper == job.owner }
  (every index, other in jobs {
    other.owner <= job.dropper or not sews_near(holes, index, job.hole.at, clearance)
  })
    and any index, other in jobs {
      other.owner == job.dropper and sews_near(holes, index, job.hole.at, clearance)
    }
}

// It has all of these jobs' visits, and no others.
spec fn Needle.follows(self, jobs: [Job], holes: [Hole]) -> Bool {
  @has_only(jobs, holes) and every index in 0..jobs.size { @has_ends_of(jobs, index) }
}

// Each visit is filed by whether there's a sequin's center there.
spec fn Needle.is_filed_by(self, sequins: Sequins) -> Bool {
  (every at: Point { sequins.has(at) or not @last_at_center.has(at) })
    and every visit: Visit { not (sequins.has(visit.at) and @elsewhere.has(visit)) }
}

// This is `cracks`, for the sequins that have been gathered.
spec fn is_too_near(at: Point, center: Point, sequins: Sequins) -> Bool {
  nearby.is_near(at, center, sequins.clearance) and (at == center or not sequins.has(at))
}

// It has this visit, or a later one to the same sequin's center.
spec fn Needle.covers(self, visit: Visit) -> Bool {
  @elsewhere.has(visit) or (@last_at_center.get(visit.at) is some(last) and visit.turn <= last)
}

// It has just this visit.
spec fn Needle.lists(self, visit: Visit) -> Bool {
  @elsewhere.has(visit) or (@last_at_center.get(visit.at) is some(last) and visit.turn == last)
}

spec fn Needle.has_ends_of(self, jobs: [Job], index: Int) -> Bool {
  job = jobs.get(index) else return false
  @covers(Visit { at: job.hole.at, turn: job.owner })
    and (index == 0
      or not job.hole.is_joined
      or @covers(Visit { at: jobs[index - 1].hole.at, turn: job.owner }))
}

spec fn Needle.has_only(self, jobs: [Job], holes: [Hole]) -> Bool {
  every visit: Visit {
    if @lists(visit) {
      any index, job in jobs {
        job.owner == visit.turn and goes_down(holes, index, offset_of(visit.at))
      }
    }
  }
}

spec fn Needle.is_last_near(self, turn: Turn, center: Point, sequins: Sequins) -> Bool {
  (every visit: Visit {
    if @covers(visit) and is_too_near(visit.at, center, sequins) { visit.turn <= turn }
  })
    and any visit: Visit {
      visit.turn == turn and @lists(visit) and is_too_near(visit.at, center, sequins)
    }
}

proof fn last_visit_settles(
  job: Job,
  needle: Needle,
  jobs: [Job],
  holes: [Hole],
  sequins: Sequins,
) {
  require sequins.are_those_of(holes, sequins.clearance), needle.follows(jobs, holes)
  require holes.size == jobs.size and every index, other in jobs { holes[index] == other.hole }
  require job.hole.has_sequin, needle.is_last_near(job.dropper, job.hole.at, sequins)
  claim is_settled(job, jobs, holes, sequins.clearance)

  prove every at: Point {
    is_too_near(at, job.hole.at, sequins)
      == cracks(offset_of(at), offset_of(job.hole.at), holes, sequins.clearance)
  }
}
