// Why the needle's visits show the last position that sews near a sequin.
part of handover

// It has all of these jobs' visits, and no others.
spec fn Needle.follows(self, jobs: [Job], holes: [Hole]) -> Bool {
  @has_only(jobs, holes) and every index in 0..jobs.size { @has_ends_of(jobs, index) }
}

// Each visit is filed by whether there's a sequin's center there.
spec fn Needle.is_filed_by(self, sequins: Sequins) -> Bool {
  (every at: Point { sequins.has(at) or not @last_at_center.has(at) })
    and every visit: Visit { not (sequins.has(visit.at) and @elsewhere.has(visit)) }
}

// This is `cracks`, for the sequins that have been gathered.
spec fn is_too_near(at: Point, center: Point, sequins: Sequins) -> Bool {
  nearby.is_near(at, center, sequins.clearance) and (at == center or not sequins.has(at))
}

// It has this visit, or a later one to the same sequin's center.
spec fn Needle.covers(self, visit: Visit) -> Bool {
  @elsewhere.has(visit) or (@last_at_center.get(visit.at) is some(last) and visit.turn <= last)
}

// It has just this visit.
spec fn Needle.lists(self, visit: Visit) -> Bool {
  @elsewhere.has(visit) or (@last_at_center.get(visit.at) is some(last) and visit.turn == last)
}

spec fn Needle.has_ends_of(self, jobs: [Job], index: Int) -> Bool {
  job = jobs.get(index) else return false
  @covers(Visit { at: job.hole.at, turn: job.owner })
    and (index == 0
      or not job.hole.is_joined
      or @covers(Visit { at: jobs[index - 1].hole.at, turn: job.owner }))
}

spec fn Needle.has_only(self, jobs: [Job], holes: [Hole]) -> Bool {
  every visit: Visit {
    if @lists(visit) {
      any index, job in jobs {
        job.owner == visit.turn and goes_down(holes, index, offset_of(visit.at))
      }
    }
  }
}
