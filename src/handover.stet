// A sequin has to wait for the last position that sews near it, or that one would sew through it.
part proofs/handover

import ./cloth { cracks, is_sequin_center, offset_of }
import ./design { Hole }
import ./geometry { Point }
import ./machine { Offset }
import ./nearby { Visit, Visits }
import ./positions { Turn }
import ./schedule { Job, Schedule, SequinOutOfReach }
import ./sequins { Sequins }

// Hands each sequin over to the last position that makes a hole too near it.
pub fn delay_sequins(edit schedule: Schedule, sequins: Sequins) {
  spec clearance = sequins.clearance
  spec holes = (old schedule).holes()
  proved require sequins.are_those_of(schedule.holes(), clearance)
  proved require schedule.jobs.all(job => job.dropper == job.owner)
  claim never panics
  claim schedule.order == old schedule.order and keep_owners(old schedule.jobs, schedule.jobs)
  claim if succeeds { wait_their_turn(schedule.jobs, holes, clearance) }
  claim if succeeds { only_wait_for_holes(schedule.jobs, holes, clearance) }

  // It's only refused if a position that sews near the sequin can't reach it.
  claim if fails SequinOutOfReach(sequin) {
    is_sequin_center(offset_of(sequin.at), holes) and any index, job in schedule.jobs {
      sews_near(holes, index, sequin.at, clearance)
        and not schedule.order.placement(job.owner).reaches(sequin.at)
    }
  }

  claim if clearance == 0 or not holes.any(hole => hole.has_sequin) { succeeds }

  if sequins.clearance == 0 or sequins.is_empty() { return }

  needle = Needle(schedule, sequins)
  for index in 0..schedule.jobs.size {
    invariant schedule.order == old schedule.order and keep_owners(old schedule.jobs, schedule.jobs)
    invariant every later in index..schedule.jobs.size {
      schedule.jobs[later].dropper == schedule.jobs[later].owner
    }

    invariant every done in 0..index {
      is_settled(schedule.jobs[done], old schedule.jobs, holes, clearance)
    }

    job = schedule.jobs[index]
    if not job.hole.has_sequin { continue }
    last = needle.last_turn_near(job.hole.at, sequins)
    proof last_visit_settles(
      Job { ..job, dropper: last },
      needle,
      old schedule.jobs,
      holes,
      sequins,
    )
    if last != job.owner { schedule.hand_over(index, last) }
  }
}

pub spec fn keep_owners(before: [Job], after: [Job]) -> Bool {
  after.size == before.size and every index, job in after {
    job.hole == before[index].hole and job.owner == before[index].owner
  }
}

// After a sequin is dropped, nothing is sewn near it, and no other is dropped on it.
pub spec fn wait_their_turn(jobs: [Job], holes: [Hole], clearance: Int) -> Bool {
  every job in jobs {
    every index, other in jobs {
      if job.hole.has_sequin and sews_near(holes, index, job.hole.at, clearance) {
        other.owner <= job.dropper
          and (other.hole.at != job.hole.at or other.dropper <= job.dropper)
      }
    }
  }
}

// A sequin is only handed over to a position that sews near it.
spec fn only_wait_for_holes(jobs: [Job], holes: [Hole], clearance: Int) -> Bool {
  every job in jobs {
    job.dropper == job.owner or any index, other in jobs {
      other.owner == job.dropper and sews_near(holes, index, job.hole.at, clearance)
    }
  }
}

// The hole at `index`, or the stitch that leads to it, puts the needle down at `place`.
pub spec fn goes_down(holes: [Hole], index: Int, place: Offset) -> Bool {
  hole = holes.get(index) else return false
  offset_of(hole.at) == place
    or (hole.is_joined and index > 0 and offset_of(holes[index - 1].at) == place)
}

// The hole at `index`, or the stitch that leads to it, would crack a sequin at `center`.
pub spec fn sews_near(holes: [Hole], index: Int, center: Point, clearance: Int) -> Bool {
  hole = holes.get(index) else return false
  cracks(offset_of(hole.at), offset_of(center), holes, clearance)
    or (hole.is_joined
      and index > 0
      and cracks(offset_of(holes[index - 1].at), offset_of(center), holes, clearance))
}

// Where the needle goes down, and when. A hole at a sequin's center only matters to that sequin.
type Needle { last_at_center: Map<Point, Turn>, elsewhere: Visits }

fn Needle.new(schedule: Schedule, sequins: Sequins) -> Needle {
  proved require schedule.jobs.all(job => sequins.has(job.hole.at) or not job.hole.has_sequin)
  claim result.is_filed_by(sequins) and result.follows(schedule.jobs, schedule.holes())

  jobs = schedule.jobs
  var needle = Needle { last_at_center: Map(), elsewhere: Visits() }
  needle.last_at_center.reserve(sequins.center_count())
  for index, job in jobs {
    invariant needle.is_filed_by(sequins) and needle.has_only(jobs, schedule.holes())
    invariant every done in 0..index { needle.has_ends_of(jobs, done) }

    // A stitch that's across a seam from the one before goes down that one's hole again.
    if index > 0 and job.hole.is_joined and jobs[index - 1].owner != job.owner {
      needle.add(jobs[index - 1].hole, job.owner, sequins)
    }

    needle.add(job.hole, job.owner, sequins)
  }

  needle
}

fn Needle.add(edit self, hole: Hole, turn: Turn, sequins: Sequins) {
  spec visit = Visit { at: hole.at, turn }
  proved require @is_filed_by(sequins) and (sequins.has(hole.at) or not hole.has_sequin)
  claim @is_filed_by(sequins)
  claim every other: Visit {
    if other == visit or (old self).covers(other) { @covers(other) }
  }

  claim every other: Visit {
    if @lists(other) { other == visit or (old self).lists(other) }
  }

  if hole.has_sequin or sequins.has_center_at(hole.at) {
    edit last = @last_at_center.get_or_insert(hole.at, turn)
    last = max(last, turn)
  } else {
    @elsewhere.add(Visit { at: hole.at, turn })
  }
}

// The last turn that makes a hole too near this sequin, which may be the sequin's own.
fn Needle.last_turn_near(self, center: Point, sequins: Sequins) -> Turn {
  proved require sequins.clearance > 0 and @is_filed_by(sequins) and @last_at_center.has(center)
  claim @is_last_near(result, center, sequins)

  own = @last_at_center.get(center) else panic("the needle has dropped a sequin there")
  prove @lists(Visit { at: center, turn: own })
  @elsewhere.last_near(center, sequins.clearance, first: own + 1)?.turn else own
}
