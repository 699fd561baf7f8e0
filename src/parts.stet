// Cuts a design's paths at the seams, to give each position its part of the embroidery.
part proofs/parts

import ./cloth { Work, in_single_steps, offset_of, on_cloth, times_listed }
import ./design { Hole, Placement, basting, sequins_at, uses_threads_up_to }
import ./geometry { Point, origin }
import ./handover
import ./machine { Offset }
import ./positions { Order, Turn }
import ./schedule { Job, Schedule }

// What one position sews, apart from its marks. Its holes are measured from the hoop's center.
pub type Part { pub readonly placement: Placement, pub readonly holes: List<Hole> = [] }
  claim @holes.all(hole => @placement.hoop.holds(hole.at.x, hole.at.y))

// Returns the part of each turn.
pub fn divide(take schedule: Schedule) -> List<Part> {
  spec holes = (old schedule).holes()
  claim never panics
  claim are_placed_by(result, old schedule.order)
  claim holes.is_empty() or result.any(part => not part.holes.is_empty())
  claim every count: Size {
    if uses_threads_up_to(holes, count) { all_use_threads_up_to(result, count) }
  }

  claim every x: i32, y: i32 { sequins_in(result, x, y) == sequins_at(holes, x, y) }
  claim if in_single_steps(holes) { shares_out(result, holes) }
  claim if in_single_steps(holes) { result.all(part => part.bastes_only(holes)) }
  claim come_from(result, old schedule.jobs, holes)

  Schedule { order, jobs } = schedule
  var parts = List.filled_by(order.count(), turn => Part { placement: order.placement(turn) })
  for index in 0..jobs.size {
    invariant are_placed_by(parts, order) and come_from(parts, jobs, holes)
    invariant every x: i32, y: i32 { sequins_in(parts, x, y) == sequins_at(holes[..index], x, y) }
    invariant if in_single_steps(holes) { shares_out(parts, holes[..index]) }
    invariant if in_single_steps(holes) { parts.all(part => part.bastes_only(holes)) }
    invariant if index > 0 { end_at_job(parts, jobs, index - 1) }

    add_job(edit parts, schedule, index)
    proof one_more_hole(holes, index)
  }

  parts
}

// Adds one job to the parts of its owner and its dropper.
fn add_job(edit parts: List<Part>, schedule: Schedule, index: Size) {
  spec holes = schedule.holes()
  proved require index < schedule.jobs.size and are_placed_by(parts, schedule.order)
  proved require index == 0 or end_at_job(parts, schedule.jobs, index - 1)
  claim never panics
  claim are_placed_by(parts, schedule.order) and end_at_job(parts, schedule.jobs, index)
  claim if come_from(old parts, schedule.jobs, holes) { come_from(parts, schedule.jobs, holes) }
  claim every x: i32, y: i32 {
    sequins_in(parts, x, y) == sequins_in(old parts, x, y) + Int(has_sequin_at(holes[index], x, y))
  }

  claim if in_single_steps(holes) and keep_steps_and_basting(old parts, holes) {
    keep_steps_and_basting(parts, holes)
  }

  claim if in_single_steps(holes) {
    every work: Work {
      times_in(work, parts) == times_in(work, old parts) + times_at(work, holes, index, true)
    }
  }

  jobs = schedule.jobs
  Job { hole, owner, dropper } = jobs[index]
  prove holes[index] == hole and (index == 0 or holes[index - 1] == jobs[index - 1].hole)
  if is_sewn_in(owner, jobs, index) {
    if take_up_point(jobs, index) is some(at) {
      parts[owner].add(Hole { at, thread: hole.thread, is_joined: false })
    }

    prove if in_single_steps(holes) and hole.is_joined { parts[owner].ends_at(holes[index - 1]) }
    prove every work: Work { times_in(work, parts) == times_in(work, old parts) }
    parts[owner].add(Hole { ..hole, has_sequin: hole.has_sequin and dropper == owner })
  }

  prove if in_single_steps(holes) {
    every work: Work {
      times_in(work, parts)
        == times_in(work, old parts) + times_at(work, holes, index, dropper == owner)
    }
  }

  if dropper != owner { parts[dropper].add(Hole { ..hole, is_joined: false }) }
}

// If a path has just crossed a seam, this job's owner takes it up where the other position left it.
fn take_up_point(jobs: [Job], index: Size) -> Point? {
  if index == 0 or not jobs[index].hole.is_joined { return none }
  if is_sewn_in(jobs[index].owner, jobs, index - 1) { none } else { jobs[index - 1].hole.at }
}

// Whether that turn goes down this job's hole. An owner that has handed the sequin over only does
// if a stitch needs the hole.
fn is_sewn_in(turn: Turn, jobs: [Job], index: Size) -> Bool {
  turn == jobs[index].dropper or (turn == jobs[index].owner and has_stitch(jobs, index))
}

// A stitch leads to this job's hole from another place, or from it to another.
fn has_stitch(jobs: [Job], index: Size) -> Bool {
  hole = jobs[index].hole
  (index > 0 and hole.is_joined and jobs[index - 1].hole.at != hole.at)
    or (jobs.get(index + 1)?.hole is some(next) and next.is_joined and next.at != hole.at)
}

// Takes a hole that's measured on the whole design.
fn Part.add(edit self, hole: Hole) {
  proved require @placement.reaches(hole.at)
  claim every work: Work {
    @times(work) == (old self).times(work) + (old self).times_added(work, hole)
  }

  at = Point { x: hole.at.x - @placement.center.x, y: hole.at.y - @placement.center.y }
  @holes.push(Hole { ..hole, at })
}

pub spec fn Part.sequins_on_cloth(self, x: Int, y: Int) -> Int {
  sequins_at(@holes, x - @placement.center.x, y - @placement.center.y)
}

pub spec fn sequins_in(parts: [Part], x: Int, y: Int) -> Int {
  parts.sum(part => part.sequins_on_cloth(x, y))
}

pub spec fn are_placed_by(parts: [Part], order: Order) -> Bool {
  parts.size == order.count()
    and every turn, part in parts { part.placement == order.placement(turn) }
}

pub spec fn Part.times(self, work: Work) -> Int { times_listed(work, @holes, @placement.center) }
pub spec fn times_in(work: Work, parts: [Part]) -> Int { parts.sum(part => part.times(work)) }

pub spec fn all_use_threads_up_to(parts: [Part], count: Int) -> Bool {
  parts.all(part => uses_threads_up_to(part.holes, count))
}

// Between them, the parts have just the work of these holes.
pub spec fn shares_out(parts: [Part], holes: [Hole]) -> Bool {
  parts.all(part => in_single_steps(part.holes))
    and every work: Work { times_in(work, parts) == times_listed(work, holes, origin) }
}

pub spec fn Part.place_of(self, hole: Hole) -> Offset {
  on_cloth(offset_of(hole.at), @placement.center)
}

// It bastes nowhere but in the design's own basted holes.
pub spec fn Part.bastes_only(self, holes: [Hole]) -> Bool {
  every hole in @holes {
    hole.thread != basting
      or holes.any(own => own.thread == basting and offset_of(own.at) == @place_of(hole))
  }
}

// Each hole of each part is a sequin that it drops, or else is on a stitch that it owns.
pub spec fn come_from(parts: [Part], jobs: [Job], holes: [Hole]) -> Bool {
  every turn, part in parts {
    every made in part.holes {
      if made.has_sequin {
        drops(turn, part.place_of(made), jobs)
      } else {
        sews(turn, part.place_of(made), jobs, holes)
      }
    }
  }
}

spec fn drops(turn: Int, place: Offset, jobs: [Job]) -> Bool {
  jobs.any(job => job.dropper == turn and job.hole.has_sequin and offset_of(job.hole.at) == place)
}

spec fn sews(turn: Int, place: Offset, jobs: [Job], holes: [Hole]) -> Bool {
  any index, job in jobs {
    job.owner == turn and handover.goes_down(holes, index, place)
  }
}
