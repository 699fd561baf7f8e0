// Which position sews each of a design's holes, and which one drops its sequin.
import ./design { Hole }
import ./geometry { Bounds, Length, Point }
import ./grid { Cell, Grid, Hooping }
import ./positions { Order, Turn }

// There's a job for each of the design's holes, in the design's order.
pub type Schedule { pub readonly order: Order, pub readonly jobs: List<Job> }
  claim every index in 0..@jobs.size { can_be_done(@jobs, index, @order) }

pub data Job {
  hole: Hole,
  owner: Turn,    // This position sews the hole, and any stitch that leads to it.
  dropper: Turn,  // This one drops its sequin. It's the owner, unless that has handed one over.
}

// A stitch crosses a seam, and reaches out of its hoop.
pub data OverlapTooSmall {}

// The last position that sews near this sequin can't reach it, so no position can safely drop it.
pub data SequinOutOfReach { at: Point }

// Gives each stitch, whole and with its sequin, to the nearest position.
pub fn Schedule.new(holes: [Hole], layout: Grid, hooping: Hooping) -> Schedule {
  proved require layout.is_spaced_for(hooping)
  claim never panics
  claim if succeeds {
    result.holes() == holes and result.order.layout == layout and result.order.hooping == hooping
  }

  claim if succeeds {
    every index, job in result.jobs {
      job.dropper == job.owner
        and result.order.cells[job.owner] == nearest_cell(holes, index, layout)
    }
  }

  claim every bounds: Bounds {
    if layout.covers(bounds, hooping)
        and holes.all(hole => bounds.has(hole.at))
        and stitches_fit(holes, hooping.overlap) {
      succeeds
    }
  }

  cells = List.filled_by(holes.size, index => nearest_cell(holes, index, layout))
  order = Order(layout, hooping, cells)
  placements = List.filled_by(order.count(), turn => order.placement(turn))
  var jobs = List<Job>()
  jobs.reserve(holes.size)
  for index, hole in holes {
    owner = order.turns[cells[index]] else panic("a position with work has a turn")
    placement = placements[owner]
    start = stitch_start(holes, index) else hole.at
    if not (placement.reaches(start) and placement.reaches(hole.at)) { fail OverlapTooSmall {} }
    jobs.push(Job { hole, owner, dropper: owner })
  }

  Schedule { order, jobs }
}

// The sequin's owner keeps its turn, even if this leaves it nothing to sew.
pub fn Schedule.hand_over(edit self, index: Size, dropper: Turn) {
  proved require index < @jobs.size and @jobs[index].hole.has_sequin and dropper < @order.count()

  at = @jobs[index].hole.at
  if not @order.placement(dropper).reaches(at) { fail SequinOutOfReach { at } }
  @jobs[index].dropper = dropper
}

// A hole goes with the stitch that leads to it, or else the one that leaves it, if there is one.
pub fn nearest_cell(holes: [Hole], index: Size, layout: Grid) -> Cell {
  require index < holes.size
  claim never panics

  at = holes[index].at
  layout.owner(stitch_start(holes, index) else next_stitch_end(holes, index) else at, at)
}

fn stitch_start(holes: [Hole], index: Size) -> Point? {
  if index > 0 and holes[index].is_joined { holes[index - 1].at } else { none }
}

fn next_stitch_end(holes: [Hole], index: Size) -> Point? {
  if holes.get(index + 1) is some(next) and next.is_joined { next.at } else { none }
}

// An overlap of this size is always enough for the stitches.
pub fn longest_stitch_span(holes: [Hole]) -> Length {
  claim every overlap: Length { stitches_fit(holes, overlap) == (overlap >= result) }

  var longest: Length = 0
  for index, hole in holes {
    if stitch_start(holes, index) is some(start) { longest = max(longest, start.span_to(hole.at)) }
  }

  longest
}

pub spec fn stitches_fit(holes: [Hole], overlap: Length) -> Bool {
  every index in 1..holes.size {
    if holes[index].is_joined {
      -overlap <= holes[index].at.x - holes[index - 1].at.x <= overlap
        and -overlap <= holes[index].at.y - holes[index - 1].at.y <= overlap
    }
  }
}

pub spec fn Schedule.holes(self) -> [Hole] {
  claim result.size == @jobs.size and every index, job in @jobs { result[index] == job.hole }

  @jobs.map(job => job.hole)
}

// Its positions can reach their work, and only a sequin is handed over.
spec fn can_be_done(jobs: [Job], index: Int, order: Order) -> Bool {
  Job { hole, owner, dropper } = jobs.get(index) else return false
  if owner >= order.count() or dropper >= order.count() { return false }
  (dropper == owner or hole.has_sequin)
    and order.placement(dropper).reaches(hole.at)
    and order.placement(owner).reaches(hole.at)
    and (index == 0
      or not hole.is_joined
      or order.placement(owner).reaches(jobs[index - 1].hole.at))
}
