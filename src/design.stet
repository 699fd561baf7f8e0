// A design as it lies on the cloth. Jumps, cuts and color changes aren't kept here. They're worked
// out afresh whenever a file is written, so that no change to a design can leave out a cut.
import ./geometry { Bounds, Hoop, Length, Point }

pub data Design { setup: Setup, holes: List<Hole> } where not holes.is_empty()

// It lists the threads that it uses, and fits its hoop if it has one. Only these are written.
pub spec fn Design.is_valid(self) -> Bool {
  uses_threads_up_to(@holes, @setup.threads.size)
    and (@setup.placement is none
      or (@setup.placement is some(placement)
        and @holes.all(hole => placement.hoop.holds(hole.at.x, hole.at.y))))
}

pub spec fn uses_threads_up_to(holes: [Hole], count: Int) -> Bool {
  holes.all(hole => hole.thread <= count)
}

pub data Setup {
  threads: Threads,
  jump_limit: Length,
  placement: Placement? = none,  // Only one hoop's part of a larger design has this.
}

// `center` is where the hoop goes on the whole design. A part's holes are measured from there.
pub data Placement { hoop: Hoop, center: Point }

// Takes a place that's measured on the whole design.
pub fn Placement.reaches(self, at: Point) -> Bool {
  @hoop.holds(at.x - @center.x, at.y - @center.y)
}

pub data Thread { name: ThreadName, rgb: [u8; 3] }
pub type ThreadName = Text where is_thread_name(it)

pub fn is_thread_name(name: Str) -> Bool {
  not name.is_empty() and not name.chars.any(char => char.is_unsafe_to_print())
}

// A design's threads are numbered from 1, and 0 is the basting thread for alignment marks.
pub type ThreadNumber = u16
pub type Threads = List<Thread> where it.size <= max_threads

pub const max_threads = 65_535
pub const basting: ThreadNumber = 0

// A place where the needle goes through the cloth.
pub data Hole {
  at: Point,
  thread: ThreadNumber,
  is_joined: Bool,  // A stitch leads here from the hole before, and not a jump.
  has_sequin: Bool = false,
}

// Going straight back down the same hole would only fray the thread, unless it's for a sequin.
pub fn push_unless_repeated(edit holes: List<Hole>, hole: Hole) {
  is_repeat = holes.last() is some(last) and last.at == hole.at and last.thread == hole.thread
  if hole.has_sequin or not is_repeat { holes.push(hole) }
}

pub fn bounds_of(holes: [Hole]) -> Bounds {
  require not holes.is_empty()
  claim holes.all(hole => result.has(hole.at))

  var bounds = Bounds { low: holes[0].at, high: holes[0].at }
  for hole in holes { bounds = bounds.including(hole.at) }
  bounds
}

// How many sequins these holes have at one place.
pub spec fn sequins_at(holes: [Hole], x: Int, y: Int) -> Int {
  holes.count(hole => hole.has_sequin and hole.at.x == x and hole.at.y == y)
}
