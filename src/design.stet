// A design as it lies on the cloth. Jumps, cuts and color changes aren't kept here. They're worked
// out afresh whenever a file is written, so that no change to a design can leave out a cut.
import ./geometry { Bounds, Point }

pub type ThreadNumber = u16

// A place where the needle goes through the cloth.
pub data Hole {
  at: Point,
  thread: ThreadNumber,
  is_joined: Bool,  // A stitch leads here from the hole before, and not a jump.
  has_sequin: Bool = false,
}

pub fn bounds_of(holes: [Hole]) -> Bounds {
  require not holes.is_empty()

  var bounds = Bounds { low: holes[0].at, high: holes[0].at }
  for hole in holes { bounds = bounds.including(hole.at) }
  bounds
}

// How many sequins these holes have at one place.
pub spec fn sequins_at(holes: [Hole], x: Int, y: Int) -> Int {
  holes.count(hole => hole.has_sequin and hole.at.x == x and hole.at.y == y)
}
