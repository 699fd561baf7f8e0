// Reads what a design or a file leaves on the cloth.
import ../design { Design, Hole, ThreadNumber, basting }
import ../geometry { Point, origin }
import ../marks { holes_in_a_cross }
import ../stitch_file { StitchFile }

// A place on the whole design. It isn't a Point, since a mark can lie beyond the format's range.
pub type Place = (Int, Int)

pub fn squared_distance(from: Place, to: Place) -> Int {
  (to.0 - from.0).pow(2) + (to.1 - from.1).pow(2)
}

// A hole, measured on the whole design.
pub data Sewn { at: Place, thread: ThreadNumber, is_joined: Bool, has_sequin: Bool }

pub fn sewn_whole(source: Design) -> List<Sewn> { placed(source.holes, origin) }
pub fn sewn_by(file: StitchFile) -> List<Sewn> { placed(file.sewing.holes, center_of(file)) }

pub fn center_of(file: StitchFile) -> Point {
  file.setup.placement?.center else panic("it's a part")
}

fn placed(holes: [Hole], center: Point) -> List<Sewn> {
  holes.map(hole => Sewn {
    at: (center.x + hole.at.x, center.y + hole.at.y),
    thread: hole.thread,
    is_joined: hole.is_joined,
    has_sequin: hole.has_sequin,
  })
}

// What's left once the marks are pulled out.
pub fn embroidery(holes: [Sewn]) -> List<Sewn> { holes.filter(hole => hole.thread != basting) }
pub fn basted(holes: [Sewn]) -> List<Sewn> { holes.filter(hole => hole.thread == basting) }

pub fn places_of(holes: [Sewn]) -> List<Place> { holes.map(hole => hole.at) }

pub fn sequins_of(holes: [Sewn]) -> List<Place> { places_of(holes.filter(hole => hole.has_sequin)) }

// The middle of each cross.
pub fn crosses_in(holes: [Sewn]) -> List<Place> {
  basted(holes).chunks(holes_in_a_cross).map(cross => cross[0].at)
}

pub type Deed = stitch(Place, Place, ThreadNumber) | sequin(Place, ThreadNumber)

// The embroidery's stitches and sequins, in the order that they're sewn.
pub fn deeds_of(holes: [Sewn]) -> List<Deed> {
  kept = embroidery(holes)
  var deeds = List<Deed>()
  for index, hole in kept {
    if stitch_to(kept, index) is some(deed) { deeds.push(deed) }
    if sequin_on(hole) is some(deed) { deeds.push(deed) }
  }

  deeds
}

// A stitch of no length doesn't count.
pub fn stitch_to(holes: [Sewn], index: Size) -> Deed? {
  hole = holes[index]
  if not hole.is_joined or holes[index - 1].at == hole.at { return none }
  :stitch(holes[index - 1].at, hole.at, hole.thread)
}

pub fn sequin_on(hole: Sewn) -> Deed? {
  if hole.has_sequin { :sequin(hole.at, hole.thread) } else { none }
}

// Each hole comes after > if the needle jumps to it, and before * if it has a sequin.
pub fn sketch_of(holes: [Sewn]) -> Text {
  holes
    .map(hole => {
      jump = if hole.is_joined { "" } else { ">" }
      sequin = if hole.has_sequin { "*" } else { "" }
      "{jump}{hole.at.0},{hole.at.1}{sequin}"
    })
    .join(" ")
}
