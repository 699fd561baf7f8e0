// Reads what a design or a file leaves on the cloth.
import ../design { Design, Hole, ThreadNumber }
import ../geometry { Point, origin }
import ../stitch_file { StitchFile }

// A place on the whole design. It isn't a Point, since a mark can lie beyond the format's range.
pub type Place = (Int, Int)

// A hole, measured on the whole design.
pub data Sewn { at: Place, thread: ThreadNumber, is_joined: Bool, has_sequin: Bool }

pub fn sewn_whole(source: Design) -> List<Sewn> { placed(source.holes, origin) }
pub fn sewn_by(file: StitchFile) -> List<Sewn> { placed(file.sewing.holes, center_of(file)) }

pub fn center_of(file: StitchFile) -> Point {
  file.setup.placement?.center else panic("it's a part")
}

fn placed(holes: [Hole], center: Point) -> List<Sewn> {
  holes.map(hole => Sewn {
    at: (center.x + hole.at.x, center.y + hole.at.y),
    thread: hole.thread,
    is_joined: hole.is_joined,
    has_sequin: hole.has_sequin,
  })
}

// Each hole comes after > if the needle jumps to it, and before * if it has a sequin.
pub fn sketch_of(holes: [Sewn]) -> Text {
  holes
    .map(hole => {
      jump = if hole.is_joined { "" } else { ">" }
      sequin = if hole.has_sequin { "*" } else { "" }
      "{jump}{hole.at.0},{hole.at.1}{sequin}"
    })
    .join(" ")
}
