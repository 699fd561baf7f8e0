// Places the holes of a zigzag that follows a path. At a corner it turns on the spot, so that its
// stitches fan out over the corner's outside.
import ./outline { Path, Section, Station, Vector }

// A corner turns by more degrees than this. The excess is for floating-point error.
const sharpest_bend = 20.0 + 1e-9

// The lengths are in units.
pub fn places(path: Path, width: F64, spacing: F64) -> List<Vector> {
  var stations = List<Station>(), start = 0
  for corner in corners_of(path) {
    add_stretch(edit stations, path[start..corner.sections_before], spacing)

    // The fan starts and ends square to the path, so it takes the place of the stretches' ends.
    stations.pop()
    stations.append(corner.fan(width / 2.0, spacing))
    start = corner.sections_before
  }

  if start < path.size { add_stretch(edit stations, path[start..], spacing) }
  List.filled_by(stations.size, index => {
    side = if index % 2 == 0 { 0.5 } else { -0.5 }
    stations[index].at.plus(stations[index].left.times(width * side))
  })
}

// Adds evenly spaced stations along sections that have no corner between them.
fn add_stretch(edit stations: List<Station>, sections: [Section], spacing: F64) {
  follows_fan = not stations.is_empty()
  for index, station in outline.spread(sections.flat_map(section => section.points), spacing) {
    if index > 0 or not follows_fan { stations.push(station) }
  }
}

// The path arrives with this heading, and turns counterclockwise by so many degrees.
data Corner { sections_before: Size, at: Vector, heading: Vector, turn: F64 }

// Sections of no length are passed over. A path that ends on its start may have a corner there too.
fn corners_of(path: Path) -> List<Corner> {
  var joints = List<Corner>(), first: Vector? = none, latest: Vector? = none
  for index, section in path {
    headings = section.headings else continue
    if latest is some(heading) {
      joints.push(joint(index, section.start(), heading, headings.start))
    }

    first = first else headings.start
    latest = headings.end
  }

  (start, end) = (path[0].start(), path[path.size - 1].end())
  if latest is some(arriving) and first is some(leaving) and start.heading_to(end) is none {
    joints.push(joint(path.size, end, arriving, leaving))
  }

  joints.filter(corner => corner.turn.abs() > sharpest_bend)
}

fn joint(sections_before: Size, at: Vector, arriving: Vector, leaving: Vector) -> Corner {
  Corner { sections_before, at, heading: arriving, turn: arriving.degrees_to(leaving) }
}

// At `reach` from the corner, these are at most `spacing` apart.
fn Corner.fan(self, reach: F64, spacing: F64) -> List<Station> {
  arc = reach * @turn.abs().to_radians()
  gaps = (arc / spacing).ceil().to_int() else panic("a width and a spacing are in range")
  List.filled_by(gaps + 1, gap => Station {
    at: @at,
    left: @heading.left().turned(@turn * F64(gap) / F64(gaps)),
  })
}
