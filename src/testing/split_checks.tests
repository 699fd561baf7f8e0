// What the files of any split have to do.
import ../design { Design, ThreadNumber }
import ../marks { holes_in_a_cross }
import ../sequins { Clearance }
import ../stitch_file { StitchFile }
import ./sewn {
  Deed, Place, Sewn, basted, crosses_in, deeds_of, embroidery, places_of, sequins_of, sewn_by,
  sewn_whole, squared_distance,
}

// What's left on the cloth, in no particular order, once the marks are pulled out.
data Cloth {
  deeds: Map<Deed, Int>,
  holes: Set<(Place, ThreadNumber)>,  // Both sides of a seam may go down the same one.
}

fn cloth_of(holes: [Sewn]) -> Cloth {
  var deeds = Map<Deed, Int>()
  for deed in deeds_of(holes) { deeds.increment(deed) }
  Cloth { deeds, holes: Set.of(embroidery(holes).map(hole => (hole.at, hole.thread))) }
}

pub fn expect_same_cloth(source: Design, files: [StitchFile]) {
  pieced = files.flat_map(file => sewn_by(stitch_file.decode(file.encode())))
  expect cloth_of(pieced) == cloth_of(sewn_whole(source))
}

pub fn expect_lined_up(files: [StitchFile]) {
  var sewn = Map<Place, Int>()
  for turn, file in files {
    if turn > 0 {
      first = crosses_in(sewn_by(file)[..12])
      expect first.size == 2 and first[0] != first[1] and first.all(mark => sewn.has(mark))
    }

    // No stitch leads to a cross, though the needle may be there already.
    crosses = basted(sewn_by(file))
    for start in holes_in_a_cross..crosses.size by holes_in_a_cross {
      expect not crosses[start].is_joined or crosses[start].at == crosses[start - 1].at
    }

    for mark in Set.of(crosses_in(sewn_by(file))) { sewn.increment(mark) }
  }

  expect sewn.all((_, sharing) => sharing >= 2)
}

pub fn is_too_near(hole: Place, sequin: Place, centers: Set<Place>, wanted: Clearance) -> Bool {
  squared_distance(hole, sequin) < wanted * wanted and (hole == sequin or not centers.has(hole))
}

// The sequins that a later file sews too near.
pub fn cracked_sequins(files: [StitchFile], wanted: Clearance) -> List<Place> {
  drops = files.map(file => sequins_of(sewn_by(file)))
  centers = Set.of(drops.flat_map(places => places))
  var cracked = List<Place>(), later = List<Place>()
  for turn, file in reverse files {
    cracked.append(
      drops[turn].filter(sequin => later.any(at => is_too_near(at, sequin, centers, wanted)))
    )
    later.append(places_of(sewn_by(file)))
  }

  cracked
}
