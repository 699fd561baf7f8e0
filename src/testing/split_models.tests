// Slow models of a split, each with a check that the real one agrees.
import ../design { Design, bounds_of }
import ../geometry { Bounds, Hoop, Point }
import ../grid { CenterOutOfRange, Hooping }
import ../marks { NoClearPlace }
import ../schedule { SequinOutOfReach, nearest_cell }
import ../sequins { Clearance }
import ../split { into_files }
import ../stitch_file { StitchFile }
import ./sewn {
  Deed, Place, basted, center_of, crosses_in, deeds_of, embroidery, places_of, sequin_on,
  sequins_of, sewn_by, sewn_whole, squared_distance, stitch_to,
}
import ./split_checks { expect_lined_up, expect_same_cloth, is_too_near }

// ## Where the positions go

// A slow model of the centers in one direction, which is none if they can't reach an edge.
fn modeled_centers(low: Int, high: Int, half: Int, overlap: Int, shift: Int) -> List<Int>? {
  stride = 2 * half - overlap
  var span = 0
  while span + 2 * half < high - low { span += stride }
  start = (low + high - span).floor_div(2) + shift
  var centers = List.filled_by(span / stride + 1, index => start + index * stride)
  while centers[0] > min(low + half, 32_767) { centers.insert(0, centers[0] - stride) }
  while centers.last() is some(last) and last < max(high - half, -32_767) {
    centers.push(last + stride)
  }

  centers.retain(center => center.abs() <= 32_767)
  if [low, high].all(edge => centers.any(center => (edge - center).abs() <= half)) {
    centers
  } else {
    none
  }
}

// A tie goes to the right, or up.
fn nearest_center(centers: [Int], at: Int) -> Int {
  centers.min_by(center => ((center - at).abs(), -center)) else panic("there's a position")
}

// The design has to be of lone sequins.
pub fn expect_modeled_positions(source: Design, hooping: Hooping) {
  Bounds { low, high } = bounds_of(source.holes)
  Hooping { hoop, overlap, shift } = hooping
  (some(columns), some(rows)) = (
    modeled_centers(low.x, high.x, hoop.half_width, overlap, shift.x),
    modeled_centers(low.y, high.y, hoop.half_height, overlap, shift.y),
  ) else {
    expect into_files(source, hooping, 0) fails CenterOutOfRange {}
    return
  }

  files = into_files(source, hooping, 0)
  expect_same_cloth(source, files)
  expect_lined_up(files)
  for file in files {
    center = center_of(file)
    expect columns.has(center.x) and rows.has(center.y)
    for (x, y) in sequins_of(sewn_by(file)) {
      expect nearest_center(columns, x) == center.x and nearest_center(rows, y) == center.y
    }
  }
}

// ## Which position drops a sequin

// The turns in which a hole's stitch is sewn, and its sequin is dropped.
data Turns { stitch: Size, sequin: Size }

fn sequin_centers(source: Design) -> Set<Place> { Set.of(sequins_of(sewn_whole(source))) }
fn places_sewn(file: StitchFile) -> List<Place> { places_of(embroidery(sewn_by(file))) }

// A slow model, which starts from the files that have no clearance, and so move no sequin.
fn modeled_turns(source: Design, hooping: Hooping, wanted: Clearance) -> List<Turns> {
  plain = into_files(source, hooping, 0)
  whole = sewn_whole(source)
  (centers, sewn) = (sequin_centers(source), plain.map(places_sewn))
  layout = grid.covering(bounds_of(source.holes), hooping)
  List.filled_by(source.holes.size, index => {
    hole = whole[index]
    center = layout.center(nearest_cell(source.holes, index, layout))
    own = plain.find_where(file => center_of(file) == center) else panic("it has a file")
    if not hole.has_sequin { return Turns { stitch: own, sequin: own } }
    last =
      sewn.find_last_where(places => places.any(at => is_too_near(at, hole.at, centers, wanted)))
    Turns { stitch: own, sequin: max(own, last else own) }
  })
}

// Returns none if a sequin is out of reach, and checks that it's the first that the model finds.
pub fn split_or_check_stranded(
  source: Design,
  hooping: Hooping,
  wanted: Clearance,
) -> List<StitchFile>? {
  into_files(source, hooping, wanted) catch SequinOutOfReach(stranded) {
    centers = into_files(source, hooping, 0).map(center_of)
    var unreached = List<Point>()
    for index, turns in modeled_turns(source, hooping, wanted) {
      (at, center) = (source.holes[index].at, centers[turns.sequin])
      if not hooping.hoop.holds(at.x - center.x, at.y - center.y) { unreached.push(at) }
    }

    expect unreached.first() == stranded.at
    return none
  }
}

pub fn expect_modeled_sequins(
  source: Design,
  hooping: Hooping,
  wanted: Clearance,
  files: [StitchFile],
) {
  plain = into_files(source, hooping, 0)
  expect files.map(center_of) == plain.map(center_of)

  whole = sewn_whole(source)
  var deeds = List.filled(files.size, List<Deed>())
  for index, turns in modeled_turns(source, hooping, wanted) {
    if stitch_to(whole, index) is some(deed) { deeds[turns.stitch].push(deed) }
    if sequin_on(whole[index]) is some(deed) { deeds[turns.sequin].push(deed) }
  }

  centers = sequin_centers(source)
  for turn, file in files {
    expect deeds_of(sewn_by(file)) == deeds[turn]
    expect places_sewn(file).filter(at => not centers.has(at))
      == places_sewn(plain[turn]).filter(at => not centers.has(at))
  }
}

// ## Where the crosses go

fn holes_of_cross(middle: Place) -> List<Place> {
  (x, y) = middle
  [(x, y), (x - 20, y), (x + 20, y), (x, y), (x, y - 20), (x, y + 20)]
}

// One of the crosses between the hoops at `here` and `there`.
data Mark { usual: Place, here: Point, there: Point }

// Each file's marks in sewing order, for positions at these centers.
fn usual_marks(centers: [Point], hooping: Hooping) -> List<List<Mark>> {
  (width, height) = (hooping.hoop.half_width, hooping.hoop.half_height)
  (across, up) = (2 * width - hooping.overlap, 2 * height - hooping.overlap)
  List.filled_by(centers.size, turn => {
    here = centers[turn]
    var own = List<Mark>()
    for (dx, dy) in [(across, 0), (-across, 0), (0, up), (0, -up)] {
      other = centers.find_where(at => at.x == here.x + dx and at.y == here.y + dy) else continue
      (x, y) = (here.x + (dx + 1).floor_div(2), here.y + (dy + 1).floor_div(2))
      pair = [-1, 1].map(sign => Mark {
        usual: if dy == 0 { (x, y + sign * (height / 2)) } else { (x + sign * (width / 2), y) },
        here,
        there: centers[other],
      })

      own = if other < turn { pair + own } else { own + pair }
    }

    own
  })
}

fn Mark.allows(self, middle: Place, hoop: Hoop) -> Bool {
  (usual, moved) = if @here.y == @there.y {
    (@usual.1 - @here.y, middle.1 - @here.y)
  } else {
    (@usual.0 - @here.x, middle.0 - @here.x)
  }

  moved.sign() == usual.sign()
    and moved.abs() >= usual.abs()
    and holes_of_cross(middle).all(
      ((x, y)) => hoop.holds(x - @here.x, y - @here.y) and hoop.holds(x - @there.x, y - @there.y)
    )
}

// Tries every place that the two hoops share.
fn Mark.best_place(self, hoop: Hoop, sequins: [Place], wanted: Int) -> Place? {
  var best: Place? = none
  for y in max(@here.y, @there.y) - hoop.half_height..min(@here.y, @there.y) + hoop.half_height {
    for x in max(@here.x, @there.x) - hoop.half_width..min(@here.x, @there.x) + hoop.half_width {
      is_nearer = best is none
        or (best is some(found)
          and squared_distance(@usual, (x, y)) < squared_distance(@usual, found))
      if is_nearer
          and @allows((x, y), hoop)
          and holes_of_cross((x, y))
            .all(hole => sequins.all(sequin => squared_distance(hole, sequin) >= wanted * wanted)) {
        best = (x, y)
      }
    }
  }

  best
}

pub fn expect_modeled_marks(source: Design, hooping: Hooping, wanted: Clearance) {
  plain = into_files(source, hooping, 0)
  sequins = sequins_of(sewn_whole(source))
  usual = usual_marks(plain.map(center_of), hooping)
  split = split_or_check_stranded(source, hooping, wanted) catch NoClearPlace(stuck) {
    place = (stuck.position.x + stuck.usual.x, stuck.position.y + stuck.usual.y)
    expect usual.any(
      own => own.any(
        mark => mark.usual == place and mark.best_place(hooping.hoop, sequins, wanted) is none
      )
    )
    return
  }

  files = split else {
    expect usual.all(
      own => own.all(mark => mark.best_place(hooping.hoop, sequins, wanted) is not none)
    )
    return
  }

  expect_modeled_sequins(source, hooping, wanted, files)
  for turn, file in files {
    expect crosses_in(sewn_by(plain[turn])) == usual[turn].map(mark => mark.usual)
    expect places_of(basted(sewn_by(file))) == usual[turn].flat_map(
      mark => holes_of_cross(
        mark.best_place(hooping.hoop, sequins, wanted) else panic("it should have been refused")
      )
    )
  }
}
