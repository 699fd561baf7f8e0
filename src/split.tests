import ./design { ThreadNumber, basting }
import ./schedule { OverlapTooSmall }
import ./testing/designs { compiled, fan }
import ./testing/sewn {
  Deed, Place, Sewn, basted, center_of, crosses_in, deeds_of, embroidery, places_of, sequin_on,
  sequins_of, sewn_by, sewn_whole, sketch_of, stitch_to,
}

const square = Hooping { hoop: Hoop { half_width: 500, half_height: 500 }, overlap: 200 }
const clearance = 30

// What's left on the cloth, in no particular order, once the marks are pulled out.
data Cloth {
  deeds: Map<Deed, Int>,
  holes: Set<(Place, ThreadNumber)>,  // Both sides of a seam may go down the same one.
}

fn cloth_of(holes: [Sewn]) -> Cloth {
  var deeds = Map<Deed, Int>()
  for deed in deeds_of(holes) { deeds.increment(deed) }
  Cloth { deeds, holes: Set.of(embroidery(holes).map(hole => (hole.at, hole.thread))) }
}

fn expect_same_cloth(source: Design, files: [StitchFile]) {
  pieced = files.flat_map(file => sewn_by(stitch_file.decode(file.encode())))
  expect cloth_of(pieced) == cloth_of(sewn_whole(source))
}

type Near = Int where -60 <= it <= 60

type Stroke =
  | move(Near, Near)
  | line(Near, Near)
  | sequin(Near, Near)
  | running
  | satin
  | sequins
  | red
  | blue

type Spare = Int where 0 <= it <= 300

fn drawn(strokes: [Stroke]) -> Design {
  lines = strokes.map(stroke => match stroke {
    :move(x, y) => "move {x} {y}"
    :line(x, y) => "line {x} {y}"
    :sequin(x, y) => "sequin {x} {y}"
    :running => "running 12.6"
    :satin => "satin 8 3"
    :sequins => "sequins 5"
    :red => "thread red"
    :blue => "thread blue"
  })

  compiled("sequin 0 0; {lines.join(";")}")
}

// From the least that's allowed to well over the longest stitch, which is 127.
type Overlap = Int where 40 <= it <= 300

// The hoop is this much larger than the overlap needs.
data Sizes { overlap: Overlap, width: Spare, height: Spare, clearance: Clearance = 30 }

fn Sizes.hooping(self, overlap: Length) -> Hooping {
  Hooping { hoop: Hoop { half_width: overlap + @width, half_height: overlap + @height }, overlap }
}

// If the overlap is refused, this checks the one that's advised, and takes it.
fn hooping_or_check_advice(source: Design, sizes: Sizes) -> Hooping {
  _ = into_files(source, sizes.hooping(sizes.overlap), 0) catch OverlapTooSmall(_) {
    enough = longest_stitch_span(source.holes)
    expect sizes.overlap < enough <= 127
    return sizes.hooping(enough)
  }

  sizes.hooping(sizes.overlap)
}

// If a mark has no clear place, or a sequin is out of reach, this tries again with no clearance.
// It first checks such a sequin against the model.
fn split_or_check_and_retry(
  source: Design,
  hooping: Hooping,
  wanted: Clearance,
) -> List<StitchFile> {
  (split_or_check_stranded(source, hooping, wanted) catch NoClearPlace(_) { none })
    else into_files(source, hooping, 0)
}

fn split_checking_refusals(source: Design, sizes: Sizes) -> List<StitchFile> {
  split_or_check_and_retry(source, hooping_or_check_advice(source, sizes), sizes.clearance)
}

test "the files sew each stitch and sequin once, in its color" (
  strokes: List<Stroke>,
  sizes: Sizes,
) {
  source = drawn(strokes)
  expect_same_cloth(source, split_checking_refusals(source, sizes))
}

fn stitches_of(holes: [Sewn]) -> List<Deed> {
  deeds_of(holes).filter(deed => deed is :stitch(_, _, _))
}

test "each position keeps the design's order" (strokes: List<Stroke>, sizes: Sizes) {
  source = drawn(strokes)
  whole = stitches_of(sewn_whole(source))
  for file in split_checking_refusals(source, sizes) {
    own = stitches_of(sewn_by(file))
    expect whole.filter(stitch => own.has(stitch)) == own
  }
}

test "a sequin where four positions meet is dropped once" {
  source = compiled("sequins 10; move 0 90; line 180 90; move 90 0; line 90 180")
  files = into_files(source, square, clearance)
  expect files.sum(file => file.count(:sequin)) == 37
  expect_same_cloth(source, files)
}

test "a design that fits is centered in one hoop" {
  [file] = into_files(compiled("move 200 200; line 300 300"), square, clearance)
    else panic("expected one file")
  expect center_of(file) == Point { x: 2500, y: 2500 }
  expect file.sewing.holes[0].at == Point { x: -500, y: -500 }
}

test "a small overlap is refused only if a stitch reaches across it" {
  narrow = Hooping { ..square, overlap: 40 }
  ends = "sequin 0 0; sequin 180 0; running 12"
  expect into_files(compiled("{ends}; move 14 0; line 26 0"), narrow, clearance).size == 2
  across = compiled("{ends}; move 84 0; line 96 0")
  expect into_files(across, narrow, clearance) fails OverlapTooSmall {}
  expect longest_stitch_span(across.holes) == 120
  expect into_files(across, Hooping { ..square, overlap: 120 }, clearance).size == 2
}

fn expect_lined_up(files: [StitchFile]) {
  var sewn = Map<Place, Int>()
  for turn, file in files {
    if turn > 0 {
      first = crosses_in(sewn_by(file)[..12])
      expect first.size == 2 and first[0] != first[1] and first.all(mark => sewn.has(mark))
    }

    // No stitch leads to a cross, though the needle may be there already.
    crosses = basted(sewn_by(file))
    for start in holes_in_a_cross..crosses.size by holes_in_a_cross {
      expect not crosses[start].is_joined or crosses[start].at == crosses[start - 1].at
    }

    for mark in Set.of(crosses_in(sewn_by(file))) { sewn.increment(mark) }
  }

  expect sewn.all((_, sharing) => sharing >= 2)
}

test "each later position starts on two marks that are there, and every mark is used" (
  strokes: List<Stroke>,
  sizes: Sizes,
) {
  expect_lined_up(split_checking_refusals(drawn(strokes), sizes))
}

test "odd, even, least and greatest overlaps all keep the stitches and line up" {
  source = compiled("running 4; circle 0 0 30; thread blue; sequins 4; circle 5 0 9; sequin 70 -70")
  sizes = Sizes { overlap: each(40, 41, 127, 150), width: each(0, 1, 83), height: each(0, 1, 83) }
  files = split_or_check_and_retry(source, sizes.hooping(sizes.overlap), each(0, clearance))
  expect_same_cloth(source, files)
  expect_lined_up(files)
}

test "positions line up even if one cross ends in the middle of the next" {
  hooping = Hooping { hoop: Hoop { half_width: 40, half_height: 79 }, overlap: 40 }
  files = into_files(compiled("sequin 0 0; sequin 9 16"), hooping, clearance)
  expect files.any(
    file => basted(sewn_by(file)).chunks(holes_in_a_cross).any(cross => cross[0].is_joined)
  )
  expect_lined_up(files)
}

test "a mark is a 4 mm cross" {
  files = into_files(compiled("sequin 0 0; sequin 180 0"), square, clearance)
  expect files[1].sewing.holes[1..6].map(hole => (Int(hole.at.x), Int(hole.at.y)))
    == [(-420, -250), (-380, -250), (-400, -250), (-400, -270), (-400, -230)]
}

test "no mark is basted through one of the fan's sequins" {
  source = fan()
  sequins = sequins_of(sewn_whole(source))
  for file in into_files(source, Hooping { ..square, overlap: 150 }, clearance) {
    for hole in basted(sewn_by(file)) {
      for sequin in sequins { expect squared_distance(hole.at, sequin) >= 30 * 30 }
    }
  }
}

test "an empty position between two motifs sews only marks" {
  files = into_files(compiled("sequin 0 0; sequin 260 0"), square, clearance)
  expect files.map(file => file.count(:sequin)) == [1, 0, 1]
  expect crosses_in(sewn_by(files[1])) == [(900, -250), (900, 250), (1700, -250), (1700, 250)]
}

test "far motifs that are near each other share one bridge" {
  source = compiled("sequin 0 0; sequin 600 600; sequin 500 700; sequin 400 800")
  files = into_files(source, Hooping { ..square, overlap: 150 }, clearance)

  // The nearest is 13 positions from the first, and each of the others is 2 more.
  expect files.size == 18
}

test "a design can reach the corners of the format's range" {
  source = compiled("sequin -3276.7 -3276.7; sequin 3276.7 3276.7")
  half = each(5000, 32_766, 32_767)
  hooping = Hooping { hoop: Hoop { half_width: half, half_height: half }, overlap: each(40, half) }
  expect_same_cloth(source, into_files(source, hooping, clearance))
}

// ## A slow model of where the crosses go. All of its places are on the whole design.

fn holes_of_cross(middle: Place) -> List<Place> {
  (x, y) = middle
  [(x, y), (x - 20, y), (x + 20, y), (x, y), (x, y - 20), (x, y + 20)]
}

fn squared_distance(from: Place, to: Place) -> Int {
  (to.0 - from.0).pow(2) + (to.1 - from.1).pow(2)
}

// One of the crosses between the hoops at `here` and `there`.
data Mark { usual: Place, here: Point, there: Point }

// Each file's marks in sewing order, for positions at these centers.
fn usual_marks(centers: [Point], hooping: Hooping) -> List<List<Mark>> {
  (width, height) = (hooping.hoop.half_width, hooping.hoop.half_height)
  (across, up) = (2 * width - hooping.overlap, 2 * height - hooping.overlap)
  List.filled_by(centers.size, turn => {
    here = centers[turn]
    var own = List<Mark>()
    for (dx, dy) in [(across, 0), (-across, 0), (0, up), (0, -up)] {
      other = centers.find_where(at => at.x == here.x + dx and at.y == here.y + dy) else continue
      (x, y) = (here.x + (dx + 1).floor_div(2), here.y + (dy + 1).floor_div(2))
      pair = [-1, 1].map(sign => Mark {
        usual: if dy == 0 { (x, y + sign * (height / 2)) } else { (x + sign * (width / 2), y) },
        here,
        there: centers[other],
      })

      own = if other < turn { pair + own } else { own + pair }
    }

    own
  })
}

fn Mark.allows(self, middle: Place, hoop: Hoop) -> Bool {
  (usual, moved) = if @here.y == @there.y {
    (@usual.1 - @here.y, middle.1 - @here.y)
  } else {
    (@usual.0 - @here.x, middle.0 - @here.x)
  }

  moved.sign() == usual.sign()
    and moved.abs() >= usual.abs()
    and holes_of_cross(middle).all(
      ((x, y)) => hoop.holds(x - @here.x, y - @here.y) and hoop.holds(x - @there.x, y - @there.y)
    )
}

// Tries every place that the two hoops share.
fn Mark.best_place(self, hoop: Hoop, sequins: [Place], wanted: Int) -> Place? {
  var best: Place? = none
  for y in max(@here.y, @there.y) - hoop.half_height..min(@here.y, @there.y) + hoop.half_height {
    for x in max(@here.x, @there.x) - hoop.half_width..min(@here.x, @there.x) + hoop.half_width {
      is_nearer = best is none
        or (best is some(found)
          and squared_distance(@usual, (x, y)) < squared_distance(@usual, found))
      if is_nearer
          and @allows((x, y), hoop)
          and holes_of_cross((x, y))
            .all(hole => sequins.all(sequin => squared_distance(hole, sequin) >= wanted * wanted)) {
        best = (x, y)
      }
    }
  }

  best
}

fn expect_modeled_marks(source: Design, hooping: Hooping, wanted: Clearance) {
  plain = into_files(source, hooping, 0)
  sequins = sequins_of(sewn_whole(source))
  usual = usual_marks(plain.map(center_of), hooping)
  split = split_or_check_stranded(source, hooping, wanted) catch NoClearPlace(stuck) {
    place = (stuck.position.x + stuck.usual.x, stuck.position.y + stuck.usual.y)
    expect usual.any(
      own => own.any(
        mark => mark.usual == place and mark.best_place(hooping.hoop, sequins, wanted) is none
      )
    )
    return
  }

  files = split else {
    expect usual.all(
      own => own.all(mark => mark.best_place(hooping.hoop, sequins, wanted) is not none)
    )
    return
  }

  expect_modeled_sequins(source, hooping, wanted, files)
  for turn, file in files {
    expect crosses_in(sewn_by(plain[turn])) == usual[turn].map(mark => mark.usual)
    expect places_of(basted(sewn_by(file))) == usual[turn].flat_map(
      mark => holes_of_cross(
        mark.best_place(hooping.hoop, sequins, wanted) else panic("it should have been refused")
      )
    )
  }
}

type Close = Int where -15 <= it <= 15
type SmallOverlap = Int where 40 <= it <= 90
type SmallSpare = Int where 0 <= it <= 60
type SmallClearance = Int where 0 <= it <= 50

test "each cross goes where the model puts it, or the model has no place for it either" (
  sequins: List<(Close, Close)>,
  overlap: SmallOverlap,
  spare: (SmallSpare, SmallSpare),
  wanted: SmallClearance,
) {
  source = drawn(sequins.map(((x, y)) => Stroke.sequin(x, y)))
  expect_modeled_marks(
    source,
    Sizes { overlap, width: spare.0, height: spare.1 }.hooping(overlap),
    wanted,
  )
}

test "the fan's crosses go where the model puts them" {
  source = fan()
  expect_modeled_marks(source, Hooping { ..square, overlap: each(150, 151) }, each(30, 55, 200))
}

test "a cross avoids a sequin that a later position drops, and that neither of its hoops holds" {
  // The lower hoops end at y = 30, and share a cross at (15, 22.5).
  source = compiled("sequin -10 0; sequin 40 0; sequin 15 30.1; sequin 15 50")
  hooping = Hooping { hoop: Hoop { half_width: 150, half_height: 150 }, overlap: 100 }
  files = into_files(source, hooping, 60)
  expect crosses_in(sewn_by(files[0])).has((128, 225))
  expect_modeled_marks(source, hooping, 60)
}

test "a stitch that leaves its hoop is reported before a mark that has no place" {
  source = compiled("sequin 0 -37; sequin 180 0; sequin 90 37; running 12; move 84 0; line 96 0")
  expect into_files(source, Hooping { ..square, overlap: 40 }, 200) fails OverlapTooSmall {}
  expect into_files(source, Hooping { ..square, overlap: 120 }, 200) fails NoClearPlace { .. }
}

// ## Shifted seams

// A slow model of the centers in one direction, which is none if they can't reach an edge.
fn modeled_centers(low: Int, high: Int, half: Int, overlap: Int, shift: Int) -> List<Int>? {
  stride = 2 * half - overlap
  var span = 0
  while span + 2 * half < high - low { span += stride }
  start = (low + high - span).floor_div(2) + shift
  var centers = List.filled_by(span / stride + 1, index => start + index * stride)
  while centers[0] > min(low + half, 32_767) { centers.insert(0, centers[0] - stride) }
  while centers.last() is some(last) and last < max(high - half, -32_767) {
    centers.push(last + stride)
  }

  centers.retain(center => center.abs() <= 32_767)
  if [low, high].all(edge => centers.any(center => (edge - center).abs() <= half)) {
    centers
  } else {
    none
  }
}

// A tie goes to the right, or up.
fn nearest_center(centers: [Int], at: Int) -> Int {
  centers.min_by(center => ((center - at).abs(), -center)) else panic("there's a position")
}

// The design has to be of lone sequins.
fn expect_modeled_positions(source: Design, hooping: Hooping) {
  Bounds { low, high } = bounds_of(source.holes)
  Hooping { hoop, overlap, shift } = hooping
  (some(columns), some(rows)) = (
    modeled_centers(low.x, high.x, hoop.half_width, overlap, shift.x),
    modeled_centers(low.y, high.y, hoop.half_height, overlap, shift.y),
  ) else {
    expect into_files(source, hooping, 0) fails CenterOutOfRange {}
    return
  }

  files = into_files(source, hooping, 0)
  expect_same_cloth(source, files)
  expect_lined_up(files)
  for file in files {
    center = center_of(file)
    expect columns.has(center.x) and rows.has(center.y)
    for (x, y) in sequins_of(sewn_by(file)) {
      expect nearest_center(columns, x) == center.x and nearest_center(rows, y) == center.y
    }
  }
}

type Nudge = Int where -5000 <= it <= 5000

// Most of the range takes the whole grid off a small design, so some shifts are scaled down.
data Shift { x: Nudge, y: Nudge, is_slight: Bool }

fn Shift.of_grid(self, hooping: Hooping) -> Hooping {
  divisor = if @is_slight { 25 } else { 1 }
  Hooping { ..hooping, shift: Point { x: @x / divisor, y: @y / divisor } }
}

test "each sequin goes to the nearest of the model's shifted positions" (
  sequins: List<(Near, Near)>,
  sizes: Sizes,
  shift: Shift,
) {
  source = drawn(sequins.map(((x, y)) => Stroke.sequin(x, y)))
  expect_modeled_positions(source, shift.of_grid(sizes.hooping(sizes.overlap)))
}

test "near the format's limit, a shift is only refused if the model's is" (
  inset: (Spare, Spare),
  is_flipped: Bool,
  sizes: Sizes,
  shift: Shift,
) {
  sign = if is_flipped { -1 } else { 1 }
  (x, y) = (geometry.in_mm(sign * (32_767 - inset.0)), geometry.in_mm(sign * (inset.1 - 32_767)))
  source = compiled("sequin {x} {y}; sequin {sign * 3240} {sign * -3240}")
  expect_modeled_positions(source, shift.of_grid(sizes.hooping(sizes.overlap)))
}

test "the largest design can be shifted in the largest hoops" {
  half = each(5000, 32_767)
  expect_modeled_positions(compiled("sequin -3276.7 -3276.7; sequin 3276.7 3276.7"), Hooping {
    hoop: Hoop { half_width: half, half_height: half },
    overlap: each(40, half),
    shift: Point { x: each(-5000, 1, 5000), y: each(-1, 0, 5000) },
  })
}

test "a shift leaves the embroidery where it is, and the positions still line up" (
  strokes: List<Stroke>,
  sizes: Sizes,
  shift: Shift,
) {
  source = drawn(strokes)
  hooping = shift.of_grid(sizes.hooping(sizes.overlap))
  files = split_or_check_and_retry(source, hooping, sizes.clearance) catch OverlapTooSmall(_) {
    enough = longest_stitch_span(source.holes)
    expect sizes.overlap < enough
    split_or_check_and_retry(source, shift.of_grid(sizes.hooping(enough)), sizes.clearance)
  }

  expect_same_cloth(source, files)
  expect_lined_up(files)
}

test "the fan's crosses move with a shifted grid, and still keep off its sequins" {
  source = fan()
  shift = each(Point { x: 200, y: -100 }, Point { x: -4999, y: 333 })
  expect_modeled_marks(source, Hooping { ..square, overlap: 150, shift }, clearance)
}

// ## Sequins near a seam

fn is_too_near(hole: Place, sequin: Place, centers: Set<Place>, wanted: Clearance) -> Bool {
  squared_distance(hole, sequin) < wanted * wanted and (hole == sequin or not centers.has(hole))
}

// The sequins that a later file sews too near.
fn cracked_sequins(files: [StitchFile], wanted: Clearance) -> List<Place> {
  drops = files.map(file => sequins_of(sewn_by(file)))
  centers = Set.of(drops.flat_map(places => places))
  var cracked = List<Place>(), later = List<Place>()
  for turn, file in reverse files {
    cracked.append(
      drops[turn].filter(sequin => later.any(at => is_too_near(at, sequin, centers, wanted)))
    )
    later.append(places_of(sewn_by(file)))
  }

  cracked
}

test "a circle's background isn't sewn through its sequins" {
  source = compiled("fill 0.4 3; circle 0 0 140; thread gold; sequin-fill 10 3; circle 0 0 140")
  hooping = Hooping { hoop: Hoop { half_width: 650, half_height: 900 }, overlap: 150 }
  files = into_files(source, hooping, clearance)
  expect cracked_sequins(files, clearance) == []
  expect_same_cloth(source, files)
}

test "no file sews near a sequin that an earlier one has dropped" (
  strokes: List<Stroke>,
  sizes: Sizes,
  shift: Shift,
) {
  source = drawn(strokes)
  hooping = shift.of_grid(sizes.hooping(max(sizes.overlap, longest_stitch_span(source.holes))))

  // Other tests say when a split may be refused.
  files = into_files(source, hooping, sizes.clearance) catch _ { return }
  expect cracked_sequins(files, sizes.clearance) == []
}

// The turns in which a hole's stitch is sewn, and its sequin is dropped.
data Turns { stitch: Size, sequin: Size }

fn sequin_centers(source: Design) -> Set<Place> { Set.of(sequins_of(sewn_whole(source))) }
fn places_sewn(file: StitchFile) -> List<Place> { places_of(embroidery(sewn_by(file))) }

// A slow model, which starts from the files that have no clearance, and so move no sequin.
fn modeled_turns(source: Design, hooping: Hooping, wanted: Clearance) -> List<Turns> {
  plain = into_files(source, hooping, 0)
  whole = sewn_whole(source)
  (centers, sewn) = (sequin_centers(source), plain.map(places_sewn))
  layout = grid.covering(bounds_of(source.holes), hooping)
  List.filled_by(source.holes.size, index => {
    hole = whole[index]
    center = layout.center(nearest_cell(source.holes, index, layout))
    own = plain.find_where(file => center_of(file) == center) else panic("it has a file")
    if not hole.has_sequin { return Turns { stitch: own, sequin: own } }
    last =
      sewn.find_last_where(places => places.any(at => is_too_near(at, hole.at, centers, wanted)))
    Turns { stitch: own, sequin: max(own, last else own) }
  })
}

// Returns none if a sequin is out of reach, and checks that it's the first that the model finds.
fn split_or_check_stranded(
  source: Design,
  hooping: Hooping,
  wanted: Clearance,
) -> List<StitchFile>? {
  into_files(source, hooping, wanted) catch SequinOutOfReach(stranded) {
    centers = into_files(source, hooping, 0).map(center_of)
    var unreached = List<Point>()
    for index, turns in modeled_turns(source, hooping, wanted) {
      (at, center) = (source.holes[index].at, centers[turns.sequin])
      if not hooping.hoop.holds(at.x - center.x, at.y - center.y) { unreached.push(at) }
    }

    expect unreached.first() == stranded.at
    return none
  }
}

fn expect_modeled_sequins(
  source: Design,
  hooping: Hooping,
  wanted: Clearance,
  files: [StitchFile],
) {
  plain = into_files(source, hooping, 0)
  expect files.map(center_of) == plain.map(center_of)

  whole = sewn_whole(source)
  var deeds = List.filled(files.size, List<Deed>())
  for index, turns in modeled_turns(source, hooping, wanted) {
    if stitch_to(whole, index) is some(deed) { deeds[turns.stitch].push(deed) }
    if sequin_on(whole[index]) is some(deed) { deeds[turns.sequin].push(deed) }
  }

  centers = sequin_centers(source)
  for turn, file in files {
    expect deeds_of(sewn_by(file)) == deeds[turn]
    expect places_sewn(file).filter(at => not centers.has(at))
      == places_sewn(plain[turn]).filter(at => not centers.has(at))
  }
}

// These holes are crowded onto whole millimeters, so that many share a place or tie.
type Crowded = Int where -6 <= it <= 6

data Pricked { x: Crowded, y: Crowded, is_blue: Bool, is_joined: Bool, has_sequin: Bool }

type WholeMillimeters = Int where 0 <= it <= 5

test "each sequin is dropped in the model's file, and in the design's order" (
  pricked: List<Pricked>,
  overlap: SmallOverlap,
  wanted_mm: WholeMillimeters,
) {
  start = compiled("sequin 0 -14; thread blue; sequin 0 14")
  holes = pricked.map(each_hole => Hole {
    at: Point { x: 10 * each_hole.x, y: 10 * each_hole.y },
    thread: if each_hole.is_blue { 2 } else { 1 },
    is_joined: each_hole.is_joined,
    has_sequin: each_hole.has_sequin,
  })

  source = stitch_file.of_design(Design { ..start, holes: start.holes + holes }).to_design()
  hooping = hooping_or_check_advice(source, Sizes { overlap, width: 0, height: 0 })
  split = split_or_check_stranded(source, hooping, 10 * wanted_mm) catch NoClearPlace(_) { none }
  files = split else return
  expect_modeled_sequins(source, hooping, 10 * wanted_mm, files)
  expect cracked_sequins(files, 10 * wanted_mm) == []
  expect_lined_up(files)
}

// A sketch of what each of two positions sews near their seam, which is at x = 0.
fn at_seam(lines: Str) -> List<Text> {
  source = compiled("sequin -80 0; sequin 80 0; running 9; {lines}")
  into_files(source, square, clearance).map(
    file => sketch_of(
      sewn_by(file).filter(hole => hole.thread != basting and hole.at.0.abs() < 800)
    )
  )
}

test "a sequin with no stitch leaves nothing behind, and keeps its place in the order" {
  expect at_seam("move 1 0; line 9 0; sequin -1 0; move 9 5; line 9 9")
    == ["", ">10,0 90,0 >-10,0* >90,50 90,90"]
  expect at_seam("move -9 0; line -1 0; sequin -1 0; move 1 0; line 9 0")
    == [">-90,0 -10,0", ">-10,0* >10,0 90,0"]
}

test "a sequin's stitches stay, with a plain hole in its place" {
  expect at_seam("sequins 8; move -9 0; line -1 0 -1 8; running 9; move 1 0; line 9 0")
    == [">-90,0* -10,0 -10,80*", ">-10,0* >10,0 90,0"]
}

test "a row that crosses a seam is taken up by dropping its sequin, and not by sewing through it" {
  expect at_seam("sequins 8; move -9 0; line 7 0") == [">-90,0* -10,0", ">-10,0* 70,0*"]
}

test "a sequin stays for a hole that's just the clearance away, or at another sequin's center" {
  expect at_seam("sequin -1 0; move 2 0; line 9 0") == [">-10,0*", ">20,0 90,0"]
  expect at_seam("sequin -1 0; sequin 1 0; line 9 0") == [">-10,0*", ">10,0* 90,0"]
}

test "a position keeps its turn and its marks when its only sequin goes to another" {
  source = compiled("sequin -1 0; move 1 0; line 20 0")
  files = into_files(source, Hooping { ..square, shift: Point { x: -495, y: 0 } }, clearance)
  expect files.map(file => file.count(:sequin)) == [0, 1]
  expect places_sewn(files[0]) == []
  expect_lined_up(files)
}

test "a sequin that's out of reach is reported after a mark that has no place" {
  lines = "sequin -80 0; sequin 80 0; sequin -2.5 0; running 2; move 0 0; line 2 0"
  narrow = Hooping { ..square, overlap: 40 }
  expect into_files(compiled(lines), narrow, clearance) fails SequinOutOfReach {
    at: Point { x: -25, y: 0 },
  }

  walled = compiled("{lines}; sequins 3; move 0 -49; line 0 49")
  expect into_files(walled, narrow, clearance) fails NoClearPlace { .. }
}
