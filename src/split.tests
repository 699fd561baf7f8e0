import ./schedule { OverlapTooSmall }
import ./testing/designs { compiled, fan }
import ./testing/sewn {
  Deed, Sewn, basted, center_of, crosses_in, deeds_of, embroidery, sequins_of, sewn_by, sewn_whole,
  sketch_of, squared_distance,
}
import ./testing/split_checks { cracked_sequins, expect_lined_up, expect_same_cloth }
import ./testing/split_models {
  expect_modeled_marks, expect_modeled_positions, expect_modeled_sequins, split_or_check_stranded,
}

const square = Hooping { hoop: Hoop { half_width: 500, half_height: 500 }, overlap: 200 }
const clearance = 30

// ## Generated designs and hoops

type Near = Int where -60 <= it <= 60

type Stroke =
  | move(Near, Near)
  | line(Near, Near)
  | sequin(Near, Near)
  | running
  | satin
  | sequins
  | red
  | blue

type Spare = Int where 0 <= it <= 300

fn drawn(strokes: [Stroke]) -> Design {
  lines = strokes.map(stroke => match stroke {
    :move(x, y) => "move {x} {y}"
    :line(x, y) => "line {x} {y}"
    :sequin(x, y) => "sequin {x} {y}"
    :running => "running 12.6"
    :satin => "satin 8 3"
    :sequins => "sequins 5"
    :red => "thread red"
    :blue => "thread blue"
  })

  compiled("sequin 0 0; {lines.join(";")}")
}

// From the least that's allowed to well over the longest stitch, which is 127.
type Overlap = Int where 40 <= it <= 300
type SmallOverlap = Int where 40 <= it <= 90

// The hoop is this much larger than the overlap needs.
data Sizes { overlap: Overlap, width: Spare, height: Spare, clearance: Clearance = 30 }

fn Sizes.hooping(self, overlap: Length) -> Hooping {
  Hooping { hoop: Hoop { half_width: overlap + @width, half_height: overlap + @height }, overlap }
}

type Nudge = Int where -5000 <= it <= 5000

// Most of the range takes the whole grid off a small design, so some shifts are scaled down.
data Shift { x: Nudge, y: Nudge, is_slight: Bool }

fn Shift.of_grid(self, hooping: Hooping) -> Hooping {
  divisor = if @is_slight { 25 } else { 1 }
  Hooping { ..hooping, shift: Point { x: @x / divisor, y: @y / divisor } }
}

// If the overlap is refused, this checks the one that's advised, and takes it.
fn hooping_or_check_advice(source: Design, sizes: Sizes) -> Hooping {
  _ = into_files(source, sizes.hooping(sizes.overlap), 0) catch OverlapTooSmall(_) {
    enough = longest_stitch_span(source.holes)
    expect sizes.overlap < enough <= 127
    return sizes.hooping(enough)
  }

  sizes.hooping(sizes.overlap)
}

// If a mark has no clear place, or a sequin is out of reach, this tries again with no clearance.
// It first checks such a sequin against the model.
fn split_or_check_and_retry(
  source: Design,
  hooping: Hooping,
  wanted: Clearance,
) -> List<StitchFile> {
  (split_or_check_stranded(source, hooping, wanted) catch NoClearPlace(_) { none })
    else into_files(source, hooping, 0)
}

fn split_checking_refusals(source: Design, sizes: Sizes) -> List<StitchFile> {
  split_or_check_and_retry(source, hooping_or_check_advice(source, sizes), sizes.clearance)
}

// ## The embroidery

test "the files sew each stitch and sequin once, in its color" (
  strokes: List<Stroke>,
  sizes: Sizes,
) {
  source = drawn(strokes)
  expect_same_cloth(source, split_checking_refusals(source, sizes))
}

fn stitches_of(holes: [Sewn]) -> List<Deed> {
  deeds_of(holes).filter(deed => deed is :stitch(_, _, _))
}

test "each position keeps the design's order" (strokes: List<Stroke>, sizes: Sizes) {
  source = drawn(strokes)
  whole = stitches_of(sewn_whole(source))
  for file in split_checking_refusals(source, sizes) {
    own = stitches_of(sewn_by(file))
    expect whole.filter(stitch => own.has(stitch)) == own
  }
}

test "a sequin where four positions meet is dropped once" {
  source = compiled("sequins 10; move 0 90; line 180 90; move 90 0; line 90 180")
  files = into_files(source, square, clearance)
  expect files.sum(file => file.count(:sequin)) == 37
  expect_same_cloth(source, files)
}

// ## Where the positions go

test "a design that fits is centered in one hoop" {
  [file] = into_files(compiled("move 200 200; line 300 300"), square, clearance)
    else panic("expected one file")
  expect center_of(file) == Point { x: 2500, y: 2500 }
  expect file.sewing.holes[0].at == Point { x: -500, y: -500 }
}

test "an empty position between two motifs sews only marks" {
  files = into_files(compiled("sequin 0 0; sequin 260 0"), square, clearance)
  expect files.map(file => file.count(:sequin)) == [1, 0, 1]
  expect crosses_in(sewn_by(files[1])) == [(900, -250), (900, 250), (1700, -250), (1700, 250)]
}

test "far motifs that are near each other share one bridge" {
  source = compiled("sequin 0 0; sequin 600 600; sequin 500 700; sequin 400 800")
  files = into_files(source, Hooping { ..square, overlap: 150 }, clearance)

  // The nearest is 13 positions from the first, and each of the others is 2 more.
  expect files.size == 18
}

test "a design can reach the corners of the format's range" {
  source = compiled("sequin -3276.7 -3276.7; sequin 3276.7 3276.7")
  half = each(5000, 32_766, 32_767)
  hooping = Hooping { hoop: Hoop { half_width: half, half_height: half }, overlap: each(40, half) }
  expect_same_cloth(source, into_files(source, hooping, clearance))
}

test "each sequin goes to the nearest of the model's shifted positions" (
  sequins: List<(Near, Near)>,
  sizes: Sizes,
  shift: Shift,
) {
  source = drawn(sequins.map(((x, y)) => Stroke.sequin(x, y)))
  expect_modeled_positions(source, shift.of_grid(sizes.hooping(sizes.overlap)))
}

test "near the format's limit, a shift is only refused if the model's is" (
  inset: (Spare, Spare),
  is_flipped: Bool,
  sizes: Sizes,
  shift: Shift,
) {
  sign = if is_flipped { -1 } else { 1 }
  (x, y) = (geometry.in_mm(sign * (32_767 - inset.0)), geometry.in_mm(sign * (inset.1 - 32_767)))
  source = compiled("sequin {x} {y}; sequin {sign * 3240} {sign * -3240}")
  expect_modeled_positions(source, shift.of_grid(sizes.hooping(sizes.overlap)))
}

test "the largest design can be shifted in the largest hoops" {
  half = each(5000, 32_767)
  expect_modeled_positions(compiled("sequin -3276.7 -3276.7; sequin 3276.7 3276.7"), Hooping {
    hoop: Hoop { half_width: half, half_height: half },
    overlap: each(40, half),
    shift: Point { x: each(-5000, 1, 5000), y: each(-1, 0, 5000) },
  })
}

test "a shift leaves the embroidery where it is, and the positions still line up" (
  strokes: List<Stroke>,
  sizes: Sizes,
  shift: Shift,
) {
  source = drawn(strokes)
  hooping = shift.of_grid(sizes.hooping(sizes.overlap))
  files = split_or_check_and_retry(source, hooping, sizes.clearance) catch OverlapTooSmall(_) {
    enough = longest_stitch_span(source.holes)
    expect sizes.overlap < enough
    split_or_check_and_retry(source, shift.of_grid(sizes.hooping(enough)), sizes.clearance)
  }

  expect_same_cloth(source, files)
  expect_lined_up(files)
}

// ## Marks

test "each later position starts on two marks that are there, and every mark is used" (
  strokes: List<Stroke>,
  sizes: Sizes,
) {
  expect_lined_up(split_checking_refusals(drawn(strokes), sizes))
}

test "odd, even, least and greatest overlaps all keep the stitches and line up" {
  source = compiled("running 4; circle 0 0 30; thread blue; sequins 4; circle 5 0 9; sequin 70 -70")
  sizes = Sizes { overlap: each(40, 41, 127, 150), width: each(0, 1, 83), height: each(0, 1, 83) }
  files = split_or_check_and_retry(source, sizes.hooping(sizes.overlap), each(0, clearance))
  expect_same_cloth(source, files)
  expect_lined_up(files)
}

test "positions line up even if one cross ends in the middle of the next" {
  hooping = Hooping { hoop: Hoop { half_width: 40, half_height: 79 }, overlap: 40 }
  files = into_files(compiled("sequin 0 0; sequin 9 16"), hooping, clearance)
  expect files.any(
    file => basted(sewn_by(file)).chunks(holes_in_a_cross).any(cross => cross[0].is_joined)
  )
  expect_lined_up(files)
}

test "a mark is a 4 mm cross" {
  files = into_files(compiled("sequin 0 0; sequin 180 0"), square, clearance)
  expect files[1].sewing.holes[1..6].map(hole => (Int(hole.at.x), Int(hole.at.y)))
    == [(-420, -250), (-380, -250), (-400, -250), (-400, -270), (-400, -230)]
}

test "no mark is basted through one of the fan's sequins" {
  source = fan()
  sequins = sequins_of(sewn_whole(source))
  for file in into_files(source, Hooping { ..square, overlap: 150 }, clearance) {
    for hole in basted(sewn_by(file)) {
      for sequin in sequins { expect squared_distance(hole.at, sequin) >= 30 * 30 }
    }
  }
}

type Close = Int where -15 <= it <= 15
type SmallSpare = Int where 0 <= it <= 60
type SmallClearance = Int where 0 <= it <= 50

test "each cross goes where the model puts it, or the model has no place for it either" (
  sequins: List<(Close, Close)>,
  overlap: SmallOverlap,
  spare: (SmallSpare, SmallSpare),
  wanted: SmallClearance,
) {
  source = drawn(sequins.map(((x, y)) => Stroke.sequin(x, y)))
  expect_modeled_marks(
    source,
    Sizes { overlap, width: spare.0, height: spare.1 }.hooping(overlap),
    wanted,
  )
}

test "the fan's crosses go where the model puts them" {
  source = fan()
  expect_modeled_marks(source, Hooping { ..square, overlap: each(150, 151) }, each(30, 55, 200))
}

test "a cross avoids a sequin that a later position drops, and that neither of its hoops holds" {
  // The lower hoops end at y = 30, and share a cross at (15, 22.5).
  source = compiled("sequin -10 0; sequin 40 0; sequin 15 30.1; sequin 15 50")
  hooping = Hooping { hoop: Hoop { half_width: 150, half_height: 150 }, overlap: 100 }
  files = into_files(source, hooping, 60)
  expect crosses_in(sewn_by(files[0])).has((128, 225))
  expect_modeled_marks(source, hooping, 60)
}

test "the fan's crosses move with a shifted grid, and still keep off its sequins" {
  source = fan()
  shift = each(Point { x: 200, y: -100 }, Point { x: -4999, y: 333 })
  expect_modeled_marks(source, Hooping { ..square, overlap: 150, shift }, clearance)
}

// ## Which position drops a sequin

test "a circle's background isn't sewn through its sequins" {
  source = compiled("fill 0.4 3; circle 0 0 140; thread gold; sequin-fill 10 3; circle 0 0 140")
  hooping = Hooping { hoop: Hoop { half_width: 650, half_height: 900 }, overlap: 150 }
  files = into_files(source, hooping, clearance)
  expect cracked_sequins(files, clearance) == []
  expect_same_cloth(source, files)
}

test "no file sews near a sequin that an earlier one has dropped" (
  strokes: List<Stroke>,
  sizes: Sizes,
  shift: Shift,
) {
  source = drawn(strokes)
  hooping = shift.of_grid(sizes.hooping(max(sizes.overlap, longest_stitch_span(source.holes))))

  // Other tests say when a split may be refused.
  files = into_files(source, hooping, sizes.clearance) catch _ { return }
  expect cracked_sequins(files, sizes.clearance) == []
}

// These holes are crowded onto whole millimeters, so that many share a place or tie.
type Crowded = Int where -6 <= it <= 6

data Pricked { x: Crowded, y: Crowded, is_blue: Bool, is_joined: Bool, has_sequin: Bool }

type WholeMillimeters = Int where 0 <= it <= 5

test "each sequin is dropped in the model's file, and in the design's order" (
  pricked: List<Pricked>,
  overlap: SmallOverlap,
  wanted_mm: WholeMillimeters,
) {
  start = compiled("sequin 0 -14; thread blue; sequin 0 14")
  holes = pricked.map(each_hole => Hole {
    at: Point { x: 10 * each_hole.x, y: 10 * each_hole.y },
    thread: if each_hole.is_blue { 2 } else { 1 },
    is_joined: each_hole.is_joined,
    has_sequin: each_hole.has_sequin,
  })

  source = stitch_file.of_design(Design { ..start, holes: start.holes + holes }).to_design()
  hooping = hooping_or_check_advice(source, Sizes { overlap, width: 0, height: 0 })
  split = split_or_check_stranded(source, hooping, 10 * wanted_mm) catch NoClearPlace(_) { none }
  files = split else return
  expect_modeled_sequins(source, hooping, 10 * wanted_mm, files)
  expect cracked_sequins(files, 10 * wanted_mm) == []
  expect_lined_up(files)
}

// A sketch of what each of two positions sews near their seam, which is at x = 0.
fn at_seam(lines: Str) -> List<Text> {
  source = compiled("sequin -80 0; sequin 80 0; running 9; {lines}")
  into_files(source, square, clearance)
    .map(file => sketch_of(embroidery(sewn_by(file)).filter(hole => hole.at.0.abs() < 800)))
}

test "a sequin with no stitch leaves nothing behind, and keeps its place in the order" {
  expect at_seam("move 1 0; line 9 0; sequin -1 0; move 9 5; line 9 9")
    == ["", ">10,0 90,0 >-10,0* >90,50 90,90"]
  expect at_seam("move -9 0; line -1 0; sequin -1 0; move 1 0; line 9 0")
    == [">-90,0 -10,0", ">-10,0* >10,0 90,0"]
}

test "a sequin's stitches stay, with a plain hole in its place" {
  expect at_seam("sequins 8; move -9 0; line -1 0 -1 8; running 9; move 1 0; line 9 0")
    == [">-90,0* -10,0 -10,80*", ">-10,0* >10,0 90,0"]
}

test "a row that crosses a seam is taken up by dropping its sequin, and not by sewing through it" {
  expect at_seam("sequins 8; move -9 0; line 7 0") == [">-90,0* -10,0", ">-10,0* 70,0*"]
}

test "a sequin stays for a hole that's just the clearance away, or at another sequin's center" {
  expect at_seam("sequin -1 0; move 2 0; line 9 0") == [">-10,0*", ">20,0 90,0"]
  expect at_seam("sequin -1 0; sequin 1 0; line 9 0") == [">-10,0*", ">10,0* 90,0"]
}

test "a position keeps its turn and its marks when its only sequin goes to another" {
  source = compiled("sequin -1 0; move 1 0; line 20 0")
  files = into_files(source, Hooping { ..square, shift: Point { x: -495, y: 0 } }, clearance)
  expect files.map(file => file.count(:sequin)) == [0, 1]
  expect embroidery(sewn_by(files[0])) == []
  expect_lined_up(files)
}

// ## Refusals, and their order

test "a small overlap is refused only if a stitch reaches across it" {
  narrow = Hooping { ..square, overlap: 40 }
  ends = "sequin 0 0; sequin 180 0; running 12"
  expect into_files(compiled("{ends}; move 14 0; line 26 0"), narrow, clearance).size == 2
  across = compiled("{ends}; move 84 0; line 96 0")
  expect into_files(across, narrow, clearance) fails OverlapTooSmall {}
  expect longest_stitch_span(across.holes) == 120
  expect into_files(across, Hooping { ..square, overlap: 120 }, clearance).size == 2
}

test "a stitch that leaves its hoop is reported before a mark that has no place" {
  source = compiled("sequin 0 -37; sequin 180 0; sequin 90 37; running 12; move 84 0; line 96 0")
  expect into_files(source, Hooping { ..square, overlap: 40 }, 200) fails OverlapTooSmall {}
  expect into_files(source, Hooping { ..square, overlap: 120 }, 200) fails NoClearPlace { .. }
}

test "a sequin that's out of reach is reported after a mark that has no place" {
  lines = "sequin -80 0; sequin 80 0; sequin -2.5 0; running 2; move 0 0; line 2 0"
  narrow = Hooping { ..square, overlap: 40 }
  expect into_files(compiled(lines), narrow, clearance) fails SequinOutOfReach {
    at: Point { x: -25, y: 0 },
  }

  walled = compiled("{lines}; sequins 3; move 0 -49; line 0 49")
  expect into_files(walled, narrow, clearance) fails NoClearPlace { .. }
}
