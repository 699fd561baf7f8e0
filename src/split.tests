import ./design { ThreadNumber, basting }
import ./paths

const square = Hooping { hoop: Hoop { half_width: 500, half_height: 500 }, overlap: 200 }

fn compiled(lines: Str) -> Design { paths.compile("thread red; {lines}".replace(";", "\n"), 100) }

// What's left on the cloth, in no particular order, once the marks are pulled out.
data Cloth {
  stitches: Map<(Point, Point, ThreadNumber), Int> = Map(),
  sequins: Map<(Point, ThreadNumber), Int> = Map(),
}

fn Cloth.sew(edit self, holes: [Hole], center: Point) {
  var last = center
  for hole in holes {
    if hole.thread == basting { continue }
    at = Point { x: center.x + hole.at.x, y: center.y + hole.at.y }
    if hole.is_joined and at != last { @stitches.increment((last, at, hole.thread)) }
    if hole.has_sequin { @sequins.increment((at, hole.thread)) }
    last = at
  }
}

fn center_of(file: StitchFile) -> Point { file.setup.placement?.center else panic("it's a part") }

fn expect_same_cloth(source: Design, files: [StitchFile]) {
  var whole = Cloth {}, pieced = Cloth {}
  whole.sew(source.holes, geometry.origin)
  for file in files {
    pieced.sew(stitch_file.decode(file.encode()).sewing.holes, center_of(file))
  }

  expect pieced == whole
}

type Near = Int where -60 <= it <= 60

type Stroke =
  | move(Near, Near)
  | line(Near, Near)
  | sequin(Near, Near)
  | running
  | satin
  | sequins
  | red
  | blue

type Spare = Int where 0 <= it <= 300

fn drawn(strokes: [Stroke]) -> Design {
  lines = strokes.map(stroke => match stroke {
    :move(x, y) => "move {x} {y}"
    :line(x, y) => "line {x} {y}"
    :sequin(x, y) => "sequin {x} {y}"
    :running => "running 12.6"
    :satin => "satin 8 3"
    :sequins => "sequins 5"
    :red => "thread red"
    :blue => "thread blue"
  })

  compiled("sequin 0 0; {lines.join(";")}")
}

// Its overlap is as long as a stitch can be.
fn roomy(width: Spare, height: Spare) -> Hooping {
  Hooping { hoop: Hoop { half_width: 127 + width, half_height: 127 + height }, overlap: 127 }
}

test "the files sew each stitch and sequin once, in its color" (
  strokes: List<Stroke>,
  width: Spare,
  height: Spare,
) {
  source = drawn(strokes)
  expect_same_cloth(source, into_files(source, roomy(width, height)))
}

test "a sequin where four positions meet is dropped once" {
  source = compiled("sequins 10; move 0 90; line 180 90; move 90 0; line 90 180")
  files = into_files(source, square)
  expect files.sum(file => file.count(:sequin)) == 37
  expect_same_cloth(source, files)
}

test "a design that fits is centered in one hoop" {
  [file] =
    into_files(compiled("move 200 200; line 300 300"), square) else panic("expected one file")
  expect center_of(file) == Point { x: 2500, y: 2500 }
  expect file.sewing.holes[0].at == Point { x: -500, y: -500 }
}

test "a small overlap is refused only if a stitch reaches across it" {
  narrow = Hooping { ..square, overlap: 40 }
  ends = "sequin 0 0; sequin 180 0; running 12"
  expect into_files(compiled("{ends}; move 14 0; line 26 0"), narrow).size == 2
  across = compiled("{ends}; move 84 0; line 96 0")
  expect into_files(across, narrow) fails OverlapTooSmall {}
  expect longest_stitch_span(across.holes) == 120
  expect into_files(across, Hooping { ..square, overlap: 120 }).size == 2
}

// The middle of each cross, on the whole design.
fn crosses_in(holes: [Hole], center: Point) -> List<(Int, Int)> {
  holes
    .filter(hole => hole.thread == basting and not hole.is_joined)
    .map(hole => (center.x + hole.at.x, center.y + hole.at.y))
}

test "each later position starts on two marks that are there, and every mark is used" (
  strokes: List<Stroke>,
  width: Spare,
  height: Spare,
) {
  var sewn = Map<(Int, Int), Int>()
  for turn, file in into_files(drawn(strokes), roomy(width, height)) {
    if turn > 0 {
      first = crosses_in(file.sewing.holes[..12], center_of(file))
      expect first.size == 2 and first[0] != first[1] and first.all(mark => sewn.has(mark))
    }

    for mark in Set.of(crosses_in(file.sewing.holes, center_of(file))) { sewn.increment(mark) }
  }

  expect sewn.all((_, files) => files >= 2)
}

test "an empty position between two motifs sews only marks" {
  files = into_files(compiled("sequin 0 0; sequin 260 0"), square)
  expect files.map(file => file.count(:sequin)) == [1, 0, 1]
  expect crosses_in(files[1].sewing.holes, center_of(files[1]))
    == [(900, -250), (900, 250), (1700, -250), (1700, 250)]
}

test "a design can reach the corners of the format's range" {
  source = compiled("sequin -3276.7 -3276.7; sequin 3276.7 3276.7")
  half = each(5000, 32_766, 32_767)
  hooping = Hooping { hoop: Hoop { half_width: half, half_height: half }, overlap: each(40, half) }
  expect_same_cloth(source, into_files(source, hooping))
}
