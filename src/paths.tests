import codec
import ./geometry { in_mm }
import ./testing/designs { Figure, StitchSize, compile_lines, compiled, refusal, sketch }

// ## Reading commands

test "a mistake is reported with its line" {
  expect refusal("thread red; move 1 1") == "0: there's nothing to sew"
  expect refusal("; knit") == "2: unknown command knit"
  expect refusal("move 0 0; line 1 1") == "2: choose a thread first"
  expect refusal("thread red; line 1 1") == "2: a path has to start with move"
  expect refusal("thread red; thread red blue") == "2: thread red already has another color"
  expect refusal("thread sun") == "1: sun isn't a color, such as teal or #d4a017"
  expect refusal("move 1") == "1: an X has no Y"
  expect refusal("move 1 x") == "1: x isn't a number"
  expect refusal("move 3276.7 -3276.8") == "1: -3276.8 isn't from -3276.7 to 3276.7"
  expect refusal("move 0 {each("nan", "inf", "1e999")}")?.starts_with("1: ") == true
  expect refusal("running {each("0", "-1", "12.8")}") == "1: a stitch has to be from 0.1 to 12.7 mm"
}

test "a stroke's numbers may be at the very ends of their range, and no further" {
  for style in ["running 0.1", "running 12.7", "satin 12.7 0.1", "sequins 0.1", "sequins 3276.7"] {
    expect refusal("thread red; {style}; sequin 0 0") is none
  }

  expect refusal("satin 1 {each("0.09999999999999999", "12.700000000000001")}")
    == "1: a stitch has to be from 0.1 to 12.7 mm"
  expect refusal("sequins 0.09999999999999999") == "1: sequins have to be at least 0.1 mm apart"
  expect refusal("sequins 3276.7000000000003")
    == "1: 3276.7000000000003 isn't from -3276.7 to 3276.7"
}

test "a command with the wrong number of values is refused" {
  (line, usage) = each(
    ("thread", "thread NAME COLOR"),
    ("thread sun red blue", "thread NAME COLOR"),
    ("running 1 2", "running LENGTH"),
    ("satin 4", "satin WIDTH SPACING"),
    ("sequins", "sequins SPACING"),
    ("fill 1", "fill SPACING LENGTH ANGLE"),
    ("fill 1 2 3 4", "fill SPACING LENGTH ANGLE"),
    ("sequin-fill 6", "sequin-fill SPACING MARGIN"),
    ("sequin-fill 6 2 0", "sequin-fill SPACING MARGIN"),
    ("sequin 1 1 2 2", "sequin X Y"),
    ("move 1 1 2 2", "move X Y"),
    ("line", "line X Y ..."),
    ("curve 1 1 2 2", "curve X1 Y1 X2 Y2 X Y"),
    ("circle 1 1", "circle X Y RADIUS"),
    ("close 1", "nothing after close"),
    ("cutout 1", "nothing after cutout"),
  )

  expect refusal("thread red; move 0 0; {line}") == "3: expected {usage}"
}

test "a fill's numbers have to be in range" {
  (values, rule) = each(
    ("0.19 3", "SPACING has to be from 0.2 to 10"),
    ("10.01 3", "SPACING has to be from 0.2 to 10"),
    ("1 0.99", "LENGTH has to be from 1 to 10"),
    ("1 10.01", "LENGTH has to be from 1 to 10"),
    ("1 3 -180.1", "ANGLE has to be from -180 to 180"),
    ("1 3 9999", "ANGLE has to be from -180 to 180"),
    ("1 3 steep", "steep isn't a number"),
  )

  expect refusal("thread red; fill {values}") == "2: {rule}"
  expect refusal("fill 1 3 {each("nan", "inf")}")?.starts_with("1: ") == true
  expect refusal("thread red; fill {each("0.2 1 -180", "10 10 180")}; circle 0 0 6") is none
}

test "a sequin fill's numbers have to be in range" {
  expect refusal("sequin-fill {each("0.99", "12.71", "9999")} 2")
    == "1: SPACING has to be from 1 to 12.7"
  expect refusal("sequin-fill 6 {each("0.09", "20.01")}") == "1: MARGIN has to be from 0.1 to 20"
  expect refusal("thread red; sequin-fill {each("1 0.1", "12.7 20")}; circle 0 0 21") is none
}

// ## Threads

test "a thread is listed once, however often it's used" {
  result =
    compile_lines("thread sun #fc0; move 0 0; line 1 0; thread red; line 2 0; thread sun; line 3 0")
  expect result.setup.threads
    == [Thread { name: "sun", rgb: [255, 204, 0] }, Thread { name: "red", rgb: [255, 0, 0] }]
  expect result.holes.map(hole => hole.thread) == [1, 1, 2, 2, 1, 1]
}

test "a thread is listed in just the color that it's given, or else refused" (
  rgb: [u8; 3],
  drawn_alpha: u8,
) {
  alpha = each(drawn_alpha, 0, 254, 255)
  solid = "#{codec.hex(rgb)}"
  color =
    each("{solid}{codec.hex([alpha])}", "rgba({rgb[0]},{rgb[1]},{rgb[2]},{F64(alpha) / 255.0})")
  lines = "{each("", "thread sun {solid}")}; thread sun {color}; sequin 0 0"
  if alpha == 255 {
    expect compile_lines(lines).setup.threads == [Thread { name: "sun", rgb }]
  } else {
    expect refusal(lines)?.starts_with("2: {color} isn't opaque") == true
  }
}

test "transparent can be a thread's name, but not its color" {
  expect refusal("thread {each("transparent", "sun transparent")}")
    == "1: transparent isn't opaque. Give a solid color, such as teal or #d4a017"
  expect compile_lines("thread transparent #eeeeee; thread transparent; sequin 0 0").setup.threads
    == [Thread { name: "transparent", rgb: [238, 238, 238] }]
}

test "a thread's name can't hide a terminal's control codes" {
  expect refusal("thread a\u{1b}b red") == "1: a thread's name can't have control characters"
}

test "the last thread that a file can list is accepted, and the next is refused" {
  var compiler = Compiler { threads: List.filled(65_534, Thread { name: "red", rgb: [255, 0, 0] }) }
  compiler.read_line("thread teal")
  expect compiler.thread == 65_535
  expect compiler.read_line("thread gold") fails Mistake {
    line_number: 2,
    reason: "a file can't list more than 65535 threads",
  }
}

// ## Running stitch

test "a line is sewn in even stitches, with a hole at each of its points" {
  expect sketch("move 0 0; line 5 0 5 -3") == ">0,0 25,0 50,0 50,-15 50,-30"
  expect sketch("running 9; move 1 1; line 2 1 2 2; close // a triangle")
    == ">10,10 20,10 20,20 10,10"
  expect sketch("running 0.7; move 0 0; line 2.1 0") == ">0,0 7,0 14,0 21,0"
}

test "a move is a jump, unless it goes nowhere" {
  expect sketch("move 0 0; line 1 0; move 1 0; line 1 0 2 0; move 9 9; move 3 0; line 4 0")
    == ">0,0 10,0 20,0 >30,0 40,0"
}

test "a curve is sewn from end to end" {
  expect sketch("running 12; move 0 0; curve 0 10 10 10 10 0") == ">0,0 50,75 100,0"
  expect sketch("move 0 0; curve 0 0 0 0 0 0; line 1 0") == ">0,0 10,0"
}

test "a circle is round and closed" {
  expect sketch("running 8; circle 1 0 5") == ">60,0 10,50 -40,0 10,-50 60,0"
  radius = each(1, 30, 3276)
  for hole in compiled("circle 0 0 {radius}").holes {
    expect (hole.at.distance_to(geometry.origin) - F64(radius * 10)).abs() < 0.81
  }
}

test "a circle has to have a size, and be in range" {
  expect refusal("thread red; circle 0 0 0") == "2: a radius has to be more than 0"
  expect refusal("thread red; circle 3000 0 300; move 0 0") == "2: this path goes beyond 3276.7 mm"
}

// ## Rows of sequins

test "sequins are evenly spaced around corners, or dropped one at a time" {
  expect sketch("sequins 5; move 0 0; line 1 0 7 0 7 3") == ">0,0* 50,0* 70,30*"
  expect sketch("sequin 1 2; sequin 3 4; line 4 4; sequin 4 4") == ">10,20* >30,40* 40,40 >40,40*"
  expect refusal("sequins 0") == "1: sequins have to be at least 0.1 mm apart"
  expect refusal("sequin 0 0") == "1: choose a thread first"
}

test "one place never gets two sequins" {
  expect sketch("sequins 8; circle 0 0 5") == ">50,0* 0,50* -50,0* 0,-50* 50,0"
  expect sketch("sequins 5; move 0 0; line 5 0; move 0 0; line 0 5") == ">0,0* 50,0* >0,0 0,50*"
}

test "rows that cross halfway between two holes share one sequin" {
  expect sketch("sequins 5; move 0 0; line 13.2 10.9; move 0 10.9; line 13.2 0")
    == ">0,0* 33,27* 66,55* 99,82* 132,109* >0,109* 33,82* 66,55 99,27* 132,0*"
}

// Each of its points as a paths file gives it.
fn Figure.points(self) -> List<Text> {
  @offsets.map(((x, y)) => "{in_mm(@center.0 + x)} {in_mm(@center.1 + y)}")
}

fn sequin_places(lines: Str) -> List<Point> {
  compiled("sequin 0 0; {lines}").holes.filter(hole => hole.has_sequin).map(hole => hole.at)
}

test "a path that comes to the same places by another way adds no sequin" (
  figure: Figure,
  spacing: StitchSize,
) {
  (there, back) = (figure.points(), figure.points().reversed())
  for (command, count) in [("line", 2), ("line", 4), ("curve", 4)] {
    first = "sequins {in_mm(spacing)}; {path_through(command, there.first_items(count))}"
    second = path_through(command, back.last_items(count))
    expect sequin_places("{first}; {second}") == sequin_places(first)
  }
}

fn path_through(command: Str, points: [Text]) -> Text {
  "move {points[0]}; {command} {points[1..].join(" ")}"
}

// ## Fills

test "a fill is sewn back and forth, in rows whose holes are staggered" {
  expect sketch("fill 2 4; move 0 -2; line 6 -2 6 4 0 4{each("", "; close")}")
    == ">0,-20 30,-20 60,-20 60,0 40,0 0,0 0,20 10,20 50,20 60,20"
}

test "a run, and the stitch at each end of it, is at least 0.5 mm long" {
  expect sketch("fill 2 4; move 0.33 0; line 0.83 0 0.83 1 0.33 1") == ">3,0 8,0"
  expect sketch("fill 2 1.11; move 0.61 0; line 2.72 0 2.72 1 0.61 1") == ">6,0 11,0 22,0 27,0"
  expect sketch("fill 2 1.11; move 0.62 0; line 2.71 0 2.71 1 0.62 1") == ">6,0 27,0"
}

test "the next row is reached by a stitch if it's within LENGTH after rounding" {
  expect sketch("fill 3 5; move 0 0; line 4.54 0 0.46 3 0.46 4 -1 4 -1 3")
    == ">0,0 45,0 5,30 -10,30"
  expect sketch("fill 3 5; move 0 0; line 4.55 0 0.54 3 0.54 4 -1 4 -1 3")
    == ">0,0 46,0 >5,30 -10,30"
}

test "each path is a shape of its own, and a lone move is none" {
  (right, left) = ("move 5 0; line 6 0 6 1 5 1", "move 0 0; line 1 0 1 1 0 1")
  expect sketch("fill 2 4; {right}; move 9 9; {left}; running 9; line 0 5")
    == ">50,0 60,0 >0,0 10,0 >0,10 0,50"
}

test "a shape that gets no hole is refused" {
  path = each("line 0.49 0 0.49 9 0 9", "line 9 0", "line 9 9", "close", "line 9 -1 0 -1")
  expect refusal("thread red; fill 2 4; circle 0 0 9; move 0 0; {path}; circle 0 0 9")
    == "5: there's nothing to fill in this shape"
}

test "a shape is refused if it's too large, or has a hole out of range" {
  expect refusal("thread red; {each("fill 0.2 1", "sequin-fill 1 0.1")}; circle 0 0 3276")
    == "3: this shape needs more than 10,000,000 holes"
  expect refusal("thread red; fill 2 4; circle 3270 0 7") == "3: this path goes beyond 3276.7 mm"
}

// ## Cutouts

// A box that only row 0 of a coarse fill crosses, as two lines of a paths file.
fn strip(left: Int, right: Int) -> Text { "move {left} -1; line {right} -1 {right} 1 {left} 1" }

test "a cutout is a bare patch in the shape before it, and in no other" {
  expect sketch("fill 5 10; {strip(0, 9)}; cutout; {strip(2, 4)}; cutout; {strip(12, 7)}")
    == ">0,0 20,0 >40,0 70,0"
  expect sketch("fill 5 10; {strip(0, 9)}; cutout; {strip(2, 4)}; {strip(1, 5)}")
    == ">0,0 20,0 >40,0 90,0 >10,0 50,0"
  expect sketch("fill 5 10; {strip(0, 9)}; {strip(1, 5)}; cutout; circle 3 0 1")
    == ">0,0 90,0 >10,0 20,0 >40,0 50,0"
}

test "a lone move neither ends a shape nor uses up a cutout" {
  expect sketch("fill 5 10; {strip(0, 9)}; move 7 7; cutout; move 8 8; {strip(2, 4)}")
    == ">0,0 20,0 >40,0 90,0"
}

test "a shape is sewn before the thread, style or sequin that ends it" {
  expect sketch("fill 5 10; {strip(0, 9)}; sequin 1 1; {strip(0, 2)}; fill 5 1; {strip(0, 2)}")
    == ">0,0 90,0 >10,10* >0,0 20,0 >0,0 10,0 20,0"
  expect compiled("fill 5 10; {strip(0, 9)}; thread teal; {strip(0, 9)}").holes
      .map(hole => hole.thread)
    == [1, 1, 2, 2]
}

test "a cutout needs a shape before it" {
  before = each(
    "running 2; circle 0 0 9; move 0 0",
    "fill 1 3; ; move 0 0",
    "fill 1 3; circle 0 0 9; {each("thread red", "fill 1 3", "satin 2 1", "sequin 0 0")}",
  )

  expect refusal("thread red; {before}; cutout; circle 0 0 1")
    == "5: a cutout needs a filled shape before it"
}

test "a cutout needs a path after it" {
  after = each(
    "",
    "move 1 1",
    "{each("cutout", "thread red", "fill 1 3", "sequin 0 0", "line 1 1", "close")}; circle 0 0 1",
  )

  expect refusal("thread red; fill 1 3; circle 0 0 9; cutout; {after}")
    == "4: a cutout needs a path after it, begun by move or circle"
}

test "a shape that its cutouts cover is refused, by its own line" {
  expect refusal("thread red; fill 1 3; circle 0 0 9; cutout; circle 0 0 10")
    == "3: there's nothing to fill in this shape"
}

test "a row that touches the bottom of a round cutout is broken there" {
  radius = each(1, 2, 3, 4)
  expect sketch("fill 5 10; {strip(0, 9)}; cutout; circle 4 {radius} {radius}") == ">0,0 40,0 90,0"
}

// ## Sequin fills

test "sequins may be exactly MARGIN from a path, and a stitch only goes straight up" {
  expect sketch("sequin-fill 3.3 3.3; move 0 0; line 9.9 0 9.9 9.9 0 9.9")
    == ">33,33* 66,33* 66,66* 33,66*"
  expect sketch("sequin-fill 2 0.1; move 1 1; line 5 1 7 5 1 5")
    == ">20,20* 40,20* >60,40* 40,40* 20,40*"
  expect refusal("thread red; sequin-fill 3.3 3.3001; move 0 0; line 9.9 0 9.9 9.9 0 9.9")
    == "4: there's nothing to fill in this shape"
}

test "a cutout only breaks a run of sequins if it takes one away" {
  expect sketch("sequin-fill 4 0.5; {strip(-1, 9)}; cutout; {strip(1, 3)}") == ">0,0* 40,0* 80,0*"
  expect sketch("sequin-fill 4 0.5; {strip(-1, 9)}; cutout; {strip(1, 4)}") == ">0,0* >80,0*"
}

test "sequins keep their margin from a stroke that's inside the shape" {
  expect sketch("sequin-fill 4 1; {strip(-1, 9)}; line -1 -1 4.5 -1 4.5 1 -1 1") == ">0,0* >80,0*"
}

fn filled_with_sequins(lines: Str) -> Set<(Int, Int)> {
  Set.of(compiled("{lines}").holes.map(hole => (hole.at.x, hole.at.y)))
}

// Many of these places are exactly the margin from a circle, or only just miss it.
test "sequins keep their margin from the true circle, and not from the lines that follow it" {
  (outer, inner) = (each(17, 27, 67, 300), each(3, 8))
  var expected = Set<(Int, Int)>()
  for x in -outer..=outer {
    for y in -outer..=outer {
      is_clear = (inner + 2).pow(2) <= x * x + y * y <= (outer - 2).pow(2)
      if x % 5 == 0 and y % 5 == 0 and is_clear { expected.add((10 * x, 10 * y)) }
    }
  }

  expect filled_with_sequins("sequin-fill 5 2; circle 0 0 {outer}; cutout; circle 0 0 {inner}")
    == expected
}

test "a row of sequins reaches the start of a rounded corner" {
  expect sketch("sequin-fill 5 5; move 0 0; line 10 0; curve 15.5 0 20 4.5 20 10; line 0 10")
    == ">50,50* 100,50*"
}
