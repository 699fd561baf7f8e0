// Compiles the text of a paths file, which README.md describes, into a design.
import colors
import ./design {
  Design, Hole, Setup, Thread, ThreadNumber, Threads, is_thread_name, max_threads, sequins_at,
  uses_threads_up_to,
}
import ./fill { Pattern }
import ./geometry { Length, Point, max_coordinate, units_per_mm }
import ./outline { Path, Section, Vector }
import ./satin
import ./shape { Rows, Shape }

// How a path is sewn. Its lengths are in units.
type Style = along(Stroke) | inside(Pattern)
type Stroke = running(length: F64) | satin(width: F64, spacing: F64) | sequins(spacing: F64)

const default_style = Style.along(:running(25.0))

// The numbers that a paths file may give, in millimeters or degrees, and the refusal of any other.
table Range    | low: F64 | high: F64   | rule: Str {
  stitch       | 0.1      | 12.7        | "a stitch has to be from 0.1 to 12.7 mm"
  sequin_gap   | 0.1      | furthest_mm | "sequins have to be at least 0.1 mm apart"
  row_spacing  | 0.2      | 10.0        | "SPACING has to be from 0.2 to 10"
  fill_stitch  | 1.0      | 10.0        | "LENGTH has to be from 1 to 10"
  angle        | -180.0   | 180.0       | "ANGLE has to be from -180 to 180"
  grid_spacing | 1.0      | 12.7        | "SPACING has to be from 1 to 12.7"
  margin       | 0.1      | 20.0        | "MARGIN has to be from 0.1 to 20"
}

const furthest_mm = F64(max_coordinate) / F64(units_per_mm)

fn in_units(mm: F64) -> F64 { mm * F64(units_per_mm) }

pub data Mistake { line_number: Int?, reason: Text }

pub fn compile(text: Str, jump_limit: Length) -> Design {
  claim if succeeds { result.is_valid() and result.setup.jump_limit == jump_limit }
  claim if succeeds {
    every at: Point { sequins_at(result.holes, at.x, at.y) <= 1 }
  }

  var compiler = Compiler {}
  for line in text.trim_prefix("\u{feff}").lines() { compiler.read_line(line) }
  compiler.finish_drawing()
  if compiler.holes.is_empty() {
    fail Mistake { line_number: none, reason: "there's nothing to sew" }
  }

  Design { setup: Setup { threads: compiler.threads, jump_limit }, holes: compiler.holes }
}

type Compiler {
  line_number: Int = 0,
  threads: Threads = [],
  holes: List<Hole> = [],
  sequins: Set<Point> = Set(),
  thread: ThreadNumber? = none,
  style: Style = default_style,
  pen: Pen? = none,

  // The sections that have been drawn and not yet sewn.
  path: Path = [],
  path_line_number: Int = 0,  // A cutout leaves this as its shape's.

  // Under a fill, a finished path waits here for any cutouts.
  shape: Shape? = none,
  cutout_line_number: Int? = none,  // This `cutout` is waiting for its path.
}
  claim uses_threads_up_to(@holes, @threads.size)
  claim (@thread else 0) <= @threads.size
  claim every at: Point {
    sequins_at(@holes, at.x, at.y) == if @sequins.has(at) { 1 } else { 0 }
  }

data Pen { at: Vector, start: Vector }

fn Compiler.mistake(self, reason: Str) -> Mistake { Mistake { line_number: @line_number, reason } }

fn Compiler.read_line(edit self, line: Str) {
  @line_number += 1
  words = line.cut_text("//").0.words().list()
  command = words.first() else return
  values = words[1..]
  match command {
    "thread" => @change_thread(values)
    "running" => {
      [length] = @millimeters(values) else fail @mistake("expected running LENGTH")
      @change_style(:along(:running(@length_in(:stitch, length))))
    }
    "satin" => {
      [width, spacing] = @millimeters(values) else fail @mistake("expected satin WIDTH SPACING")
      @change_style(:along(:satin(@length_in(:stitch, width), @length_in(:stitch, spacing))))
    }
    "sequins" => {
      [spacing] = @millimeters(values) else fail @mistake("expected sequins SPACING")
      @change_style(:along(:sequins(@length_in(:sequin_gap, spacing))))
    }
    "fill" => {
      if not (2 <= values.size <= 3) { fail @mistake("expected fill SPACING LENGTH ANGLE") }
      spacing = @length_in(:row_spacing, @number(values[0]))
      length = @length_in(:fill_stitch, @number(values[1]))
      angle = @checked(:angle, @number(values.get(2) else "0"))
      @change_style(:inside(:stitches(Rows { spacing, angle }, length)))
    }
    "sequin-fill" => {
      if values.size != 2 { fail @mistake("expected sequin-fill SPACING MARGIN") }
      spacing = @length_in(:grid_spacing, @number(values[0]))
      margin = @length_in(:margin, @number(values[1]))
      @change_style(:inside(:sequins(spacing, margin)))
    }
    "sequin" => {
      [at] = @points(values) else fail @mistake("expected sequin X Y")
      @drop_sequin(at)
    }
    "move" => {
      [to] = @points(values) else fail @mistake("expected move X Y")
      @move_to(to)
    }
    "line" => {
      if values.is_empty() { fail @mistake("expected line X Y ...") }
      for to in @points(values) { @draw(outline.line(@pen_down().at, to)) }
    }
    "curve" => {
      [first, second, to] = @points(values) else fail @mistake("expected curve X1 Y1 X2 Y2 X Y")
      @draw(outline.curve(@pen_down().at, first, second, to, @style.detail()))
    }
    "circle" => {
      [x, y, radius] =
        @millimeters(values).map(in_units) else fail @mistake("expected circle X Y RADIUS")
      if radius <= 0.0 { fail @mistake("a radius has to be more than 0") }
      ring = outline.circle(Vector { x, y }, radius, @style.detail())
      @move_to(ring.start())
      @draw(ring)
    }
    "close" => {
      if not values.is_empty() { fail @mistake("expected nothing after close") }
      pen = @pen_down()
      @draw(outline.line(pen.at, pen.start))
    }
    "cutout" => {
      if not values.is_empty() { fail @mistake("expected nothing after cutout") }
      @begin_cutout()
    }
    else => fail @mistake("unknown command {command}")
  }
}

fn Compiler.millimeters(self, words: [Str]) -> List<F64> {
  words.map(word => {
    mm = @number(word)
    if not (mm.abs() <= furthest_mm) { fail @mistake("{word} isn't from -3276.7 to 3276.7") }
    mm
  })
}

fn Compiler.number(self, word: Str) -> F64 {
  word.to_float() else fail @mistake("{word} isn't a number")
}

fn Compiler.checked(self, range: Range, number: F64) -> F64 {
  if not (range.low <= number <= range.high) { fail @mistake(range.rule) }
  number
}

// Takes millimeters, and returns units.
fn Compiler.length_in(self, range: Range, mm: F64) -> F64 { in_units(@checked(range, mm)) }

fn Compiler.points(self, words: [Str]) -> List<Vector> {
  numbers = @millimeters(words)
  if numbers.size % 2 != 0 { fail @mistake("an X has no Y") }
  List.filled_by(numbers.size / 2, pair => Vector {
    x: in_units(numbers[2 * pair]),
    y: in_units(numbers[2 * pair + 1]),
  })
}

fn Compiler.change_thread(edit self, words: [Str]) {
  if not (1 <= words.size <= 2) { fail @mistake("expected thread NAME COLOR") }
  name = words[0]
  if not is_thread_name(name) {
    fail @mistake("a thread's name can't have control characters")
  }

  index = @threads.find_where(thread => thread.name == name) else @threads.size
  if index == @threads.size {
    if index == max_threads {
      fail @mistake("a file can't list more than {max_threads} threads")
    }

    @threads.push(Thread { name, rgb: @color(words.get(1) else name) })
  } else if words.get(1) is some(color) and @color(color) != @threads[index].rgb {
    fail @mistake("thread {name} already has another color")
  }

  @finish_drawing()
  @thread = u16(index + 1)
}

fn Compiler.color(self, word: Str) -> [u8; 3] {
  color = colors.parse(word) else fail @mistake("{word} isn't a color, such as teal or #d4a017")
  if color.alpha() != 255 {
    fail @mistake("{word} isn't opaque. Give a solid color, such as teal or #d4a017")
  }

  [color.red(), color.green(), color.blue()]
}

fn Compiler.change_style(edit self, style: Style) {
  @finish_drawing()
  @style = style
}

fn Compiler.loaded_thread(self) -> ThreadNumber {
  @thread else fail @mistake("choose a thread first")
}

fn Compiler.move_to(edit self, to: Vector) {
  @end_path()
  @pen = Pen { at: to, start: to }
}

fn Compiler.pen_down(self) -> Pen {
  _ = @loaded_thread()
  if @pen is none { @refuse_waiting_cutout() }
  @pen else fail @mistake("a path has to start with move")
}

fn Compiler.draw(edit self, take section: Section) {
  @pen = Pen { ..@pen_down(), at: section.end() }
  if @path.is_empty() and @cutout_line_number is none {
    @sew_shape()
    @path_line_number = @line_number
  }

  @cutout_line_number = none
  @path.push(section)
}

fn Compiler.begin_cutout(edit self) {
  @refuse_waiting_cutout()
  @end_path()
  if @shape is none { fail @mistake("a cutout needs a filled shape before it") }
  @cutout_line_number = @line_number
  @pen = none  // Its path can't go on from the one before.
}

fn Compiler.refuse_waiting_cutout(self) {
  line_number = @cutout_line_number else return
  fail Mistake { line_number, reason: "a cutout needs a path after it, begun by move or circle" }
}

fn Compiler.drop_sequin(edit self, place: Vector) {
  @finish_drawing()
  @move_to(place)
  at = place.rounded() else panic("its numbers were checked")
  @add_hole(Hole { at, thread: @loaded_thread(), is_joined: false, has_sequin: true })
}

// Sews all that's been drawn.
fn Compiler.finish_drawing(edit self) {
  @refuse_waiting_cutout()
  @end_path()
  @sew_shape()
}

fn Compiler.end_path(edit self) {
  if @path.is_empty() { return }
  path = replace(edit @path, [])
  match @style {
    :along(stroke) => @sew_along(path, stroke)
    // Any shape that this path isn't a cutout of was sewn when the path began.
    :inside(_) => {
      if edit @shape is some(area) {
        area.cutouts.push(path)
      } else {
        @shape = Shape { outline: path }
      }
    }
  }
}

const beyond_range = "this path goes beyond 3276.7 mm"

fn Compiler.path_mistake(self, reason: Str) -> Mistake {
  Mistake { line_number: @path_line_number, reason }
}

fn Compiler.sew_along(edit self, path: Path, stroke: Stroke) {
  has_sequin = stroke is :sequins(_)
  for index, place in stroke.places(path) {
    at = place.rounded() else fail @path_mistake(beyond_range)
    @add_hole(Hole { at, thread: @loaded_thread(), is_joined: index > 0, has_sequin })
  }
}

fn Compiler.sew_shape(edit self) {
  area = @shape.take() else return
  :inside(pattern) = @style else panic("a change of style ends the shape")
  places = pattern.places(area) catch refusal {
    fail @path_mistake(match refusal {
      :nothing_to_fill => "there's nothing to fill in this shape"
      :too_many_holes => "this shape needs more than {fill.max_holes.with_commas()} holes"
      :out_of_range => beyond_range
    })
  }

  has_sequin = pattern is :sequins(_, _)
  for place in places {
    @add_hole(Hole {
      at: place.at,
      thread: @loaded_thread(),
      is_joined: place.is_joined,
      has_sequin,
    })
  }
}

fn Style.detail(self) -> outline.Detail {
  match self {
    :along(_) => 1
    :inside(_) => shape.detail
  }
}

// Running stitch has a hole at each end of each section. Sequins are evenly spaced along the whole
// path.
fn Stroke.places(self, path: Path) -> List<Vector> {
  match self {
    :running(length) =>
      path.flat_map(section => outline.spread(section.points, length)).map(station => station.at)
    :sequins(spacing) =>
      outline.spread(path.flat_map(section => section.points), spacing).map(station => station.at)
    :satin(width, spacing) => satin.places(path, width, spacing)
  }
}

fn Compiler.add_hole(edit self, hole: Hole) {
  proved require hole.thread <= @threads.size

  // Where paths meet, or a ring closes, there's room for only one sequin.
  has_sequin = hole.has_sequin and not @sequins.has(hole.at)
  if has_sequin { @sequins.add(hole.at) }
  design.push_unless_repeated(edit @holes, Hole { ..hole, has_sequin })
}
