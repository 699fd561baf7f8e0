// Compiles the text of a paths file, which README.md describes, into a design.
import colors
import ./design { Design, Hole, Setup, Thread, ThreadNumber, Threads, is_thread_name, max_threads }
import ./geometry { Length, max_coordinate, units_per_mm }
import ./outline { Vector }
import ./steps { max_step }

const default_stitch_length = 25.0

pub data Mistake { line_number: Int?, reason: Text }

pub fn compile(text: Str, jump_limit: Length) -> Design {
  var compiler = Compiler {}
  for line in text.trim_prefix("\u{feff}").lines() { compiler.read_line(line) }
  compiler.sew_path()
  if compiler.holes.is_empty() {
    fail Mistake { line_number: none, reason: "there's nothing to sew" }
  }

  Design { setup: Setup { threads: compiler.threads, jump_limit }, holes: compiler.holes }
}

type Compiler {
  line_number: Int = 0,
  threads: Threads = [],
  holes: List<Hole> = [],
  thread: ThreadNumber? = none,
  stitch_length: F64 = default_stitch_length,
  pen: Pen? = none,

  // The sections that have been drawn and not yet sewn. Each starts where the one before ends.
  path: List<List<Vector>> = [],
  path_line_number: Int = 0,
}

data Pen { at: Vector, start: Vector }

fn Compiler.mistake(self, reason: Str) -> Mistake { Mistake { line_number: @line_number, reason } }

fn Compiler.read_line(edit self, line: Str) {
  @line_number += 1
  words = line.cut_text("//").0.words().list()
  command = words.first() else return
  values = words[1..]
  match command {
    "thread" => @change_thread(values)
    "running" => {
      [length] = @numbers(values) else fail @mistake("expected running LENGTH")
      @sew_path()
      @stitch_length = @stitch_size(length)
    }
    "move" => {
      [to] = @points(values) else fail @mistake("expected move X Y")
      @move_to(to)
    }
    "line" => {
      if values.is_empty() { fail @mistake("expected line X Y ...") }
      for to in @points(values) { @draw([@pen_down().at, to]) }
    }
    "curve" => {
      [first, second, to] = @points(values) else fail @mistake("expected curve X1 Y1 X2 Y2 X Y")
      @draw(outline.curve(@pen_down().at, first, second, to))
    }
    "circle" => {
      [x, y, radius] = @numbers(values) else fail @mistake("expected circle X Y RADIUS")
      if radius <= 0.0 { fail @mistake("a radius has to be more than 0") }
      ring = outline.circle(Vector { x, y }, radius)
      @move_to(ring[0])
      @draw(ring)
    }
    "close" => {
      if not values.is_empty() { fail @mistake("expected nothing after close") }
      pen = @pen_down()
      @draw([pen.at, pen.start])
    }
    else => fail @mistake("unknown command {command}")
  }
}

// Reads millimeters, and returns units.
fn Compiler.numbers(self, words: [Str]) -> List<F64> {
  words.map(word => {
    mm = word.to_float() else fail @mistake("{word} isn't a number")
    units = mm * F64(units_per_mm)
    if not (units.abs() <= F64(max_coordinate)) {
      fail @mistake("{word} isn't from -3276.7 to 3276.7")
    }

    units
  })
}

fn Compiler.points(self, words: [Str]) -> List<Vector> {
  numbers = @numbers(words)
  if numbers.size % 2 != 0 { fail @mistake("an X has no Y") }
  List.filled_by(numbers.size / 2, pair => Vector {
    x: numbers[2 * pair],
    y: numbers[2 * pair + 1],
  })
}

fn Compiler.stitch_size(self, units: F64) -> F64 {
  if not (1.0 <= units <= F64(max_step)) { fail @mistake("a stitch has to be from 0.1 to 12.7 mm") }
  units
}

fn Compiler.change_thread(edit self, words: [Str]) {
  if not (1 <= words.size <= 2) { fail @mistake("expected thread NAME COLOR") }
  name = words[0]
  if not is_thread_name(name) {
    fail @mistake("a thread's name can't have control characters")
  }

  index = @threads.find_where(thread => thread.name == name) else @threads.size
  if index == @threads.size {
    if index == max_threads {
      fail @mistake("a file can't list more than {max_threads} threads")
    }

    @threads.push(Thread { name, rgb: @color(words.get(1) else name) })
  } else if words.get(1) is some(color) and @color(color) != @threads[index].rgb {
    fail @mistake("thread {name} already has another color")
  }

  @sew_path()
  @thread = u16(index + 1)
}

fn Compiler.color(self, word: Str) -> [u8; 3] {
  color = colors.parse(word) else fail @mistake("{word} isn't a color, such as teal or #d4a017")
  [color.red(), color.green(), color.blue()]
}

fn Compiler.move_to(edit self, to: Vector) {
  @sew_path()
  @pen = Pen { at: to, start: to }
}

fn Compiler.pen_down(self) -> Pen {
  if @thread is none { fail @mistake("choose a thread first") }
  @pen else fail @mistake("a path has to start with move")
}

fn Compiler.draw(edit self, take section: List<Vector>) {
  @pen = Pen { ..@pen_down(), at: section[section.size - 1] }
  if @path.is_empty() { @path_line_number = @line_number }
  @path.push(section)
}

fn Compiler.sew_path(edit self) {
  places = @path.flat_map(section => outline.spread(section, @stitch_length))
  for index, place in places {
    at = place.rounded() else fail Mistake {
      line_number: @path_line_number,
      reason: "this path goes beyond 3276.7 mm",
    }

    thread = @thread else panic("nothing is drawn without a thread")
    @add_hole(Hole { at, thread, is_joined: index > 0 })
  }

  @path.clear()
}

// Going straight back down the same hole would only fray the thread.
fn Compiler.add_hole(edit self, hole: Hole) {
  if @holes.last() is some(last) and last.at == hole.at and last.thread == hole.thread { return }
  @holes.push(hole)
}
