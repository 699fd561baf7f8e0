// The command line, and the reading and writing of files. folder.stet saves a split's.
import cli
import error
import io
import system
import ./cloth { in_single_steps }
import ./design { Design }
import ./folder
import ./geometry { Hoop, Length, Millimeters, Point, in_mm, units_per_mm }
import ./grid { Hooping, min_overlap }
import ./marks
import ./paths
import ./report
import ./schedule
import ./split
import ./stitch_file { StitchFile }
import ./transform

// Writes, resizes and splits embroidery files. Lengths are in millimeters.
type Command =
  | compile(paths: cli.File, Compile)  // turn a paths file into a stitch file
  | mirror(file: cli.File, Mirror)     // flip a design about its origin
  | scale(file: cli.File, Scale)       // resize a design about its origin
  | split(file: cli.File, Split)       // divide a design among overlapping hoop positions
  | info(file: cli.File, Info)         // print a stitch file's counts, bounds and thread use

data Compile {
  out: cli.File,               // the stitch file to write
  jump_limit: JumpLimit = 10,  // cut the thread before any longer jump
}

data Mirror {
  out: cli.File,                       // the stitch file to write
  flip: transform.Flip = :horizontal,  // horizontal swaps left and right
  jump_limit: JumpLimit?,              // use this in place of the file's limit
}

data Scale {
  out: cli.File,                 // the stitch file to write
  percent: transform.Percent,    // the new size, where 100 is unchanged
  stitch_length: StitchLength?,  // divide longer stitches, but not within 3 mm of a sequin
  jump_limit: JumpLimit?,        // use this in place of the file's limit
}

data Split {
  out: cli.File,                      // a new or empty folder for the files
  hoop: HoopSize,                     // the area that the needle can reach, such as 130x180
  overlap: Millimeters = 15,          // how much cloth neighboring positions share
  shift: Shift = no_shift,            // move the positions and their seams X right and Y up
  mark_clearance: MarkClearance = 3,  // how far marks and later files keep from each sequin
  jump_limit: JumpLimit?,             // use this in place of the file's limit
}
  where min_overlap <= overlap.units <= min(hoop.width, hoop.height) * units_per_mm / 2,
    "--overlap has to be from 4 to half of the hoop's shorter side"

fn Split.hooping(self) -> Hooping {
  Hooping { hoop: @hoop.to_hoop(), overlap: @overlap.units, shift: @shift.to_point() }
}

data Info {
  records: Bool,  // list every record instead
}

type JumpLimit = Millimeters where 0 <= it <= 6553.4, "has to be from 0 to 6553.4"
type StitchLength = Millimeters where 0.1 <= it <= 12.7, "has to be from 0.1 to 12.7"
type MarkClearance = Millimeters where 0 <= it <= 20, "has to be from 0 to 20"
type HoopSide = Int where 8 <= it <= 6553

data HoopSize { width: HoopSide, height: HoopSide }

HoopSize is Shown, FromText {
  misfit = "has to be WIDTHxHEIGHT, in whole millimeters from 8 to 6553"

  fn text(self) -> Text { "{@width}x{@height}" }

  fn read(text: Str) -> HoopSize? {
    (width, some(height)) = text.cut('x') else return none
    HoopSize {
      width: try HoopSide.of(try width.to_int()),
      height: try HoopSide.of(try height.to_int()),
    }
  }
}

fn HoopSize.to_hoop(self) -> Hoop {
  Hoop { half_width: @width * units_per_mm / 2, half_height: @height * units_per_mm / 2 }
}

type ShiftLength = Millimeters where -500 <= it <= 500

data Shift { x: ShiftLength, y: ShiftLength }

const no_shift = Shift { x: 0, y: 0 }

Shift is Shown, FromText {
  misfit = "has to be X,Y, each from -500 to 500 with at most one decimal place"

  fn text(self) -> Text {
    "{@x.text().without_trailing_zeros()},{@y.text().without_trailing_zeros()}"
  }

  fn read(text: Str) -> Shift? {
    (x, some(y)) = text.cut(',') else return none
    Shift { x: try read_shift_length(x), y: try read_shift_length(y) }
  }
}

fn Shift.to_point(self) -> Point { Point { x: @x.units, y: @y.units } }

fn read_shift_length(text: Str) -> ShiftLength? {
  // A Decimal would take more places if they were zeros.
  if text.cut('.').1 is some(places) and places.size > 1 { return none }
  ShiftLength.of(try Millimeters.read(text))
}

Command is cli.Cli
Compile is cli.Cli { out as "-o --out FILE", jump_limit as "--jump-limit MM" }

Mirror is cli.Cli {
  out as "-o --out FILE", flip as "--flip", jump_limit as "--jump-limit MM"
}

Scale is cli.Cli {
  out as "-o --out FILE",
  percent as "--percent N",
  stitch_length as "--stitch-length MM",
  jump_limit as "--jump-limit MM"
}

Split is cli.Cli {
  out as "-o --out FOLDER",
  hoop as "--hoop WxH",
  overlap as "--overlap MM",
  shift as "--shift X,Y",
  mark_clearance as "--mark-clearance MM",
  jump_limit as "--jump-limit MM"
}

Info is cli.Cli

// The input is wrong, as opposed to a file that couldn't be read or written.
data Refusal { message: Text }

fn main() -> u8 {
  command = cli.read<Command>("stitches") catch e { return cli.report(e) }
  run(command) catch failure {
    return match failure {
      Refusal(refusal) => io.report(1, "stitches: {system.unquoted_line(refusal.message)}")
      folder.Unusable(e) => io.report(3, "stitches: {e}")
      io.Error(e) => io.report(3, "stitches: {e}")
      error.Error(e) => io.report(3, "stitches: {e}")
    }
  }

  0
}

fn run(command: Command) {
  match command {
    :compile(input, options) => compile(input, options)
    :mirror(input, options) => mirror(input, options)
    :scale(input, options) => scale(input, options)
    :split(input, options) => split_among_hoops(input, options)
    :info(input, options) => {
      file = load(input)
      io.with_stdout(
        add => add(if options.records { report.listing(file) } else { report.summary(file) })
      )
    }
  }
}

fn compile(input: cli.File, options: Compile) {
  bytes = io.read(input.path())
  text = bytes.utf8() else fail refuse(input, "it isn't a paths file in UTF-8")
  compiled = paths.compile(text, options.jump_limit.units) catch mistake {
    place = if mistake.line_number is some(number) { "line {number}: " } else { "" }
    fail refuse(input, place + mistake.reason)
  }

  save(compiled, input, options.out)
}

fn mirror(input: cli.File, options: Mirror) {
  source = load_whole_design(input, options.jump_limit)
  save(transform.mirrored(source, options.flip), input, options.out)
}

fn scale(input: cli.File, options: Scale) {
  source = load_whole_design(input, options.jump_limit)
  resized = transform.scaled(source, options.percent) catch _ {
    fail refuse(input, "at that size it would go beyond 3276.7 mm")
  }

  divided =
    options.stitch_length.map(length => transform.with_stitches_divided(resized, length.units))
  save(divided else resized, input, options.out)
}

fn split_among_hoops(input: cli.File, options: Split) {
  // So the claim that a split sews each stitch once covers every file that it's given.
  claim before split.into_files(given, _, _) { in_single_steps(given.holes) }

  // So the hoop that the needle stays in is the one on the command line, the right way up.
  claim before split.into_files(_, used, _) {
    2 * used.hoop.half_width == options.hoop.width * units_per_mm
      and 2 * used.hoop.half_height == options.hoop.height * units_per_mm
  }

  // And so is the clearance that the marks and later files keep from each sequin.
  claim before split.into_files(_, _, kept) { kept == options.mark_clearance.units }

  // And the shift.
  claim before split.into_files(_, used, _) {
    used.shift.x == options.shift.x.units and used.shift.y == options.shift.y.units
  }

  source = load_whole_design(input, options.jump_limit)
  files = split_or_refuse(source, input, options)
  folder.save_split(files, options.out)
  io.with_stdout(add => add(report.overview(files)))
}

fn split_or_refuse(source: Design, input: cli.File, options: Split) -> List<StitchFile> {
  proved require source.is_valid()

  split.into_files(source, options.hooping(), options.mark_clearance.units) catch e {
    fail refuse(input, match e {
      schedule.OverlapTooSmall(_) => "a stitch on a seam would leave its hoop. "
        + overlap_advice(schedule.longest_stitch_span(source.holes), options.hoop)
      grid.CenterOutOfRange(_) =>
        "a position would be centered beyond 3276.7 mm. Give another --shift, or none"
      marks.NoClearPlace(cross) =>
        "the mark at {cross.describe()} can't be moved clear of the sequins. "
          + "Leave a gap in the sequins there, or give a larger --overlap or a smaller --mark-clearance"
      schedule.SequinOutOfReach(sequin) =>
        "the sequin at {sequin.at.describe()} is out of reach of the last position that sews "
          + "near it. Give a larger --overlap or a smaller --mark-clearance"
    })
  }
}

// An overlap can be at most half of the hoop's shorter side, so a small hoop may have to grow too.
fn overlap_advice(enough: Length, hoop: HoopSize) -> Text {
  advice = "An overlap of {in_mm(enough)} mm is enough"
  side = (2 * enough).ceil_div(units_per_mm)
  if side <= min(hoop.width, hoop.height) { return advice }
  "{advice}, but needs a hoop of at least {side}x{side}"
}

// A changed part could leave its hoop, and would no longer line up with its neighbors.
fn load_whole_design(input: cli.File, jump_limit: JumpLimit?) -> Design {
  claim if succeeds { result.is_valid() and result.setup.placement is none }
  claim if succeeds and jump_limit is some(limit) { result.setup.jump_limit == limit.units }

  var source = load(input).to_design()
  if source.setup.placement is not none {
    fail refuse(input, "it's one position of a split. Change the whole design, and split that")
  }

  if jump_limit is some(limit) { source.setup.jump_limit = limit.units }
  source
}

fn load(input: cli.File) -> StitchFile {
  bytes = io.read(input.path())
  stitch_file.decode(bytes) catch invalid { fail refuse(input, invalid.reason) }
}

fn save(finished: Design, input: cli.File, out: cli.File) {
  proved require finished.is_valid()

  if io.is_same_file(input.path(), out.path()) {
    fail refuse(out, "the output would replace the input")
  }

  io.save(out.path(), stitch_file.of_design(finished).encode())
}

fn refuse(file: cli.File, reason: Str) -> Refusal { Refusal { message: "{file.text()}: {reason}" } }
