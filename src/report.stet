// Describes stitch files for the people who sew them.
import codec
import unicode
import ./design { Placement, Setup, ThreadNumber, basting, bounds_of }
import ./geometry { Hoop, in_mm }
import ./stitch_file { Kind, StitchFile }

pub fn summary(file: StitchFile) -> Text {
  bounds = bounds_of(file.sewing.holes)
  var rows: List<List<Text>> = [
    ["Size", size_text(bounds.width(), bounds.height())],
    ["Bounds", "{bounds.low.describe()} to {bounds.high.describe()}"],
  ]
  for code, count in file.counts() { rows.push([count_label(Kind.all[code]), "{count}"]) }
  rows.push(["Jump limit", "{in_mm(file.setup.jump_limit)} mm"])
  if file.setup.placement is some(placement) {
    rows.push(["Hoop", "{hoop_text(placement.hoop)}, centered on {placement.center.describe()}"])
  }

  unicode.format_table(rows, [])
    + "Estimated thread\n"
    + thread_table(file.setup, file.sewing.thread_mm)
}

table count_label(kind: Kind) -> Str {
  :stitch => "Stitches"
  :sequin => "Sequins"
  :jump   => "Jump steps"
  :cut    => "Cuts"
  :color  => "Color changes"
}

// Lists each record, with where it leaves the needle.
pub fn listing(file: StitchFile) -> Text {
  var out = "", x = 0, y = 0
  for record in file.records {
    out.add(stitch_file.kind_of(record).name)
    match record {
      :stitch(step) | :sequin(step) | :jump(step) => {
        x += step.dx
        y += step.dy
        out.add(" {in_mm(x)} {in_mm(y)}\n")
      }
      :cut => out.add("\n")
      :color(thread) => out.add(" {thread_label(file.setup, thread)}\n")
    }
  }

  out
}

// The names sort in sewing order.
pub fn position_name(index: Size, count: Size) -> Text {
  digits = max("{count}".size, 2)
  "hoop-{(index + 1).zero_pad(digits)}.stitch"
}

// The map of a split, and what it needs in all.
pub fn overview(files: [StitchFile]) -> Text {
  var thread_mm = Map<ThreadNumber, Int>()
  for file in files {
    for thread, mm in file.sewing.thread_mm { thread_mm.get_or_insert(thread, 0) += mm }
  }

  positions = files.size.with_noun("position", "positions")
  sequins = files.sum(file => file.count(:sequin)).with_noun("sequin", "sequins")
  "{positions} of a {hoop_text(placement_of(files[0]).hoop)} hoop, with {sequins}\n\n"
    + position_map(files)
    + "\nEstimated thread in all\n"
    + thread_table(files[0].setup, thread_mm)
}

const instructions = """
  Sew the files in order. Each one after the first starts on crosses that are already on the
  cloth. Hoop the cloth so that the needle meets their centers, and pull them out at the end.
  """

// The sheet that goes to the machine with a split's files.
pub fn plan(files: [StitchFile]) -> Text {
  var out = overview(files)
  if files.size > 1 { out.add("\n{instructions}\n") }
  for index, file in files {
    out.add("\n{position_name(index, files.size)}\n{summary(file)}")
  }

  out
}

// Each position's number, laid out as on the cloth.
fn position_map(files: [StitchFile]) -> Text {
  centers = files.map(file => placement_of(file).center)
  columns = Set.of(centers.map(center => center.x)).keys().sorted()
  rows = Set.of(centers.map(center => center.y)).keys().sorted()
  var cells: List<List<Text>> = List.filled(rows.size, List.filled(columns.size, "."))
  for index, center in centers {
    cells[rows.partition_point(y => y < center.y)][columns.partition_point(x => x < center.x)] =
      "{index + 1}"
  }

  unicode.format_table(cells.reversed(), List.filled(columns.size, unicode.Align.right))
}

fn placement_of(file: StitchFile) -> Placement {
  file.setup.placement else panic("each file of a split has a hoop")
}

fn size_text(width: Int, height: Int) -> Text { "{in_mm(width)} x {in_mm(height)} mm" }
fn hoop_text(hoop: Hoop) -> Text { size_text(2 * hoop.half_width, 2 * hoop.half_height) }

type Meters = Decimal(2)

fn thread_table(setup: Setup, thread_mm: Map<ThreadNumber, Int>) -> Text {
  var rows = List<List<Text>>()
  for thread, mm in thread_mm {
    rows.push(["  {thread_label(setup, thread)}", "{Meters.units(mm.ceil_div(10))} m"])
  }

  unicode.format_table(rows, [:left, :right])
}

fn thread_label(setup: Setup, number: ThreadNumber) -> Text {
  if number == basting { return "basting for marks" }
  thread = setup.threads[number - 1]
  "{thread.name} #{codec.hex(thread.rgb)}"
}
