// Describes stitch files for the people who sew them.
import codec
import unicode
import ./design { Setup, ThreadNumber, basting, bounds_of }
import ./geometry { Hoop, in_mm }
import ./stitch_file { StitchFile }

pub fn summary(file: StitchFile) -> Text {
  bounds = bounds_of(file.sewing.holes)
  var rows: List<List<Text>> = [
    ["Size", size_text(bounds.width(), bounds.height())],
    ["Bounds", "{bounds.low.describe()} to {bounds.high.describe()}"],
    ["Stitches", "{file.count(:stitch)}"],
    ["Sequins", "{file.count(:sequin)}"],
    ["Jump steps", "{file.count(:jump)}"],
    ["Cuts", "{file.count(:cut)}"],
    ["Color changes", "{file.count(:color)}"],
    ["Jump limit", "{in_mm(file.setup.jump_limit)} mm"],
  ]
  if file.setup.placement is some(placement) {
    rows.push(["Hoop", "{hoop_text(placement.hoop)}, centered on {placement.center.describe()}"])
  }

  unicode.format_table(rows, [])
    + "Estimated thread\n"
    + thread_table(file.setup, file.sewing.thread_mm)
}

// Lists each record, with where it leaves the needle.
pub fn listing(file: StitchFile) -> Text {
  var out = "", x = 0, y = 0
  for record in file.records {
    out.add(stitch_file.kind_of(record).name)
    match record {
      :stitch(step) | :sequin(step) | :jump(step) => {
        x += step.dx
        y += step.dy
        out.add(" {in_mm(x)} {in_mm(y)}\n")
      }
      :cut => out.add("\n")
      :color(thread) => out.add(" {thread_label(file.setup, thread)}\n")
    }
  }

  out
}

fn size_text(width: Int, height: Int) -> Text { "{in_mm(width)} x {in_mm(height)} mm" }
fn hoop_text(hoop: Hoop) -> Text { size_text(2 * hoop.half_width, 2 * hoop.half_height) }

type Meters = Decimal(2)

fn thread_table(setup: Setup, thread_mm: Map<ThreadNumber, Int>) -> Text {
  var rows = List<List<Text>>()
  for thread, mm in thread_mm {
    rows.push(["  {thread_label(setup, thread)}", "{Meters.units(mm.ceil_div(10))} m"])
  }

  unicode.format_table(rows, [:left, :right])
}

fn thread_label(setup: Setup, number: ThreadNumber) -> Text {
  if number == basting { return "basting for marks" }
  thread = setup.threads[number - 1]
  "{thread.name} #{codec.hex(thread.rgb)}"
}
