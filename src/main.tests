// These tests run the real main on a simulated machine.
import file_details
import server/scenarios {
  CommandResult, check_all_or_nothing, check_concurrent, main_host, read_file, read_file_bytes,
  run_command, write_file,
}

const ribbon = "thread gold\nrunning 10\nmove 0 0\nline 20 0\nmove 20 8\nline 0 8\n"
const far_apart = "thread gold\nsequin -100 0\nsequin 100 0\n"

const give_a_folder = "give a new or empty folder by its own name, and not as . or a link"
const change_the_whole = "it's one position of a split. Change the whole design, and split that"
const split_ribbon = "split ribbon -o hoops --hoop 16x16 --overlap 4"

// Starts with the ribbon's paths, and its compiled file.
fn with_tool(scene: fn()) {
  scenarios.run(main, autostart: false, files: [("ribbon.paths", ribbon)], () => {
    expect run_command("compile ribbon.paths -o ribbon") == CommandResult {}
    scene()
  })
}

// Also has NAME.paths, and the file NAME that's compiled from it.
fn with_design(name: Str, paths_text: Str, scene: fn()) {
  with_tool(() => {
    write_file("{name}.paths", paths_text)
    expect run_command("compile {name}.paths -o {name}") == CommandResult {}
    scene()
  })
}

fn printed(lines: Str) -> CommandResult { CommandResult { stdout: "{lines}\n" } }

fn refused(message: Str) -> CommandResult {
  CommandResult { exit_code: 1, stderr: "stitches: {message}\n" }
}

// ## compile and info

test "info describes a compiled file" with scenarios {
  with_tool(() => {
    expect run_command("info ribbon") == printed("""
      Size           20.0 x 8.0 mm
      Bounds         (0.0, 0.0) to (20.0, 8.0)
      Stitches       6
      Sequins        0
      Jump steps     1
      Cuts           1
      Color changes  1
      Jump limit     10.0 mm
      Estimated thread
        gold #ffd700  0.09 m
      """)
  })
}

fn expect_records(paths_text: Str, records: Str) {
  with_design("filled", paths_text, () => {
    expect run_command("info filled --records") == printed(records)
  })
}

test "a star in one stroke is filled solid, and an angle turns the rows" with scenarios {
  paths_text = """
    thread red
    fill 4 10 90
    move 0 10
    line 6 -8 -9.5 3 9.5 3 -6 -8
    fill 2 4 30
    move 20 0
    line 26 0 26 6 20 6
    """
  expect_records(paths_text, """
    cut
    color red #ff0000
    jump 8.0 1.9
    stitch 8.0 1.9
    stitch 8.0 3.0
    stitch 4.0 3.0
    stitch 4.0 -0.9
    stitch 0.0 -3.7
    stitch 0.0 0.0
    stitch 0.0 10.0
    stitch -4.0 3.0
    stitch -4.0 2.5
    stitch -4.0 -0.9
    stitch -8.0 1.9
    stitch -8.0 3.0
    cut
    jump 4.0 -6.6
    stitch 4.0 -6.6
    stitch 4.0 -2.5
    stitch 4.0 -2.0
    jump -4.0 -6.6
    stitch -4.0 -6.6
    stitch -4.0 -2.0
    cut
    jump 5.3 -1.4
    jump 14.6 -0.7
    jump 24.0 0.0
    stitch 24.0 0.0
    stitch 25.1 0.6
    stitch 26.0 1.2
    stitch 26.0 3.5
    stitch 24.9 2.8
    stitch 21.5 0.8
    stitch 20.0 0.0
    stitch 20.0 2.3
    stitch 21.3 3.1
    stitch 24.8 5.1
    stitch 26.0 5.8
    stitch 22.4 6.0
    stitch 21.2 5.3
    stitch 20.0 4.6
    """)
}

test "a frame is filled up one side of its cutout, and then up the other" with scenarios {
  paths_text = """
    thread teal
    fill 2 4
    move 0 0
    line 20.2 0 20.2 8 0 8
    cutout
    move 6 2
    line 14 2 14 6 6 6
    close
    """
  expect_records(paths_text, """
    cut
    color teal #008080
    stitch 0.0 0.0
    stitch 4.0 0.0
    stitch 8.0 0.0
    stitch 12.0 0.0
    stitch 16.0 0.0
    stitch 20.2 0.0
    stitch 20.2 2.0
    stitch 17.0 2.0
    stitch 14.0 2.0
    stitch 14.0 4.0
    stitch 18.0 4.0
    stitch 20.2 4.0
    stitch 20.2 6.0
    stitch 19.0 6.0
    stitch 15.0 6.0
    stitch 11.0 6.0
    stitch 7.0 6.0
    stitch 3.0 6.0
    stitch 0.0 6.0
    jump 0.0 2.0
    stitch 0.0 2.0
    stitch 1.0 2.0
    stitch 5.0 2.0
    stitch 6.0 2.0
    stitch 6.0 4.0
    stitch 2.0 4.0
    stitch 0.0 4.0
    """)
}

test "a ring of sequins keeps its margin, and the next shape adds none twice" with scenarios {
  paths_text = """
    thread gold
    sequin-fill 6 2.5
    circle 0 0 15
    cutout
    circle 0 0 3
    move -9.5 -2.5
    line -20.5 -2.5 -20.5 2.5 -9.5 2.5
    """
  expect_records(paths_text, """
    cut
    color gold #ffd700
    jump 0.0 -12.0
    sequin 0.0 -12.0
    jump 6.0 -6.0
    sequin 6.0 -6.0
    sequin 0.0 -6.0
    sequin -6.0 -6.0
    jump -12.0 0.0
    sequin -12.0 0.0
    sequin -6.0 0.0
    cut
    jump 6.0 6.0
    sequin 6.0 6.0
    sequin 0.0 6.0
    sequin -6.0 6.0
    jump 0.0 12.0
    sequin 0.0 12.0
    cut
    jump 6.0 0.0
    sequin 6.0 0.0
    sequin 12.0 0.0
    cut
    jump 2.0 0.0
    jump -8.0 0.0
    jump -18.0 0.0
    sequin -18.0 0.0
    stitch -12.0 0.0
    """)
}

test "a shape with nothing to fill is refused, and nothing is written" with scenarios {
  with_tool(() => {
    write_file("tiny", "thread gold\nsequin-fill 6 2.5\ncircle 0 0 15\ncircle 33 3 4\n")
    expect run_command("compile tiny -o out")
      == refused("tiny: line 4: there's nothing to fill in this shape")
    expect not io.exists("out")
  })
}

test "a cutout with no shape is refused, and nothing is written" with scenarios {
  with_tool(() => {
    write_file("lost", "thread red\nfill 0.4 3\ncircle 0 0 20\nthread teal\ncutout\ncircle 0 0 5\n")
    expect run_command("compile lost -o out")
      == refused("lost: line 5: a cutout needs a filled shape before it")
    expect not io.exists("out")
  })
}

test "a color that isn't opaque is refused, though a thread may be named transparent"
    with scenarios {
  with_tool(() => {
    write_file(
      "clear",
      "thread transparent #eeeeee\nsequin 0 0\nthread rose #ff000080\nsequin 10 0\n",
    )
    expect run_command("compile clear -o out") == refused(
      "clear: line 3: #ff000080 isn't opaque. Give a solid color, such as teal or #d4a017"
    )
    expect not io.exists("out")
  })
}

// ## mirror and scale

test "mirroring twice gives the same file" with scenarios {
  with_tool(() => {
    expect run_command("mirror ribbon -o once --flip vertical") == CommandResult {}
    expect run_command("info once").stdout.contains("(0.0, -8.0) to (20.0, 0.0)")
    expect run_command("mirror once -o twice --flip vertical") == CommandResult {}
    expect read_file_bytes("twice") == read_file_bytes("ribbon")
  })
}

test "a mirror image keeps a satin corner, its sequins and its cuts" with scenarios {
  with_tool(() => {
    write_file(
      "corner.paths",
      "thread red\nsatin 4 2\nmove 0 0\nline 4 0 4 3\nsequin 2 9\nsequin 8.1 9\n",
    )
    expect run_command("compile corner.paths -o corner --jump-limit 6") == CommandResult {}
    expect run_command("mirror corner -o left") == CommandResult {}
    expect run_command("info left --records") == printed("""
      cut
      color red #ff0000
      jump 0.0 2.0
      stitch 0.0 2.0
      stitch -2.0 -2.0
      stitch -4.0 2.0
      stitch -5.4 -1.4
      stitch -2.0 0.0
      stitch -6.0 1.5
      stitch -2.0 3.0
      jump -2.0 9.0
      sequin -2.0 9.0
      cut
      jump -8.1 9.0
      sequin -8.1 9.0
      """)
  })
}

test "a design can't be scaled even 0.1 mm beyond the format's range" with scenarios {
  with_design("apart", far_apart, () => {
    expect run_command("scale apart -o huge --percent 3276.8")
      == refused("apart: at that size it would go beyond 3276.7 mm")
  })
}

test "enlarging divides the stitches and cuts the jumps that become too long" with scenarios {
  with_tool(() => {
    expect run_command("scale ribbon -o out --percent 150") == CommandResult {}
    expect run_command("info out --records").stdout
      .contains("stitch 22.5 0.0\nstitch 30.0 0.0\ncut\njump 30.0 12.0\n")
    expect run_command("scale ribbon -o out --percent 150 --stitch-length 3 --jump-limit 12")
      == CommandResult {}
    expect run_command("info out --records").stdout
      .contains("stitch 27.0 0.0\nstitch 30.0 0.0\njump 30.0 12.0\n")
  })
}

test "a stitch between sequins is only divided where the needle misses them" with scenarios {
  row = "thread gold\nsequins 6\nmove 0 0\nline 12 0\nthread teal\nrunning 4\nmove 0 2\nline -8 2\n"
  with_design("row", row, () => {
    expect run_command("scale row -o large --percent 150 --stitch-length 2.5") == CommandResult {}
    expect run_command("info large --records") == printed("""
      cut
      color gold #ffd700
      sequin 0.0 0.0
      stitch 4.5 0.0
      sequin 9.0 0.0
      stitch 13.5 0.0
      sequin 18.0 0.0
      cut
      color teal #008080
      jump 9.0 1.5
      jump 0.0 3.0
      stitch 0.0 3.0
      stitch -2.0 3.0
      stitch -4.0 3.0
      stitch -6.0 3.0
      stitch -8.0 3.0
      stitch -10.0 3.0
      stitch -12.0 3.0
      """)
  })
}

test "a stitch that's too long for the format is divided even beside a sequin" with scenarios {
  with_design("long", "thread gold\nrunning 7\nmove 0 0\nline 7 0\nsequin 3.5 0.5\n", () => {
    expect run_command("scale long -o out --percent 200 --stitch-length 7") == CommandResult {}
    expect run_command("info out --records").stdout
      .contains("stitch 0.0 0.0\nstitch 7.0 0.0\nstitch 14.0 0.0\n")
  })
}

// ## Jump limits

test "a lower jump limit adds a cut" with scenarios {
  with_tool(() => {
    expect run_command("compile ribbon.paths -o out --jump-limit 7.9") == CommandResult {}
    expect run_command("info out --records") == printed("""
      cut
      color gold #ffd700
      stitch 0.0 0.0
      stitch 10.0 0.0
      stitch 20.0 0.0
      cut
      jump 20.0 8.0
      stitch 20.0 8.0
      stitch 10.0 8.0
      stitch 0.0 8.0
      """)
  })
}

// The commands that rewrite a design, each with the file that it makes. All keep the ribbon's size.
table Rewrite | arguments: Str        | output: Str {
  mirror      | "mirror"              | "out"
  scale       | "scale --percent 100" | "out"
  split       | "split --hoop 50x50"  | "out/hoop-01.stitch"
}

// The ribbon's second row starts 8 mm from where its first ends.
test "a file keeps its jump limit unless it's given another, and its cuts follow" with scenarios {
  rewrite = each(Rewrite.all)
  (compiled_with, option, limit, cuts) = each(
    ("8", "", "8.0", 1),
    ("7.9", "", "7.9", 2),
    ("8", "--jump-limit 7.9", "7.9", 2),
    ("7.9", "--jump-limit 8", "8.0", 1),
    ("8", "--jump-limit 0", "0.0", 2),
    ("0", "--jump-limit 6553.4", "6553.4", 1),
  )

  with_tool(() => {
    expect run_command("compile ribbon.paths -o in --jump-limit {compiled_with}")
      == CommandResult {}
    expect run_command("{rewrite.arguments} in -o out {option}").exit_code == 0
    summary = run_command("info {rewrite.output}").stdout
    expect summary.contains("Cuts           {cuts}\n")
    expect summary.contains("Jump limit     {limit} mm\n")
  })
}

test "a jump limit that a file can't hold is refused" with scenarios {
  rewrite = each(Rewrite.all)
  limit = each("-0.1", "6553.5")
  with_tool(() => {
    expect run_command("{rewrite.arguments} ribbon -o out --jump-limit {limit}").exit_code == 2
    expect read_file_bytes(rewrite.output) is none
  })
}

test "a split's jump limit applies to every position, and to its marks" with scenarios {
  // Each position sews two rows and two crosses, in two threads.
  (limit, cuts) = each(("0", 4), ("6553.4", 2))
  file = each("hoops/hoop-01.stitch", "hoops/hoop-02.stitch")
  with_tool(() => {
    expect run_command("{split_ribbon} --jump-limit {limit}").exit_code == 0
    expect run_command("info {file}").stdout.contains("Cuts           {cuts}\n")
  })
}

// ## A split's files

test "split writes a file for each position, and a plan" with scenarios {
  with_tool(() => {
    expect run_command(split_ribbon) == printed("""
      2 positions of a 16.0 x 16.0 mm hoop, with 0 sequins

      1  2

      Estimated thread in all
        gold #ffd700       0.14 m
        basting for marks  0.18 m
      """)
    second = run_command("info hoops/hoop-02.stitch").stdout
    expect second.contains("16.0 x 16.0 mm, centered on (16.0, 4.0)")
    expect read_file("hoops/plan.txt")?.ends_with("hoop-02.stitch\n{second}") == true
  })
}

test "a position that bridges a gap has a file of nothing but marks" with scenarios {
  with_design("apart", far_apart, () => {
    expect run_command("split apart -o bridged --hoop 100x100") == printed("""
      3 positions of a 100.0 x 100.0 mm hoop, with 2 sequins

      1  2  3

      Estimated thread in all
        gold #ffd700       0.07 m
        basting for marks  0.45 m
      """)
    expect run_command("info bridged/hoop-02.stitch") == printed("""
      Size           89.0 x 54.0 mm
      Bounds         (-44.5, -27.0) to (44.5, 27.0)
      Stitches       24
      Sequins        0
      Jump steps     19
      Cuts           4
      Color changes  1
      Jump limit     10.0 mm
      Hoop           100.0 x 100.0 mm, centered on (0.0, 0.0)
      Estimated thread
        basting for marks  0.23 m
      """)
    expect run_command("mirror bridged/hoop-01.stitch -o part")
      == refused("bridged/hoop-01.stitch: {change_the_whole}")
  })
}

test "a split's files can't be changed, or mixed with another's" with scenarios {
  with_tool(() => {
    expect run_command(split_ribbon).exit_code == 0
    expect run_command("split ribbon -o hoops --hoop 100x100")
      == CommandResult { exit_code: 3, stderr: "stitches: \"hoops\": {give_a_folder}\n" }
    for command in ["mirror", "scale --percent 200", "split --hoop 50x50"] {
      expect run_command("{command} hoops/hoop-01.stitch -o out")
        == refused("hoops/hoop-01.stitch: {change_the_whole}")
    }
  })
}

// ## A split's folder

test "a split into . says what to give instead" with scenarios {
  with_tool(() => {
    result = run_command("split ribbon -o . --hoop 100x100")
    expect result.exit_code == 3 and result.stderr.contains("new or empty folder")
  })
}

fn make_folders_and_links() {
  io.make_folders("empty")
  write_file("full/notes", "keep")
  file_details.make_symlink("empty", "to_empty")
  file_details.make_symlink("full", "to_full")
  file_details.make_symlink("missing", "to_missing")
}

test "every folder that can't be used gets advice, which works if it's followed" with scenarios {
  name =
    each(".", "..", "empty/.", "empty/..", "to_empty", "to_full", "to_missing", "full", "ribbon")
  out = each("", "./", "/here/") + name + each("", "/")
  with_tool(() => {
    make_folders_and_links()
    if out.ends_with("empty/./") {
      // This spelling names the empty folder itself.
      expect run_command("split ribbon -o {out} --hoop 100x100").exit_code == 0
      expect io.list_names("empty") == ["hoop-01.stitch", "plan.txt"]
      return
    }

    expect run_command("split ribbon -o {out} --hoop 100x100")
      == CommandResult { exit_code: 3, stderr: "stitches: \"{out}\": {give_a_folder}\n" }
    expect io.list_names("empty").is_empty() and io.list_names("full") == ["notes"]
    expect run_command("split ribbon -o {each("empty", "new")} --hoop 100x100").exit_code == 0
  })
}

test "a folder that can't be made for another reason keeps that reason" with scenarios {
  with_tool(() => {
    expect run_command("split ribbon -o no/hoops --hoop 100x100")
      == CommandResult { exit_code: 3, stderr: "stitches: \"no/hoops\": no such file or folder\n" }
    main_host().edit_disk(disk => { disk.free_bytes = 0 })
    full = run_command("split ribbon -o hoops --hoop 100x100")
    expect full.exit_code == 3 and not full.stderr.contains(give_a_folder)
  })
}

fn mode_and_group(path: Path) -> (Int, Int) {
  details = file_details.metadata(path, follow: false) else panic("it's there")
  (details.mode, details.group)
}

fn make_shared_folder(mode: Int, group: Int) {
  io.make_folders("hoops")
  file_details.chown("hoops", none, group)
  file_details.chmod("hoops", mode)
}

test "a shared folder is still shared after a split" with scenarios {
  with_tool(() => {
    make_shared_folder(0o2775, 50)
    expect run_command(split_ribbon).exit_code == 0
    expect mode_and_group("hoops") == (0o2775, 50)
  })
}

test "a folder keeps its mode even if the user can't keep its group" with scenarios {
  with_tool(() => {
    make_shared_folder(0o775, 50)
    file_details.chown(".", 1000, none)
    file_details.chown("hoops", 1000, none)
    main_host().edit_disk(disk => {
      disk.user = 1000
      disk.group = 1000
    })

    expect run_command(split_ribbon).exit_code == 0
    expect mode_and_group("hoops") == (0o775, 1000)
  })
}

type Mode = Int where 0 <= it <= 0o7777
type Group = Int where 0 <= it <= 60_000

test "whatever a split's folder allowed, it allows afterward" (mode: Mode, group: Group)
    with scenarios {
  with_tool(() => {
    make_shared_folder(mode, group)
    main_host().edit_disk(disk => { disk.ignores_modes = true })
    out = each("hoops", "hoops/", "/here/hoops/./")
    expect run_command("split ribbon -o {out} --hoop 50x50").exit_code == 0
    expect mode_and_group("hoops") == (mode, group)
  })
}

// ## A split's hoop and overlap

const leaves_hoop = "a stitch on a seam would leave its hoop. An overlap of"

test "a hoop or an overlap that can't work is refused" with scenarios {
  with_tool(() => {
    for options in ["130", "0x100", "100x6554", "29x100", "100x100 --overlap 3.9"] {
      expect run_command("split ribbon -o hoops --hoop {options}").exit_code == 2
    }

    expect run_command("split ribbon -o hoops --hoop 8x8 --overlap 4")
      == refused("ribbon: {leaves_hoop} 10.0 mm is enough, but needs a hoop of at least 20x20")
  })
}

test "a refused split's advice works when it's followed" with scenarios {
  // Its middle stitch lies across the seam.
  with_design("wide", "thread gold\nrunning 12.1\nmove 0 0\nline 36.3 0\n", () => {
    expect run_command("split wide -o hoops --overlap 4 --hoop {each("24x25", "25x24")}")
      == refused("wide: {leaves_hoop} 12.1 mm is enough, but needs a hoop of at least 25x25")
    expect run_command("split wide -o hoops --overlap 4 --hoop 25x25")
      == refused("wide: {leaves_hoop} 12.1 mm is enough")
    expect read_file("hoops/plan.txt") is none
    expect run_command("split wide -o hoops --overlap 12.1 --hoop 25x25").exit_code == 0
  })
}

// ## A split's clearance

// The middle sequin is where the upper cross usually goes.
const three_sequins = "thread gold\nsequin -80 -25\nsequin 0 25\nsequin 80 25\n"

const two_positions = """
  2 positions of a 100.0 x 100.0 mm hoop, with 3 sequins

  1  2

  Estimated thread in all
    gold #ffd700       0.10 m
    basting for marks  0.23 m
  """

test "a cross moves off a sequin, to the same place in both files" with scenarios {
  with_design("a", three_sequins, () => {
    expect run_command("split a -o clear --hoop 100x100") == printed(two_positions)
    expect run_command("info clear/hoop-01.stitch") == printed("""
      Size           82.0 x 56.9 mm
      Bounds         (-37.5, -27.0) to (44.5, 29.9)
      Stitches       12
      Sequins        1
      Jump steps     15
      Cuts           3
      Color changes  2
      Jump limit     10.0 mm
      Hoop           100.0 x 100.0 mm, centered on (-42.5, 0.0)
      Estimated thread
        gold #ffd700       0.04 m
        basting for marks  0.12 m
      """)
    expect run_command("info clear/hoop-02.stitch") == printed("""
      Size           84.9 x 56.9 mm
      Bounds         (-47.4, -27.0) to (37.5, 29.9)
      Stitches       12
      Sequins        2
      Jump steps     17
      Cuts           4
      Color changes  2
      Jump limit     10.0 mm
      Hoop           100.0 x 100.0 mm, centered on (42.5, 0.0)
      Estimated thread
        basting for marks  0.12 m
        gold #ffd700       0.07 m
      """)
  })
}

test "with no clearance, a cross stays on a sequin" with scenarios {
  with_design("a", three_sequins, () => {
    expect run_command("split a -o plain --hoop 100x100 --mark-clearance 0")
      == printed(two_positions)
    expect run_command("info plain/hoop-02.stitch") == printed("""
      Size           82.0 x 54.0 mm
      Bounds         (-44.5, -27.0) to (37.5, 27.0)
      Stitches       12
      Sequins        2
      Jump steps     16
      Cuts           4
      Color changes  2
      Jump limit     10.0 mm
      Hoop           100.0 x 100.0 mm, centered on (42.5, 0.0)
      Estimated thread
        basting for marks  0.12 m
        gold #ffd700       0.07 m
      """)
  })
}

test "a cross with no clear place is refused, with advice that works" with scenarios {
  with_design("a", three_sequins, () => {
    expect run_command("split a -o tight --hoop 100x60 --mark-clearance 10") == refused(
      "a: the mark at (0.0, 15.0) can't be moved clear of the sequins. Leave a gap in the sequins "
        + "there, or give a larger --overlap or a smaller --mark-clearance"
    )
    expect not io.exists("tight")
    advised = each("--mark-clearance 10 --overlap 30", "--mark-clearance 8")
    expect run_command("split a -o tight --hoop 100x60 {advised}").exit_code == 0
  })
}

test "a clearance is from 0 to 20, in steps of 0.1" with scenarios {
  (clearance, exit_code) =
    each(("0.1", 0), ("20", 0), ("-0.1", 2), ("20.1", 2), ("2.55", 2), ("wide", 2))
  with_tool(() => {
    expect run_command("{split_ribbon} --mark-clearance {clearance}").exit_code == exit_code
    expect io.exists("hoops") == (exit_code == 0)
  })
}

// The sequin is on the first position's side of the seam, and the second one sews beside it.
const sequin_by_seam = "thread teal\nrunning 2\nmove -60 0\nline 60 0\nthread gold\nsequin -2.5 1\n"

test "a sequin waits for the last position that sews near it" with scenarios {
  with_design("seam", sequin_by_seam, () => {
    expect run_command("split seam -o later --hoop 100x100") == printed("""
      2 positions of a 100.0 x 100.0 mm hoop, with 1 sequin

      1  2

      Estimated thread in all
        teal #008080       0.31 m
        basting for marks  0.23 m
        gold #ffd700       0.04 m
      """)
    expect run_command("info later/hoop-02.stitch") == printed("""
      Size           62.5 x 54.0 mm
      Bounds         (-45.0, -27.0) to (17.5, 27.0)
      Stitches       43
      Sequins        1
      Jump steps     16
      Cuts           4
      Color changes  3
      Jump limit     10.0 mm
      Hoop           100.0 x 100.0 mm, centered on (42.5, 0.5)
      Estimated thread
        basting for marks  0.12 m
        teal #008080       0.16 m
        gold #ffd700       0.04 m
      """)
  })
}

test "a sequin that its last position can't reach is refused, with advice that works"
    with scenarios {
  with_design("seam", sequin_by_seam, () => {
    expect run_command("split seam -o narrow --hoop 100x100 --overlap 4") == refused(
      "seam: the sequin at (-2.5, 1.0) is out of reach of the last position that sews near it. "
        + "Give a larger --overlap or a smaller --mark-clearance"
    )
    expect not io.exists("narrow")
    advised = each("--overlap 5", "--overlap 4 --mark-clearance 2.6")
    expect run_command("split seam -o narrow --hoop 100x100 {advised}").exit_code == 0
  })
}

// ## A split's shift

const band = "thread gold\nrunning 10\nmove -60 0\nline 60 0\nsequin 0 10\nsequin 20 30\n"

test "a shift moves the positions, their seam and its crosses" with scenarios {
  with_design("band", band, () => {
    expect run_command("split band -o moved --hoop 100x100 --shift 20,-10") == printed("""
      2 positions of a 100.0 x 100.0 mm hoop, with 2 sequins

      1  2

      Estimated thread in all
        gold #ffd700       0.28 m
        basting for marks  0.23 m
      """)
    expect run_command("info moved/hoop-01.stitch") == printed("""
      Size           82.0 x 56.9 mm
      Bounds         (-37.5, -27.0) to (44.5, 29.9)
      Stitches       21
      Sequins        1
      Jump steps     13
      Cuts           4
      Color changes  2
      Jump limit     10.0 mm
      Hoop           100.0 x 100.0 mm, centered on (-22.5, 5.0)
      Estimated thread
        gold #ffd700       0.16 m
        basting for marks  0.12 m
      """)
    expect run_command("info moved/hoop-02.stitch") == printed("""
      Size           44.9 x 56.9 mm
      Bounds         (-47.4, -27.0) to (-2.5, 29.9)
      Stitches       17
      Sequins        1
      Jump steps     16
      Cuts           4
      Color changes  2
      Jump limit     10.0 mm
      Hoop           100.0 x 100.0 mm, centered on (62.5, 5.0)
      Estimated thread
        basting for marks  0.12 m
        gold #ffd700       0.12 m
      """)
    plan = read_file("moved/plan.txt") else panic("a split has a plan")
    expect plan.contains("centered on (-22.5, 5.0)") and plan.contains("centered on (62.5, 5.0)")
  })
}

test "a shift leaves a small design off center in its file" with scenarios {
  with_design("band", band, () => {
    expect run_command("split band -o single --hoop 200x200 --shift -12.5,4.5") == printed("""
      1 position of a 200.0 x 200.0 mm hoop, with 2 sequins

      1

      Estimated thread in all
        gold #ffd700  0.24 m
      """)
    expect run_command("info single/hoop-01.stitch") == printed("""
      Size           120.0 x 30.0 mm
      Bounds         (-47.5, -19.5) to (72.5, 10.5)
      Stitches       13
      Sequins        2
      Jump steps     11
      Cuts           3
      Color changes  1
      Jump limit     10.0 mm
      Hoop           200.0 x 200.0 mm, centered on (-12.5, 19.5)
      Estimated thread
        gold #ffd700  0.24 m
      """)
  })
}

test "a shift that takes the hoop off a small design adds a position" with scenarios {
  (shift, positions) = each(("40,0", "1 position "), ("40.1,0", "2 positions "))
  with_design("band", band, () => {
    expect run_command("split band -o hoops --hoop 200x200 --shift {shift}").stdout
      .starts_with(positions)
  })
}

test "a shift of 0,0 is the default" with scenarios {
  with_design("band", band, () => {
    expect run_command("split --help").stdout.contains("X right and Y up (0,0 by default)")
    plain = run_command("split band -o plain --hoop 100x100")
    expect run_command("split band -o zero --hoop 100x100 --shift 0,0") == plain
    expect io.list_names("zero") == io.list_names("plain")
    for name in io.list_names("plain") {
      expect read_file_bytes("zero/{name}") == read_file_bytes("plain/{name}")
    }
  })
}

test "a shift can be from -500 to 500 each way" with scenarios {
  shift = each("500,-500", "-500.0,500.0", "0.1,-0.1")
  with_design("band", band, () => {
    expect run_command("split band -o hoops --hoop 100x100 --shift {shift}").exit_code == 0
  })
}

test "any other shift is a wrong command line, and nothing is written" with scenarios {
  shift = each(
    "20",
    "0,1.25",
    "1.50,0",
    "500.1,0",
    "0,-500.1",
    "1,2,3",
    "1,",
    ",1",
    "1, 2",
    "1x2",
    "a,b",
    "",
    "99999999999999999999,0",
  )
  with_design("band", band, () => {
    result = run_command("split band -o bad --hoop 100x100 --shift '{shift}'")
    expect result.exit_code == 2 and result.stdout == ""
    expect result.stderr.contains("--shift") and result.stderr.contains("has to be X,Y")
    expect not io.exists("bad")
  })
}

test "a shift that needs a center beyond the format's range is refused" with scenarios {
  with_design("far", "thread gold\nsequin 3270 0\n", () => {
    expect run_command("split far -o hoops --hoop 100x100 --shift 6.8,0") == refused(
      "far: a position would be centered beyond 3276.7 mm. Give another --shift, or none"
    )
    expect not io.exists("hoops")
    expect run_command("split far -o hoops --hoop 100x100 --shift 6.7,0").exit_code == 0
    expect run_command("info hoops/hoop-01.stitch").stdout.contains("centered on (3276.7, 0.0)")
  })
}

// ## Replacing files, failures and crashes

test "a file that's replaced keeps its mode and group too" with scenarios {
  command = each("compile ribbon.paths", "mirror ribbon", "scale ribbon --percent 50")
  mode = each(0o600, 0o664)
  with_tool(() => {
    write_file("out", "old")
    file_details.chown("out", none, 50)
    file_details.chmod("out", mode)
    expect run_command("{command} -o out") == CommandResult {}
    expect mode_and_group("out") == (mode, 50)
  })
}

test "each kind of failure has its exit code, and writes nothing" with scenarios {
  with_tool(() => {
    write_file("bad", "thread red\nknit 1\n")
    expect run_command("compile bad -o out") == refused("bad: line 2: unknown command knit")
    expect run_command("info bad") == refused("bad: it isn't a stitch file")
    expect run_command("compile ribbon.paths -o ./ribbon.paths")
      == refused("./ribbon.paths: the output would replace the input")
    expect run_command("compile ribbon.paths -o out --jump-limit -1").exit_code == 2
    expect run_command("scale ribbon -o out --percent 0").exit_code == 2
    expect run_command("scale ribbon -o out --percent 20000")
      == refused("ribbon: at that size it would go beyond 3276.7 mm")
    expect run_command("info x")
      == CommandResult { exit_code: 3, stderr: "stitches: \"x\": no such file or folder\n" }
    expect read_file_bytes("out") is none
  })
}

table Concurrent | arguments: Str {
  compile        | "compile ribbon.paths -o ribbon --jump-limit 1"
  info           | "info ribbon"
  split          | split_ribbon
}

test "two commands at once act as if one ran after the other" (
  first: Concurrent,
  second: Concurrent,
) with scenarios {
  with_tool(() => check_concurrent(first.arguments, second.arguments, busy: ["busy"]))
}

test "whatever fails, a file is the old one or the new one" with scenarios {
  with_tool(() => check_all_or_nothing(Concurrent.compile.arguments, reads: ["info ribbon"]))
}

test "whatever fails, a split's folder is whole or missing" with scenarios {
  reads: List<Text> = ["info hoops/hoop-01.stitch", "info hoops/hoop-02.stitch"]
  with_tool(() => check_all_or_nothing(split_ribbon, reads: reads))
}

test "whatever fails, a shared folder is whole or empty" with scenarios {
  reads: List<Text> = ["info hoops/hoop-01.stitch", "info hoops/hoop-02.stitch"]
  with_tool(() => {
    make_shared_folder(0o2775, 50)
    check_all_or_nothing(split_ribbon, reads: reads)
  })
}
