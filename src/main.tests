// These tests run the real main on a simulated machine.
import server/scenarios {
  CommandResult, check_all_or_nothing, check_concurrent, read_file_bytes, run_command, write_file,
}

const ribbon = "thread gold\nrunning 10\nmove 0 0\nline 20 0\nmove 20 8\nline 0 8\n"

// Starts with the ribbon's paths, and its compiled file.
fn with_tool(scene: fn()) {
  scenarios.run(main, autostart: false, files: [("ribbon.paths", ribbon)], () => {
    expect run_command("compile ribbon.paths -o ribbon") == CommandResult {}
    scene()
  })
}

fn printed(lines: Str) -> CommandResult { CommandResult { stdout: "{lines}\n" } }

fn refused(message: Str) -> CommandResult {
  CommandResult { exit_code: 1, stderr: "stitches: {message}\n" }
}

test "info describes a compiled file" with scenarios {
  with_tool(() => {
    expect run_command("info ribbon") == printed("""
      Size           20.0 x 8.0 mm
      Bounds         (0.0, 0.0) to (20.0, 8.0)
      Stitches       6
      Sequins        0
      Jump steps     1
      Cuts           1
      Color changes  1
      Jump limit     10.0 mm
      Estimated thread
        gold #ffd700  0.09 m
      """)
  })
}

test "a lower jump limit adds a cut" with scenarios {
  with_tool(() => {
    expect run_command("compile ribbon.paths -o out --jump-limit 7.9") == CommandResult {}
    expect run_command("info out --records") == printed("""
      cut
      color gold #ffd700
      stitch 0.0 0.0
      stitch 10.0 0.0
      stitch 20.0 0.0
      cut
      jump 20.0 8.0
      stitch 20.0 8.0
      stitch 10.0 8.0
      stitch 0.0 8.0
      """)
  })
}

test "mirroring twice gives the same file" with scenarios {
  with_tool(() => {
    expect run_command("mirror ribbon -o once --flip vertical") == CommandResult {}
    expect run_command("info once").stdout.contains("(0.0, -8.0) to (20.0, 0.0)")
    expect run_command("mirror once -o twice --flip vertical") == CommandResult {}
    expect read_file_bytes("twice") == read_file_bytes("ribbon")
  })
}

test "enlarging divides the stitches and cuts the jumps that become too long" with scenarios {
  with_tool(() => {
    expect run_command("scale ribbon -o out --percent 150") == CommandResult {}
    expect run_command("info out --records").stdout
      .contains("stitch 22.5 0.0\nstitch 30.0 0.0\ncut\njump 30.0 12.0\n")
    expect run_command("scale ribbon -o out --percent 150 --stitch-length 3 --jump-limit 12")
      == CommandResult {}
    expect run_command("info out --records").stdout
      .contains("stitch 27.0 0.0\nstitch 30.0 0.0\njump 30.0 12.0\n")
  })
}

test "each kind of failure has its exit code, and writes nothing" with scenarios {
  with_tool(() => {
    write_file("bad", "thread red\nknit 1\n")
    expect run_command("compile bad -o out") == refused("bad: line 2: unknown command knit")
    expect run_command("info bad") == refused("bad: it isn't a stitch file")
    expect run_command("compile ribbon.paths -o ./ribbon.paths")
      == refused("./ribbon.paths: the output would replace the input")
    expect run_command("compile ribbon.paths -o out --jump-limit -1").exit_code == 2
    expect run_command("scale ribbon -o out --percent 0").exit_code == 2
    expect run_command("scale ribbon -o out --percent 20000")
      == refused("ribbon: at that size it would go beyond 3276.7 mm")
    expect run_command("info x")
      == CommandResult { exit_code: 3, stderr: "stitches: \"x\": no such file or folder\n" }
    expect read_file_bytes("out") is none
  })
}

table Concurrent | arguments: Str {
  compile        | "compile ribbon.paths -o ribbon --jump-limit 1"
  info           | "info ribbon"
}

test "two commands at once act as if one ran after the other" (
  first: Concurrent,
  second: Concurrent,
) with scenarios {
  with_tool(() => check_concurrent(first.arguments, second.arguments))
}

test "whatever fails, a file is the old one or the new one" with scenarios {
  with_tool(() => check_all_or_nothing(Concurrent.compile.arguments, reads: ["info ribbon"]))
}
