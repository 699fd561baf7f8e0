// Designs for the tests to start from.
import ../design { Design }
import ../paths
import ./sewn { sewn_whole, sketch_of }

// Compiles lines that are separated by semicolons.
pub fn compile_lines(lines: Str) -> Design { paths.compile(lines.replace(";", "\n"), 100) }

// The same, starting in red thread.
pub fn compiled(lines: Str) -> Design { compile_lines("thread red; {lines}") }

pub fn sketch(lines: Str) -> Text { sketch_of(sewn_whole(compiled(lines))) }

const fan_paths: [u8] = embed "../../examples/fan.paths"

pub fn fan() -> Design { paths.compile(fan_paths.utf8() else panic("it's text"), 100) }
