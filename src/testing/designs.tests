// Designs for the tests to start from.
import ../design { Design }
import ../paths
import ./sewn { sewn_whole, sketch_of }

// Compiles lines that are separated by semicolons.
pub fn compile_lines(lines: Str) -> Design { paths.compile(lines.replace(";", "\n"), 100) }

// The same, starting in red thread.
pub fn compiled(lines: Str) -> Design { compile_lines("thread red; {lines}") }

pub fn sketch(lines: Str) -> Text { sketch_of(sewn_whole(compiled(lines))) }

// Returns the line's number and the reason, or none if they compile.
pub fn refusal(lines: Str) -> Text? {
  _ = compile_lines(lines) catch mistake { return "{mistake.line_number else 0}: {mistake.reason}" }
  none
}

const fan_paths: [u8] = embed "../../examples/fan.paths"

pub fn fan() -> Design { paths.compile(fan_paths.utf8() else panic("it's text"), 100) }

pub type Near = Int where -400 <= it <= 400
pub type Far = Int where -30_000 <= it <= 30_000
pub type StitchSize = Int where 1 <= it <= 127

// Four points of a path, anywhere on the cloth.
pub data Figure { center: (Far, Far), offsets: [(Near, Near); 4] }
