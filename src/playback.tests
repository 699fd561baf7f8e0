import ./assembler { assemble }
import ./geometry { Point }
import ./steps { Step, in_place }

const right = Step { dx: 100, dy: 0 }
const start: List<Record> = [:cut, :color(1), :stitch(in_place)]

test "thread is estimated from stitches, uncut jumps, holes and tails" {
  first: List<Record> = [:stitch(Step { dx: 30, dy: 40 }), :jump(right), :sequin(in_place)]
  second: List<Record> = [:cut, :color(2), :jump(right), :jump(right), :stitch(in_place)]
  expect play(start + first + second, 100, none).thread_mm
    == Map.of_pairs([(u16(1), 30 + 5 + 10 + 3 * 2), (2, 30 + 2)])
}

test "unsafe records are refused" {
  hoop = Hoop { half_width: 99, half_height: 500 }
  expect play(start + [:jump(right)], 100, hoop) fails :outside_hoop
  expect play(start + [:jump(right), :jump(right)], 199, none) fails :uncut_jump
  expect play(start + [:color(2)], 100, none) fails :uncut_color
  expect play(start + List.filled(328, Record.stitch(right)), 100, none) fails :out_of_range
  expect play([:stitch(right)], 100, none) fails :no_thread
  expect play([:cut, :color(1)], 100, none) fails :no_stitches
}

fn sequins(holes: [Hole]) -> List<(Point, ThreadNumber)> {
  holes.filter(hole => hole.has_sequin).map(hole => (hole.at, hole.thread))
}

test "assembled records make every hole, in order and in its color" (
  first: Hole,
  rest: List<Hole>,
  jump_limit: Length,
) {
  holes = [first] + rest
  made = play(assemble(holes, jump_limit), jump_limit, none).holes
  expect sequins(made) == sequins(holes)

  // A long stitch has more holes along its way.
  var found = 0
  for hole in made {
    if holes.get(found) is some(next) and next.at == hole.at and next.thread == hole.thread {
      found += 1
    }
  }

  expect found == holes.size
}

test "a long jump can't escape its cut by making its last step with a stitch" {
  landing = Record.stitch(Step { dx: 127, dy: 0 })
  expect play(start + [:jump(right), landing], 100, none) fails :uncut_jump
}

type FewSteps = List<Step> where it.size <= 3
type Limit = Int where 0 <= it <= 300

test "an uncut jump is refused just when its thread passes the limit, up to its next hole" (
  first: Step,
  rest: FewSteps,
  landing: Step,
  has_sequin: Bool,
  limit: Limit,
) {
  jumps = [first] + rest
  var x = 0, y = 0, is_too_long = false
  for step in jumps + [landing] {
    x += step.dx
    y += step.dy
    if x * x + y * y > limit * limit { is_too_long = true }
  }

  var records = jumps.map(step => Record.jump(step))
  records.push(if has_sequin { :sequin(landing) } else { :stitch(landing) })
  expect play(start + [:cut] + records, limit, none).holes[1].at == Point { x, y }
  if is_too_long {
    expect play(start + records, limit, none) fails :uncut_jump
  } else {
    expect play(start + records, limit, none).holes[1].at == Point { x, y }
  }
}
