import ./steps { Step, in_place }

fn jumped(x: geometry.Coordinate, y: geometry.Coordinate) -> Hole {
  Hole { at: Point { x, y }, thread: 1, is_joined: false }
}

// The records that lead to `hole` from a stitch at the origin.
fn records_to(hole: Hole, jump_limit: Length) -> List<Record> {
  records = assemble([jumped(0, 0), hole], jump_limit)
  expect records[..3] == [:cut, :color(1), :stitch(in_place)]
  copy records[3..]
}

test "a jump of exactly the limit isn't cut, and a longer one is" {
  step = Step { dx: 60, dy: -80 }
  expect records_to(jumped(60, -80), 100) == [:jump(step), :stitch(in_place)]
  expect records_to(jumped(60, -80), 99) == [:cut, :jump(step), :stitch(in_place)]
}

test "a long jump is cut even if each of its steps is under the limit" {
  step = Step { dx: 100, dy: 0 }
  expect records_to(jumped(200, 0), 150) == [:cut, :jump(step), :jump(step), :stitch(in_place)]
}

test "a long stitch drops its sequin on the last step alone" {
  step = Step { dx: 0, dy: 100 }
  hole = Hole { ..jumped(0, 200), is_joined: true, has_sequin: true }
  expect records_to(hole, 100) == [:stitch(step), :sequin(step)]
}

test "the thread is cut before a color change" {
  expect records_to(Hole { ..jumped(0, 0), thread: 2 }, 100) == [:cut, :color(2), :stitch(in_place)]
}
