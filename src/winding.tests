// Each loop is a path's number, where it crosses upward, and where it comes back down.
fn spans_of(loops: [(Int, Int, Int)]) -> List<(Int, Int)> {
  var crossings = List<Crossing>()
  for (path, up, down) in loops {
    crossings.push(Crossing { at: up, path, is_upward: true })
    crossings.push(Crossing { at: down, path, is_upward: false })
  }

  filled_spans(crossings, 3).map(span => (span.start, span.end))
}

test "all that the outline winds around is inside, either way and however often" {
  expect spans_of([(0, 0, 6), (0, 3, 9), (0, 14, 12)]) == [(0, 9), (12, 14)]
  expect spans_of([(0, 0, 9), (0, 6, 3)]) == [(0, 3), (6, 9)]
}

test "cutouts may overlap each other and the edge, whichever way they're drawn" {
  expect spans_of([(0, 0, 9), (1, 2, 6), (2, 7, 4)]) == [(0, 2), (7, 9)]
  expect spans_of([(0, 0, 9), (1, -2, 3), (2, 9, 8)]) == [(3, 8)]
  expect spans_of([(1, 0, 9)]).is_empty()
}

test "a slit or a cutout with no width breaks nothing" {
  expect spans_of([(0, 0, 4), (0, 4, 9), (1, 6, 6)]) == [(0, 9)]
}
