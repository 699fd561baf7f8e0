// Each pass as ROW:FROM-TO, after > if it starts afresh.
fn sketch(runs: [(Int, Int, Int)]) -> Text {
  in_sewing_order(runs.map(((row, left, right)) => Run { row, left, right }))
    .map(pass => {
      Run { row, left, right } = pass.run
      way = if pass.is_rightward { "{left}-{right}" } else { "{right}-{left}" }
      "{if pass.follows_on { "" } else { ">" }}{row}:{way}"
    })
    .join(" ")
}

test "rows are sewn back and forth, from the lowest up" {
  expect sketch([]) == ""
  expect sketch([(-1, 0, 9), (0, 1, 8), (1, 0, 9)]) == ">-1:0-9 0:8-1 1:0-9"
}

test "a ring is sewn up one side, and then up the other" {
  expect sketch([(0, 0, 9), (1, 0, 2), (1, 7, 9), (2, 0, 2), (2, 7, 9), (3, 0, 9)])
    == ">0:0-9 1:9-7 2:7-9 3:9-0 >1:0-2 2:2-0"
}

test "after a leftward run, the leftmost one above is next" {
  expect sketch([(0, 0, 9), (1, 0, 9), (2, 0, 1), (2, 4, 5), (2, 8, 9)])
    == ">0:0-9 1:9-0 2:0-1 >2:4-5 >2:8-9"
}

test "a run follows on only from the row below, and only if they share some x" {
  expect sketch([(0, 0, 4), (1, 4, 9), (2, 0, 4)]) == ">0:0-4 1:9-4 2:0-4"
  expect sketch([(0, 0, 4), (1, 5, 9), (2, 0, 4)]) == ">0:0-4 >1:5-9 >2:0-4"
  expect sketch([(0, 0, 4), (2, 0, 4)]) == ">0:0-4 >2:0-4"
}
