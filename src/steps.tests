import ./geometry { origin }

test "a move is divided only if it's too long for one step" {
  expect between(origin, origin) == [in_place]
  expect between(origin, Point { x: 127, y: -127 }) == [Step { dx: 127, dy: -127 }]
  expect between(origin, Point { x: -128, y: 3 })
    == [Step { dx: -64, dy: 1 }, Step { dx: -64, dy: 2 }]
}

test "steps keep within a unit of the straight line" (from: Point, to: Point) {
  steps = between(from, to)
  var x = 0, y = 0
  for index, step in steps {
    x += step.dx
    y += step.dy
    share = F64(index + 1) / F64(steps.size)
    expect (F64(x) - F64(to.x - from.x) * share).abs() < 1.0
    expect (F64(y) - F64(to.y - from.y) * share).abs() < 1.0
  }
}
