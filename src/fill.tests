fn polygon(corners: [(Int, Int)]) -> shape.Path {
  points = corners.map(((x, y)) => Vector { x: F64(x), y: F64(y) })
  List.filled_by(points.size - 1, side => [points[side], points[side + 1]])
}

test "a shape may have as many holes as the limit, and no more" {
  square = Shape { outline: polygon([(0, 0), (60, 0), (60, 60), (0, 60)]) }
  (pattern, holes) = each(
    (Pattern.stitches(Rows { spacing: 20.0, angle: 0.0 }, 40.0), 10),
    (Pattern.sequins(10.0, 1.0), 25),
  )

  expect pattern.places(square, hole_limit: holes).size == holes
  expect pattern.places(square, hole_limit: holes - 1) fails :too_many_holes
}
