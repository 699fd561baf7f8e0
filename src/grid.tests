const square = Hooping { hoop: Hoop { half_width: 500, half_height: 500 }, overlap: 200 }

fn centers(width: Coordinate, height: Coordinate, shift: Point = origin) -> Text {
  centers_over(Bounds { low: origin, high: Point { x: width, y: height } }, shift)
}

fn centers_over(bounds: Bounds, shift: Point) -> Text {
  grid = covering(bounds, Hooping { ..square, shift })
  List.filled_by(grid.cell_count(), cell => grid.center(cell).describe()).join(" ")
}

test "a grid has no more positions than it needs" {
  expect centers(0, 0) == "(0.0, 0.0)"
  expect centers(1000, 1000) == "(50.0, 50.0)"
  expect centers(1001, 1000) == "(10.0, 50.0) (90.0, 50.0)"
  expect centers(1800, 1800) == "(50.0, 50.0) (130.0, 50.0) (50.0, 130.0) (130.0, 130.0)"
}

test "a stitch belongs to the side of the seam that its middle is on" {
  grid = covering(Bounds { low: origin, high: Point { x: 1800, y: 0 } }, square)
  expect grid.owner(Point { x: 850, y: 0 }, Point { x: 949, y: 0 }) == 0
  expect grid.owner(Point { x: 850, y: 0 }, Point { x: 950, y: 0 }) == 1
}

test "a shift moves every position" {
  expect centers(0, 0, Point { x: -125, y: 45 }) == "(-12.5, 4.5)"
  expect centers(1001, 0, Point { x: 200, y: -100 }) == "(30.0, -10.0) (110.0, -10.0)"
}

test "a shift only adds positions where it uncovers the design" {
  expect centers(800, 800, Point { x: 100, y: -100 }) == "(50.0, 30.0)"
  expect centers(800, 800, Point { x: 101, y: 0 }) == "(-29.9, 40.0) (50.1, 40.0)"
  expect centers(800, 800, Point { x: 0, y: -101 }) == "(40.0, 29.9) (40.0, 109.9)"
  expect centers(0, 0, Point { x: 2000, y: 0 }) == "(40.0, 0.0) (120.0, 0.0) (200.0, 0.0)"
}

test "a center that's out of range is left out, unless no other can reach the design" {
  corner = Point { x: 32_767, y: -32_767 }
  bounds = Bounds { low: corner, high: corner }
  expect centers_over(bounds, origin) == "(3276.7, -3276.7)"
  expect centers_over(bounds, Point { x: 300, y: -300 }) == "(3226.7, -3226.7)"
  expect centers_over(bounds, Point { x: each(1, 299), y: 0 }) fails CenterOutOfRange {}
  expect centers_over(bounds, Point { x: 0, y: each(-1, -299) }) fails CenterOutOfRange {}
}
