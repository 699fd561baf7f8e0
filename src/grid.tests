import ./geometry { origin }

const square = Hooping { hoop: Hoop { half_width: 500, half_height: 500 }, overlap: 200 }

fn centers(width: Coordinate, height: Coordinate) -> Text {
  grid = covering(Bounds { low: origin, high: Point { x: width, y: height } }, square)
  List.filled_by(grid.cell_count(), cell => grid.center(cell).describe()).join(" ")
}

test "a grid has no more positions than it needs" {
  expect centers(0, 0) == "(0.0, 0.0)"
  expect centers(1000, 1000) == "(50.0, 50.0)"
  expect centers(1001, 1000) == "(10.0, 50.0) (90.0, 50.0)"
  expect centers(1800, 1800) == "(50.0, 50.0) (130.0, 50.0) (50.0, 130.0) (130.0, 130.0)"
}

test "a stitch belongs to the side of the seam that its middle is on" {
  grid = covering(Bounds { low: origin, high: Point { x: 1800, y: 0 } }, square)
  expect grid.owner(Point { x: 850, y: 0 }, Point { x: 949, y: 0 }) == 0
  expect grid.owner(Point { x: 850, y: 0 }, Point { x: 950, y: 0 }) == 1
}
