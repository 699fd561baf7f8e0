import ./outline { from_fine }

fn polygon(vertices: [(F64, F64)]) -> Path {
  points = vertices.map(((x, y)) => Vector { x, y })
  List.filled_by(points.size - 1, side => outline.line(points[side], points[side + 1]))
}

fn box(left: F64, bottom: F64, right: F64, top: F64) -> Path {
  polygon([(left, bottom), (right, bottom), (right, top), (left, top)])
}

// Each stretch as ROW:LEFT..RIGHT.
fn sketch(shape: Shape, rows: Rows = Rows { spacing: 10.0, angle: 0.0 }) -> Text {
  var words = List<Text>()
  shape.each_stretch(rows, 0.0, run => {
    words.push("{run.row}:{from_fine(run.left)}..{from_fine(run.right)}")
  })

  words.join(" ")
}

test "a row on a level edge counts as above it" {
  square = box(0.0, -10.0, 30.0, 20.0)
  expect sketch(Shape { outline: square }) == "-1:0..30 0:0..30 1:0..30"
  expect sketch(Shape { outline: square, cutouts: [box(5.0, 0.0, 9.0, 10.0)] })
    == "-1:0..30 0:0..5 0:9..30 1:0..30"
}

test "so does one that floating point puts just below it" {
  expect 3.0 * 3.3 < 9.9
  expect sketch(Shape { outline: box(0.0, 9.9, 5.0, 16.5) }, Rows { spacing: 3.3, angle: 0.0 })
    == "3:0..5 4:0..5"
}

test "a row is broken by a cutout's lowest point, and not by its highest" {
  diamond = polygon([(15.0, 0.0), (20.0, 5.0), (15.0, 10.0), (10.0, 5.0)])
  expect sketch(Shape { outline: box(0.0, 0.0, 30.0, 20.0), cutouts: [diamond] })
    == "0:0..15 0:15..30 1:0..30"
}

test "turned rows are measured along themselves, and the shape stays put" {
  shape = Shape { outline: box(10.0, 0.0, 30.0, 7.0) }
  expect sketch(shape, Rows { spacing: 10.0, angle: 90.0 }) == "-3:0..7 -2:0..7"
  expect sketch(shape, Rows { spacing: 10.0, angle: -90.0 }) == "1:-7..0 2:-7..0"
  expect sketch(shape, Rows { spacing: 5.0, angle: 180.0 }) == "-1:-30..-10"
}

test "a margin is kept from sides and from vertices, and exactly that far is enough" {
  shape = Shape { outline: box(0.0, 5.0, 60.0, 45.0), cutouts: [box(20.0, 23.0, 30.0, 26.0)] }
  var found = List<(Int, F64, F64)>()
  shape.each_stretch(Rows { spacing: 10.0, angle: 0.0 }, 5.0, run => {
    found.push((run.row, from_fine(run.left).round_to(3), from_fine(run.right).round_to(3)))
  })

  expect found == [
    (1, 5.0, 55.0),
    (2, 5.0, 16.0),
    (2, 34.0, 55.0),
    (3, 5.0, 17.0),
    (3, 33.0, 55.0),
    (4, 5.0, 55.0),
  ]
}
