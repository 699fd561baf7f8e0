fn at(x: Coordinate, y: Coordinate) -> Point { Point { x, y } }

fn room_of(left: Int, right: Int, below: Int, above: Int) -> Bounds {
  Bounds { low: at(-left, -below), high: at(right, above) }
}

test "a disc's edge is a gap, and so is all of a disc with no size" {
  expect nearest(room_of(9, 9, 9, 9), [at(3, 4)], 5) == origin
  expect nearest(room_of(9, 9, 9, 9), [origin], 0) == origin
}

test "of equally near gaps, it takes the lowest and then the leftmost" {
  expect nearest(room_of(9, 9, 9, 9), [origin], 5) == at(0, -5)
  expect nearest(room_of(9, 9, 4, 9), [origin], 5) == at(-3, -4)
  expect nearest(room_of(9, 9, 0, 9), [origin], 5) == at(-5, 0)
  expect nearest(room_of(2, 2, 0, 9), [origin], 5) == at(0, 5)
}

test "the only gap may be the farthest corner" {
  expect nearest(room_of(0, 3, 0, 4), [origin], 5) == at(3, 4)
  expect nearest(room_of(0, 3, 0, 3), [origin], 5) is none
}

type Margin = Int where 0 <= it <= 12
type Near = Int where -15 <= it <= 15

test "it finds the same gap as trying every place" (
  margins: [Margin; 4],
  centers: List<(Near, Near)>,
  radius: Margin,
) {
  room = room_of(margins[0], margins[1], margins[2], margins[3])
  var open = List<Point>()
  for y in room.low.y..=room.high.y {
    for x in room.low.x..=room.high.x {
      if centers.all(((across, up)) => (x - across).pow(2) + (y - up).pow(2) >= radius.pow(2)) {
        open.push(at(x, y))
      }
    }
  }

  expect nearest(room, centers.map(((x, y)) => at(x, y)), radius)
    == open.min_by(place => place.x.pow(2) + place.y.pow(2))
}
