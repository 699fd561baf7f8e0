import ./geometry { Bounds, Hoop, Point, origin }

test "a position's neighbors are those that have a turn, including a bridge" {
  hooping = Hooping { hoop: Hoop { half_width: 500, half_height: 500 }, overlap: 200 }
  three_by_two = grid.covering(Bounds { low: origin, high: Point { x: 2600, y: 1800 } }, hooping)
  order = Order(three_by_two, hooping, [5, 3, 5])
  expect order.count() == 3 and order.placement(1).center == Point { x: 1300, y: 1300 }
  expect order.neighbor(1, :left) == 0 and order.neighbor(1, :right) == 2
  expect order.neighbor(1, each(Side.above, Side.below)) is none
}
