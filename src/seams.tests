import ./geometry { Bounds, Hoop, Point, origin }

test "a refusal names the first blocked cross along the grid's rows, and not the first to be sewn" {
  hooping = Hooping { hoop: Hoop { half_width: 200, half_height: 200 }, overlap: 40 }
  four_by_three = grid.covering(Bounds { low: origin, high: Point { x: 1480, y: 1120 } }, hooping)
  order = Order(four_by_three, hooping, [0, 1, 2, 3, 4, 8])
  expect order.cells == [0, 1, 4, 2, 8, 3]

  // These are on the seam above cell 4, and on the one to the right of cell 2.
  holes = [Point { x: 100, y: 740 }, Point { x: 1100, y: 100 }].map(at => Hole {
    at,
    thread: 1,
    is_joined: false,
    has_sequin: true,
  })

  expect mark(order, Sequins(holes[..1], 200)) fails NoClearPlace { side: :above, .. }
  expect mark(order, Sequins(holes, 200)) fails NoClearPlace { side: :right, .. }
}
