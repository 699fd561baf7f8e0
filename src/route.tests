import ./geometry { Bounds, Hoop, Point, origin }

// Orders the cells of a 4 by 4 grid.
fn order_of(has_work: [Bool]) -> List<Cell> {
  hooping = grid.Hooping { hoop: Hoop { half_width: 500, half_height: 500 }, overlap: 200 }
  through(
    grid.covering(Bounds { low: origin, high: Point { x: 3400, y: 3400 } }, hooping),
    has_work,
  )
}

fn order_of_rows(rows: Str) -> List<Cell> {
  order_of(rows.replace(" ", "").bytes.map(cell => cell == '#'))
}

test "a design that's in one piece needs no bridge" {
  expect order_of_rows("#.#. #.#. ###. ....") == [0, 4, 8, 9, 10, 6, 2]
}

test "a gap is bridged by the shortest way" {
  expect order_of_rows("#... ##.# .... ....") == [0, 4, 5, 6, 7]
}

test "all work is reached once, and always from a neighbor" (has_work: [Bool; 16]) {
  order = order_of(has_work)
  for cell in 0..16 {
    if has_work[cell] { expect order.has(cell) }
  }

  for turn, cell in order {
    expect not order[..turn].has(cell)
    expect turn == 0
      or order[..turn].any(
        other => (other % 4 - cell % 4).abs() + (other / 4 - cell / 4).abs() == 1
      )
  }
}
