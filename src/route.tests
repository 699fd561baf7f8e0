import ./geometry { Bounds, Hoop, Point, origin }

fn grid_of(columns: Int, rows: Int) -> Grid {
  hooping = grid.Hooping { hoop: Hoop { half_width: 500, half_height: 500 }, overlap: 200 }
  high = Point { x: 200 + 800 * columns, y: 200 + 800 * rows }
  grid.covering(Bounds { low: origin, high }, hooping)
}

fn moves_between(from: Int, to: Int, columns: Int) -> Int {
  (to % columns - from % columns).abs() + (to / columns - from / columns).abs()
}

fn order_of(has_work: [Bool]) -> List<Cell> { through(grid_of(4, 4), has_work) }

fn order_of_rows(rows: Str) -> List<Cell> {
  order_of(rows.replace(" ", "").bytes.map(cell => cell == '#'))
}

test "a design that's in one piece needs no bridge" {
  expect order_of_rows("#.#. #.#. ###. ....") == [0, 4, 8, 9, 10, 6, 2]
}

test "a gap is bridged by the shortest way" {
  expect order_of_rows("#... ##.# .... ....") == [0, 4, 5, 6, 7]
}

test "all work is reached once, and always from a neighbor" (has_work: [Bool; 16]) {
  order = order_of(has_work)
  for cell in 0..16 {
    if has_work[cell] { expect order.has(cell) }
  }

  for turn, cell in order {
    expect not order[..turn].has(cell)
    expect turn == 0 or order[..turn].any(other => moves_between(other, cell, 4) == 1)
  }
}

type GridSide = Int where 1 <= it <= 12

test "an empty position is only used on a shortest way to the nearest work that's left" (
  columns: GridSide,
  rows: GridSide,
  motifs: List<u8>,
) {
  var waiting = motifs.map(motif => Int(motif) % (columns * rows))
  has_work = List.filled_by(columns * rows, cell => waiting.has(cell))
  order = through(grid_of(columns, rows), has_work)
  var bridge_start = 0
  for turn, cell in order {
    if not has_work[cell] { continue }
    gaps =
      order[..bridge_start].flat_map(from => waiting.map(to => moves_between(from, to, columns)))
    expect turn + 1 - bridge_start == (gaps.min() else 1)
    waiting.retain(other => other != cell)
    bridge_start = turn + 1
  }

  expect waiting.is_empty() and bridge_start == order.size
}
