// Chooses the order of the hoop positions. Each can only be lined up with a neighbor that has been
// sewn already, so empty positions are skipped unless they bridge a gap in the design.
import ./grid { Cell, Grid, Side }

// Returns the cells that have work, and those that bridge them, in the order to sew them.
pub fn through(layout: Grid, has_work: [Bool]) -> List<Cell> {
  require has_work.size == layout.cell_count()

  start = has_work.find(true) else return []
  var order = List<Cell>(), is_ordered = List.filled(has_work.size, false)
  var reached_from: List<Cell?> = List.filled(has_work.size, none)
  reached_from[start] = start

  // This is a breadth-first search that only crosses empty cloth when it runs out of work.
  var busy = Deque<Cell>(), empty = Deque<Cell>()
  busy.push_back(start)
  while (busy.pop_front() else empty.pop_front()) is some(cell) {
    if has_work[cell] {
      var bridge = List<Cell>(), at = cell
      while not is_ordered[at] {
        is_ordered[at] = true
        bridge.push(at)
        at = reached_from[at] else panic("a queued cell has been reached")
      }

      order.append(bridge.reversed())
    }

    for side in Side.all {
      if layout.neighbor(cell, side) is some(next) and reached_from[next] is none {
        reached_from[next] = cell
        if has_work[next] { busy.push_back(next) } else { empty.push_back(next) }
      }
    }
  }

  order
}
