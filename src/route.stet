// Chooses the order of the hoop positions. Each can only be lined up with a neighbor that has been
// sewn already, so empty positions are skipped unless they bridge a gap in the design.
part proofs/route

import ./grid { Cell, Grid, Side }

// Returns the cells that have work, and those that bridge them, in the order to sew them.
pub fn through(layout: Grid, has_work: [Bool]) -> List<Cell> {
  require has_work.size == layout.cell_count()
  claim never panics
  claim every cell in 0..has_work.size {
    if has_work[cell] { result.has(cell) }
  }

  claim is_route(layout, result)

  start = has_work.find(true) else return []
  var order: List<Cell> = [start], is_ordered = List.filled(has_work.size, false)
  var reached_from: List<Cell?> = List.filled(has_work.size, none)
  is_ordered[start] = true
  reached_from[start] = start
  spec var visited = List<Cell>()

  // How many moves each cell that has been reached is from the route so far.
  var distance = List.filled(has_work.size, 0)

  // The search only crosses empty cloth when it runs out of work, and then tries the nearest first.
  var busy = Deque<Cell>(), empty = Heap<Waiting>()
  busy.push_back(start)
  while (busy.pop_front() else empty.pop(is_nearer)?.cell) is some(cell) {
    invariant is_route(layout, order) and order.has(start)
    invariant every at in 0..has_work.size { is_ordered[at] == order.has(at) }
    invariant leads_back(layout, reached_from, distance, order)
    invariant is_reached(reached_from, start) and are_within_reach(distance, reached_from)
    invariant are_accounted_for(reached_from, busy.items(), empty.items(), visited)
    invariant every at in visited { is_surrounded(layout, reached_from, at) }
    invariant every at in visited { is_ordered[at] or not has_work[at] }

    if has_work[cell] {
      var bridge = List<Cell>(), at = cell
      while not is_ordered[at] {
        invariant is_reached(reached_from, at) and is_bridge(layout, order, bridge, cell, at)
        invariant every each in bridge {
          is_reached(reached_from, each) and distance[each] > distance[at]
        }

        invariant every each in 0..has_work.size {
          is_ordered[each] == (order.has(each) or bridge.has(each))
        }

        is_ordered[at] = true
        bridge.push(at)
        at = reached_from[at] else panic("a queued cell has been reached")
      }

      proof bridge_extends_route(layout, order, bridge, cell, at)
      order.append(bridge.reversed())

      // A later bridge can start from any part of this one, so the search spreads from it again.
      for joined in bridge {
        invariant leads_back(layout, reached_from, distance, order)
        invariant are_within_reach(distance, reached_from)
        invariant are_accounted_for(reached_from, busy.items(), empty.items(), visited + [cell])

        distance[joined] = 0
        if not has_work[joined] { empty.push(Waiting { distance: 0, cell: joined }, is_nearer) }
      }
    }

    for tried, side in Side.all {
      invariant leads_back(layout, reached_from, distance, order) and is_reached(reached_from, cell)
      invariant is_reached(reached_from, start) and are_within_reach(distance, reached_from)
      invariant are_accounted_for(reached_from, busy.items(), empty.items(), visited + [cell])
      invariant every way in Side.all[..tried] {
        is_reached(reached_from, layout.neighbor(cell, way))
      }

      proof grid.neighbors_face_each_other(layout, cell, side)
      if layout.neighbor(cell, side) is some(next)
          and (reached_from[next] is none or distance[cell] + 1 < distance[next]) {
        reached_from[next] = cell
        distance[next] = distance[cell] + 1
        if has_work[next] {
          busy.push_back(next)
        } else {
          empty.push(Waiting { distance: distance[next], cell: next }, is_nearer)
        }
      }
    }

    spec visited = visited + [cell]
  }

  prove every cell in 0..has_work.size {
    (reached_from[cell] is none) == (reached_from[0] is none)
  } by {
    all_or_none_are_reached(layout, reached_from, cell)
  }

  order
}

// An empty cell that the search has yet to spread from.
data Waiting { distance: Int, cell: Cell }

fn is_nearer(first: Waiting, second: Waiting) -> Bool {
  (first.distance, first.cell) < (second.distance, second.cell)
}

// No cell comes twice, and each one after the first touches an earlier one.
pub spec fn is_route(layout: Grid, order: [Cell]) -> Bool {
  order.all(cell => cell < layout.cell_count())
    and has_no_repeats(order)
    and every turn in 1..order.size {
      any earlier in 0..turn { layout.touches(order[turn], order[earlier]) }
    }
}

spec fn has_no_repeats(cells: [Cell]) -> Bool {
  every later in 0..cells.size {
    every earlier in 0..later { cells[earlier] != cells[later] }
  }
}
