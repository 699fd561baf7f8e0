// Why the search in `through` gives a route, and misses no work.
part of route

// Each cell was reached from a neighbor that's nearer to the route, so no bridge goes in a circle.
spec fn leads_back(layout: Grid, reached_from: [Cell?], distance: [Int], order: [Cell]) -> Bool {
  distance.size == reached_from.size and every cell in 0..reached_from.size {
    if not order.has(cell) and reached_from[cell] is some(from) {
      from < distance.size
        and reached_from[from] is not none
        and distance[from] < distance[cell]
        and layout.touches(cell, from)
    }
  }
}

// No way is longer than the number of cells that have been reached, so a distance can't overflow.
spec fn are_within_reach(distance: [Int], reached_from: [Cell?]) -> Bool {
  every moves in distance { 0 <= moves <= reached_from.count(from => from is not none) }
}

// The cells that have been reached are those that are waiting and those that have been visited.
spec fn are_accounted_for(
  reached_from: [Cell?],
  busy: [Cell],
  empty: [Waiting],
  visited: [Cell],
) -> Bool {
  busy.all(cell => is_reached(reached_from, cell))
    and empty.all(entry => is_reached(reached_from, entry.cell))
    and every cell in 0..reached_from.size {
      if reached_from[cell] is not none {
        busy.has(cell) or empty.any(entry => entry.cell == cell) or visited.has(cell)
      }
    }
}

spec fn is_surrounded(layout: Grid, reached_from: [Cell?], cell: Cell) -> Bool {
  cell < layout.cell_count()
    and is_reached(reached_from, layout.neighbor(cell, :right))
    and is_reached(reached_from, layout.neighbor(cell, :left))
    and is_reached(reached_from, layout.neighbor(cell, :above))
    and is_reached(reached_from, layout.neighbor(cell, :below))
}

// Beyond the grid's edge, there's nothing to reach.
spec fn is_reached(reached_from: [Cell?], neighbor: Cell?) -> Bool {
  cell = neighbor else return true
  cell < reached_from.size and reached_from[cell] is not none
}

// It leads through new cells from `head` to a neighbor of `foot`.
spec fn is_bridge(layout: Grid, order: [Cell], bridge: [Cell], head: Cell, foot: Cell) -> Bool {
  if bridge.is_empty() { return head == foot }
  bridge[0] == head
    and layout.touches(bridge[bridge.size - 1], foot)
    and has_no_repeats(bridge)
    and bridge.all(cell => cell < layout.cell_count() and not order.has(cell))
    and every index in 1..bridge.size { layout.touches(bridge[index - 1], bridge[index]) }
}

proof fn bridge_extends_route(layout: Grid, order: [Cell], bridge: [Cell], head: Cell, foot: Cell) {
  require is_route(layout, order), order.has(foot), is_bridge(layout, order, bridge, head, foot)
  claim is_route(layout, order + bridge.reversed())
}

// Each cell but the first has a neighbor to its left or below it, so the grid is connected.
proof fn all_or_none_are_reached(layout: Grid, reached_from: [Cell?], cell: Cell) {
  require cell < reached_from.size, reached_from.size == layout.cell_count()
  require every at in 0..reached_from.size {
    if reached_from[at] is not none { is_surrounded(layout, reached_from, at) }
  }

  claim (reached_from[cell] is none) == (reached_from[0] is none)
  decreases cell

  if cell > 0 {
    if layout.neighbor(cell, :left) is some(next) and next < cell {
      all_or_none_are_reached(layout, reached_from, next)
    }

    if layout.neighbor(cell, :below) is some(next) and next < cell {
      all_or_none_are_reached(layout, reached_from, next)
    }
  }
}
