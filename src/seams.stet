// Gives each position the crosses that it shares with its neighbors.
part proofs/seams

import ./cloth { in_single_steps, offset_of, on_cloth }
import ./design { Hole, Placement, basting }
import ./grid { Hooping, Side }
import ./machine { Offset }
import ./marks { NoClearPlace, are_well_apart, holes_in_a_cross, holes_on_a_side }
import ./positions { Order, Turn }
import ./sequins { Sequins }

// One position's crosses, measured from its hoop's center.
pub type Crosses {
  pub readonly placement: Placement,
  pub readonly opening: List<Hole> = [],  // These are on the cloth already, and are matched first.
  pub readonly closing: List<Hole> = [],  // These are new, and come last so nothing hides them.
}
  claim is_basting_in(@opening, @placement) and is_basting_in(@closing, @placement)

// Returns the crosses of each turn.
pub fn mark(order: Order, sequins: Sequins) -> List<Crosses> {
  claim never panics
  claim if succeeds {
    result.size == order.count() and every turn, crosses in result {
      crosses.placement == order.placement(turn) and crosses.miss(sequins)
    }
  }

  claim if succeeds { line_up(result) }
  claim if fails NoClearPlace(stuck) {
    stuck.is_blocked_by(sequins, order.hooping)
      and order.layout.has_seam(stuck.position, stuck.side)
  }

  var marked = List.filled_by(order.count(), turn => Crosses { placement: order.placement(turn) })

  // This goes along the grid's rows, which decides the cross that a refusal names.
  for cell, turn_of_cell in order.turns {
    invariant marked.size == order.count() and every turn, crosses in marked {
      crosses.placement == order.placement(turn)
        and crosses.miss(sequins)
        and (order.cells[turn] >= cell or crosses.are_for(turn, Side.all, order, sequins))
    }

    turn = turn_of_cell else continue
    marked[turn] = crosses_of(turn, order, sequins)
  }

  proof neighbors_line_up(marked, order, sequins)
  marked
}

fn crosses_of(turn: Turn, order: Order, sequins: Sequins) -> Crosses {
  proved require turn < order.count()
  claim never panics
  claim if succeeds {
    result.placement == order.placement(turn)
      and result.miss(sequins)
      and result.are_for(turn, Side.all, order, sequins)
  }

  claim if fails NoClearPlace(stuck) {
    stuck.is_blocked_by(sequins, order.hooping)
      and order.layout.has_seam(stuck.position, stuck.side)
  }

  placement = order.placement(turn)
  var crosses = Crosses { placement }
  for tried, side in Side.all {
    invariant crosses.are_for(turn, Side.all[..tried], order, sequins)

    neighbor = order.neighbor(turn, side) else continue
    pair = marks.crosses(placement.center, side, order.hooping, sequins)
    if neighbor < turn { crosses.opening = pair + crosses.opening } else { crosses.closing += pair }
  }

  crosses
}

spec fn is_basting_in(holes: [Hole], placement: Placement) -> Bool {
  in_single_steps(holes) and every hole in holes {
    hole.thread == basting and not hole.has_sequin and placement.hoop.holds(hole.at.x, hole.at.y)
  }
}

pub spec fn Crosses.miss(self, sequins: Sequins) -> Bool {
  @opening.all(hole => sequins.miss(@place_of(hole)))
    and @closing.all(hole => sequins.miss(@place_of(hole)))
}

pub spec fn line_up(marked: [Crosses]) -> Bool {
  every turn in 1..marked.size {
    any earlier in 0..turn { marked[turn].follow(marked[earlier]) }
  }
}

// They open with two crosses, wholly in holes that the earlier ones close with.
pub spec fn Crosses.follow(self, earlier: Crosses) -> Bool {
  @opening.size >= holes_on_a_side
    and are_well_apart(
      offset_of(@opening[0].at),
      offset_of(@opening[holes_in_a_cross].at),
      @placement.hoop,
    )
    and every index in 0..holes_on_a_side {
      earlier.closing.any(hole => earlier.place_of(hole) == @place_of(@opening[index]))
    }
}

pub spec fn Crosses.place_of(self, hole: Hole) -> Offset {
  on_cloth(offset_of(hole.at), @placement.center)
}
