// Why each position after the first opens with crosses that an earlier one has sewn.
part of seams

// On these sides they close with a pair for each later neighbor, and open with an earlier
// neighbor's if there is one.
spec fn Crosses.are_for(self, turn: Size, sides: [Side], order: Order, sequins: Sequins) -> Bool {
  turn < order.count() and every side in sides {
    if order.neighbor(turn, side) is some(neighbor) {
      if neighbor >= turn {
        @close_with(side, order.hooping, sequins)
      } else {
        any first in Side.all {
          order.neighbor(turn, first) is some(earlier)
            and earlier < turn
            and @open_with(first, order.hooping, sequins)
        }
      }
    }
  }
}

spec fn Crosses.close_with(self, side: Side, hooping: Hooping, sequins: Sequins) -> Bool {
  if marks.crosses(@placement.center, side, hooping, sequins) returns pair {
    return every hole in pair { @closing.has(hole) }
  }

  false
}

spec fn Crosses.open_with(self, side: Side, hooping: Hooping, sequins: Sequins) -> Bool {
  if marks.crosses(@placement.center, side, hooping, sequins) returns pair {
    return pair.is_prefix_of(@opening)
  }

  false
}

proof fn neighbors_line_up(marked: [Crosses], order: Order, sequins: Sequins) {
  require marked.size == order.count()
  require every turn, crosses in marked {
    crosses.placement == order.placement(turn) and crosses.are_for(turn, Side.all, order, sequins)
  }

  claim line_up(marked)

  prove every turn in 1..marked.size {
    any earlier in 0..turn { marked[turn].follow(marked[earlier]) }
  } by {
    // The route gives it an earlier neighbor, and it opens with the crosses on such a seam.
    positions.has_an_earlier_neighbor(order, turn)
    if Side.all.first_where(
      side => order.neighbor(turn, side) is some(other)
        and other < turn
        and marked[turn].open_with(side, order.hooping, sequins)
    ) is some(side) and order.neighbor(turn, side) is some(neighbor) {
      positions.neighbors_share_a_seam(order, turn, side)
      shared_crosses_line_up(marked[turn], marked[neighbor], side, order.hooping, sequins)
    }
  }
}

proof fn shared_crosses_line_up(
  crosses: Crosses,
  earlier: Crosses,
  side: Side,
  hooping: Hooping,
  sequins: Sequins,
) {
  require crosses.placement.hoop == hooping.hoop
  require grid.are_a_stride_apart(crosses.placement.center, earlier.placement.center, side, hooping)
  require crosses.open_with(side, hooping, sequins)
  require earlier.close_with(side.opposite(), hooping, sequins)
  claim crosses.follow(earlier)

  marks.neighbors_sew_the_same_crosses(
    crosses.placement.center, earlier.placement.center, side, hooping, sequins,
  )
}
