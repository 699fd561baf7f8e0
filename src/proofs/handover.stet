// Why no file of a split sews through a sequin that an earlier one has dropped.
part of split

// ## Choosing who drops each sequin

spec fn turn_of(order: Order, cell: Cell) -> Int { (order.turns.get(cell) else none) else -1 }

// After a sequin is dropped, nothing is sewn near it, and no other is dropped on it.
spec fn wait_their_turn(
  droppers: [Cell],
  holes: [Hole],
  owners: [Cell],
  order: Order,
  clearance: Int,
) -> Bool {
  droppers.size == holes.size and owners.size == holes.size and every index, hole in holes {
    every other in 0..holes.size {
      if hole.has_sequin and handover.sews_near(holes, other, hole.at, clearance) {
        turn_of(order, owners[other]) <= turn_of(order, droppers[index])
          and (holes[other].at != hole.at
            or turn_of(order, droppers[other]) <= turn_of(order, droppers[index]))
      }
    }
  }
}

spec fn only_wait_for_holes(
  droppers: [Cell],
  holes: [Hole],
  owners: [Cell],
  clearance: Int,
) -> Bool {
  droppers.size == holes.size and owners.size == holes.size and every index, hole in holes {
    droppers[index] == owners[index]
      or (hole.has_sequin and any other in 0..holes.size {
        owners[other] == droppers[index] and handover.sews_near(holes, other, hole.at, clearance)
      })
  }
}

spec fn reach_sequins(
  droppers: [Cell],
  holes: [Hole],
  owners: [Cell],
  layout: Grid,
  hoop: Hoop,
) -> Bool {
  droppers.size == holes.size and owners.size == holes.size and every index, hole in holes {
    droppers[index] == owners[index] or reaches(droppers[index], hole.at, layout, hoop)
  }
}

// ## Parts

// Each hole of each part is a sequin that it drops, or else is on a stitch that it owns.
spec fn come_from(parts: [Part], holes: [Hole], owners: [Cell], droppers: [Cell]) -> Bool {
  every cell, part in parts {
    every made in part.holes {
      if made.has_sequin {
        drops(cell, part.place_of(made), holes, droppers)
      } else {
        sews(cell, part.place_of(made), holes, owners)
      }
    }
  }
}

spec fn drops(cell: Int, place: Offset, holes: [Hole], droppers: [Cell]) -> Bool {
  droppers.size == holes.size and any index in 0..holes.size {
    droppers[index] == cell and holes[index].has_sequin and offset_of(holes[index].at) == place
  }
}

spec fn sews(cell: Int, place: Offset, holes: [Hole], owners: [Cell]) -> Bool {
  any index in 0..owners.size {
    owners[index] == cell and handover.goes_down(holes, index, place)
  }
}
