// Why no file of a split sews through a sequin that an earlier one has dropped.
part of split

// ## Choosing who drops each sequin

spec fn turn_of(order: Order, cell: Cell) -> Int { (order.turns.get(cell) else none) else -1 }

// After a sequin is dropped, nothing is sewn near it, and no other is dropped on it.
spec fn wait_their_turn(
  droppers: [Cell],
  holes: [Hole],
  owners: [Cell],
  order: Order,
  clearance: Int,
) -> Bool {
  droppers.size == holes.size and owners.size == holes.size and every index, hole in holes {
    every other in 0..holes.size {
      if hole.has_sequin and handover.sews_near(holes, other, hole.at, clearance) {
        turn_of(order, owners[other]) <= turn_of(order, droppers[index])
          and (holes[other].at != hole.at
            or turn_of(order, droppers[other]) <= turn_of(order, droppers[index]))
      }
    }
  }
}

spec fn only_wait_for_holes(
  droppers: [Cell],
  holes: [Hole],
  owners: [Cell],
  clearance: Int,
) -> Bool {
  droppers.size == holes.size and owners.size == holes.size and every index, hole in holes {
    droppers[index] == owners[index]
      or (hole.has_sequin and any other in 0..holes.size {
        owners[other] == droppers[index] and handover.sews_near(holes, other, hole.at, clearance)
      })
  }
}

spec fn reach_sequins(
  droppers: [Cell],
  holes: [Hole],
  owners: [Cell],
  layout: Grid,
  hoop: Hoop,
) -> Bool {
  droppers.size == holes.size and owners.size == holes.size and every index, hole in holes {
    droppers[index] == owners[index] or reaches(droppers[index], hole.at, layout, hoop)
  }
}

// ## Parts

// Each hole of each part is a sequin that it drops, or else is on a stitch that it owns.
spec fn come_from(parts: [Part], holes: [Hole], owners: [Cell], droppers: [Cell]) -> Bool {
  every cell, part in parts {
    every made in part.holes {
      if made.has_sequin {
        drops(cell, part.place_of(made), holes, droppers)
      } else {
        sews(cell, part.place_of(made), holes, owners)
      }
    }
  }
}

spec fn drops(cell: Int, place: Offset, holes: [Hole], droppers: [Cell]) -> Bool {
  droppers.size == holes.size and any index in 0..holes.size {
    droppers[index] == cell and holes[index].has_sequin and offset_of(holes[index].at) == place
  }
}

spec fn sews(cell: Int, place: Offset, holes: [Hole], owners: [Cell]) -> Bool {
  any index in 0..owners.size {
    owners[index] == cell and handover.goes_down(holes, index, place)
  }
}

spec fn have_their_turns(parts: [Part], order: Order) -> Bool {
  every cell, part in parts {
    part.holes.is_empty() or (order.has(cell) and part.turn == turn_of(order, cell))
  }
}

// This is `spares_sequins_of`, for parts.
spec fn Part.spares(self, earlier: Part, holes: [Hole], clearance: Int) -> Bool {
  every made in @holes {
    every dropped in earlier.holes {
      not dropped.has_sequin
        or not cloth.cracks(@place_of(made), earlier.place_of(dropped), holes, clearance)
    }
  }
}

spec fn spare_earlier_turns(parts: [Part], holes: [Hole], clearance: Int) -> Bool {
  every part in parts {
    every earlier in parts {
      part.turn <= earlier.turn or part.spares(earlier, holes, clearance)
    }
  }
}

proof fn later_parts_spare_sequins(
  unmarked: [Part],
  parts: [Part],
  holes: [Hole],
  owners: [Cell],
  droppers: [Cell],
  order: Order,
  sequins: Sequins,
  clearance: Clearance,
) {
  require wait_their_turn(droppers, holes, owners, order, clearance)
  require come_from(unmarked, holes, owners, droppers), gain_clear_holes(unmarked, parts, sequins)
  require have_their_turns(parts, order)
  require every place: Offset {
    sequins.miss(place) == cloth.is_off_sequins(place, holes, clearance)
  }

  claim spare_earlier_turns(parts, holes, clearance)
}

spec fn sewing_in(turn: Int, parts: [Part]) -> Int {
  parts.count(part => part.turn == turn and not part.holes.is_empty())
}

spec fn share_no_turn(parts: [Part]) -> Bool {
  every turn: Int { sewing_in(turn, parts) <= 1 }
}

proof fn no_turn_is_shared(parts: [Part], order: Order) {
  require have_their_turns(parts, order)
  claim share_no_turn(parts)
}

spec fn spare_earlier_parts(parts: [Part], holes: [Hole], clearance: Int) -> Bool {
  every at, part in parts {
    every earlier in 0..at { part.spares(parts[earlier], holes, clearance) }
  }
}

proof fn sorting_puts_sequins_last(unsorted: [Part], parts: [Part], holes: [Hole], clearance: Int) {
  require spare_earlier_turns(unsorted, holes, clearance), is_permutation(parts, unsorted)
  require share_no_turn(unsorted)
  require every later in 0..parts.size {
    every earlier in 0..later { parts[earlier].turn <= parts[later].turn }
  }

  claim spare_earlier_parts(parts, holes, clearance)

  prove every at, part in parts {
    every earlier in 0..at {
      part.holes.is_empty() or parts[earlier].holes.is_empty() or parts[earlier].turn < part.turn
    }
  } by {
    prove sewing_in(part.turn, parts) == sewing_in(part.turn, unsorted)
  }
}

// ## Files

spec fn are_files_of(files: [StitchFile], parts: [Part]) -> Bool {
  every file in files {
    any part in parts { is_file_of(file, part) }
  }
}

proof fn next_file_spares_sequins(
  parts: [Part],
  done: Int,
  files: [StitchFile],
  file: StitchFile,
  holes: [Hole],
  clearance: Int,
) {
  require 0 <= done < parts.size, spare_earlier_parts(parts, holes, clearance)
  claim if spare_earlier_sequins(files, holes, clearance)
      and are_files_of(files, parts[..done])
      and is_file_of(file, parts[done]) {
    spare_earlier_sequins(files + [file], holes, clearance)
  }
}
