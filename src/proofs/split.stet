// Why a split sews each stitch once, and why each position after the first can be lined up.
part of split

spec fn fill_grid(parts: [Part], layout: Grid) -> Bool {
  parts.size == layout.cell_count()
    and every cell, part in parts { part.placement.center == layout.center(cell) }
}

spec fn are_cells_for(cells: [Cell], holes: [Hole], layout: Grid) -> Bool {
  cells.size == holes.size and cells.all(cell => cell < layout.cell_count())
}

// Each hole's owner holds it, and the start of any stitch that leads to it.
spec fn reach_stitches(owners: [Cell], holes: [Hole], layout: Grid, hoop: Hoop) -> Bool {
  owners.size == holes.size and every index, hole in holes {
    reaches(owners[index], hole.at, layout, hoop)
      and (index == 0
        or not hole.is_joined
        or reaches(owners[index], holes[index - 1].at, layout, hoop))
  }
}

// ## Work

spec fn Part.times(self, work: Work) -> Int { times_listed(work, @holes, @placement.center) }
spec fn times_in(work: Work, parts: [Part]) -> Int { parts.sum(part => part.times(work)) }

// Whether it does this work by going on to a hole that's measured on the whole design.
spec fn Part.times_added(self, work: Work, hole: Hole) -> Int {
  from = if hole.is_joined and @holes.last() is some(last) { @place_of(last) } else { none }
  Int(cloth.does(work, cloth.puncture(from, hole), origin))
}

// Whether one of the design's holes does this work, with or without its sequin.
spec fn times_at(work: Work, holes: [Hole], index: Int, with_sequin: Bool) -> Int {
  hole = holes.get(index) else return 0
  from = if hole.is_joined and index > 0 { offset_of(holes[index - 1].at) } else { none }
  made = cloth.puncture(from, Hole { ..hole, has_sequin: hole.has_sequin and with_sequin })
  Int(cloth.does(work, made, origin))
}

spec fn Part.ends_at(self, hole: Hole) -> Bool {
  @holes.last() is some(last)
    and last.thread == hole.thread
    and @placement.center.x + last.at.x == hole.at.x
    and @placement.center.y + last.at.y == hole.at.y
}

spec fn all_use_threads_up_to(parts: [Part], count: Int) -> Bool {
  parts.all(part => uses_threads_up_to(part.holes, count))
}

// Between them, the parts have just the work of these holes.
spec fn shares_out(parts: [Part], holes: [Hole]) -> Bool {
  parts.all(part => in_single_steps(part.holes))
    and every work: Work { times_in(work, parts) == times_listed(work, holes, origin) }
}

spec fn keeps_work(before: [Part], after: [Part]) -> Bool {
  if not before.all(part => in_single_steps(part.holes)) { return true }
  after.all(part => in_single_steps(part.holes))
    and every work: Work { is_kept(work, times_in(work, before), times_in(work, after)) }
}

// ## Marks

spec fn Part.has_marks(self, side: Side, hooping: Hooping, sequins: Sequins) -> Bool {
  if marks.crosses(@placement.center, side, hooping, sequins) returns crosses {
    return every hole in crosses { @holes.has(hole) }
  }

  false
}

spec fn Part.starts_on_marks(self, side: Side, hooping: Hooping, sequins: Sequins) -> Bool {
  if marks.crosses(@placement.center, side, hooping, sequins) returns crosses {
    return crosses.is_prefix_of(@holes)
  }

  false
}

// This is `starts_on_marks_of`, for parts.
spec fn Part.follows(self, earlier: Part) -> Bool {
  @holes.size >= holes_on_a_side
    and are_well_apart(
      offset_of(@holes[0].at),
      offset_of(@holes[holes_in_a_cross].at),
      @placement.hoop,
    )
    and every index in 0..holes_on_a_side {
      @holes[index].thread == basting and earlier.bastes(@place_of(@holes[index]))
    }
}

spec fn Part.bastes(self, place: Offset) -> Bool {
  @holes.any(hole => hole.thread == basting and @place_of(hole) == place)
}

spec fn Part.place_of(self, hole: Hole) -> Offset {
  on_cloth(offset_of(hole.at), @placement.center)
}

proof fn shared_marks_line_up(
  part: Part,
  earlier: Part,
  side: Side,
  hooping: Hooping,
  sequins: Sequins,
) {
  require part.placement.hoop == hooping.hoop
  require grid.are_a_stride_apart(part.placement.center, earlier.placement.center, side, hooping)
  require part.starts_on_marks(side, hooping, sequins),
    earlier.has_marks(side.opposite(), hooping, sequins)
  claim part.follows(earlier) and not earlier.holes.is_empty()

  marks.neighbors_sew_the_same_crosses(
    part.placement.center, earlier.placement.center, side, hooping, sequins,
  )
}

// ## Sequins

// It bastes nowhere but in the design's own basted holes.
spec fn Part.bastes_only(self, holes: [Hole]) -> Bool {
  every hole in @holes {
    hole.thread != basting
      or holes.any(own => own.thread == basting and offset_of(own.at) == @place_of(hole))
  }
}

spec fn Part.gains_clear_holes(self, before: Part, sequins: Sequins) -> Bool {
  @placement == before.placement and every hole in @holes {
    before.holes.has(hole) or (not hole.has_sequin and sequins.miss(@place_of(hole)))
  }
}

spec fn gain_clear_holes(before: [Part], after: [Part], sequins: Sequins) -> Bool {
  after.size == before.size
    and every cell, part in after { part.gains_clear_holes(before[cell], sequins) }
}

spec fn Part.marks_miss_sequins(self, holes: [Hole], clearance: Int) -> Bool {
  every hole in @holes {
    hole.thread != basting or may_baste(@place_of(hole), holes, clearance)
  }
}

proof fn marked_parts_miss_sequins(
  unmarked: [Part],
  parts: [Part],
  holes: [Hole],
  sequins: Sequins,
  clearance: Clearance,
) {
  require gain_clear_holes(unmarked, parts, sequins)
  require every place: Offset {
    sequins.miss(place) == cloth.is_off_sequins(place, holes, clearance)
  }

  claim if unmarked.all(part => part.bastes_only(holes)) {
    parts.all(part => part.marks_miss_sequins(holes, clearance))
  }
}

proof fn file_misses_sequins(file: StitchFile, part: Part, holes: [Hole], clearance: Int) {
  claim if is_file_of(file, part) and part.marks_miss_sequins(holes, clearance) {
    marks_miss_sequins(file, holes, clearance)
  }
}

// ## Turns

spec fn turn_beside(cell: Cell, side: Side, turns: [Size?], layout: Grid) -> Size? {
  if cell >= layout.cell_count() { return none }
  try turns.get(try layout.neighbor(cell, side))
}

// On these sides it has marks for each neighbor, and it starts on an earlier one's if there is one.
spec fn is_marked(
  part: Part,
  cell: Cell,
  sides: [Side],
  turns: [Size?],
  layout: Grid,
  hooping: Hooping,
  sequins: Sequins,
) -> Bool {
  turn = (turns.get(cell) else none) else return true
  part.turn == turn and every side in sides {
    if turn_beside(cell, side, turns, layout) is some(other_turn) {
      part.has_marks(side, hooping, sequins)
        and (other_turn >= turn or any first in Side.all {
          turn_beside(cell, first, turns, layout) is some(first_turn)
            and first_turn < turn
            and part.starts_on_marks(first, hooping, sequins)
        })
    }
  }
}

// Only one of the parts that sew anything goes first, and each of the others follows an earlier
// one.
spec fn is_schedule(parts: [Part]) -> Bool {
  parts.count(part => goes_first(part)) <= 1 and every part in parts {
    part.holes.is_empty() or goes_first(part) or any earlier in parts { comes_after(part, earlier) }
  }
}

spec fn goes_first(part: Part) -> Bool { part.turn <= 0 and not part.holes.is_empty() }

spec fn comes_after(part: Part, earlier: Part) -> Bool {
  earlier.turn < part.turn and not earlier.holes.is_empty() and part.follows(earlier)
}

proof fn marks_make_a_schedule(
  parts: [Part],
  order: [Cell],
  turns: [Size?],
  layout: Grid,
  hooping: Hooping,
  sequins: Sequins,
) {
  require fill_grid(parts, layout), layout.is_spaced_for(hooping), turns.size == parts.size
  require route.is_route(layout, order), are_turns_of(turns, order)
  require every cell, part in parts {
    part.placement.hoop == hooping.hoop
      and (turns[cell] is not none or part.holes.is_empty())
      and is_marked(part, cell, Side.all, turns, layout, hooping, sequins)
  }

  claim is_schedule(parts)

  first = order.first() else 0

  only_one_goes_first(parts, first)
  prove every cell, part in parts {
    if not part.holes.is_empty() and not goes_first(part) {
      any earlier in parts { comes_after(part, earlier) }
    }
  } by {
    if Side.all.first_where(
      side => turn_beside(cell, side, turns, layout) is some(turn)
        and turn < part.turn
        and part.starts_on_marks(side, hooping, sequins)
    ) is some(side) and layout.neighbor(cell, side) is some(next) {
      grid.neighbors_face_each_other(layout, cell, side)
      grid.neighbors_overlap(layout, hooping, cell, side)
      prove turn_beside(next, side.opposite(), turns, layout) == part.turn
      shared_marks_line_up(part, parts[next], side, hooping, sequins)
    }
  }
}

proof fn only_one_goes_first(parts: [Part], first: Int) {
  require every cell, part in parts {
    if goes_first(part) { cell == first }
  }

  claim parts.count(part => goes_first(part)) <= if first < parts.size { 1 } else { 0 } or first < 0
}

// Each part that sews anything is the first to, or follows one that's before it in the list.
spec fn are_in_order(parts: [Part]) -> Bool {
  every at, part in parts {
    part.holes.is_empty()
      or parts[..at].all(earlier => earlier.holes.is_empty())
      or any earlier in 0..at { comes_after(part, parts[earlier]) }
  }
}

proof fn sorting_puts_marks_first(unsorted: [Part], parts: [Part]) {
  require is_schedule(unsorted), is_permutation(parts, unsorted)
  require every later in 0..parts.size {
    every earlier in 0..later { parts[earlier].turn <= parts[later].turn }
  }

  claim are_in_order(parts)
}

// ## Files

spec fn is_file_of(file: StitchFile, part: Part) -> Bool {
  file.setup.placement == part.placement and cloth.are_holes(punctures(file.records), part.holes)
}

spec fn have_files(parts: [Part], files: [StitchFile]) -> Bool {
  every part in parts {
    part.holes.is_empty() or any file in files { is_file_of(file, part) }
  }
}

proof fn files_follow_as_parts_do(
  file: StitchFile,
  part: Part,
  earlier_file: StitchFile,
  earlier: Part,
) {
  require is_file_of(file, part), is_file_of(earlier_file, earlier), part.follows(earlier)
  claim starts_on_marks_of(file, earlier_file)
}

proof fn next_file_lines_up(parts: [Part], done: Int, files: [StitchFile], file: StitchFile) {
  require 0 <= done < parts.size, are_in_order(parts), not parts[done].holes.is_empty()
  require files.is_empty() == parts[..done].all(earlier => earlier.holes.is_empty())
  claim if can_be_lined_up(files)
      and have_files(parts[..done], files)
      and is_file_of(file, parts[done]) {
    can_be_lined_up(files + [file])
  } by {
    if parts[..done].first_where(earlier => comes_after(parts[done], earlier)) is some(earlier)
        and files.find_where(each => is_file_of(each, earlier)) is some(turn) {
      files_follow_as_parts_do(file, parts[done], files[turn], earlier)
    }
  }
}
