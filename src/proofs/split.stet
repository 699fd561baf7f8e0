// Why a split sews each stitch once, and why each position after the first can be lined up.
part of split

spec fn fill_grid(parts: [Part], layout: Grid) -> Bool {
  parts.size == layout.cell_count()
    and every cell, part in parts { part.placement.center == layout.center(cell) }
}

spec fn are_cells_for(cells: [Cell], holes: [Hole], layout: Grid) -> Bool {
  cells.size == holes.size and cells.all(cell => cell < layout.cell_count())
}

// Each hole's owner holds it, and the start of any stitch that leads to it.
spec fn reach_stitches(owners: [Cell], holes: [Hole], layout: Grid, hoop: Hoop) -> Bool {
  owners.size == holes.size and every index, hole in holes {
    reaches(owners[index], hole.at, layout, hoop)
      and (index == 0
        or not hole.is_joined
        or reaches(owners[index], holes[index - 1].at, layout, hoop))
  }
}

// ## Work

spec fn Part.times(self, work: Work) -> Int { times_listed(work, @holes, @placement.center) }
spec fn times_in(work: Work, parts: [Part]) -> Int { parts.sum(part => part.times(work)) }

// Whether it does this work by going on to a hole that's measured on the whole design.
spec fn Part.times_added(self, work: Work, hole: Hole) -> Int {
  from = if hole.is_joined and @holes.last() is some(last) { @place_of(last) } else { none }
  Int(cloth.does(work, cloth.puncture(from, hole), origin))
}

// Whether one of the design's holes does this work, with or without its sequin.
spec fn times_at(work: Work, holes: [Hole], index: Int, with_sequin: Bool) -> Int {
  hole = holes.get(index) else return 0
  from = if hole.is_joined and index > 0 { offset_of(holes[index - 1].at) } else { none }
  made = cloth.puncture(from, Hole { ..hole, has_sequin: hole.has_sequin and with_sequin })
  Int(cloth.does(work, made, origin))
}

spec fn Part.ends_at(self, hole: Hole) -> Bool {
  @holes.last() is some(last)
    and last.thread == hole.thread
    and @placement.center.x + last.at.x == hole.at.x
    and @placement.center.y + last.at.y == hole.at.y
}

spec fn all_use_threads_up_to(parts: [Part], count: Int) -> Bool {
  parts.all(part => uses_threads_up_to(part.holes, count))
}

// Between them, the parts have just the work of these holes.
spec fn shares_out(parts: [Part], holes: [Hole]) -> Bool {
  parts.all(part => in_single_steps(part.holes))
    and every work: Work { times_in(work, parts) == times_listed(work, holes, origin) }
}

spec fn Part.place_of(self, hole: Hole) -> Offset {
  on_cloth(offset_of(hole.at), @placement.center)
}

// ## Sequins

// It bastes nowhere but in the design's own basted holes.
spec fn Part.bastes_only(self, holes: [Hole]) -> Bool {
  every hole in @holes {
    hole.thread != basting
      or holes.any(own => own.thread == basting and offset_of(own.at) == @place_of(hole))
  }
}

// ## Files

spec fn sews_something(part: Part, crosses: Crosses) -> Bool {
  crosses.opening.size + part.holes.size + crosses.closing.size > 0
}

spec fn is_file_of(file: StitchFile, part: Part, crosses: Crosses) -> Bool {
  file.setup.placement == part.placement
    and crosses.placement == part.placement
    and cloth.are_holes(punctures(file.records), crosses.opening + part.holes + crosses.closing)
}
