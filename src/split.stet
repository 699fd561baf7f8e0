// Divides a design among hoop positions. Each stitch goes whole to one of them, and so does its
// sequin, unless a later position sews near that.
part proofs/split, proofs/handover

import ./cloth { Work, in_single_steps, offset_of, on_cloth, times_done, times_listed }
import ./design {
  Design, Hole, Placement, Setup, basting, bounds_of, sequins_at, uses_threads_up_to,
}
import ./geometry { Bounds, Hoop, Length, Point, origin }
import ./grid { Cell, CenterOutOfRange, Grid, Hooping, Side }
import ./handover
import ./machine { Offset, drops_at, long_jumps_are_cut, punctures, stays_in }
import ./marks {
  Clearance, NoClearPlace, Sequins, are_well_apart, holes_in_a_cross, holes_on_a_side,
}
import ./positions { Order }
import ./seams { Crosses }
import ./stitch_file { StitchFile }

// A stitch crosses a seam, and reaches out of its hoop.
pub data OverlapTooSmall {}

// The last position that sews near this sequin can't reach it, so no position can safely drop it.
pub data SequinOutOfReach { at: Point }

// Returns a file for each position, in the order that they should be sewn.
pub fn into_files(source: Design, hooping: Hooping, clearance: Clearance) -> List<StitchFile> {
  proved require source.is_valid()
  claim never panics
  claim if succeeds {
    every file in result { stays_in(file.records, hooping.hoop) }
  }

  claim if succeeds {
    every file in result { long_jumps_are_cut(file.records, source.setup.jump_limit) }
  }

  // Each file names its hoop, and keeps the design's threads and jump limit.
  claim if succeeds {
    every file in result {
      file.setup == Setup { ..source.setup, placement: file.setup.placement }
        and file.setup.placement?.hoop == hooping.hoop
    }
  }

  // Each file is centered on one of the shifted grid's positions.
  claim if succeeds {
    grid.covering(bounds_of(source.holes), hooping) returns laid_out
      and are_on_grid(result, laid_out)
  }

  // Between them, the files drop just the design's sequins at each place on the cloth.
  claim if succeeds {
    every x: i32, y: i32 {
      result.sum(file => drops_on_cloth(file, x, y)) == sequins_at(source.holes, x, y)
    }
  }

  // They sew each of its stitches and sequins once, in its color, and add none but basting.
  claim if succeeds and in_single_steps(source.holes) {
    every work: Work {
      is_kept(
        work,
        times_listed(work, source.holes, origin),
        result.sum(file => times_sewn(work, file)),
      )
    }
  }

  // Each file after the first can be lined up with one that comes before it.
  claim if succeeds and in_single_steps(source.holes) { can_be_lined_up(result) }

  // No mark has a hole too near a sequin, whichever file drops it.
  claim if succeeds and in_single_steps(source.holes) {
    every file in result { marks_miss_sequins(file, source.holes, clearance) }
  }

  // No file sews through a sequin that an earlier one has dropped.
  claim if succeeds and in_single_steps(source.holes) {
    spare_earlier_sequins(result, source.holes, clearance)
  }

  // It's only refused for its marks if a cross on one of the seams has no clear place.
  claim if fails NoClearPlace(stuck) {
    stuck.is_justified(hooping, source.holes, clearance)
      and grid.covering(bounds_of(source.holes), hooping) returns laid_out
      and laid_out.has_seam(stuck.position, stuck.side)
  }

  // It's only refused for a sequin if a position that sews near it can't reach it.
  claim if fails SequinOutOfReach(sequin) {
    grid.covering(bounds_of(source.holes), hooping) returns laid_out
      and is_stranded(
        sequin.at,
        source.holes,
        owners_of(source.holes, laid_out),
        laid_out,
        hooping.hoop,
        clearance,
      )
  }

  // A center is only out of range after a shift, and for a design that's near the format's limit.
  claim if fails CenterOutOfRange(_) {
    hooping.shift != origin and grid.is_near_limit(bounds_of(source.holes), hooping.hoop)
  }

  // If the overlap is as long as its stitches, a design can only be refused for that, its marks or
  // a sequin.
  claim if stitches_fit(source.holes, hooping.overlap) {
    succeeds
      or fails CenterOutOfRange {}
      or fails NoClearPlace { .. }
      or fails SequinOutOfReach { .. }
  }

  // And not for its marks or a sequin, if there's nothing to keep clear of.
  claim if stitches_fit(source.holes, hooping.overlap)
      and (clearance == 0 or not source.holes.any(hole => hole.has_sequin)) {
    succeeds or fails CenterOutOfRange {}
  }

  // So the overlap that a refusal suggests really is enough for the stitches.
  claim if hooping.overlap >= longest_stitch_span(source.holes) {
    succeeds
      or fails CenterOutOfRange {}
      or fails NoClearPlace { .. }
      or fails SequinOutOfReach { .. }
  }

  layout = grid.covering(bounds_of(source.holes), hooping)
  owners = owners_of(source.holes, layout)
  order = Order(layout, owners)
  droppers = droppers_of(source.holes, owners, order, clearance)
  stranded = first_stranded(source.holes, owners, droppers, layout, hooping.hoop)

  // A stranded sequin is the last reason to refuse a split, so the others are still looked for.
  parts = divide(
    source.holes,
    owners,
    if stranded is none { droppers } else { owners },
    layout,
    hooping.hoop,
  )
  marked = seams.mark(order, hooping, Sequins(source.holes, clearance))
  if stranded is some(at) { fail SequinOutOfReach { at } }

  List.filled_by(
    order.count(),
    turn => file_of(parts[order.cells[turn]], marked[turn], source.setup),
  )
}

fn file_of(part: Part, crosses: Crosses, setup: Setup) -> StitchFile {
  proved require crosses.placement == part.placement and sews_something(part, crosses)
  proved require uses_threads_up_to(part.holes, setup.threads.size)
  claim result.setup == Setup { ..setup, placement: part.placement }
  claim if in_single_steps(part.holes) { is_file_of(result, part, crosses) }
  claim stays_in(result.records, part.placement.hoop)
  claim long_jumps_are_cut(result.records, setup.jump_limit)
  claim every x: i32, y: i32 { drops_on_cloth(result, x, y) == part.sequins_on_cloth(x, y) }
  claim every work: Work {
    if in_single_steps(part.holes) { is_kept(work, part.times(work), times_sewn(work, result)) }
  }

  holes = crosses.opening + part.holes + crosses.closing
  stitch_file.of_design(Design { setup: Setup { ..setup, placement: part.placement }, holes })
}

spec fn stitches_fit(holes: [Hole], overlap: Length) -> Bool {
  every index in 1..holes.size {
    if holes[index].is_joined {
      -overlap <= holes[index].at.x - holes[index - 1].at.x <= overlap
        and -overlap <= holes[index].at.y - holes[index - 1].at.y <= overlap
    }
  }
}

spec fn are_on_grid(files: [StitchFile], layout: Grid) -> Bool {
  every file in files {
    file.setup.placement is some(placement) and layout.has_position(placement.center)
  }
}

spec fn drops_on_cloth(file: StitchFile, x: Int, y: Int) -> Int {
  placement = file.setup.placement else return 0
  drops_at(file.records, x - placement.center.x, y - placement.center.y)
}

spec fn times_sewn(work: Work, file: StitchFile) -> Int {
  placement = file.setup.placement else return 0
  times_done(work, punctures(file.records), placement.center)
}

// A design may use the basting thread itself. None of that is lost, but a mark could repeat it.
spec fn is_kept(work: Work, times_before: Int, times_after: Int) -> Bool {
  if work.thread == basting { times_after >= times_before } else { times_after == times_before }
}

spec fn can_be_lined_up(files: [StitchFile]) -> Bool {
  every turn in 1..files.size {
    any earlier in 0..turn { starts_on_marks_of(files[turn], files[earlier]) }
  }
}

// Before anything else, it bastes two marks, wholly in holes that the earlier file has basted.
spec fn starts_on_marks_of(file: StitchFile, earlier: StitchFile) -> Bool {
  here = file.setup.placement else return false
  made = punctures(file.records)
  made.size >= holes_on_a_side
    and are_well_apart(made[0].at, made[holes_in_a_cross].at, here.hoop)
    and every index in 0..holes_on_a_side {
      made[index].thread == basting and bastes(earlier, on_cloth(made[index].at, here.center))
    }
}

spec fn bastes(file: StitchFile, place: Offset) -> Bool {
  placement = file.setup.placement else return false
  punctures(file.records)
    .any(made => made.thread == basting and on_cloth(made.at, placement.center) == place)
}

spec fn marks_miss_sequins(file: StitchFile, holes: [Hole], clearance: Int) -> Bool {
  placement = file.setup.placement else return false
  every made in punctures(file.records) {
    if made.thread == basting {
      may_baste(on_cloth(made.at, placement.center), holes, clearance)
    }
  }
}

// A design's own basting stays where it is. Any other is a mark's.
spec fn may_baste(place: Offset, holes: [Hole], clearance: Int) -> Bool {
  holes.any(own => own.thread == basting and offset_of(own.at) == place)
    or cloth.is_off_sequins(place, holes, clearance)
}

spec fn spare_earlier_sequins(files: [StitchFile], holes: [Hole], clearance: Int) -> Bool {
  every turn in 0..files.size {
    every earlier in 0..turn {
      spares_sequins_of(files[turn], files[earlier], holes, clearance)
    }
  }
}

spec fn spares_sequins_of(
  file: StitchFile,
  earlier: StitchFile,
  holes: [Hole],
  clearance: Int,
) -> Bool {
  here = file.setup.placement else return false
  there = earlier.setup.placement else return false
  every made in punctures(file.records) {
    every dropped in punctures(earlier.records) {
      not dropped.has_sequin
        or not cloth.cracks(
          on_cloth(made.at, here.center),
          on_cloth(dropped.at, there.center),
          holes,
          clearance,
        )
    }
  }
}

spec fn is_stranded(
  at: Point,
  holes: [Hole],
  owners: [Cell],
  layout: Grid,
  hoop: Hoop,
  clearance: Int,
) -> Bool {
  cloth.is_sequin_center(offset_of(at), holes) and any index in 0..owners.size {
    handover.sews_near(holes, index, at, clearance) and not reaches(owners[index], at, layout, hoop)
  }
}

spec fn reaches(cell: Cell, at: Point, layout: Grid, hoop: Hoop) -> Bool {
  if cell >= layout.cell_count() { return false }
  center = layout.center(cell)
  hoop.holds(at.x - center.x, at.y - center.y)
}

// An overlap of this size is always enough for the stitches.
pub fn longest_stitch_span(holes: [Hole]) -> Length {
  claim every overlap: Length { stitches_fit(holes, overlap) == (overlap >= result) }

  var longest: Length = 0
  for index, hole in holes {
    longest = max(longest, other_end(holes, index).span_to(hole.at))
  }

  longest
}

// The position that sews each hole.
fn owners_of(holes: [Hole], layout: Grid) -> List<Cell> {
  claim are_cells_for(result, holes, layout)
  claim every bounds: Bounds, hooping: Hooping {
    if layout.covers(bounds, hooping)
        and holes.all(hole => bounds.has(hole.at))
        and stitches_fit(holes, hooping.overlap) {
      reach_stitches(result, holes, layout, hooping.hoop)
    }
  }

  List.filled_by(holes.size, index => layout.owner(other_end(holes, index), holes[index].at))
}

// The position that drops each hole's sequin. That's its owner, if it has none.
fn droppers_of(holes: [Hole], owners: [Cell], order: Order, clearance: Clearance) -> List<Cell> {
  proved require owners.size == holes.size and owners.all(cell => order.has(cell))
  claim result.size == holes.size and result.all(cell => order.has(cell))
  claim wait_their_turn(result, holes, owners, order, clearance)
  claim only_wait_for_holes(result, holes, owners, clearance)

  turns = owners.map(cell => order.turns[cell] else panic("a position with work has a turn"))
  drops = handover.drop_turns(holes, turns, clearance)
  drops.map(turn => order.cells[turn])
}

// Returns the first sequin that's been handed over to a position that can't reach it.
fn first_stranded(
  holes: [Hole],
  owners: [Cell],
  droppers: [Cell],
  layout: Grid,
  hoop: Hoop,
) -> Point? {
  proved require owners.size == holes.size and are_cells_for(droppers, holes, layout)
  claim if result is none { reach_sequins(droppers, holes, owners, layout, hoop) }
  claim if result is some(at) {
    any index in 0..holes.size {
      holes[index].at == at
        and droppers[index] != owners[index]
        and not reaches(droppers[index], at, layout, hoop)
    }
  }

  for index, hole in holes {
    if droppers[index] == owners[index] { continue }
    center = layout.center(droppers[index])
    if not hoop.holds(hole.at.x - center.x, hole.at.y - center.y) { return hole.at }
  }

  none
}

// Returns a part for each of the grid's cells.
fn divide(holes: [Hole], owners: [Cell], droppers: [Cell], layout: Grid, hoop: Hoop) -> List<Part> {
  proved require are_cells_for(owners, holes, layout) and are_cells_for(droppers, holes, layout)
  proved require every index, hole in holes { hole.has_sequin or droppers[index] == owners[index] }
  claim if succeeds {
    result.all(part => part.placement.hoop == hoop) and fill_grid(result, layout)
  }

  claim every count: Size {
    if succeeds and uses_threads_up_to(holes, count) { all_use_threads_up_to(result, count) }
  }

  claim if succeeds {
    every x: i32, y: i32 { sequins_in(result, x, y) == sequins_at(holes, x, y) }
  }

  claim if succeeds and in_single_steps(holes) { shares_out(result, holes) }
  claim if succeeds and in_single_steps(holes) { result.all(part => part.bastes_only(holes)) }

  claim if succeeds { come_from(result, holes, owners, droppers) }
  claim if reach_stitches(owners, holes, layout, hoop)
      and reach_sequins(droppers, holes, owners, layout, hoop) {
    succeeds
  }

  var parts = List.filled_by(layout.cell_count(), cell => Part {
    placement: Placement { hoop, center: layout.center(cell) },
  })

  var previous_cell: Cell? = none
  for index, hole in holes {
    invariant parts.all(part => part.placement.hoop == hoop) and fill_grid(parts, layout)
    invariant every x: i32, y: i32 { sequins_in(parts, x, y) == sequins_at(holes[..index], x, y) }

    invariant if in_single_steps(holes) { shares_out(parts, holes[..index]) }
    invariant if in_single_steps(holes) { parts.all(part => part.bastes_only(holes)) }
    invariant if previous_cell is some(cell) {
      index > 0 and cell < parts.size and parts[cell].ends_at(holes[index - 1])
    }

    invariant if index > 0 { parts[droppers[index - 1]].ends_at(holes[index - 1]) }
    invariant come_from(parts, holes, owners, droppers)

    (cell, dropper) = (owners[index], droppers[index])
    spec before = parts
    is_sewn = dropper == cell or has_stitch(holes, index)
    if is_sewn {
      if index > 0 and hole.is_joined and previous_cell != cell and droppers[index - 1] != cell {
        // The path has crossed a seam, so this position takes it up where the other one left it.
        // There's no need if it has just dropped a sequin there.
        parts[cell].add(Hole { at: holes[index - 1].at, thread: hole.thread, is_joined: false })
      }

      parts[cell].add(Hole { ..hole, has_sequin: hole.has_sequin and dropper == cell })
    }

    prove if in_single_steps(holes) {
      every work: Work {
        times_in(work, parts)
          == times_in(work, before) + times_at(work, holes, index, dropper == cell)
      }
    }

    if dropper != cell { parts[dropper].add(Hole { ..hole, is_joined: false }) }
    prove if in_single_steps(holes) {
      every work: Work {
        times_in(work, parts) == times_in(work, before) + times_at(work, holes, index, true)
      }
    }

    prove every work: Work {
      times_listed(work, holes[..index + 1], origin)
        == times_listed(work, holes[..index], origin) + times_at(work, holes, index, true)
    }

    previous_cell = if is_sewn { cell } else { none }
  }

  parts
}

// A hole goes with the stitch that leads to it, or else the one that leaves it, if there is one.
fn other_end(holes: [Hole], index: Size) -> Point {
  if index > 0 and holes[index].is_joined { return holes[index - 1].at }
  if holes.get(index + 1) is some(next) and next.is_joined { next.at } else { holes[index].at }
}

// A stitch leads to this hole from another place, or from it to another.
fn has_stitch(holes: [Hole], index: Size) -> Bool {
  hole = holes[index]
  (index > 0 and hole.is_joined and holes[index - 1].at != hole.at)
    or (holes.get(index + 1) is some(next) and next.is_joined and next.at != hole.at)
}

// What one position sews. Its holes are measured from the hoop's center.
type Part { placement: Placement, holes: List<Hole> = [] }
  claim @holes.all(hole => @placement.hoop.holds(hole.at.x, hole.at.y))

spec fn Part.sequins_on_cloth(self, x: Int, y: Int) -> Int {
  sequins_at(@holes, x - @placement.center.x, y - @placement.center.y)
}

spec fn sequins_in(parts: [Part], x: Int, y: Int) -> Int {
  parts.sum(part => part.sequins_on_cloth(x, y))
}

// Takes a hole that's measured on the whole design.
fn Part.add(edit self, hole: Hole) {
  claim if succeeds {
    every work: Work {
      @times(work) == (old self).times(work) + (old self).times_added(work, hole)
    }
  }

  (x, y) = (hole.at.x - @placement.center.x, hole.at.y - @placement.center.y)
  if not @placement.hoop.holds(x, y) { fail OverlapTooSmall {} }
  @holes.push(Hole { ..hole, at: Point { x, y } })
}
