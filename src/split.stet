// Divides a design among hoop positions. Each stitch goes whole to one of them, and so does its
// sequin, unless a later position sews near that. This has a split's promises, and calls its steps.
part proofs/split

import ./cloth { Work, in_single_steps, offset_of, on_cloth, times_done, times_listed }
import ./design {
  Design, Hole, Placement, Setup, basting, bounds_of, sequins_at, uses_threads_up_to,
}
import ./geometry { Bounds, Hoop, Length, Point, origin }
import ./grid { Cell, CenterOutOfRange, Grid, Hooping, Side }
import ./handover
import ./machine { Offset, drops_at, long_jumps_are_cut, punctures, stays_in }
import ./marks { NoClearPlace, are_well_apart, holes_in_a_cross, holes_on_a_side }
import ./parts { Part, come_from, divide, sequins_in, times_in }
import ./positions
import ./schedule {
  Job, Schedule, SequinOutOfReach, longest_stitch_span, nearest_cell, stitches_fit,
}
import ./seams { Crosses }
import ./sequins { Clearance, Sequins }
import ./stitch_file { StitchFile }

// Returns a file for each position, in the order that they should be sewn.
pub fn into_files(source: Design, hooping: Hooping, clearance: Clearance) -> List<StitchFile> {
  proved require source.is_valid()
  claim never panics
  claim if succeeds {
    every file in result { stays_in(file.records, hooping.hoop) }
  }

  claim if succeeds {
    every file in result { long_jumps_are_cut(file.records, source.setup.jump_limit) }
  }

  // Each file names its hoop, and keeps the design's threads and jump limit.
  claim if succeeds {
    every file in result {
      file.setup == Setup { ..source.setup, placement: file.setup.placement }
        and file.setup.placement?.hoop == hooping.hoop
    }
  }

  // Each file is centered on one of the shifted grid's positions.
  claim if succeeds {
    grid.covering(bounds_of(source.holes), hooping) returns laid_out
      and are_on_grid(result, laid_out)
  }

  // Between them, the files drop just the design's sequins at each place on the cloth.
  claim if succeeds {
    every x: i32, y: i32 {
      result.sum(file => drops_on_cloth(file, x, y)) == sequins_at(source.holes, x, y)
    }
  }

  // They sew each of its stitches and sequins once, in its color, and add none but basting.
  claim if succeeds and in_single_steps(source.holes) {
    every work: Work {
      is_kept(
        work,
        times_listed(work, source.holes, origin),
        result.sum(file => times_sewn(work, file)),
      )
    }
  }

  // Each file after the first can be lined up with one that comes before it.
  claim if succeeds and in_single_steps(source.holes) { can_be_lined_up(result) }

  // No mark has a hole too near a sequin, whichever file drops it.
  claim if succeeds and in_single_steps(source.holes) {
    every file in result { marks_miss_sequins(file, source.holes, clearance) }
  }

  // No file sews through a sequin that an earlier one has dropped.
  claim if succeeds and in_single_steps(source.holes) {
    spare_earlier_sequins(result, source.holes, clearance)
  }

  // It's only refused for its marks if a cross on one of the seams has no clear place.
  claim if fails NoClearPlace(stuck) {
    stuck.is_justified(hooping, source.holes, clearance)
      and grid.covering(bounds_of(source.holes), hooping) returns laid_out
      and laid_out.has_seam(stuck.position, stuck.side)
  }

  // It's only refused for a sequin if a position that sews near it can't reach it.
  claim if fails SequinOutOfReach(sequin) {
    grid.covering(bounds_of(source.holes), hooping) returns laid_out
      and is_stranded(sequin.at, source.holes, laid_out, hooping.hoop, clearance)
  }

  // A center is only out of range after a shift, and for a design that's near the format's limit.
  claim if fails CenterOutOfRange(_) {
    hooping.shift != origin and grid.is_near_limit(bounds_of(source.holes), hooping.hoop)
  }

  // If the overlap is as long as its stitches, a design can only be refused for that, its marks or
  // a sequin.
  claim if stitches_fit(source.holes, hooping.overlap) {
    succeeds
      or fails CenterOutOfRange {}
      or fails NoClearPlace { .. }
      or fails SequinOutOfReach { .. }
  }

  // And not for its marks or a sequin, if there's nothing to keep clear of.
  claim if stitches_fit(source.holes, hooping.overlap)
      and (clearance == 0 or not source.holes.any(hole => hole.has_sequin)) {
    succeeds or fails CenterOutOfRange {}
  }

  // So the overlap that a refusal suggests really is enough for the stitches.
  claim if hooping.overlap >= longest_stitch_span(source.holes) {
    succeeds
      or fails CenterOutOfRange {}
      or fails NoClearPlace { .. }
      or fails SequinOutOfReach { .. }
  }

  // The grid, the schedule, the marks and the handover can each refuse the split, in that order.
  layout = grid.covering(bounds_of(source.holes), hooping)
  var schedule = Schedule(source.holes, layout, hooping)
  sequins = Sequins(source.holes, clearance)
  proof marks.sequins_stand_for_holes(sequins, source.holes, clearance, hooping)
  marked = seams.mark(schedule.order, sequins)
  handover.delay_sequins(edit schedule, sequins)
  spec jobs = schedule.jobs
  proof positions.are_on_their_grid(schedule.order)
  prove schedule.holes() == source.holes

  // Each part is given up as its file is made, since a design can have millions of holes.
  parts = divide(schedule)
  spec all_parts = parts
  proof parts_spare_sequins(parts, jobs, source.holes, clearance)
  var files = List<StitchFile>()
  for turn, part in take parts {
    invariant files.size == turn and are_on_grid(files, layout)
    invariant every x: i32, y: i32 {
      files.sum(file => drops_on_cloth(file, x, y)) == sequins_in(all_parts[..turn], x, y)
    }

    invariant if in_single_steps(source.holes) {
      are_files_of(files, all_parts, marked) and every work: Work {
        is_kept(work, times_in(work, all_parts[..turn]), files.sum(file => times_sewn(work, file)))
      }
    }

    proof each_position_sews(all_parts, marked, turn)
    files.push(file_of(part, marked[turn], source.setup))
  }

  proof files_line_up(files, all_parts, marked)
  proof files_miss_sequins(files, all_parts, marked, source.holes, sequins)
  proof files_spare_sequins(files, all_parts, marked, source.holes, sequins)
  files
}

fn file_of(take part: Part, crosses: Crosses, setup: Setup) -> StitchFile {
  spec given = old part
  proved require crosses.placement == part.placement and sews_something(part, crosses)
  proved require uses_threads_up_to(part.holes, setup.threads.size)
  claim result.setup == Setup { ..setup, placement: given.placement }
  claim if in_single_steps(given.holes) { is_file_of(result, given, crosses) }
  claim stays_in(result.records, given.placement.hoop)
  claim long_jumps_are_cut(result.records, setup.jump_limit)
  claim every x: i32, y: i32 { drops_on_cloth(result, x, y) == given.sequins_on_cloth(x, y) }

  claim every work: Work {
    if in_single_steps(given.holes) { is_kept(work, given.times(work), times_sewn(work, result)) }
  }

  proof crosses_keep_the_work(part, crosses)
  placed = Setup { ..setup, placement: part.placement }
  holes = crosses.opening + part.holes + crosses.closing
  stitch_file.of_design(Design { setup: placed, holes })
}

spec fn are_on_grid(files: [StitchFile], layout: Grid) -> Bool {
  every file in files {
    file.setup.placement is some(placement) and layout.has_position(placement.center)
  }
}

spec fn drops_on_cloth(file: StitchFile, x: Int, y: Int) -> Int {
  placement = file.setup.placement else return 0
  drops_at(file.records, x - placement.center.x, y - placement.center.y)
}

spec fn times_sewn(work: Work, file: StitchFile) -> Int {
  placement = file.setup.placement else return 0
  times_done(work, punctures(file.records), placement.center)
}

// A design may use the basting thread itself. None of that is lost, but a mark could repeat it.
spec fn is_kept(work: Work, times_before: Int, times_after: Int) -> Bool {
  if work.thread == basting { times_after >= times_before } else { times_after == times_before }
}

spec fn can_be_lined_up(files: [StitchFile]) -> Bool {
  every turn in 1..files.size {
    any earlier in 0..turn { starts_on_marks_of(files[turn], files[earlier]) }
  }
}

// Before anything else, it bastes two marks, wholly in holes that the earlier file has basted.
spec fn starts_on_marks_of(file: StitchFile, earlier: StitchFile) -> Bool {
  here = file.setup.placement else return false
  made = punctures(file.records)
  made.size >= holes_on_a_side
    and are_well_apart(made[0].at, made[holes_in_a_cross].at, here.hoop)
    and every index in 0..holes_on_a_side {
      made[index].thread == basting and bastes(earlier, on_cloth(made[index].at, here.center))
    }
}

spec fn bastes(file: StitchFile, place: Offset) -> Bool {
  placement = file.setup.placement else return false
  punctures(file.records)
    .any(made => made.thread == basting and on_cloth(made.at, placement.center) == place)
}

spec fn marks_miss_sequins(file: StitchFile, holes: [Hole], clearance: Int) -> Bool {
  placement = file.setup.placement else return false
  every made in punctures(file.records) {
    if made.thread == basting {
      may_baste(on_cloth(made.at, placement.center), holes, clearance)
    }
  }
}

// A design's own basting stays where it is. Any other is a mark's.
spec fn may_baste(place: Offset, holes: [Hole], clearance: Int) -> Bool {
  holes.any(own => own.thread == basting and offset_of(own.at) == place)
    or cloth.is_off_sequins(place, holes, clearance)
}

spec fn spare_earlier_sequins(files: [StitchFile], holes: [Hole], clearance: Int) -> Bool {
  every turn in 0..files.size {
    every earlier in 0..turn {
      spares_sequins_of(files[turn], files[earlier], holes, clearance)
    }
  }
}

spec fn spares_sequins_of(
  file: StitchFile,
  earlier: StitchFile,
  holes: [Hole],
  clearance: Int,
) -> Bool {
  here = file.setup.placement else return false
  there = earlier.setup.placement else return false
  every made in punctures(file.records) {
    every dropped in punctures(earlier.records) {
      not dropped.has_sequin
        or not cloth.cracks(
          on_cloth(made.at, here.center),
          on_cloth(dropped.at, there.center),
          holes,
          clearance,
        )
    }
  }
}

spec fn is_stranded(at: Point, holes: [Hole], layout: Grid, hoop: Hoop, clearance: Int) -> Bool {
  cloth.is_sequin_center(offset_of(at), holes) and any index in 0..holes.size {
    handover.sews_near(holes, index, at, clearance)
      and not reaches(nearest_cell(holes, index, layout), at, layout, hoop)
  }
}

spec fn reaches(cell: Cell, at: Point, layout: Grid, hoop: Hoop) -> Bool {
  if cell >= layout.cell_count() { return false }
  center = layout.center(cell)
  hoop.holds(at.x - center.x, at.y - center.y)
}
