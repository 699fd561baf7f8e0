// Why the files keep what's known of each position's part and crosses.
part of split

// ## One file

spec fn sews_something(part: Part, crosses: Crosses) -> Bool {
  crosses.opening.size + part.holes.size + crosses.closing.size > 0
}

spec fn is_file_of(file: StitchFile, part: Part, crosses: Crosses) -> Bool {
  file.setup.placement == part.placement
    and crosses.placement == part.placement
    and cloth.are_holes(punctures(file.records), crosses.opening + part.holes + crosses.closing)
}

// A lone position has the whole design, and any other has crosses.
proof fn each_position_sews(parts: [Part], marked: [Crosses], turn: Int) {
  require marked.size == parts.size, 0 <= turn < parts.size
  require parts.any(part => not part.holes.is_empty()), seams.line_up(marked)
  claim sews_something(parts[turn], marked[turn])

  prove if marked.size > 1 { marked[1].follow(marked[0]) }
}

proof fn crosses_keep_the_work(part: Part, crosses: Crosses) {
  spec holes = crosses.opening + part.holes + crosses.closing
  spec center = part.placement.center
  claim every x: Int, y: Int { sequins_at(holes, x, y) == sequins_at(part.holes, x, y) }
  claim if in_single_steps(part.holes) { cloth.are_holes(cloth.as_sewn(holes), holes) } by {
    cloth.single_steps_add_no_holes(holes)
  }

  claim every work: Work {
    if in_single_steps(part.holes) {
      is_kept(work, part.times(work), times_done(work, cloth.as_sewn(holes), center))
    }
  } by {
    if work.thread != basting {
      cloth.other_threads_do_none(work, crosses.opening, center)
      cloth.other_threads_do_none(work, crosses.closing, center)
    }

    cloth.work_adds_up(work, crosses.opening, part.holes, center)
    cloth.work_adds_up(work, crosses.opening + part.holes, crosses.closing, center)
    cloth.single_steps_are_sewn_as_listed(work, holes, center)
  }
}

// ## Lining up

// They're the files of the first turns.
spec fn are_files_of(files: [StitchFile], parts: [Part], marked: [Crosses]) -> Bool {
  files.size <= min(parts.size, marked.size)
    and every turn, file in files { is_file_of(file, parts[turn], marked[turn]) }
}

proof fn files_line_up(files: [StitchFile], parts: [Part], marked: [Crosses]) {
  require seams.line_up(marked)
  claim if are_files_of(files, parts, marked) { can_be_lined_up(files) }

  prove every turn in 1..files.size {
    if are_files_of(files, parts, marked) {
      any earlier in 0..turn { starts_on_marks_of(files[turn], files[earlier]) }
    }
  } by {
    if marked[..turn].find_where(crosses => marked[turn].follow(crosses)) is some(earlier) {
      file_bastes_its_crosses(files[earlier], parts[earlier], marked[earlier])
      prove starts_on_marks_of(files[turn], files[earlier])
    }
  }
}

proof fn file_bastes_its_crosses(file: StitchFile, part: Part, crosses: Crosses) {
  require is_file_of(file, part, crosses)
  claim every index, hole in crosses.closing { bastes(file, crosses.place_of(hole)) } by {
    prove cloth.is_hole(
      punctures(file.records)[crosses.opening.size + part.holes.size + index],
      hole,
    )
  }
}

// ## Keeping clear of sequins

proof fn files_miss_sequins(
  files: [StitchFile],
  parts: [Part],
  marked: [Crosses],
  holes: [Hole],
  sequins: Sequins,
) {
  require sequins.are_those_of(holes, sequins.clearance)
  require marked.all(crosses => crosses.miss(sequins))
  claim if are_files_of(files, parts, marked) and parts.all(part => part.bastes_only(holes)) {
    every file in files { marks_miss_sequins(file, holes, sequins.clearance) }
  }
}

// This is `spares_sequins_of`, for parts.
spec fn spares_part(part: Part, earlier: Part, holes: [Hole], clearance: Int) -> Bool {
  every made in part.holes {
    every dropped in earlier.holes {
      not dropped.has_sequin
        or not cloth.cracks(part.place_of(made), earlier.place_of(dropped), holes, clearance)
    }
  }
}

spec fn drops_only_sequins_of(part: Part, holes: [Hole]) -> Bool {
  part.holes.all(hole => not hole.has_sequin or cloth.is_sequin_center(part.place_of(hole), holes))
}

spec fn spare_earlier_parts(parts: [Part], holes: [Hole], clearance: Int) -> Bool {
  every turn, part in parts {
    drops_only_sequins_of(part, holes)
      and every earlier in 0..turn { spares_part(part, parts[earlier], holes, clearance) }
  }
}

proof fn parts_spare_sequins(parts: [Part], jobs: [Job], holes: [Hole], clearance: Int) {
  require handover.wait_their_turn(jobs, holes, clearance), come_from(parts, jobs, holes)
  require holes.size == jobs.size and every index, job in jobs { holes[index] == job.hole }
  claim spare_earlier_parts(parts, holes, clearance)
}

proof fn files_spare_sequins(
  files: [StitchFile],
  parts: [Part],
  marked: [Crosses],
  holes: [Hole],
  sequins: Sequins,
) {
  require sequins.are_those_of(holes, sequins.clearance)
  require marked.all(crosses => crosses.miss(sequins))
  require spare_earlier_parts(parts, holes, sequins.clearance)
  claim if are_files_of(files, parts, marked) {
    spare_earlier_sequins(files, holes, sequins.clearance)
  }

  prove every turn, file in files {
    every earlier in 0..turn {
      if are_files_of(files, parts, marked) {
        spares_sequins_of(file, files[earlier], holes, sequins.clearance)
      }
    }
  } by {
    file_adds_only_clear_holes(file, parts[turn], marked[turn], holes, sequins)
    files_spare_as_parts_do(
      file,
      parts[turn],
      files[earlier],
      parts[earlier],
      holes,
      sequins.clearance,
    )
  }
}

proof fn files_spare_as_parts_do(
  file: StitchFile,
  part: Part,
  earlier_file: StitchFile,
  earlier: Part,
  holes: [Hole],
  clearance: Int,
) {
  require adds_only_clear_holes(file, part, holes, clearance)
  require adds_only_clear_holes(earlier_file, earlier, holes, clearance)
  require spares_part(part, earlier, holes, clearance), drops_only_sequins_of(earlier, holes)
  claim spares_sequins_of(file, earlier_file, holes, clearance)
}

spec fn adds_only_clear_holes(file: StitchFile, part: Part, holes: [Hole], clearance: Int) -> Bool {
  file.setup.placement == part.placement and every made in punctures(file.records) {
    part.holes.any(hole => cloth.is_hole(made, hole))
      or (not made.has_sequin
        and cloth.is_off_sequins(on_cloth(made.at, part.placement.center), holes, clearance))
  }
}

proof fn file_adds_only_clear_holes(
  file: StitchFile,
  part: Part,
  crosses: Crosses,
  holes: [Hole],
  sequins: Sequins,
) {
  require sequins.are_those_of(holes, sequins.clearance)
  require is_file_of(file, part, crosses), crosses.miss(sequins)
  claim adds_only_clear_holes(file, part, holes, sequins.clearance)
}
