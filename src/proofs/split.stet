// Why a split sews each stitch once, and why each position after the first can be lined up.
part of split

// ## Files

spec fn sews_something(part: Part, crosses: Crosses) -> Bool {
  crosses.opening.size + part.holes.size + crosses.closing.size > 0
}

spec fn is_file_of(file: StitchFile, part: Part, crosses: Crosses) -> Bool {
  file.setup.placement == part.placement
    and crosses.placement == part.placement
    and cloth.are_holes(punctures(file.records), crosses.opening + part.holes + crosses.closing)
}
