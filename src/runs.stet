// The order in which a fill's runs are sewn.
part proofs/runs

// An unbroken stretch of a row, including both ends. They're measured along it, on outline.stet's
// fine grid.
pub data Run { row: Int, left: Int, right: Int }

pub data Pass {
  run: Run,
  is_rightward: Bool,
  follows_on: Bool,  // It's in the row above the pass before, and may be reached by a stitch.
}

// The runs have to be listed from the lowest row up, and from left to right.
pub fn in_sewing_order(runs: [Run]) -> List<Pass> {
  // Every run is sewn exactly once, and nothing else is.
  claim every run: Run {
    result.count(pass => pass.run == run) == runs.count(listed => listed == run)
  }

  var passes = List<Pass>(), is_sewn = List.filled(runs.size, false)
  for lowest in 0..runs.size {
    if is_sewn[lowest] { continue }
    var index = lowest, is_rightward = true
    loop {
      invariant every earlier in 0..lowest { is_sewn[earlier] }
      invariant index == lowest or is_sewn[lowest]
      invariant cover(passes, runs, is_sewn)

      proof one_more_sewn(runs, is_sewn, index)
      is_sewn[index] = true
      passes.push(Pass { run: runs[index], is_rightward, follows_on: index != lowest })
      index = next_above(runs[index], is_rightward, runs, is_sewn) else break
      is_rightward = not is_rightward
    }
  }

  passes
}

// Of the unsewn runs in the next row that share some x with it, finds the furthest that way.
fn next_above(run: Run, is_rightward: Bool, runs: [Run], is_sewn: [Bool]) -> Size? {
  first = runs.partition_point(other => (other.row, other.right) < (run.row + 1, run.left))
  end = runs.partition_point(other => (other.row, other.left) <= (run.row + 1, run.right))
  sharing = is_sewn[first..end]
  first
    + try if is_rightward {
      sharing.find_last_where(sewn => not sewn)
    } else {
      sharing.find_where(sewn => not sewn)
    }
}
