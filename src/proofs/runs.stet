// Why `in_sewing_order` sews each run once.
part of runs

// There's one pass for each run that's marked as sewn, and no other.
spec fn cover(passes: [Pass], runs: [Run], is_sewn: [Bool]) -> Bool {
  is_sewn.size == runs.size and every run: Run {
    passes.count(pass => pass.run == run) == times_sewn(run, runs, is_sewn)
  }
}

spec fn times_sewn(run: Run, runs: [Run], is_sewn: [Bool]) -> Int {
  claim if not is_sewn.has(true) { result == 0 }
  claim if is_sewn.size == runs.size and not is_sewn.has(false) {
    result == runs.count(listed => listed == run)
  }

  if runs.is_empty() or is_sewn.size != runs.size { return 0 }
  last = runs.size - 1
  times_sewn(run, runs[..last], is_sewn[..last]) + Int(is_sewn[last] and runs[last] == run)
}

proof fn one_more_sewn(runs: [Run], is_sewn: [Bool], index: Int) {
  require is_sewn.size == runs.size, 0 <= index < runs.size, not is_sewn[index]
  claim every run: Run {
    times_sewn(run, runs, is_sewn.with_item_at(index, true))
      == times_sewn(run, runs, is_sewn) + Int(runs[index] == run)
  }

  last = runs.size - 1
  if index < last { one_more_sewn(runs[..last], is_sewn[..last], index) }
}
