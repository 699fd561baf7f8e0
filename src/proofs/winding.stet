// Why the counts that `filled_spans` keeps are the windings between two crossings.
part of winding

spec fn turns(crossings: [Crossing], path: Int) -> Int {
  crossings.sum(crossing => turn(crossing, path))
}

spec fn is_sorted(crossings: [Crossing]) -> Bool {
  every later in 0..crossings.size {
    every earlier in 0..later { crossings[earlier].at <= crossings[later].at }
  }
}

proof fn passed_so_far(crossings: [Crossing], done: Int) {
  require 0 < done < crossings.size, is_sorted(crossings)
  claim every x: Int, path: Int {
    if crossings[done - 1].at <= x < crossings[done].at {
      winding_at(x, crossings, path) == turns(crossings[..done], path)
    }
  }
}
