// Finds the parts of a row that are inside a shape and outside its cutouts.
part proofs/winding

// Where a path crosses the row. Path 0 is the shape's outline, and the others are its cutouts.
pub data Crossing { at: Int, path: Size, is_upward: Bool }

// It includes its start, and not its end.
pub data Span { start: Int, end: Int }

// Returns them from left to right. Each path has to cross downward as often as it does upward.
pub fn filled_spans(take crossings: List<Crossing>, path_count: Size) -> List<Span> {
  claim every x: Int {
    is_covered(x, result)
      == (is_filled(x, old crossings, path_count) and (old crossings).any(last => x < last.at))
  }

  // So no stretch is found twice, or in two pieces.
  claim are_apart(result)

  crossings.sort_by_int(crossing => crossing.at)

  // Each path has its own count, or cutouts drawn in opposite directions would cancel out.
  var windings = List.filled(path_count, 0), cutouts_around = 0, spans = List<Span>()
  for index in 1..crossings.size {
    invariant every path in 0..path_count { windings[path] == turns(crossings[..index - 1], path) }
    invariant path_count == 0 or cutouts_around == windings[1..].count(winding => winding != 0)
    invariant are_apart(spans) and every span in spans { span.end <= crossings[index - 1].at }
    invariant every x: Int {
      is_covered(x, spans) == (is_filled(x, crossings, path_count) and x < crossings[index - 1].at)
    }

    crossing = crossings[index - 1]
    if crossing.path > 0 and windings[crossing.path] == 0 { cutouts_around += 1 }
    windings[crossing.path] += if crossing.is_upward { 1 } else { -1 }
    if crossing.path > 0 and windings[crossing.path] == 0 { cutouts_around -= 1 }

    end = crossings[index].at
    proof passed_so_far(crossings, index)
    prove every x: Int, path: Int {
      if crossing.at <= x < end and 0 <= path < path_count {
        winding_at(x, crossings, path) == windings[path]
      }
    }

    prove (cutouts_around == 0) == every cutout in 1..path_count { windings[cutout] == 0 }
    prove every x: Int {
      if crossing.at <= x < end {
        is_filled(x, crossings, path_count) == (windings[0] != 0 and cutouts_around == 0)
      }
    }

    if windings[0] != 0 and cutouts_around == 0 and crossing.at < end {
      extend(edit spans, Span { start: crossing.at, end })
    }
  }

  spans
}

// The outline winds around this place, and no cutout does.
spec fn is_filled(x: Int, crossings: [Crossing], path_count: Int) -> Bool {
  winding_at(x, crossings, 0) != 0
    and every cutout in 1..path_count { winding_at(x, crossings, cutout) == 0 }
}

spec fn winding_at(x: Int, crossings: [Crossing], path: Int) -> Int {
  crossings.sum(crossing => if crossing.at <= x { turn(crossing, path) } else { 0 })
}

spec fn turn(crossing: Crossing, path: Int) -> Int {
  if crossing.path != path { 0 } else if crossing.is_upward { 1 } else { -1 }
}

spec fn is_covered(x: Int, spans: [Span]) -> Bool { spans.any(span => span.start <= x < span.end) }

spec fn are_apart(spans: [Span]) -> Bool {
  spans.all(span => span.start < span.end)
    and every next in 1..spans.size { spans[next - 1].end < spans[next].start }
}

fn extend(edit spans: List<Span>, span: Span) {
  proved require are_apart(spans) and span.start < span.end
  proved require every earlier in spans { earlier.end <= span.start }
  claim are_apart(spans) and every each in spans { each.end <= span.end }
  claim every x: Int {
    is_covered(x, spans) == (is_covered(x, old spans) or span.start <= x < span.end)
  }

  if spans.last() is some(last) and last.end == span.start {
    spans[spans.size - 1].end = span.end
  } else {
    spans.push(span)
  }
}
