// Finds the parts of a row that are inside a shape and outside its cutouts.

// Where a path crosses the row. Path 0 is the shape's outline, and the others are its cutouts.
pub data Crossing { at: Int, path: Size, is_upward: Bool }

// It includes its start, and not its end.
pub data Span { start: Int, end: Int }

// Returns them from left to right. Each path has to cross downward as often as it does upward.
pub fn filled_spans(take crossings: List<Crossing>, path_count: Size) -> List<Span> {
  crossings.sort_by_int(crossing => crossing.at)

  // Each path has its own count, or cutouts drawn in opposite directions would cancel out.
  var windings = List.filled(path_count, 0), cutouts_around = 0, spans = List<Span>()
  for index in 1..crossings.size {
    crossing = crossings[index - 1]
    if crossing.path > 0 and windings[crossing.path] == 0 { cutouts_around += 1 }
    windings[crossing.path] += if crossing.is_upward { 1 } else { -1 }
    if crossing.path > 0 and windings[crossing.path] == 0 { cutouts_around -= 1 }

    end = crossings[index].at
    if windings[0] != 0 and cutouts_around == 0 and crossing.at < end {
      extend(edit spans, Span { start: crossing.at, end })
    }
  }

  spans
}

fn extend(edit spans: List<Span>, span: Span) {
  if spans.last() is some(last) and last.end == span.start {
    spans[spans.size - 1].end = span.end
  } else {
    spans.push(span)
  }
}
