// Why the search in `nearest` misses no gap.
part of gaps

// No gap in these rows of the room comes before it. It's a gap in the room, if it's anything.
spec fn is_best_of_rows(
  best: Point?,
  low: Int,
  high: Int,
  room: Bounds,
  discs: [Point],
  radius: Int,
) -> Bool {
  (best is none
      or (best is some(found) and room.has(found) and is_gap(found.x, found.y, discs, radius)))
    and every other: Point {
      if low <= other.y <= high and room.has(other) and is_gap(other.x, other.y, discs, radius) {
        best is some(found) and rank(found) <= rank(other)
      }
    }
}

spec fn is_covered(x: Int, spans: [Span]) -> Bool { spans.any(span => span.low <= x <= span.high) }

pub proof fn far_is_outside(x: Int, y: Int, disc: Point, radius: Length) {
  require (x - disc.x).abs() >= radius or (y - disc.y).abs() >= radius
  claim is_outside(x, y, disc, radius)
}
