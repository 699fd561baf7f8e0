// Finds the nearest place that's outside some discs of one size. A disc's edge is outside it.
part proofs/gaps

import ./geometry { Bounds, Coordinate, Length, Point, origin }

// Returns the gap in the room that's nearest to the origin, or none if the discs cover it all.
pub fn nearest(room: Bounds, discs: [Point], radius: Length) -> Point? {
  proved require room.has(origin)
  claim never panics
  claim if result is some(found) { room.has(found) and is_gap(found.x, found.y, discs, radius) }
  claim every other: Point {
    if room.has(other) and is_gap(other.x, other.y, discs, radius) {
      result is some(found) and rank(found) <= rank(other)
    }
  }

  var rising = copy discs
  rising.sort_by_int(disc => disc.y)
  var best: Point? = none
  for distance in 0..max(-room.low.y, room.high.y) + 1 {
    invariant is_best_of_rows(best, 1 - distance, distance - 1, room, rising, radius)

    if best is some(found) and rank(found).0 < distance * distance { break }
    best = better(best, nearest_in_row(-distance, room, rising, radius))
    if distance > 0 {
      best = better(best, nearest_in_row(distance, room, rising, radius))
    }
  }

  best
}

pub spec fn is_gap(x: Int, y: Int, discs: [Point], radius: Int) -> Bool {
  every disc in discs { is_outside(x, y, disc, radius) }
}

pub spec fn is_outside(x: Int, y: Int, disc: Point, radius: Int) -> Bool {
  (x - disc.x) * (x - disc.x) + (y - disc.y) * (y - disc.y) >= radius * radius
}

pub spec fn is_rising(points: [Point]) -> Bool {
  every later in 0..points.size {
    every earlier in 0..later { points[earlier].y <= points[later].y }
  }
}

// The nearest place comes first, then the lowest, and then the leftmost.
pub fn rank(place: Point) -> (Int, Int, Int) {
  (place.x * place.x + place.y * place.y, place.y, place.x)
}

fn better(first: Point?, second: Point?) -> Point? {
  one = first else return second
  other = second else return first
  if rank(other) < rank(one) { other } else { one }
}

// A room can have millions of places, so each row is crossed a disc at a time.
fn nearest_in_row(y: Coordinate, room: Bounds, rising: [Point], radius: Length) -> Point? {
  proved require room.has(origin) and is_rising(rising)
  claim is_best_of_rows(result, y, y, room, rising, radius)

  if not room.low.y <= y <= room.high.y { return none }
  spans = spans_in_row(y, rising, radius)
  mirrored = spans.map(span => Span { low: -span.high, high: -span.low })
  prove every x: Reach { is_covered(-x, mirrored) == is_covered(x, spans) }
  left = -first_uncovered(mirrored)
  right = first_uncovered(spans)

  better(
    if left >= room.low.x { Point { x: left, y } } else { none },
    if right <= room.high.x { Point { x: right, y } } else { none },
  )
}

// Returns the points from one height to another, given a list that's sorted by height.
pub fn in_rows(rising: [Point], low: Int, high: Int) -> [Point] {
  proved require is_rising(rising)
  claim every point in result { rising.has(point) and low <= point.y <= high }
  claim every point in rising {
    if low <= point.y <= high { result.has(point) }
  }

  above = rising[rising.partition_point(point => point.y < low)..]
  above[..above.partition_point(point => point.y <= high)]
}

// The places in a row that one disc covers, including both ends.
data Span { low: Reach, high: Reach }
type Reach = Int where -100_000 <= it <= 100_000  // A coordinate and a radius.

fn spans_in_row(y: Coordinate, rising: [Point], radius: Length) -> List<Span> {
  proved require is_rising(rising)
  claim every x: Int { is_covered(x, result) != is_gap(x, y, rising, radius) }

  in_rows(rising, y - radius, y + radius).filter_map(disc => span_of(disc, y, radius))
}

fn span_of(disc: Point, y: Coordinate, radius: Length) -> Span? {
  claim every x: Int {
    (result is some(span) and span.low <= x <= span.high) != is_outside(x, y, disc, radius)
  }

  spare = radius * radius - (y - disc.y) * (y - disc.y)
  if spare <= 0 { return none }
  half = (spare - 1).isqrt()
  Span { low: disc.x - half, high: disc.x + half }
}

// Returns the first place from 0 up that's in none of the spans.
fn first_uncovered(take spans: List<Span>) -> Int {
  claim 0 <= result <= 100_001 and not is_covered(result, old spans)
  claim every x in 0..result { is_covered(x, old spans) }

  spans.sort_by_int(span => span.low)
  var x = 0
  for done, span in spans {
    invariant 0 <= x <= 100_001 and not is_covered(x, spans[..done])

    if span.low <= x <= span.high { x = span.high + 1 }
  }

  x
}
