type Close = Int where -300 <= it <= 300
type EarlyTurn = Turn where it <= 5
type Radius = Int where 0 <= it <= 200

test "the last visit near a place is the one that a search of them all finds" (
  drawn: List<(Close, Close, EarlyTurn)>,
  center: (Close, Close),
  radius: Radius,
  first: EarlyTurn,
) {
  var visits = Visits()
  for (x, y, turn) in drawn { visits.add(Visit { at: Point { x, y }, turn }) }
  turns = drawn
    .filter(((x, y, _)) => (x - center.0).pow(2) + (y - center.1).pow(2) < radius * radius)
    .map(((_, _, turn)) => u32(turn))
  expect visits.last_near(Point { x: center.0, y: center.1 }, radius, first)?.turn
    == turns.filter(turn => turn >= first).max()
}

test "a visit that's just the radius away isn't near" {
  var visits = Visits()
  visit = Visit { at: Point { x: each(-18, 18), y: each(-24, 24) }, turn: 0 }
  visits.add(visit)
  expect visits.last_near(geometry.origin, 30, first: 0) is none
  expect visits.last_near(geometry.origin, 31, first: 0) == visit
  expect visits.last_near(visit.at, 0, first: 0) is none
}
