// Finds when the needle last goes down near a place, among millions of holes.
import ./geometry { Length, Point }
import ./positions { Turn }

pub data Visit { at: Point, turn: Turn }

// The cloth is ruled into squares, so that a search only looks at a few of the visits.
pub type Visits { squares: Map<(Int, Int), Square> }
  claim every key, square in @squares {
    every visit in square.visits { square_of(visit.at) == key }
  }

type Square { last_turn: Turn, visits: List<Visit> = [] }
  claim every visit in @visits { visit.turn <= @last_turn }

const side = 64

fn square_of(at: Point) -> (Int, Int) { (at.x.floor_div(side), at.y.floor_div(side)) }

pub fn Visits.new() -> Visits {
  claim every visit: Visit { not result.has(visit) }

  Visits { squares: Map() }
}

pub spec fn Visits.has(self, visit: Visit) -> Bool {
  @squares.get(square_of(visit.at)) is some(square) and square.visits.has(visit)
}

pub fn Visits.add(edit self, visit: Visit) {
  claim every other: Visit { @has(other) == (other == visit or (old self).has(other)) }

  edit square = @squares.get_or_insert(square_of(visit.at), Square { last_turn: visit.turn })
  square.last_turn = max(square.last_turn, visit.turn)
  square.visits.push(visit)
}

// Returns one of the last visits that are nearer to `center` than the radius, from turn `first` on.
pub fn Visits.last_near(self, center: Point, radius: Length, first: Int) -> Visit? {
  claim never panics
  claim if result is some(last) {
    @has(last) and last.turn >= first and is_near(last.at, center, radius)
  }

  claim every visit: Visit {
    if @has(visit) and visit.turn >= first and is_near(visit.at, center, radius) {
      result is some(last) and visit.turn <= last.turn
    }
  }

  (left, right) = ((center.x - radius).floor_div(side), (center.x + radius).floor_div(side))
  (bottom, top) = ((center.y - radius).floor_div(side), (center.y + radius).floor_div(side))
  var last: Visit? = none
  for row in bottom..top + 1 {
    for column in left..right + 1 {
      invariant @is_last_before(last, row, column, center, radius, first)

      square = @squares.get((column, row)) else continue
      wanted = if last is some(found) { Int(found.turn) + 1 } else { first }
      if square.last_near(center, radius, wanted) is some(later) { last = later }
    }
  }

  last
}

fn Square.last_near(self, center: Point, radius: Length, first: Int) -> Visit? {
  claim if result is some(last) {
    @visits.has(last) and last.turn >= first and is_near(last.at, center, radius)
  }

  claim every visit in @visits {
    if visit.turn >= first and is_near(visit.at, center, radius) {
      result is some(last) and visit.turn <= last.turn
    }
  }

  var last: Visit? = none, wanted = first
  for visit in @visits {
    invariant wanted == if last is some(found) { Int(found.turn) + 1 } else { first }

    if wanted > @last_turn { break }
    if visit.turn >= wanted and visit.at.is_nearer_than(radius, center) {
      last = visit
      wanted = visit.turn + 1
    }
  }

  last
}

pub spec fn is_near(at: Point, center: Point, radius: Length) -> Bool {
  claim if result {
    (at.x - center.x).abs() < radius and (at.y - center.y).abs() < radius
  }

  (dx, dy) = (at.x - center.x, at.y - center.y)
  dx * dx + dy * dy < radius * radius
}

// It's the search's answer for the squares below that row, and those in it before that column.
spec fn Visits.is_last_before(
  self,
  last: Visit?,
  row: Int,
  column: Int,
  center: Point,
  radius: Length,
  first: Int,
) -> Bool {
  (last is none
      or (last is some(found)
        and @has(found)
        and found.turn >= first
        and is_near(found.at, center, radius)))
    and every visit: Visit {
      (x, y) = square_of(visit.at)
      if (y < row or (y == row and x < column))
          and @has(visit)
          and visit.turn >= first
          and is_near(visit.at, center, radius) {
        last is some(found) and visit.turn <= found.turn
      }
    }
}
