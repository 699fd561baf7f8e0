// Where a design's sequins are. A hole that's too near one cracks it, and can break the needle.
import ./cloth { is_off_sequins, is_sequin_center, offset_of }
import ./design { Hole }
import ./gaps { is_outside }
import ./geometry { Point, max_coordinate }
import ./machine { Offset }

// How far from a sequin's center the needle has to keep. It applies to a split's marks, to the
// files after the one that drops the sequin, and to the holes that divide a long stitch.
pub type Clearance = Int where 0 <= it <= 200

// The centers are kept in level bands, so that a search only looks at a few among millions.
pub type Sequins { bands: List<Band>, pub readonly clearance: Clearance }
  claim @bands.size == band_count
    and every number, band in @bands { band.centers.all(center => band_of(center.y) == number) }

const band_height = 64
const band_count = band_of(max_coordinate) + 1

fn band_of(y: Reach) -> Int { (y + max_coordinate).floor_div(band_height) }

// A search can reach beyond the format's range, as a mark can.
pub type Reach = Int where -100_000 <= it <= 100_000

pub fn Sequins.new(holes: [Hole], clearance: Clearance) -> Sequins {
  claim result.are_those_of(holes, clearance)

  var bands = List<Band>()
  for centers in take centers_by_band(holes) { bands.push(Band(centers)) }

  Sequins { bands, clearance }
}

fn centers_by_band(holes: [Hole]) -> List<List<Point>> {
  claim lists_centers(result, holes)

  var bands = List.filled(band_count, List<Point>())
  for hole in holes {
    if not hole.has_sequin { continue }
    edit centers = bands[band_of(hole.at.y)]
    if centers.last() != hole.at { centers.push(hole.at) }  // A repeat would only slow the sort.
  }

  bands
}

pub fn Sequins.is_empty(self) -> Bool {
  claim if result {
    every at: Point { not @has(at) }
  }

  @bands.all(band => band.centers.is_empty())
}

pub fn Sequins.center_count(self) -> Int { @bands.sum(band => band.centers.size) }

pub fn Sequins.has_center_at(self, at: Point) -> Bool {
  claim result == @has(at)

  @in_band(band_of(at.y), at.x, at.x).has(at)
}

// Whether a hole there would keep the clearance from all of them.
pub fn Sequins.are_clear_of(self, at: Point) -> Bool {
  claim result == @miss(offset_of(at))

  for number in band_of(at.y - @clearance)..band_of(at.y + @clearance) + 1 {
    invariant every center: Point {
      if @has(center) and band_of(center.y) < number and at.span_to(center) <= @clearance {
        is_outside(at.x, at.y, center, @clearance)
      }
    }

    beside = @in_band(number, at.x - @clearance, at.x + @clearance)
    if beside.any(center => at.is_nearer_than(@clearance, center)) { return false }
  }

  prove every center: Point {
    if at.span_to(center) > @clearance { is_outside(at.x, at.y, center, @clearance) }
  }

  true
}

// Returns the centers in a rectangle, including its edges.
pub fn Sequins.within(self, left: Reach, right: Reach, bottom: Reach, top: Reach) -> List<Point> {
  claim every at: Point {
    result.has(at) == (@has(at) and left <= at.x <= right and bottom <= at.y <= top)
  }

  var found = List<Point>()
  for number in band_of(bottom)..band_of(top) + 1 {
    invariant every at: Point {
      found.has(at)
        == (@has(at) and left <= at.x <= right and bottom <= at.y <= top and band_of(at.y) < number)
    }

    found.append(@in_band(number, left, right).filter(center => bottom <= center.y <= top))
  }

  found
}

fn Sequins.in_band(self, number: Int, left: Reach, right: Reach) -> [Point] {
  claim every at: Point {
    result.has(at) == (@has(at) and band_of(at.y) == number and left <= at.x <= right)
  }

  band = @bands.get(number) else return []
  rest = band.centers[band.centers.partition_point(center => center.x < left)..]
  rest[..(rest.find_where(center => center.x > right) else rest.size)]
}

// Its centers are listed from left to right.
type Band { centers: List<Point> }
  claim every later in 0..@centers.size {
    every earlier in 0..later { @centers[earlier].x <= @centers[later].x }
  }

// Shrinking a design can put millions of sequins in one place, so each place is listed once.
fn Band.new(take centers: List<Point>) -> Band {
  claim every at: Point { result.centers.has(at) == (old centers).has(at) }

  centers.sort_by_int(center => center.x * band_height + center.y.floor_mod(band_height))
  centers.dedup()
  Band { centers }
}

pub spec fn Sequins.has(self, at: Point) -> Bool {
  @bands.get(band_of(at.y)) is some(band) and band.centers.has(at)
}

pub spec fn Sequins.miss(self, place: Offset) -> Bool {
  every center: Point {
    if @has(center) { is_outside(place.x, place.y, center, @clearance) }
  }
}

pub spec fn Sequins.are_those_of(self, holes: [Hole], clearance: Int) -> Bool {
  claim if result {
    every place: Offset { @miss(place) == is_off_sequins(place, holes, clearance) }
  }

  @clearance == clearance and every at: Point { @has(at) == is_sequin_center(offset_of(at), holes) }
}

spec fn lists_centers(bands: [List<Point>], holes: [Hole]) -> Bool {
  bands.size == band_count and every number, centers in bands {
    every at: Point {
      centers.has(at) == (band_of(at.y) == number and is_sequin_center(offset_of(at), holes))
    }
  }
}
