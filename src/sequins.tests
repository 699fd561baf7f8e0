type Close = Int where -150 <= it <= 150

test "each search finds what a look at every hole does, in the middle or at the format's edge" (
  drawn: List<(Close, Close, Bool)>,
  place: (Close, Close),
  clearance: Clearance,
) {
  middle = each(0, max_coordinate - 150, 150 - max_coordinate)
  holes = (drawn + drawn).map(((x, y, has_sequin)) => Hole {
    at: Point { x: middle + x, y: middle + y },
    thread: 1,
    is_joined: false,
    has_sequin,
  })

  gathered = Sequins(holes, clearance)
  centers = holes.filter(hole => hole.has_sequin).map(hole => hole.at)
  expect gathered.is_empty() == centers.is_empty()
  expect gathered.center_count() == Set.of(centers).size
  for at in holes.map(hole => hole.at) + [Point { x: middle + place.0, y: middle + place.1 }] {
    expect gathered.has_center_at(at) == centers.has(at)
    expect gathered.are_clear_of(at)
      == centers.all(center => center.distance_to(at) >= F64(clearance))
    square = gathered.within(at.x - clearance, at.x + clearance, at.y - clearance, at.y + clearance)
    expect Set.of(square) == Set.of(centers.filter(center => center.span_to(at) <= clearance))
  }
}
