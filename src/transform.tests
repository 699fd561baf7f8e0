import ./testing/designs { compiled, fan }

test "a mirror image has each stitch and sequin on the other side" {
  source = compiled("move 1 2; line 3 2; sequin -3276.7 5")
  expect mirrored(source, :horizontal) == compiled("move -1 2; line -3 2; sequin 3276.7 5")
  expect mirrored(source, :vertical) == compiled("move 1 -2; line 3 -2; sequin -3276.7 -5")
}

test "a thousand tiny stitches are scaled without drift" {
  holes = scaled(compiled("running 0.1; move 0 0; line 100 0"), 133.3).holes
  expect holes.size == 1001 and holes[1000].at == Point { x: 1333, y: 0 }
}

test "holes that shrink into one are merged, but sequins are kept" {
  holes = scaled(compiled("move 0 0; line 9 0; sequin 9 1; sequin 9 2"), 0.01).holes
  expect holes.map(hole => hole.has_sequin) == [false, true, true]
}

test "a left and a right panel still match after scaling" (hole: Hole, flip: Flip) {
  source = Design { ..compiled("sequin 0 0"), holes: [hole] }
  expect scaled(mirrored(source, flip), 50) == mirrored(scaled(source, 50), flip)
}

test "a design can't grow past the format's range" {
  expect scaled(compiled("sequin 1000 0"), 327.67) == compiled("sequin 3276.7 0")
  expect scaled(compiled("sequin 1000 0"), 327.68) fails TooLarge {}
  expect scaled(compiled("sequin 3000 0"), 90_000_000_000_000_000) fails TooLarge {}
}

test "enlarged stitches can be divided again, and jumps aren't" {
  enlarged = scaled(compiled("move 0 0; line 5 0; sequin 9 9"), 300)
  expect with_stitches_divided(enlarged, 25) == compiled("move 0 0; line 15 0; sequin 27 27")
}

type Near = Int where -400 <= it <= 400
type Short = Int where 1 <= it <= 127

test "a divided stitch keeps its line and its color, in the fewest parts that are short enough" (
  from: (Near, Near),
  to: (Near, Near),
  length: Short,
) {
  first = Hole { at: Point { x: from.0, y: from.1 }, thread: 1, is_joined: false }
  last = Hole { ..first, at: Point { x: to.0, y: to.1 }, is_joined: true }
  holes =
    with_stitches_divided(Design { ..compiled("sequin 0 0"), holes: [first, last] }, length).holes
  (dx, dy, parts) = (to.0 - from.0, to.1 - from.1, holes.size - 1)
  expect holes[0] == first and holes[parts] == last
  expect parts == 1 or ((parts - 1) * length).pow(2) < dx * dx + dy * dy
  expect (parts * length).pow(2) >= dx * dx + dy * dy or parts == max(dx.abs(), dy.abs())
  for done in 1..parts {
    expect holes[done] == Hole { ..last, at: holes[done].at }
    expect holes[done].at != holes[done - 1].at
    expect ((holes[done].at.x - from.0) * parts - dx * done).abs() < parts
    expect ((holes[done].at.y - from.1) * parts - dy * done).abs() < parts
  }
}

type Close = Int where -90 <= it <= 90

test "sequins only take away the new holes that are too near them" (
  drawn: List<(Close, Close, Bool)>,
  length: Short,
) {
  start = compiled("move 0 0; line 1 0")
  holes = start.holes + drawn.map(((x, y, has_sequin)) => Hole {
    at: Point { x, y },
    thread: 1,
    is_joined: true,
    has_sequin,
  })

  var expected: List<Hole> = [holes[0]]
  for index in 1..holes.size {
    plain = holes[index - 1..index + 1].map(hole => Hole { ..hole, has_sequin: false })
    divided = with_stitches_divided(Design { ..start, holes: plain }, length).holes
    expected.append(
      divided[1..divided.size - 1].filter(
        added => holes.all(hole => not hole.has_sequin or hole.at.distance_to(added.at) >= 30.0)
      )
    )
    expected.push(holes[index])
  }

  expect with_stitches_divided(Design { ..start, holes }, length).holes == expected
}

test "a new hole may be just 3 mm from a sequin, even one that's dropped later" {
  (y, count) = each(("3", 4), ("2.9", 3))
  source = compiled("running 10; move -5 0; line 5 0; sequin 0 {y}")
  expect with_stitches_divided(source, 50).holes.size == count
}

test "dividing the enlarged fan's stitches adds no hole in its sequins" {
  enlarged = scaled(fan(), 150)
  before = Set.of(enlarged.holes.map(hole => hole.at))
  added = with_stitches_divided(enlarged, 25).holes.filter(hole => not before.has(hole.at))
  expect not added.is_empty()
  expect enlarged.holes.count(
    sequin => sequin.has_sequin and added.any(hole => hole.at.distance_to(sequin.at) < 30.0)
  ) == 0
}
