// Divides a move of any length into the short steps that the machine can make.
import ./geometry { Point }

pub const max_step = 127

pub type Delta = Int where -max_step <= it <= max_step
pub data Step { dx: Delta, dy: Delta }

pub const in_place = Step { dx: 0, dy: 0 }

// Returns the fewest even steps that lead from one point to the other, and at least one.
pub fn between(from: Point, to: Point) -> List<Step> {
  claim never panics
  claim result.size >= 1

  // The steps add up exactly.
  claim from.x + total_dx(result) == to.x and from.y + total_dy(result) == to.y

  // No step overshoots or strays, which could take the needle out of its hoop.
  claim every done in 0..=result.size { ends_between(result[..done], from, to) }

  // They're as few as can be, and keep to the straight line.
  claim result.size == fewest_steps(from, to)
  claim every done in 0..=result.size { is_on_line(result[..done], from, to) }

  count = max(from.span_to(to).ceil_div(max_step), 1)
  var steps = List<Step>(), at = from
  for done in 0..count {
    invariant steps.size == done and at == from.toward(to, done, count)
    invariant from.x + total_dx(steps) == at.x and from.y + total_dy(steps) == at.y
    invariant every earlier in 0..=done { ends_between(steps[..earlier], from, to) }
    invariant every earlier in 0..=done { is_on_line(steps[..earlier], from, to) }

    next = from.toward(to, done + 1, count)
    steps.push(Step { dx: next.x - at.x, dy: next.y - at.y })
    at = next
  }

  steps
}

pub spec fn total_dx(steps: [Step]) -> Int { steps.sum(step => step.dx) }
pub spec fn total_dy(steps: [Step]) -> Int { steps.sum(step => step.dy) }

pub spec fn ends_between(steps: [Step], from: Point, to: Point) -> Bool {
  min(from.x, to.x) <= from.x + total_dx(steps) <= max(from.x, to.x)
    and min(from.y, to.y) <= from.y + total_dy(steps) <= max(from.y, to.y)
}

pub spec fn fewest_steps(from: Point, to: Point) -> Int {
  claim result >= 1

  max(max((to.x - from.x).abs(), (to.y - from.y).abs()).ceil_div(max_step), 1)
}

// How much of a distance is covered by `done` of its `count` even steps, rounded down.
pub spec fn share(distance: Int, done: Int, count: Int) -> Int {
  if count < 1 { 0 } else { (distance * done).floor_div(count) }
}

pub spec fn is_on_line(steps: [Step], from: Point, to: Point) -> Bool {
  total_dx(steps) == share(to.x - from.x, steps.size, fewest_steps(from, to))
    and total_dy(steps) == share(to.y - from.y, steps.size, fewest_steps(from, to))
}
