// What adding one leg does to a route.
part of periodic

spec fn has_leg_added(after: [Leg], before: [Leg], steps: [Step], count: Integer) -> Bool {
  if steps.size == 0 or count.value() == 0 { return after == before }
  last = after.last() else return false
  after == before + [last]
    and last.times.value() == count.value().abs()
    and last.steps == if count.value() < 0 { walks.undone(steps) } else { steps }
}

proof fn leg_joins(
  edges: [Edge],
  from: Int,
  before: [Leg],
  middle: Int,
  steps: [Step],
  count: Integer,
  to: Int,
  after: [Leg],
) {
  require are_joined(edges, from, before, middle), walks.is_walk(edges, middle, steps, to)
  require has_leg_added(after, before, steps, count), count.value() == 1 or middle == to
  claim are_joined(edges, from, after, to)
  claim every axis: Int {
    route_offset(edges, after, axis)
      == route_offset(edges, before, axis) + count.value() * walks.net_offset(edges, steps, axis)
  }

  if steps.size > 0 and count.value() != 0 { walks.walk_reverses(edges, middle, steps, to) }
}
