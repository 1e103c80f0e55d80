// What the two searches share: the places that they reach, and the way on from each.
part of periodic

// A site that a search has reached. It may be outside an Int's range on the way to one that isn't.
data Place { node: Int, cell: List<i128> }

spec fn Place.point(self) -> Point { Point { node: @node, cell: @cell } }

// No search takes more steps than this, since it counts them in a Size.
const max_search_steps = 1 << 56

// A search starts within 2^63 of 0 on each axis, and each step moves it by at most 2^63 more. So no
// place is further out than this, which is under 2^120 and leaves an i128 room for the next step.
const max_search_coordinate: i128 = (i128(max_search_steps) + 1) * (1 << 63)

// The point is in this graph, and is a site that a caller could name.
spec fn Graph.can_start(self, point: Point) -> Bool {
  @has_point(point) and all_fit_int(point.cell)
}

// The point is in this graph, and a step from it can't overflow an i128.
spec fn Graph.can_leave(self, point: Point) -> Bool {
  @has_point(point) and every at in point.cell { at.abs() <= max_search_coordinate }
}

// Visits each neighbor of a place, with the step that leads there. Most have been seen before, so
// they all borrow one Place, and only those that are kept get copied.
fn Graph.each_neighbor(self, place: Place, visit: fn(Place, Step)) {
  var next = copy place
  for exit in @exits[place.node] {
    next.node = exit.to
    for axis, at in place.cell { next.cell[axis] = at + exit.step.shift(@edges, axis) }
    visit(next, exit.step)
  }
}
