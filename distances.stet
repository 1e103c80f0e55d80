// Breadth-first searches of the endless network.
part of periodic

// A site that a search has reached. It may be outside an Int's range on the way to one that isn't.
data Place { node: Int, cell: List<i128> }

// Returns how many sites are exactly 0, 1, … and `max_distance` steps from this node, which is the
// same in every cell. Crystallographers call it the node's coordination sequence.
pub fn Graph.counts_by_distance(self, node: Int, max_distance: Int) -> List<Int> fails Problem {
  check_node(node, @node_count)
  check_count(max_distance)

  // Edges go both ways, so a step changes the distance by at most 1 and older shells can be
  // dropped.
  var counts: List<Int> = [1], inner = Set<Place>(), shell = Set<Place>()
  shell.add(Place { node, cell: List.filled(@dimension, i128(0)) })
  for _ in 0..max_distance {
    outer = @next_shell(inner, shell)
    counts.push(outer.size)
    inner = replace(edit shell, outer)
  }

  counts
}

fn Graph.next_shell(self, inner: Set<Place>, shell: Set<Place>) -> Set<Place> {
  var outer = Set<Place>()
  for place in shell {
    @each_neighbor(place, (next, _) => {
      if not (inner.has(next) or outer.has(next) or shell.has(next)) { outer.add(next) }
    })
  }

  outer
}

// Visits each neighbor of a place, with the step that leads there. Most have been seen before, so
// they all borrow one Place, and only those that are kept get copied.
fn Graph.each_neighbor(self, place: Place, visit: fn(Place, Step)) {
  var next = copy place
  for exit in @exits[place.node] {
    next.node = exit.to
    for axis, at in place.cell { next.cell[axis] = at + exit.step.shift(@edges, axis) }
    visit(next, exit.step)
  }
}
