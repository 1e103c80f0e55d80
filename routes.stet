// Paths that are worked out from a piece's loops, for sites that are too far apart to search.
part of periodic

// Some steps to take `times` times over. There's at least one step, and `times` is at least 1.
pub data Leg is Bytes { steps: List<Step>, times: Integer }

Leg is Shown {
  fn text(self) -> Text {
    claim never panics except ["deep recursion"]

    "Leg \{ steps: {@steps}, times: {@times} }"
  }
}

// The legs follow on from each other, and only a loop is repeated.
spec fn are_joined(edges: [Edge], from: Int, legs: [Leg], to: Int) -> Bool {
  last = legs.last() else return from == to
  first_step = last.steps.first() else return false
  middle = walks.tail(edges, first_step)
  are_joined(edges, from, legs[..legs.size - 1], middle)
    and walks.is_walk(edges, middle, last.steps, to)
    and (last.times.value() == 1 or (last.times.value() > 1 and middle == to))
}

spec fn route_offset(edges: [Edge], legs: [Leg], axis: Int) -> Int {
  legs.sum(leg => leg.times.value() * walks.net_offset(edges, leg.steps, axis))
}

// Returns a path as a few legs to take in order, or none if the sites aren't connected. It doesn't
// search, so distance costs nothing, but the path may be much longer than the shortest one.
pub fn Graph.route(self, from: Site, to: Site) -> List<Leg>? fails Problem {
  claim succeeds == (@has_point(from.point()) and @has_point(to.point()))
  claim if succeeds {
    (result is not none) == walks.has_path(@edges, from.point(), to.point())
  }

  claim if succeeds and result is some(legs) {
    are_joined(@edges, from.node, legs, to.node) and every axis in 0..@dimension {
      route_offset(@edges, legs, axis) == to.cell[axis] - from.cell[axis]
    }
  }

  claim terminates
  claim never panics except ["deep recursion"]

  if not @is_connected(from, to) { return none }

  generators = @repeats[@forest.tree_of[from.node]].generators
  offsets = generators.map(edge => vector.of(@loops[edge].offset))
  gap = @gap(from, to)
  proof gap_decides(self, from, to, vector.values(gap))
  proof generators_suffice(self, from.node, lattice.matrix(offsets), vector.values(gap))

  // The sites are connected, so this is never none. The second claim holds the generators to that.
  counts = try lattice.combination(offsets, gap)

  // The route climbs to the root, goes round each loop from there, and comes down again.
  spec root = @root_of(from.node)
  var legs = List<Leg>()
  once = Integer.from_int(1)
  climb = @steps_up(from.node)
  add_leg(edit legs, climb, once)
  proof leg_joins(@edges, from.node, [], from.node, climb, once, root, legs)
  spec (rows, times) = (lattice.matrix(offsets), vector.values(counts))
  spec var lapped = span.zero(@dimension)
  for at, edge in generators {
    invariant lapped.size == @dimension, span.is_sum(rows[..at], times[..at], lapped)
    invariant every axis, home in @homes[from.node] {
      route_offset(@edges, legs, axis) == lapped[axis] - home
    }

    spec before = legs
    lap = @loop_through(edge)
    add_leg(edit legs, lap, counts[at])
    proof leg_joins(@edges, from.node, before, root, lap, counts[at], root, legs)
    prove rows[at] == @loops[edge].offset
    proof products.sum_grows(rows, times[..at], lapped, times[at])
    spec lapped = span.plus(lapped, times[at], rows[at])
  }

  spec before = legs
  descent = @steps_down(to.node)
  add_leg(edit legs, descent, once)
  proof leg_joins(@edges, from.node, before, root, descent, once, to.node, legs)
  legs
}

// The loop that an edge closes, from its root and back again.
fn Graph.loop_through(self, edge: Int) -> List<Step> {
  spec root = @root_of(@edges[edge].from)

  proved require 0 <= edge < @edges.size
  claim walks.is_walk(@edges, root, result, root)
    and walks.adds_up_to(@edges, result, @loops[edge].offset)

  Edge { from, to, .. } = @edges[edge]
  (down, across, up) = (@steps_down(from), [Step { edge }], @steps_up(to))
  proof walks.walks_join(@edges, root, down, from, across, to)
  proof walks.walks_join(@edges, root, down + across, to, up, root)
  down + across + up
}

// The steps from a node's root down to that node.
fn Graph.steps_down(self, node: Int) -> List<Step> {
  proved require 0 <= node < @node_count
  claim walks.is_walk(@edges, @root_of(node), result, node)
    and walks.adds_up_to(@edges, result, @homes[node])

  up = @steps_up(node)
  proof walks.walk_reverses(@edges, node, up, @root_of(node))
  unit.way_back(up)
}

fn Graph.steps_up(self, node: Int) -> List<Step> {
  proved require 0 <= node < @node_count
  claim walks.is_walk(@edges, node, result, @root_of(node))
  claim every axis, home in @homes[node] { walks.net_offset(@edges, result, axis) == -home }

  var steps = List<Step>(), at = node
  while @forest.branches[at] is some(branch) {
    invariant 0 <= at < @node_count and @forest.tree_of[at] == @forest.tree_of[node]
    invariant walks.is_walk(@edges, node, steps, at)
    invariant every axis, home in @homes[node] {
      walks.net_offset(@edges, steps, axis) == @homes[at][axis] - home
    }

    decreases @forest.rank[at]

    steps.push(branch.step.reversed())
    at = branch.parent
  }

  steps
}

// A negative count means going round the other way.
fn add_leg(edit legs: List<Leg>, steps: [Step], count: Integer) {
  claim has_leg_added(legs, old legs, steps, count)

  if steps.is_empty() or count.is_zero() { return }
  way = if count.negative { unit.way_back(steps) } else { copy steps }
  legs.push(Leg { steps: way, times: count.abs() })
}
