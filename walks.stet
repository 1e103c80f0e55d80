// What it means for steps to form a path. Claims use these words, and the code never does.
import ./cell { Edge, Step }

pub spec fn edge_of(edges: [Edge], step: Step) -> Edge {
  edges.get(step.edge) else Edge { from: -1, to: -1, offset: [] }
}

pub spec fn tail(edges: [Edge], step: Step) -> Int {
  if step.is_backward { edge_of(edges, step).to } else { edge_of(edges, step).from }
}

pub spec fn head(edges: [Edge], step: Step) -> Int {
  if step.is_backward { edge_of(edges, step).from } else { edge_of(edges, step).to }
}

pub spec fn step_offset(edges: [Edge], step: Step, axis: Int) -> Int {
  offset = edge_of(edges, step).offset.get(axis) else 0
  if step.is_backward { -offset } else { offset }
}

pub spec fn net_offset(edges: [Edge], steps: [Step], axis: Int) -> Int {
  steps.sum(step => step_offset(edges, step, axis))
}

// The step is along a real edge, from one of these nodes to the other.
pub spec fn is_step(edges: [Edge], from: Int, step: Step, to: Int) -> Bool {
  0 <= step.edge < edges.size and tail(edges, step) == from and head(edges, step) == to
}

// The steps are along real edges, and each starts at the node where the one before it ended.
pub spec fn is_walk(edges: [Edge], from: Int, steps: [Step], to: Int) -> Bool {
  last = steps.last() else return from == to
  middle = tail(edges, last)
  is_walk(edges, from, steps[..steps.size - 1], middle) and is_step(edges, middle, last, to)
}

// A walk of any length, even one that no list could hold.
pub spec data Walk { steps: List<Step> }

// A site as the claims see it. Its cell may be outside any integer type's range.
pub spec data Point { node: Int, cell: List<Int> }

// The steps go from one point's node to the other's, and their offsets add up to the displacement.
pub spec fn is_path(edges: [Edge], from: Point, steps: [Step], to: Point) -> Bool {
  is_walk(edges, from.node, steps, to.node)
    and from.cell.size == to.cell.size
    and every axis in 0..from.cell.size {
      net_offset(edges, steps, axis) == to.cell[axis] - from.cell[axis]
    }
}

// Some path joins the two points.
pub spec fn has_path(edges: [Edge], from: Point, to: Point) -> Bool {
  opaque
  any walk: Walk { is_path(edges, from, walk.steps, to) }
}

pub spec fn undone(steps: [Step]) -> [Step] {
  steps.reversed().map(step => Step { edge: step.edge, is_backward: not step.is_backward })
}

pub proof fn walks_join(
  edges: [Edge],
  from: Int,
  first: [Step],
  middle: Int,
  second: [Step],
  to: Int,
) {
  require is_walk(edges, from, first, middle), is_walk(edges, middle, second, to)
  claim is_walk(edges, from, first + second, to)
  claim every axis: Int {
    net_offset(edges, first + second, axis)
      == net_offset(edges, first, axis) + net_offset(edges, second, axis)
  }

  if second.last() is some(last) {
    walks_join(edges, from, first, middle, second[..second.size - 1], tail(edges, last))
  }
}

pub proof fn walk_reverses(edges: [Edge], from: Int, steps: [Step], to: Int) {
  require is_walk(edges, from, steps, to)
  claim is_walk(edges, to, undone(steps), from)
  claim every axis: Int {
    net_offset(edges, undone(steps), axis) == -net_offset(edges, steps, axis)
  }

  if steps.last() is some(last) {
    earlier = steps[..steps.size - 1]
    back = Step { edge: last.edge, is_backward: not last.is_backward }
    walk_reverses(edges, from, earlier, tail(edges, last))
    walks_join(edges, to, [back], tail(edges, last), undone(earlier), from)
    prove undone(steps) == [back] + undone(earlier)
  }
}

pub spec fn adds_up_to(edges: [Edge], steps: [Step], offset: [Int]) -> Bool {
  every axis, n in offset { net_offset(edges, steps, axis) == n }
}

// Some walk goes from one node to the other, and ends this many cells from where it began.
pub spec fn reaches(edges: [Edge], from: Int, to: Int, offset: [Int]) -> Bool {
  opaque
  any walk: Walk {
    is_walk(edges, from, walk.steps, to) and adds_up_to(edges, walk.steps, offset)
  }
}

// Some walk goes from one node to the other, in whichever cell.
pub spec fn has_walk(edges: [Edge], from: Int, to: Int) -> Bool {
  opaque
  any walk: Walk { is_walk(edges, from, walk.steps, to) }
}

// Each step that starts at a node, in the order of the edges. An edge to itself gives two.
pub spec fn steps_out(edges: [Edge], node: Int) -> [Step] {
  require edges.size <= Size.max_items()
  claim every step: Step { result.has(step) == can_take(edges, node, step) }

  last = edges.last() else return []
  edge = edges.size - 1
  steps_out(edges[..edge], node)
    + (if last.from == node { [Step { edge }] } else { [] })
    + (if last.to == node { [Step { edge, is_backward: true }] } else { [] })
}

pub spec fn can_take(edges: [Edge], node: Int, step: Step) -> Bool {
  0 <= step.edge < edges.size and tail(edges, step) == node
}

// Where a step leads.
pub spec fn after(edges: [Edge], start: Point, step: Step) -> Point {
  opaque

  claim result.node == head(edges, step) and result.cell.size == start.cell.size
  claim every axis, at in start.cell { result.cell[axis] == at + step_offset(edges, step, axis) }

  cell =
    range_list(0, start.cell.size).map(axis => start.cell[axis] + step_offset(edges, step, axis))
  Point { node: head(edges, step), cell }
}

// Some path of at most this many steps joins the points.
pub spec fn is_within(edges: [Edge], from: Point, to: Point, distance: Int) -> Bool {
  opaque

  claim if result { distance >= 0 }

  any walk: Walk {
    walk.steps.size <= distance and is_path(edges, from, walk.steps, to)
  }
}

// The shortest path between the points has just this many steps.
pub spec fn is_at(edges: [Edge], from: Point, to: Point, distance: Int) -> Bool {
  is_within(edges, from, to, distance) and not is_within(edges, from, to, distance - 1)
}

pub spec data Points { all: List<Point> }

// Just `count` different points are at this distance.
pub spec fn has_count(edges: [Edge], from: Point, distance: Int, count: Int) -> Bool {
  opaque
  any points: Points {
    points.all.size == count and are_all_at(edges, from, points.all, distance)
  }
}

pub spec fn are_all_at(edges: [Edge], from: Point, points: [Point], distance: Int) -> Bool {
  points.all_distinct(point => point)
    and every point: Point { points.has(point) == is_at(edges, from, point, distance) }
}
