// Why a route can always be found, and what adding one leg does to it.
part of periodic

proof fn generators_suffice(graph: Graph, node: Int, offsets: [List<Int>], gap: [Int]) {
  require 0 <= node < graph.node_count, gap.size == graph.dimension
  require offsets
    == loops.offsets_at(graph.loops, graph.repeats[graph.forest.tree_of[node]].generators)
  require span.spans(graph.basis_at(node), gap)
  claim span.spans(offsets, gap)

  laps = span.Vectors { all: offsets }
  span.spans_itself(laps.all)
  span.spans_through(laps.all, graph.basis_at(node), gap)
}

spec fn has_leg_added(after: [Leg], before: [Leg], steps: [Step], count: Integer) -> Bool {
  if steps.size == 0 or count.value() == 0 { return after == before }
  last = after.last() else return false
  after == before + [last]
    and last.times.value() == count.value().abs()
    and last.steps == if count.value() < 0 { walks.undone(steps) } else { steps }
}

proof fn leg_joins(
  edges: [Edge],
  from: Int,
  before: [Leg],
  middle: Int,
  steps: [Step],
  count: Integer,
  to: Int,
  after: [Leg],
) {
  require are_joined(edges, from, before, middle), walks.is_walk(edges, middle, steps, to)
  require has_leg_added(after, before, steps, count), count.value() == 1 or middle == to
  claim are_joined(edges, from, after, to)
  claim every axis: Int {
    route_offset(edges, after, axis)
      == route_offset(edges, before, axis) + count.value() * walks.net_offset(edges, steps, axis)
  }

  if steps.size > 0 and count.value() != 0 { walks.walk_reverses(edges, middle, steps, to) }
}
