// Describing the same network with its nodes in other cells.
part of periodic

// Returns the same network, in which this node's site that was in cell `shift` is in cell 0. So
// what was the node's cell c is now c - shift, and its edges' offsets are adjusted to suit.
pub fn Graph.with_node_moved(self, node: Int, shift: [Int]) -> Graph fails Problem {
  spec shifts_by_node = range_list(0, @node_count).map(each => {
    if each == node { shift } else { shift.map(_ => 0) }
  })

  claim succeeds == (0 <= node < @node_count and @can_move(shifts_by_node))
  claim if succeeds {
    result.is_moved(self, shifts_by_node) and result.pieces() == @pieces()
  }

  claim never panics except ["deep recursion"]

  check_node(node, @node_count)
  var shifts = List.filled(@node_count, List.filled(@dimension, 0))
  shifts[node] = shift
  @with_nodes_moved(shifts)
}

// Moves all of the nodes at once, given a shift for each. It takes as long as moving one.
pub fn Graph.with_nodes_moved(self, shifts: [List<Int>]) -> Graph fails Problem {
  claim succeeds == @can_move(shifts)
  claim if succeeds {
    result.is_moved(self, shifts) and result.pieces() == @pieces()
  }

  claim never panics except ["deep recursion"]

  check_length(shifts.size, @node_count)
  for shift in shifts { check_length(shift.size, @dimension) }

  var edges = List<Edge>()
  for edge in @edges { edges.push(moved_edge(edge, shifts)) }

  moved = Graph(@dimension, @node_count, edges)
  proof moving_keeps_pieces(self, moved, shifts)
  moved
}

// This holds whoever adjusted the offsets.
pub proof fn moving_keeps_pieces(before: Graph, after: Graph, shifts: [List<Int>]) {
  require after.is_moved(before, shifts)
  claim after.pieces() == before.pieces()

  loops_stay(before, after, shifts)
}

pub spec fn Graph.is_moved(self, before: Graph, shifts: [List<Int>]) -> Bool {
  @dimension == before.dimension
    and @node_count == before.node_count
    and @edges.size == before.edges.size
    and shifts.size == @node_count
    and (every shift in shifts { shift.size == @dimension })
    and every at, edge in @edges { is_moved_edge(edge, before.edges[at], shifts) }
}

// Each node has a shift, and each adjusted offset fits in an Int.
spec fn Graph.can_move(self, shifts: [List<Int>]) -> Bool {
  shifts.size == @node_count
    and (every shift in shifts { shift.size == @dimension })
    and every edge in @edges { can_move_edge(edge, shifts) }
}

spec fn can_move_edge(edge: Edge, shifts: [List<Int>]) -> Bool {
  start = shifts.get(edge.from) else []
  end = shifts.get(edge.to) else []
  every axis, n in edge.offset { fits_int(n + span.at(start, axis) - span.at(end, axis)) }
}

spec fn is_moved_edge(after: Edge, before: Edge, shifts: [List<Int>]) -> Bool {
  start = shifts.get(before.from) else []
  end = shifts.get(before.to) else []
  after.from == before.from
    and after.to == before.to
    and after.offset.size == before.offset.size
    and every axis, n in before.offset {
      after.offset[axis] == n + span.at(start, axis) - span.at(end, axis)
    }
}

fn moved_edge(edge: Edge, shifts: [List<Int>]) -> Edge fails Problem {
  proved require 0 <= edge.from < shifts.size, 0 <= edge.to < shifts.size
  proved require every shift in shifts { shift.size == edge.offset.size }
  claim succeeds == can_move_edge(edge, shifts)
  claim if succeeds { is_moved_edge(result, edge, shifts) }

  var offset = List<Int>()
  for axis, n in edge.offset {
    offset.push(to_coordinate(i128(n) + shifts[edge.from][axis] - shifts[edge.to][axis]))
  }

  Edge { from: edge.from, to: edge.to, offset }
}
