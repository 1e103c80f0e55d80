// Describing the same network with its nodes in other cells.
part of periodic

// Returns the same network, in which cell 0 holds the copy of this node that was in cell `shift`.
// So what was the node's cell c is now c - shift, and its edges' offsets are adjusted to suit.
pub fn Graph.with_node_moved(self, node: Int, shift: [Int]) -> Graph fails Problem {
  check_node(node, @node_count)
  var shifts = List.filled(@node_count, List.filled(@dimension, 0))
  shifts[node] = shift
  @with_nodes_moved(shifts)
}

// Moves all of the nodes at once, given a shift for each. It takes as long as moving one.
pub fn Graph.with_nodes_moved(self, shifts: [List<Int>]) -> Graph fails Problem {
  check_length(shifts.size, @node_count)
  for shift in shifts { check_length(shift.size, @dimension) }

  var edges = List<Edge>()
  for edge in @edges { edges.push(moved_edge(edge, shifts)) }
  Graph(@dimension, @node_count, edges)
}

fn moved_edge(edge: Edge, shifts: [List<Int>]) -> Edge fails Problem {
  var offset = List<Int>()
  for axis, n in edge.offset {
    offset.push(to_coordinate(i128(n) + shifts[edge.from][axis] - shifts[edge.to][axis]))
  }

  Edge { from: edge.from, to: edge.to, offset }
}
