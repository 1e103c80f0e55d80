// Why moving nodes changes no piece. The forest is the same, each home shifts with its node, and so
// the shifts cancel around every loop.
part of periodic

proof fn home_moves(before: Graph, after: Graph, shifts: [List<Int>], node: Int) {
  require after.is_moved(before, shifts), identical(after.forest, before.forest)
  require 0 <= node < before.node_count
  claim 0 <= before.root_of(node) < before.node_count
  claim every axis in 0..before.dimension {
    after.homes[node][axis]
      == before.homes[node][axis] + shifts[before.root_of(node)][axis] - shifts[node][axis]
  }

  decreases before.forest.rank[node]

  if before.forest.branches[node] is some(branch) {
    home_moves(before, after, shifts, branch.parent)
  }
}

proof fn loops_stay(before: Graph, after: Graph, shifts: [List<Int>]) {
  require after.is_moved(before, shifts)
  claim identical(after.forest, before.forest) and after.loops == before.loops

  // The edges have the same ends, and those are all that the forest is made from.
  prove ends_of(after.edges) == ends_of(before.edges)
  prove every index, edge in before.edges { after.loops[index] == before.loops[index] } by {
    home_moves(before, after, shifts, edge.from)
    home_moves(before, after, shifts, edge.to)
  }
}
