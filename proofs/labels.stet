// Why a label names one copy. Its anchor is in that copy, and no copy has two standard cells.
part of periodic

// Connection goes both ways, and passes along.
proof fn connection_is_shared(graph: Graph, a: Point, b: Point, c: Point) {
  require graph.has_point(a), graph.has_point(b), graph.has_point(c)
  require walks.has_path(graph.edges, a, b)
  claim walks.has_path(graph.edges, b, a)
  claim walks.has_path(graph.edges, a, c) == walks.has_path(graph.edges, b, c)

  rows = graph.basis_at(a.node)
  (x, y, z) = (graph.root_cell(a), graph.root_cell(b), graph.root_cell(c))
  root_cells_decide(graph, a, b)
  root_cells_decide(graph, b, a)
  root_cells_decide(graph, a, c)
  root_cells_decide(graph, b, c)
  classes.symmetric(rows, y, x)
  if span.differ_by(rows, z, x) { classes.transitive(rows, z, x, y) }
  if span.differ_by(rows, z, y) { classes.transitive(rows, z, y, x) }
}

// Two cells of one node are in the same copy just when they differ by the lattice.
proof fn cells_decide(graph: Graph, a: Point, b: Point) {
  require graph.has_point(a), graph.has_point(b), a.node == b.node
  claim walks.has_path(graph.edges, a, b) == span.differ_by(graph.basis_at(a.node), b.cell, a.cell)

  root_cells_decide(graph, a, b)
}

proof fn standard_cells_decide(graph: Graph, a: Site, b: Site, from: Point, to: Point) {
  require graph.has_point(a.point()), graph.has_point(b.point()), from.node == to.node
  require graph.is_standard_for(a, graph.basis_at(a.node), from)
  require graph.is_standard_for(b, graph.basis_at(b.node), to)
  claim (from == to) == walks.has_path(graph.edges, a.point(), b.point())

  (start, end) = (a.point(), b.point())
  root_cells_decide(graph, start, from)
  root_cells_decide(graph, end, to)
  connection_is_shared(graph, start, from, end)
  connection_is_shared(graph, end, to, from)
  cells_decide(graph, to, from)
  if walks.has_path(graph.edges, from, end) { connection_is_shared(graph, from, end, to) }
  if walks.has_path(graph.edges, end, from) {
    classes.standard_is_unique(graph.basis_at(a.node), from.cell, to.cell)
  }
}

proof fn pieces_are_listed_by_tree(graph: Graph, tree: Int) {
  require 0 <= tree < graph.repeats.size
  claim graph.pieces().size == graph.repeats.size
  claim describes(graph.pieces()[tree], tree, graph.forest.tree_of, graph.repeats[tree])
  claim graph.pieces()[tree].nodes[0] == graph.forest.roots[tree]
}
