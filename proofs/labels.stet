// Why a label names one copy. Its anchor is in that copy, and no copy has two standard cells.
part of periodic

proof fn standard_cells_decide(graph: Graph, a: Site, b: Site, from: Point, to: Point) {
  require graph.has_point(a.point()), graph.has_point(b.point()), from.node == to.node
  require graph.is_standard_for(a, graph.basis_at(a.node), from)
  require graph.is_standard_for(b, graph.basis_at(b.node), to)
  claim (from == to) == walks.has_path(graph.edges, a.point(), b.point())

  (start, end) = (a.point(), b.point())
  root_cells_decide(graph, start, from)
  root_cells_decide(graph, end, to)
  connection_is_shared(graph, start, from, end)
  connection_is_shared(graph, end, to, from)
  cells_decide(graph, to, from)
  if walks.has_path(graph.edges, from, end) { connection_is_shared(graph, from, end, to) }
  if walks.has_path(graph.edges, end, from) {
    classes.standard_is_unique(graph.basis_at(a.node), from.cell, to.cell)
  }
}
