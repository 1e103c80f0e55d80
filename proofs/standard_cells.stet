// Why a standard cell names one copy. It's in that copy, where its node has no other.
part of periodic

proof fn standard_cells_decide(graph: Graph, a: Site, b: Site, from: Point, to: Point) {
  require graph.has_point(a.point()), graph.has_point(b.point()), from.node == to.node
  require graph.is_standard_for(a, graph.basis_at(a.node), from)
  require graph.is_standard_for(b, graph.basis_at(b.node), to)
  claim (from == to) == walks.has_path(graph.edges, a.point(), b.point())

  (start, end) = (a.point(), b.point())
  root_cells_decide(graph, start, from)
  root_cells_decide(graph, end, to)
  connection_is_shared(graph, start, from, end)
  connection_is_shared(graph, end, to, from)
  cells_decide(graph, to, from)
  if walks.has_path(graph.edges, from, end) { connection_is_shared(graph, from, end, to) }
  if walks.has_path(graph.edges, end, from) {
    classes.standard_is_unique(graph.basis_at(a.node), from.cell, to.cell)
  }
}

proof fn standard_is_alone(graph: Graph, site: Site, point: Point) {
  spec rows = graph.basis_at(site.node)

  require graph.has_point(site.point()), graph.is_standard_for(site, rows, point)

  claim every other: span.Numbers {
    if graph.is_standard_for(site, rows, Point { node: point.node, cell: other.all }) {
      other.all == point.cell
    }
  } by {
    one_cell_decides(graph, site, point, other.all)
    classes.standard_is_unique(rows, other.all, point.cell)
  }
}
