// Why a copy that's taken out is that whole copy. Each node's cells in it are its standard cell
// plus the lattice, and the lattice has each of its vectors as just one sum of its rows.
part of periodic

// These are the standard cells of the first few nodes, in the site's copy.
spec fn Graph.are_standard(self, site: Site, nodes: [Int], cells: [List<Int>]) -> Bool {
  @has_point(site.point()) and cells.size <= nodes.size and every at, cell in cells {
    @is_standard_for(site, @basis_at(site.node), Point { node: nodes[at], cell })
  }
}

// These are the nodes of the site's piece, and their standard cells.
spec fn Graph.is_spread(self, site: Site, nodes: [Int], cells: [List<Int>]) -> Bool {
  @are_standard(site, nodes, cells)
    and cells.size == nodes.size
    and is_rising(nodes)
    and (every node in nodes { @forest.tree_of.get(node) == @forest.tree_of[site.node] })
    and every node, tree in @forest.tree_of {
      if tree == @forest.tree_of[site.node] { nodes.has(node) }
    }
}

// `taken` is the original's `edge`, in the copy's own nodes and axes.
spec fn Graph.is_taken_edge(
  self,
  site: Site,
  nodes: [Int],
  cells: [List<Int>],
  edge: Edge,
  taken: Edge,
) -> Bool {
  opaque

  claim if result {
    @has_point(site.point())
      and 0 <= taken.from < nodes.size
      and 0 <= taken.to < nodes.size
      and taken.offset.size == @basis_at(site.node).size
  }

  @has_point(site.point())
    and cells.size == nodes.size
    and nodes.get(taken.from) == edge.from
    and nodes.get(taken.to) == edge.to
    and span.is_sum(
      @basis_at(site.node),
      taken.offset,
      overshoot(edge, cells[taken.from], cells[taken.to]),
    )
}

// What `copy_through` has done with the nodes: it took the piece's, with their standard cells.
spec fn Graph.took_nodes(self, site: Site, taken: TakenCopy) -> Bool {
  @is_spread(site, taken.original_nodes, lattice.matrix(taken.cells))
    and taken.repeats.dimension == @dimension
    and taken.repeats.rows == @repeats[@forest.tree_of[site.node]].lattice.rows
    and taken.original_node_count == @node_count
}

// What `copy_through` has done with the edges: it took each of the piece's, in order.
spec fn Graph.took_edges(self, site: Site, taken: TakenCopy) -> Bool {
  @are_edges_from(taken.original_nodes, taken.original_edges)
    and taken.graph.edges.size == taken.original_edges.size
    and every at, edge in taken.graph.edges {
      @is_taken_edge(
        site,
        taken.original_nodes,
        lattice.matrix(taken.cells),
        @edges[taken.original_edges[at]],
        edge,
      )
    }
}

// The list has each edge from these nodes, or forward along these exits, once.
spec fn Graph.has_found(self, found: [Int], nodes: [Int], exits: [Exit]) -> Bool {
  found.all_distinct(index => index)
    and (every index in found { 0 <= index < @edges.size })
    and every index, edge in @edges {
      found.has(index)
        == (nodes.has(edge.from) or any exit in exits { exit.step == Step { edge: index } })
    }
}

proof fn overshoot_is_spanned(graph: Graph, site: Site, index: Int, from: [Int], to: [Int]) {
  spec (edge, rows) = (graph.edges[index], graph.basis_at(site.node))

  require graph.has_point(site.point()), 0 <= index < graph.edges.size
  require graph.is_standard_for(site, rows, Point { node: edge.from, cell: from })
  require graph.is_standard_for(site, rows, Point { node: edge.to, cell: to })

  claim span.spans(rows, overshoot(edge, from, to))

  start = Point { node: edge.from, cell: from }
  end = Point { node: edge.to, cell: span.plus(edge.offset, 1, from) }
  walk = Walk { steps: [Step { edge: index }] }
  prove walks.is_path(graph.edges, start, walk.steps, end)
  connection_is_shared(graph, site.point(), start, end)
  one_cell_decides(graph, site, Point { node: edge.to, cell: to }, end.cell)
}

proof fn offset_decides_fit(
  graph: Graph,
  site: Site,
  edge: Edge,
  from: [Int],
  to: [Int],
  offset: [Int],
) {
  spec rows = graph.basis_at(site.node)

  require graph.has_point(site.point()), edge.offset.size == graph.dimension
  require graph.is_standard_for(site, rows, Point { node: edge.from, cell: from })
  require graph.is_standard_for(site, rows, Point { node: edge.to, cell: to })
  require span.is_sum(rows, offset, overshoot(edge, from, to))

  claim graph.offset_fits(site, rows, edge) == all_fit_int(offset)

  if not graph.offset_fits(site, rows, edge) {
    standard_is_alone(graph, site, Point { node: edge.from, cell: from })
    standard_is_alone(graph, site, Point { node: edge.to, cell: to })
    prove every other: span.Numbers {
      if span.is_sum(rows, other.all, overshoot(edge, from, to)) { other.all == offset }
    } by {
      products.sum_is_unique(rows, other.all, offset, overshoot(edge, from, to))
    }
  }
}

// Another piece's edge has no cell in this copy.
proof fn other_edge_fits(graph: Graph, site: Site, edge: Edge) {
  require graph.has_point(site.point()),
    graph.forest.tree_of.get(edge.from) != graph.forest.tree_of[site.node]
  claim graph.offset_fits(site, graph.basis_at(site.node), edge)

  prove every from: span.Numbers {
    not graph.is_standard_for(site, graph.basis_at(site.node), Point {
      node: edge.from,
      cell: from.all,
    })
  } by {
    start = Point { node: edge.from, cell: from.all }
    if graph.has_point(start) { root_cells_decide(graph, site.point(), start) }
  }
}

// How far a cell of the original is from a node's standard cell.
spec fn TakenCopy.gap(self, node: Int, outer: Point) -> [Int] {
  require 0 <= node < @graph.node_count

  span.plus(outer.cell, -1, vector.values(@cells[node]))
}

proof fn gap_is_sum(taken: TakenCopy, node: Int, outer: Point) {
  require taken.original_nodes.get(node) == outer.node
  claim every inner: Point {
    if taken.stands_for(inner, outer) {
      inner.node == node
        and span.is_sum(taken.directions(), inner.cell, taken.gap(node, outer))
        and span.spans(taken.directions(), taken.gap(node, outer))
    }
  }
}

proof fn sum_stands_for(taken: TakenCopy, inner: Point, outer: Point) {
  require taken.original_nodes.get(inner.node) == outer.node,
    outer.cell.size == taken.repeats.dimension
  require span.is_sum(taken.directions(), inner.cell, taken.gap(inner.node, outer))
  claim taken.stands_for(inner, outer)
  claim every other: Point {
    if taken.stands_for(other, outer) { other == inner }
  } by {
    products.sum_is_unique(taken.directions(), other.cell, inner.cell, taken.gap(inner.node, outer))
  }
}

proof fn layout_matches(graph: Graph, site: Site, piece: Piece, taken: TakenCopy) {
  spec tree = graph.forest.tree_of[site.node]

  require graph.took_nodes(site, taken)
  require describes(piece, tree, graph.forest.tree_of, graph.repeats[tree])

  claim graph.has_layout(site, piece, taken)

  same_members_sorted(taken.original_nodes, piece.nodes, (a, b) => a < b)
  zero = span.zero(taken.graph.dimension)
  prove every node, cell in lattice.matrix(taken.cells) {
    taken.place(Point { node, cell: zero }).cell == cell
  } by {
    prove every axis in 0..cell.size {
      span.dot(zero, span.column(taken.directions(), axis)) == 0
    } by {
      products.dot_on_axis(zero, span.column(taken.directions(), axis), -1)
    }
  }
}

proof fn place_is_in_copy(graph: Graph, site: Site, taken: TakenCopy, inner: Point) {
  spec outer = taken.place(inner)

  require graph.took_nodes(site, taken), taken.graph.has_point(inner)

  claim graph.has_point(outer) and walks.has_path(graph.edges, site.point(), outer)
  claim every other: Point {
    if taken.stands_for(other, outer) { other == inner }
  }

  standard = Point { node: outer.node, cell: lattice.matrix(taken.cells)[inner.node] }
  sum_stands_for(taken, inner, outer)
  one_cell_decides(graph, site, standard, outer.cell)
}

proof fn copy_is_placed(graph: Graph, site: Site, taken: TakenCopy, outer: Point) {
  require graph.took_nodes(site, taken), graph.has_point(outer)
  require walks.has_path(graph.edges, site.point(), outer)
  claim any inner: Point { taken.stands_for(inner, outer) }

  root_cells_decide(graph, site.point(), outer)
  prove taken.original_nodes.has(outer.node)
  if taken.original_nodes.find(outer.node) is some(node) {
    standard = Point { node: outer.node, cell: lattice.matrix(taken.cells)[node] }
    one_cell_decides(graph, site, standard, outer.cell)
    prove every counts: span.Numbers {
      if span.is_sum(taken.directions(), counts.all, taken.gap(node, outer)) {
        any inner: Point { taken.stands_for(inner, outer) }
      }
    } by {
      sum_stands_for(taken, Point { node, cell: counts.all }, outer)
    }
  }
}

proof fn sites_match(graph: Graph, site: Site, taken: TakenCopy) {
  require graph.took_nodes(site, taken)
  claim graph.has_matching_sites(site, taken)

  prove every outer: Point {
    if graph.has_point(outer) and walks.has_path(graph.edges, site.point(), outer) {
      any inner: Point { taken.stands_for(inner, outer) }
    }
  } by {
    copy_is_placed(graph, site, taken, outer)
  }

  prove every inner: Point, outer: Point {
    if taken.stands_for(inner, outer) {
      graph.has_point(outer) and walks.has_path(graph.edges, site.point(), outer)
    }
  } by {
    place_is_in_copy(graph, site, taken, inner)
  }

  prove every a: Point, b: Point {
    if taken.graph.has_point(a) and taken.stands_for(b, taken.place(a)) { a == b }
  }
}

proof fn step_matches(graph: Graph, site: Site, taken: TakenCopy, at: Int, start: Point) {
  spec inner = walks.after(taken.graph.edges, start, Step { edge: at })
  spec outer = walks.after(graph.edges, taken.place(start), Step { edge: taken.original_edges[at] })

  require graph.took_nodes(site, taken), graph.took_edges(site, taken)
  require 0 <= at < taken.graph.edges.size
  require taken.graph.has_point(start), start.node == taken.graph.edges[at].from

  claim taken.stands_for(inner, outer)

  (edge, original) = (taken.graph.edges[at], graph.edges[taken.original_edges[at]])
  (from, to) = (lattice.matrix(taken.cells)[edge.from], lattice.matrix(taken.cells)[edge.to])
  prove span.is_sum(taken.directions(), edge.offset, overshoot(original, from, to))
  prove inner.cell == span.plus(start.cell, 1, edge.offset)
  prove every axis in 0..graph.dimension { taken.place(inner).cell[axis] == outer.cell[axis] } by {
    column = span.column(taken.directions(), axis)
    products.dot_adds(start.cell, 1, edge.offset, column)
  }
}

proof fn edges_match(graph: Graph, site: Site, taken: TakenCopy) {
  require graph.took_nodes(site, taken), graph.took_edges(site, taken)
  claim graph.has_matching_edges(taken)

  prove every at, edge in taken.graph.edges {
    every start: Point {
      if taken.graph.has_point(start) and start.node == edge.from {
        taken.stands_for(
          walks.after(taken.graph.edges, start, Step { edge: at }),
          walks.after(graph.edges, taken.place(start), Step { edge: taken.original_edges[at] }),
        )
      }
    }
  } by {
    step_matches(graph, site, taken, at, start)
  }
}
