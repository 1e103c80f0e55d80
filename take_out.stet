// Taking one copy of a piece out of the network.
part of periodic

// One copy of a piece, as a graph of its own. It keeps nothing of the original's other pieces.
pub type TakenCopy {
  // It has an axis for each of the piece's directions, and its cell 0 holds each node at its
  // standard cell.
  pub readonly graph: Graph,
  // For each of its nodes and edges, the original's number. Both lists are in rising order.
  pub readonly original_nodes: List<Int>,
  pub readonly original_edges: List<Int>,
  original_node_count: Size,
  // Its rows are the piece's directions.
  repeats: Lattice,
  // For each of its nodes, the standard cell in the original.
  cells: List<Vector>,
}
  claim @graph.dimension == @repeats.rows.size
  claim @original_nodes.size == @graph.node_count, is_rising(@original_nodes)
  claim @cells.size == @graph.node_count, every cell in @cells { cell.size == @repeats.dimension }

// Where a point of the copy is in the original. Each cell along an axis is one direction further.
spec fn TakenCopy.place(self, inner: Point) -> Point {
  require @graph.has_point(inner)

  Point {
    node: @original_nodes[inner.node],
    cell: span.moved(vector.values(@cells[inner.node]), @directions(), inner.cell),
  }
}

spec fn TakenCopy.directions(self) -> [List<Int>] { lattice.matrix(@repeats.rows) }

spec fn TakenCopy.stands_for(self, inner: Point, outer: Point) -> Bool {
  @graph.has_point(inner) and @place(inner) == outer
}

// Returns the copy that has this site. The work grows with its piece, and not with the others.
pub fn Graph.take_out(self, site: Site) -> TakenCopy fails Problem {
  claim succeeds
    == (@has_point(site.point()) and @offsets_fit(site, @pieces()[@piece_of(site.node)]))
  claim if succeeds { @has_layout(site, @pieces()[@piece_of(site.node)], result) }
  claim if succeeds {
    @has_matching_sites(site, result) and @has_matching_edges(result)
  }

  claim terminates
  claim never panics except ["deep recursion"]

  @check_site(site)
  tree = @forest.tree_of[site.node]
  proof pieces_are_listed_by_tree(self, tree)
  spec piece = @pieces()[tree]

  taken = @copy_through(site)
  proof layout_matches(self, site, piece, taken)
  proof sites_match(self, site, taken)
  proof edges_match(self, site, taken)
  taken
}

spec fn Graph.offsets_fit(self, site: Site, piece: Piece) -> Bool {
  every edge in @edges { @offset_fits(site, lattice.matrix(piece.directions), edge) }
}

// If the edge is in the site's copy, the directions that it goes beyond its end's standard cell,
// from its start's, can each be counted in an Int.
spec fn Graph.offset_fits(self, site: Site, directions: [List<Int>], edge: Edge) -> Bool {
  opaque
  every from: span.Numbers, to: span.Numbers, offset: span.Numbers {
    if @is_standard_for(site, directions, Point { node: edge.from, cell: from.all })
        and @is_standard_for(site, directions, Point { node: edge.to, cell: to.all })
        and span.is_sum(directions, offset.all, overshoot(edge, from.all, to.all)) {
      all_fit_int(offset.all)
    }
  }
}

spec fn overshoot(edge: Edge, from: [Int], to: [Int]) -> [Int] {
  span.plus(span.plus(edge.offset, 1, from), -1, to)
}

// The copy has the piece's nodes and directions, and its cell 0 has each node's standard cell.
spec fn Graph.has_layout(self, site: Site, piece: Piece, taken: TakenCopy) -> Bool {
  opaque

  taken.original_node_count == @node_count
    and taken.repeats.dimension == @dimension
    and taken.original_nodes == piece.nodes
    and taken.repeats.rows == piece.directions
    and every node in 0..taken.graph.node_count {
      @is_standard_for(
        site,
        taken.directions(),
        taken.place(Point { node, cell: span.zero(taken.graph.dimension) }),
      )
    }
}

// The copy's points stand for just those that a path joins to the site, and no two for the same.
spec fn Graph.has_matching_sites(self, site: Site, taken: TakenCopy) -> Bool {
  opaque

  (every outer: Point {
    (@has_point(outer) and walks.has_path(@edges, site.point(), outer))
      == any inner: Point { taken.stands_for(inner, outer) }
  })
    and every a: Point, b: Point {
      if taken.graph.has_point(a) and taken.stands_for(b, taken.place(a)) { a == b }
    }
}

// The copy has each edge that starts at one of its nodes, once and in order. Following one in the
// copy, from any cell, comes to the same as following it in the original.
spec fn Graph.has_matching_edges(self, taken: TakenCopy) -> Bool {
  opaque

  @are_edges_from(taken.original_nodes, taken.original_edges)
    and taken.graph.edges.size == taken.original_edges.size
    and every at, edge in taken.graph.edges {
      taken.original_nodes.get(edge.from) == @edges[taken.original_edges[at]].from
        and every start: Point {
          if taken.graph.has_point(start) and start.node == edge.from {
            taken.stands_for(
              walks.after(taken.graph.edges, start, Step { edge: at }),
              walks.after(@edges, taken.place(start), Step { edge: taken.original_edges[at] }),
            )
          }
        }
    }
}

spec fn Graph.are_edges_from(self, nodes: [Int], indexes: [Int]) -> Bool {
  is_rising(indexes)
    and (every index in indexes { 0 <= index < @edges.size and nodes.has(@edges[index].from) })
    and every index, edge in @edges {
      if nodes.has(edge.from) { indexes.has(index) }
    }
}

// Returns the original's site for one of the copy's. It doesn't search the network.
pub fn TakenCopy.to_original(self, site: Site) -> Site fails Problem {
  claim succeeds == (@graph.has_point(site.point()) and all_fit_int(@place(site.point()).cell))
  claim if succeeds { @stands_for(site.point(), result.point()) }
  claim terminates
  claim never panics

  @graph.check_site(site)
  var cell = @cells[site.node]
  spec (rows, start) = (@directions(), vector.values(cell))
  for axis, direction in @repeats.rows {
    invariant span.is_sum(
      rows[..axis],
      site.cell[..axis],
      span.plus(vector.values(cell), -1, start),
    )

    spec taken = span.plus(vector.values(cell), -1, start)
    vector.add(edit cell, site.cell[axis], direction)
    proof products.sum_grows(rows, site.cell[..axis], taken, site.cell[axis])
  }

  Site { node: @original_nodes[site.node], cell: to_coordinates(cell) }
}

// Returns the copy's site for one of the original's, or none if that's in another copy or piece. It
// doesn't search the network.
pub fn TakenCopy.from_original(self, site: Site) -> Site? fails Problem {
  spec outer = site.point()

  claim succeeds
    == (0 <= site.node < @original_node_count
      and site.cell.size == @repeats.dimension
      and every inner: Point {
        if @stands_for(inner, outer) { all_fit_int(inner.cell) }
      })

  claim if succeeds and result is some(found) { @stands_for(found.point(), outer) }
  claim if succeeds and result is none {
    every inner: Point { not @stands_for(inner, outer) }
  }

  claim terminates
  claim never panics except ["deep recursion"]

  check_node(site.node, @original_node_count)
  check_length(site.cell.size, @repeats.dimension)

  node = try position_in(@original_nodes, site.node)
  var gap = vector.of_ints(site.cell)
  vector.add(edit gap, -1, @cells[node])
  proof gap_is_sum(self, node, outer)
  cell = try @repeats.coordinates(gap)
  proof sum_stands_for(self, Point { node, cell: vector.values(cell) }, outer)
  Site { node, cell: to_coordinates(cell) }
}

fn Graph.copy_through(self, site: Site) -> TakenCopy fails Problem {
  proved require @has_point(site.point())
  claim succeeds == every edge in @edges { @offset_fits(site, @basis_at(site.node), edge) }
  claim if succeeds { @took_nodes(site, result) and @took_edges(site, result) }

  tree = @forest.tree_of[site.node]
  repeats = @repeats[tree].lattice
  nodes = @forest.nodes_in(tree)
  var cells = List<Vector>()
  for node in nodes {
    invariant @are_standard(site, nodes, lattice.matrix(cells))

    cells.push(@standard_cell(site, node))
  }

  original_edges = @edges_from(nodes)
  var edges = List<Edge>()
  for done, index in original_edges {
    invariant edges.size == done and every at, edge in edges {
      @is_taken_edge(site, nodes, lattice.matrix(cells), @edges[original_edges[at]], edge)
    }

    invariant every each in original_edges[..done] {
      @offset_fits(site, @basis_at(site.node), @edges[each])
    }

    edges.push(@taken_edge(site, nodes, cells, index))
  }

  prove every index, edge in @edges { @offset_fits(site, @basis_at(site.node), edge) } by {
    if not original_edges.has(index) { other_edge_fits(self, site, edge) }
  }

  TakenCopy {
    graph: Graph(repeats.rows.size, nodes.size, edges),
    original_nodes: nodes,
    original_edges,
    original_node_count: @node_count,
    repeats,
    cells,
  }
}

// The edges that start at these nodes, in rising order.
fn Graph.edges_from(self, nodes: [Int]) -> List<Int> {
  proved require is_rising(nodes), every node in nodes { 0 <= node < @node_count }
  claim @are_edges_from(nodes, result)

  var found = List<Int>()
  for done, node in nodes {
    invariant @has_found(found, nodes[..done], [])

    proof exits_are_steps(self, node)
    proof exits_differ(self, node)
    for at, exit in @exits[node] {
      invariant @has_found(found, nodes[..done], @exits[node][..at])

      if not exit.step.is_backward { found.push(exit.step.edge) }
    }

    prove every index, edge in @edges {
      if edge.from == node { found.has(index) }
    } by {
      prove walks.can_take(@edges, node, Step { edge: index })
    }
  }

  found.sort()
  found
}

// From its start's standard cell, the edge leads to a cell that's some whole directions away from
// its end's. Those are its new offset.
fn Graph.taken_edge(self, site: Site, nodes: [Int], cells: [Vector], index: Int) -> Edge
    fails Problem {
  proved require @is_spread(site, nodes, lattice.matrix(cells))
  proved require 0 <= index < @edges.size, nodes.has(@edges[index].from)
  claim succeeds == @offset_fits(site, @basis_at(site.node), @edges[index])
  claim if succeeds {
    @is_taken_edge(site, nodes, lattice.matrix(cells), @edges[index], result)
  }

  claim never panics except ["deep recursion"]

  edge = @edges[index]
  from = position_in(nodes, edge.from) else panic("the edge starts in the piece")
  to = position_in(nodes, edge.to) else panic("no edge leaves a piece")
  spec (start, end) = (lattice.matrix(cells)[from], lattice.matrix(cells)[to])
  proof overshoot_is_spanned(self, site, index, start, end)

  var gap = vector.of_ints(edge.offset)
  vector.add(edit gap, 1, cells[from])
  vector.add(edit gap, -1, cells[to])
  repeats = @repeats[@forest.tree_of[site.node]].lattice
  offset = repeats.coordinates(gap) else panic("no edge leaves a copy")
  proof offset_decides_fit(self, site, edge, start, end, vector.values(offset))
  Edge { from, to, offset: to_coordinates(offset) }
}

fn position_in(rising: [Int], number: Int) -> Int? {
  proved require is_rising(rising)
  claim (result is not none) == rising.has(number)
  claim if result is some(at) { rising.get(at) == number }

  at = rising.partition_point(each => each < number)
  if rising.get(at) == number { at } else { none }
}
