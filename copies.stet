// Taking one copy of a piece out of the network.
part of periodic

// One copy of a piece, as a graph of its own. It keeps nothing of the original's other pieces.
pub type TakenCopy {
  // It has an axis for each of the piece's directions, and its cell 0 holds each node at its
  // standard cell.
  pub readonly graph: Graph,
  // For each of its nodes and edges, the original's number. Both lists are in rising order.
  pub readonly original_nodes: List<Int>,
  pub readonly original_edges: List<Int>,
  original_node_count: Size,
  // Its rows are the piece's directions.
  repeats: Lattice,
  // For each of its nodes, the standard cell in the original.
  cells: List<Vector>,
}

// Returns the copy that has this site. The work grows with its piece, and not with the others.
pub fn Graph.take_out(self, site: Site) -> TakenCopy fails Problem {
  @check_site(site)
  tree = @forest.tree_of[site.node]
  repeats = @repeats[tree].lattice
  nodes = @forest.nodes_in(tree)
  cells = nodes.map(node => @standard_cell(site, node))
  original_edges = @edges_from(nodes)

  var edges = List<Edge>()
  for index in original_edges { edges.push(taken_edge(@edges[index], nodes, cells, repeats)) }

  TakenCopy {
    graph: Graph(repeats.rows.size, nodes.size, edges),
    original_nodes: nodes,
    original_edges,
    original_node_count: @node_count,
    repeats,
    cells,
  }
}

// Returns the original's site for one of the copy's. It doesn't search the network.
pub fn TakenCopy.to_original(self, site: Site) -> Site fails Problem {
  @graph.check_site(site)
  var cell = @cells[site.node]
  for axis, direction in @repeats.rows { vector.add(edit cell, site.cell[axis], direction) }
  Site { node: @original_nodes[site.node], cell: to_coordinates(cell) }
}

// Returns the copy's site for one of the original's, or none if that's in another copy or piece. It
// doesn't search the network.
pub fn TakenCopy.from_original(self, site: Site) -> Site? fails Problem {
  check_node(site.node, @original_node_count)
  check_length(site.cell.size, @repeats.dimension)

  node = try position_in(@original_nodes, site.node)
  var gap = vector.of_ints(site.cell)
  vector.add(edit gap, -1, @cells[node])
  cell = try @repeats.coordinates(gap)
  Site { node, cell: to_coordinates(cell) }
}

// The edges that start at these nodes, in rising order.
fn Graph.edges_from(self, nodes: [Int]) -> List<Int> {
  var found = List<Int>()
  for node in nodes {
    for exit in @exits[node] {
      if not exit.step.is_backward { found.push(exit.step.edge) }
    }
  }

  found.sort()
  found
}

// From its start's standard cell, the edge leads to a cell that's some whole directions away from
// its end's. Those are its new offset.
fn taken_edge(edge: Edge, nodes: [Int], cells: [Vector], repeats: Lattice) -> Edge fails Problem {
  from = position_in(nodes, edge.from) else panic("the edge starts in the piece")
  to = position_in(nodes, edge.to) else panic("no edge leaves a piece")

  var gap = vector.of_ints(edge.offset)
  vector.add(edit gap, 1, cells[from])
  vector.add(edit gap, -1, cells[to])
  offset = repeats.coordinates(gap) else panic("no edge leaves a copy")
  Edge { from, to, offset: to_coordinates(offset) }
}

fn position_in(rising: [Int], number: Int) -> Int? {
  at = rising.partition_point(each => each < number)
  if rising.get(at) == number { at } else { none }
}
