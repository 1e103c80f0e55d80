import periodic { Graph }
import ./model
import ./nets { Sample, Spot, bishop, cuprite, edge, one_node, site, slanted_chain }

test "a copy has an axis for each direction" {
  sheet = bishop().take_out(site(0, [4, 0])).graph
  expect sheet.dimension == 2 and sheet.edges == [edge(0, 0, [1, 0]), edge(0, 0, [1, -1])]

  chain = slanted_chain().take_out(site(1, [2, 0])).graph
  expect chain.dimension == 1 and chain.edges == [edge(0, 1, [1]), edge(1, 0, [0])]

  expect nets.wide_square().take_out(site(0, [-1, 5])).graph.edges
    == [edge(0, 0, [1, 0]), edge(0, 0, [0, 1])]
}

test "one of cuprite's frameworks stands alone" {
  graph = cuprite().take_out(site(0, [1, 0, 0])).graph
  expect graph.dimension == 3 and graph.node_count == 6
  expect graph.edges.map(each => each.offset)
    == [[0, 0, 0], [0, 0, 0], [0, 0, 0], [1, 1, -1], [0, 0, 0], [1, 0, 0], [0, 0, 0], [0, 1, 0]]
  expect graph.pieces().map(piece => "{piece.copies} {piece.shape().name}") == ["1 framework"]
  expect graph.counts_by_distance(0, 6) == [1, 4, 4, 12, 12, 36, 24]
}

test "a molecule has no axes, and only its own nodes and edges" {
  molecule = nets.molecule_beside_chain().take_out(site(3, [0, 0, 0]))
  expect molecule.graph.dimension == 0 and molecule.graph.node_count == 3
  expect molecule.original_nodes == [1, 2, 3] and molecule.original_edges == [0, 2]
  expect molecule.graph.edges == [edge(2, 0, []), edge(1, 2, [])]
}

test "duplicate edges, and those that lead nowhere, are kept in order" {
  edges = [edge(2, 0, [1]), edge(1, 1, [0]), edge(0, 2, [-1]), edge(2, 2, [0]), edge(2, 0, [1])]
  taken = Graph(1, 3, edges).take_out(site(0, [0]))
  expect taken.original_edges == [0, 2, 3, 4]
  expect taken.graph.edges == [edge(1, 0, []), edge(0, 1, []), edge(1, 1, []), edge(1, 0, [])]
}

test "taking a copy out is refused only if one of its offsets doesn't fit" {
  expect nets.far_reaching().take_out(site(0, [0, 0, 0])) fails :cell_out_of_range
  expect nets.long_molecule().take_out(site(2, [-2])).graph.edges
    == [edge(0, 1, []), edge(1, 2, [])]

  (low, high) = (Int.min_value(), Int.max_value())
  expect one_node(1, [[1], [low], [high]]).take_out(site(0, [0])).graph.edges
    == [edge(0, 0, [1]), edge(0, 0, [low]), edge(0, 0, [high])]

  // This one's direction is 2^64.
  expect Graph(1, 2, [edge(0, 1, [low]), edge(1, 0, [low])]).take_out(site(0, [0])).graph.edges
    == [edge(0, 1, [-1]), edge(1, 0, [0])]
}

test "a site that makes no sense has no copy" {
  expect slanted_chain().take_out(site(2, [0, 0])) fails :no_such_node(2)
  expect slanted_chain().take_out(site(0, [0])) fails :wrong_length(_)
}

test "a copy is one whole network, with its piece's nodes and edges" (sample: Sample, spot: Spot) {
  (graph, start) = (sample.graph(), sample.site(spot))
  taken = graph.take_out(start)
  nodes = model.nodes_joined_to(graph, start.node)
  expect taken.original_nodes == nodes
  expect taken.original_edges
    == List.filled_by(graph.edges.size, at => at).filter(at => nodes.has(graph.edges[at].to))
  expect taken.graph.edges.map(each => (nodes[each.from], nodes[each.to]))
    == taken.original_edges.map(at => (graph.edges[at].from, graph.edges[at].to))

  [piece] = taken.graph.pieces() else panic("a copy is connected")
  expect piece.dimension() == taken.graph.dimension and piece.copies.to_int() == 1
  for at, node in nodes {
    expect taken.graph.counts_by_distance(at, 3) == graph.counts_by_distance(node, 3)
  }
}
