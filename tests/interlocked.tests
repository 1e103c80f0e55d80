import periodic { Graph }
import ./model
import ./nets { NarrowSample, Spot, bishop, edge, label, one_node, site, slanted_chain }

test "either of a bishop's colors lists both" {
  expect bishop().interlocked_copies(site(0, each([4, 0], [-3, 0])))
    == [label(0, [0, 0]), label(0, [0, 1])]
}

test "copies that lie beside the site's own are left out" {
  expect nets.molecule_beside_chain().interlocked_copies(site(3, [0, 0, 0]))
    == [label(1, [-1, 0, 0])]
  expect one_node(3, [[1, 0, 0], [0, 2, 0]]).interlocked_copies(site(0, [5, 5, 5]))
    == [label(0, [0, 0, 5]), label(0, [0, 1, 5])]
  expect one_node(0, [[]]).interlocked_copies(site(0, [])) == [label(0, [])]
}

test "the copies of a slanted chain are sorted by anchor, first axis first" {
  expect slanted_chain().interlocked_copies(site(1, [2, 0]))
    == [label(0, [0, -2]), label(0, [1, 0])]
  expect one_node(3, [[0, 3, -3]]).interlocked_copies(site(0, [7, 1, 0]))
    == [label(0, [7, 0, 1]), label(0, [7, 1, 0]), label(0, [7, 2, -1])]
}

test "anchors that are far apart cost nothing" {
  expect one_node(2, [[2000000000000000000, 2]]).interlocked_copies(site(0, [-1, 0]))
    == [label(0, [999999999999999999, 1]), label(0, [1999999999999999999, 2])]
}

test "listed anchors may outgrow an Int" {
  low = Int.min_value()
  graph = Graph(2, 2, [edge(0, 1, [1, low]), edge(1, 0, [1, low])])
  expect "{graph.interlocked_copies(site(0, [0, low])).map(each => each.anchor)}"
    == "[[0, -9223372036854775808], [1, -18446744073709551616]]"
}

test "more copies than a list can hold are refused" {
  expect nets.wide_square().interlocked_copies(site(0, [-1, 5])) fails :too_many_copies
  expect one_node(1, [[(1 << 48) + 1]]).interlocked_copies(site(0, [0])) fails :too_many_copies

  // That's no reason to refuse another piece.
  graph = Graph(1, 2, [edge(0, 0, [1 << 60])])
  expect graph.interlocked_copies(site(1, [3])) == [label(1, [3])]
}

test "a site that makes no sense has no list" {
  expect slanted_chain().interlocked_copies(site(2, [0, 0])) fails :no_such_node(2)
  expect nets.wide_square().interlocked_copies(site(0, [0])) fails :wrong_length(_)
}

test "the list agrees with the model's copies" (sample: NarrowSample, spot: Spot) {
  (graph, start) = (sample.graph(), sample.site(spot))
  nodes = model.nodes_joined_to(graph, start.node)
  (dimension, copies) = model.dimension_and_copies(graph, nodes)
  (own, labels) = (graph.label_of(start), graph.interlocked_copies(start))
  anchors = labels.map(each => model.ints(each.anchor))
  expect labels.size == copies and labels.has(own)
  expect anchors.is_sorted() and Set.of(anchors).size == copies
  expect labels == anchors.map(anchor => graph.label_of(site(nodes[0], anchor)))

  // Joining a copy to one beside it would add a dimension.
  for anchor in [anchors[0], anchors[copies / 2], anchors[copies - 1]] {
    bridge = edge(nodes[0], nodes[0], model.plus(anchor, model.ints(own.anchor), -1))
    joined = Graph(graph.dimension, graph.node_count, graph.edges + [bridge])
    expect model.dimension_and_copies(joined, nodes).0 == dimension
  }
}
