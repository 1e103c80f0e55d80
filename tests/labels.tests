import periodic { Graph, Label, Mismatch }
import random
import ./model
import ./nets { NarrowSample, Sample, Spot, bishop, cuprite, edge, label, site, slanted_chain }

test "a bishop's two colors have a label each" {
  expect bishop().label_of(site(0, [4, 0])) == label(0, [0, 0])
  expect bishop().label_of(site(0, [-3, 0])) == label(0, [0, 1])
}

test "cuprite's two frameworks have a label each" {
  expect cuprite().label_of(site(0, [1, 0, 0])) == label(0, [0, 0, 1])
  expect cuprite().label_of(site(1, [0, 0, 0])) == label(0, [0, 0, 0])
}

test "the anchor is the standard cell of the piece's lowest node" {
  graph = nets.molecule_beside_chain()
  expect graph.label_of(site(0, [2, 3, 9])) == label(0, [2, 3, 0])
  expect graph.label_of(site(3, [0, 0, 0])) == label(1, [-1, 0, 0])
  expect slanted_chain().label_of(site(1, [2, 0])) == label(0, [1, 0])
  expect nets.wide_square().label_of(site(0, [-1, 5])) == label(0, [4294967295, 5])
  expect nets.far_reaching().label_of(site(0, [0, 0, 0])) == label(0, [0, 0, 0])
}

test "an anchor may outgrow an Int" {
  found = nets.long_molecule().label_of(site(2, [-2]))
  expect found.piece == 0 and "{found.anchor}" == "[-18446744073709551616]"
}

test "with no axes, only the piece tells labels apart" {
  graph = Graph(0, 3, [edge(2, 0, [])])
  expect [0, 1, 2].map(node => graph.label_of(site(node, [])))
    == [label(0, []), label(1, []), label(0, [])]
}

test "labels can be printed, and used as keys" {
  var squares = Map<Label, Int>()
  for at in 0..9 {
    squares.increment(bishop().label_of(site(0, [at / 3, at % 3])))
  }

  expect squares == Map.of_pairs([(label(0, [0, 0]), 5), (label(0, [0, 1]), 4)])
  expect "{label(1, [-1, 0])}" == "Label \{ piece: 1, anchor: [-1, 0] }"
}

test "a site that makes no sense has no label" {
  expect slanted_chain().label_of(site(2, [0, 0])) fails :no_such_node(2)
  expect slanted_chain().label_of(site(-1, [0, 0])) fails :no_such_node(-1)
  expect slanted_chain().label_of(site(0, [0])) fails :wrong_length(Mismatch {
    expected: 2,
    found: 1,
  })
}

test "labels are equal just when the model joins sites" (sample: NarrowSample, a: Spot, b: Spot) {
  (graph, from, to) = (sample.graph(), sample.site(a), sample.site(b))
  expect (graph.label_of(from) == graph.label_of(to)) == model.is_connected(graph, from, to)
}

test "an anchor is a standard cell in the site's own copy" (sample: Sample, spot: Spot) {
  (graph, start) = (sample.graph(), sample.site(spot))
  found = graph.label_of(start)
  piece = graph.pieces()[found.piece]
  expect piece.nodes.has(start.node) and model.is_standard(found.anchor, piece.directions)

  anchored = site(piece.nodes[0], model.ints(found.anchor))
  expect graph.route(start, anchored) is some(legs) and model.arrives(graph, start, anchored, legs)
}

test "a label doesn't depend on how the edges are written" (sample: Sample, spot: Spot, seed: u64) {
  graph = sample.graph()
  var rng = random.new(seed), edges = graph.edges
  rng.shuffle(edit edges)
  for edit each in edges {
    if rng.below(2) == 0 { each = edge(each.to, each.from, each.offset.map(n => -n)) }
  }

  rewritten = Graph(graph.dimension, graph.node_count, edges)
  expect rewritten.label_of(sample.site(spot)) == graph.label_of(sample.site(spot))
}
