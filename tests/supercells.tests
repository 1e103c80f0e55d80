import ./model
import ./nets { Sample, Side, bishop, cuprite, edge, one_node, site, square }

test "a supercell wraps the edges that leave it" {
  edges = one_node(1, [[-3]]).supercell([2]).edges
  expect edges == [edge(0, 1, [-2]), edge(1, 0, [-1])]
  expect square().supercell([0, 1]) fails :bad_count(0)

  high = Int.max_value()
  expect one_node(1, [[high]]).supercell([2]).edges
    == [edge(0, 1, [high / 2]), edge(1, 0, [1 << 62])]
}

test "a supercell's directions are counted in its own cells" {
  larger = bishop().supercell([2, 1])
  expect larger.edges
    == [edge(0, 1, [0, 1]), edge(0, 1, [0, -1]), edge(1, 0, [1, 1]), edge(1, 0, [1, -1])]

  [piece] = larger.pieces() else panic("an edge joins the two nodes")
  expect piece.shape() == :sheet and piece.copies.to_int() == 2
  expect "{piece.directions}" == "[[1, 0], [0, 2]]"
}

test "an even supercell gives each of cuprite's copies a piece of its own" {
  expect cuprite().supercell([2, 2, 2]).pieces().map(piece => "{piece.copies}") == ["1", "1"]
  expect cuprite().supercell([3, 3, 3]).pieces().map(piece => "{piece.copies}") == ["2"]
}

test "a supercell is the same network" (sample: Sample, sides: [Side; 6]) {
  graph = sample.graph()
  sizes = sample.sizes(sides)
  (patch, larger) = (graph.patch(sizes), graph.supercell(sizes))
  expect larger.node_count == patch.site_count

  for node in 0..larger.node_count {
    found = larger.neighbors(site(node, List.filled(graph.dimension, 0))).map(next => {
      inside = patch.site(next.node) else panic("the node is in the patch")
      cell =
        List.filled_by(graph.dimension, axis => next.cell[axis] * sizes[axis] + inside.cell[axis])
      (inside.node, cell)
    })

    here = patch.site(node) else panic("the node is in the patch")
    expect found.sorted()
      == model.neighbors(graph, here).map(next => (next.node, next.cell)).sorted()
  }
}

test "a supercell's pieces have the dimension of the piece that they came from, and its copies" (
  sample: Sample,
  sides: [Side; 6],
) {
  graph = sample.graph()
  larger = graph.supercell(sample.sizes(sides)).pieces()
  for at, piece in graph.pieces() {
    parts = larger.filter(part => graph.piece_of(part.nodes[0] % graph.node_count) == at)
    expect not parts.is_empty() and parts.all(part => part.dimension() == piece.dimension())

    // Copies that lie side by side, like a stack's sheets, may become pieces of their own too.
    copies = parts.sum(part => part.copies.to_int() else panic("the offsets are small"))
    expected = piece.copies.to_int() else panic("the offsets are small")
    expect copies % expected == 0
    if piece.dimension() == graph.dimension { expect copies == expected }
  }
}
