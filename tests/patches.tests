import periodic { Graph, Link, Step }
import ./model
import ./nets { Sample, Side, bishop, cubic, cuprite, edge, honeycomb, one_node, site, square }

test "a patch cuts the edges that leave it" {
  patch = one_node(1, [[1], [-2], [3]]).patch([3])
  expect patch.links == [
    Link { from: 0, to: 1, edge: 0 },
    Link { from: 1, to: 2, edge: 0 },
    Link { from: 2, to: 0, edge: 1 },
  ]

  expect cubic().patch([4, 4, 4]).links.size == 3 * 4 * 4 * 3
}

test "sites are numbered by cell and then by node" {
  patch = honeycomb().patch([2, 3])
  expect patch.site_count == 12
  expect patch.site(3) == site(1, [0, 1]) and patch.site(6) == site(0, [1, 0])
  expect patch.site(each(-1, 12)) is none
  expect patch.number_of(each(site(0, [0, 3]), site(0, [-1, 0]))) is none
}

test "a patch refuses a site that isn't in the network at all" {
  patch = honeycomb().patch([2, 3])
  expect patch.number_of(site(0, each([0], [1, 1, 0]))) fails :wrong_length(_)
  expect patch.number_of(site(each(-1, 2), [0, 0])) fails :no_such_node(_)
}

test "sizes that make no sense are refused" {
  expect square().patch([2]) fails :wrong_length(_)
  expect square().patch([2, 0]) fails :bad_count(0)
  expect square().patch([Int.max_value(), Int.max_value()]) fails :block_too_large
  expect square().patch([1 << 24, 1 << 24]) fails :block_too_large
}

test "a block with more cells than an Int can count is refused, even with no edges" {
  expect one_node(2, []).patch([4_294_967_296, 4_294_967_296]) fails :block_too_large
}

test "a patch of a graph with no edges costs nothing" {
  expect Graph(1, 0, []).patch([1 << 40]).site(0) is none
  expect Graph(1, 2, []).patch([1 << 40]).site_count == 1 << 41
}

test "the largest offsets leave any patch" {
  edges = [edge(0, 0, [Int.max_value()]), edge(0, 0, [Int.min_value()])]
  expect Graph(1, 1, edges).patch([each(1, 2, 5)]).links.is_empty()
}

test "a patch has each site's neighbors that are inside it" (sample: Sample, sides: [Side; 6]) {
  graph = sample.graph()
  sizes = sides[..graph.dimension].map(side => Int(side))
  patch = graph.patch(sizes)

  var cell_count = 1
  for size in sizes { cell_count *= size }
  expect patch.site_count == cell_count * graph.node_count

  var linked = List.filled(patch.site_count, List<Int>())
  for link in patch.links {
    linked[link.from].push(link.to)
    linked[link.to].push(link.from)
  }

  for number, found in linked {
    here = patch.site(number) else panic("the number is in range")
    expect patch.number_of(here) == number
    expect found.sorted()
      == model.neighbors(graph, here).filter_map(each => patch.number_of(each)).sorted()
  }
}

// Each edge has one link for each cell where it starts and ends inside the patch.
fn expect_right_links(graph: Graph, sizes: [Int]) {
  patch = graph.patch(sizes)
  var expected = List<(Int, Int, Int)>()
  for from in 0..patch.site_count {
    start = patch.site(from) else panic("the number is in range")
    for index in 0..graph.edges.size {
      end = model.end_of(graph, start, [Step { edge: index }]) else continue
      if patch.number_of(end) is some(to) { expected.push((from, index, to)) }
    }
  }

  expect patch.links.map(link => (link.from, link.edge, link.to)).sorted() == expected
}

test "a link names the edge that it follows" (sample: Sample, sides: [Side; 6]) {
  graph = sample.graph()
  expect_right_links(graph, sides[..graph.dimension].map(side => Int(side)))
}

test "links name their edges in a cell that has hundreds" {
  expect_right_links(cuprite().supercell([4, 3, 3]), [2, 1, 2])
}

test "a supercell wraps the edges that leave it" {
  edges = one_node(1, [[-3]]).supercell([2]).edges
  expect edges == [edge(0, 1, [-2]), edge(1, 0, [-1])]
  expect square().supercell([0, 1]) fails :bad_count(0)

  high = Int.max_value()
  expect one_node(1, [[high]]).supercell([2]).edges
    == [edge(0, 1, [high / 2]), edge(1, 0, [1 << 62])]
}

test "a supercell's directions are counted in its own cells" {
  larger = bishop().supercell([2, 1])
  expect larger.edges
    == [edge(0, 1, [0, 1]), edge(0, 1, [0, -1]), edge(1, 0, [1, 1]), edge(1, 0, [1, -1])]

  [piece] = larger.pieces() else panic("an edge joins the two nodes")
  expect piece.shape() == :sheet and piece.copies.to_int() == 2
  expect "{piece.directions}" == "[[1, 0], [0, 2]]"
}

test "an even supercell gives each of cuprite's copies a piece of its own" {
  expect cuprite().supercell([2, 2, 2]).pieces().map(piece => "{piece.copies}") == ["1", "1"]
  expect cuprite().supercell([3, 3, 3]).pieces().map(piece => "{piece.copies}") == ["2"]
}

test "a supercell is the same network" (sample: Sample, sides: [Side; 6]) {
  graph = sample.graph()
  sizes = sides[..graph.dimension].map(side => Int(side))
  (patch, larger) = (graph.patch(sizes), graph.supercell(sizes))
  expect larger.node_count == patch.site_count

  for node in 0..larger.node_count {
    found = larger.neighbors(site(node, List.filled(graph.dimension, 0))).map(next => {
      inside = patch.site(next.node) else panic("the node is in the patch")
      cell =
        List.filled_by(graph.dimension, axis => next.cell[axis] * sizes[axis] + inside.cell[axis])
      (inside.node, cell)
    })

    here = patch.site(node) else panic("the node is in the patch")
    expect found.sorted()
      == model.neighbors(graph, here).map(next => (next.node, next.cell)).sorted()
  }
}

test "a supercell's pieces have the dimension of the piece that they came from, and its copies" (
  sample: Sample,
  sides: [Side; 6],
) {
  graph = sample.graph()
  larger = graph.supercell(sides[..graph.dimension].map(side => Int(side))).pieces()
  for at, piece in graph.pieces() {
    parts = larger.filter(part => graph.piece_of(part.nodes[0] % graph.node_count) == at)
    expect not parts.is_empty() and parts.all(part => part.dimension() == piece.dimension())

    // Copies that lie side by side, like a stack's sheets, may become pieces of their own too.
    copies = parts.sum(part => part.copies.to_int() else panic("the offsets are small"))
    expected = piece.copies.to_int() else panic("the offsets are small")
    expect copies % expected == 0
    if piece.dimension() == graph.dimension { expect copies == expected }
  }
}
