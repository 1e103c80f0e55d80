import big { Integer }
import periodic { Graph }
import ./model
import ./nets { NarrowSample, cubic, cuprite, diamond, edge, grid, honeycomb, one_node }

fn summary(graph: Graph) -> Text {
  graph.pieces().map(piece => "{piece.copies} {piece.shape().name}").join(", ")
}

test "known networks have their known shapes and copies" {
  expect summary(honeycomb()) == "1 sheet"
  expect summary(cubic()) == "1 framework"
  expect summary(diamond()) == "1 framework"
  expect summary(cuprite()) == "2 framework"

  // A bishop keeps to its color, and a knight gets everywhere.
  expect summary(one_node(2, [[1, 1], [1, -1]])) == "2 sheet"
  expect summary(one_node(2, [[1, 2], [2, 1], [1, -2], [2, -1]])) == "1 sheet"
}

test "copies that lie side by side don't interlock" {
  expect summary(one_node(3, [[1, 0, 0], [0, 1, 0]])) == "1 sheet"
  expect summary(one_node(3, [[1, 0, 0], [0, 1, 5]])) == "1 sheet"
  expect summary(one_node(3, [[2, 2, 0]])) == "2 chain"
}

test "a ring that crosses the cell's walls is still a clump" {
  ring = Graph(2, 3, [edge(0, 1, [1, 0]), edge(1, 2, [0, 1]), edge(2, 0, [-1, -1])])
  expect summary(ring) == "1 clump"
}

test "each piece is described by itself" {
  graph = Graph(2, 4, [edge(3, 0, [0, 1]), edge(0, 3, [0, 2]), edge(2, 2, [0, 0])])
  expect summary(graph) == "3 chain, 1 clump, 1 clump"
  expect graph.pieces().map(piece => piece.nodes) == [[0, 3], [1], [2]]
  expect "{graph.pieces()[0].directions}" == "[[0, 3]]"
  expect graph.piece_of(3) == 0 and graph.piece_of(2) == 2
  expect graph.piece_of(4) fails :no_such_node(4)
}

test "a node with no edges is a clump of its own" {
  graph = Graph(1, 3, [edge(2, 2, [2])])
  expect summary(graph) == "1 clump, 1 clump, 2 chain"
  expect graph.pieces().map(piece => piece.nodes) == [[0], [1], [2]]
}

test "there may be no nodes, no axes or more than three" {
  expect summary(Graph(3, 0, [])) == ""
  expect summary(one_node(0, [[]])) == "1 clump"

  graph = one_node(5, List.filled_by(5, i => List.filled_by(5, j => if i == j { 2 } else { 0 })))
  expect summary(graph) == "32 framework" and graph.pieces()[0].dimension() == 5
}

test "the largest offsets give exact answers" {
  (low, high) = (Int.min_value(), Int.max_value())
  graph = one_node(3, [[low, 0, 0], [0, low, 0], [0, 0, low]])
  expect graph.pieces()[0].copies == Integer.from_int(2).pow(189)
  expect summary(one_node(2, [[high, high - 1], [high - 1, high - 2]])) == "1 sheet"
  expect summary(Graph(1, 2, [edge(0, 1, [low]), edge(1, 0, [low])]))
    == "18446744073709551616 chain"
}

test "pieces agree with the determinants of their loops" (sample: NarrowSample) {
  graph = sample.graph()
  pieces = graph.pieces()
  expect pieces.sum(piece => piece.nodes.size) == graph.node_count
  for node in 0..graph.node_count {
    expect pieces[graph.piece_of(node)].nodes == model.nodes_joined_to(graph, node)
  }

  for piece in pieces {
    (dimension, copies) = model.dimension_and_copies(graph, piece.nodes)
    expect piece.dimension() == dimension and piece.copies.to_int() == copies
  }
}

// If it's slow, this runs past the limit on a test's steps.
test "there may be hundreds of axes" { expect summary(grid(500)) == "1 framework" }
