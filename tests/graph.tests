import periodic { Graph, Link, Mismatch, Problem, Step }
import ./nets { edge, honeycomb, one_node, site, square }

test "a cell that makes no sense is refused" {
  expect Graph(-1, 1, []) fails :bad_count(-1)
  expect Graph(1, -2, []) fails :bad_count(-2)
  expect Graph(1, Int.max_value(), []) fails :bad_count(_)
  expect Graph(1, 2, [edge(2, 0, [0])]) fails :no_such_node(2)
  expect Graph(1, 2, [edge(0, -1, [0])]) fails :no_such_node(-1)
  expect Graph(2, 1, [edge(0, 0, [1])]) fails :wrong_length(Mismatch { expected: 2, found: 1 })
}

test "an edge leads both ways" {
  expect honeycomb().neighbors(site(0, [5, 5]))
    == [site(1, [5, 5]), site(1, [4, 5]), site(1, [5, 4])]
  expect honeycomb().neighbors(site(1, [5, 5]))
    == [site(0, [5, 5]), site(0, [6, 5]), site(0, [5, 6])]
  expect one_node(1, [[3]]).neighbors(site(0, [0])) == [site(0, [3]), site(0, [-3])]
}

test "an edge that's given from each end is kept twice, and changes no count or piece" {
  chain = one_node(1, [[1], [-1]])
  expect chain.neighbors(site(0, [0])).map(each => each.cell) == [[1], [-1], [-1], [1]]
  expect chain.counts_by_distance(0, 3) == [1, 2, 2, 2]
  expect chain.pieces().map(piece => "{piece.copies} {piece.shape().name}") == ["1 chain"]
  expect chain.patch([2]).links
    == [Link { from: 0, to: 1, edge: 0 }, Link { from: 1, to: 0, edge: 1 }]
}

test "a site or a step that isn't in the graph is refused" {
  expect square().neighbors(site(1, [0, 0])) fails :no_such_node(1)
  expect square().neighbors(site(0, [0, 0, 0])) fails :wrong_length(_)
  expect square().follow(site(0, [0, 0]), Step { edge: each(-1, 2) }) fails :no_such_edge(_)
  expect honeycomb().follow(site(1, [0, 0]), Step { edge: 0 }) fails :step_starts_elsewhere(_)
}

test "a step is refused only if it ends outside an Int's range" {
  graph = one_node(1, [[Int.min_value()]])
  back = Step { edge: 0, is_backward: true }
  expect graph.follow(site(0, [-1]), back) == site(0, [Int.max_value()])
  expect graph.follow(site(0, [0]), back) fails :cell_out_of_range
}

test "neighbors are all refused if one is outside an Int's range" {
  (chain, high) = (one_node(1, [[1]]), Int.max_value())
  expect chain.neighbors(site(0, [high])) fails :cell_out_of_range
  expect chain.follow(site(0, [high]), Step { edge: 0, is_backward: true }) == site(0, [high - 1])
  expect chain.neighbors(site(0, [high - 1])) == [site(0, [high]), site(0, [high - 2])]
}

test "a graph with no nodes has empty blocks, and no node to ask about" {
  empty = Graph(2, 0, [])
  expect empty.supercell([3, 2]).node_count == 0 and empty.patch([3, 2]).site_count == 0
  expect empty.with_nodes_moved([]).node_count == 0
  expect empty.counts_by_distance(0, 1) fails :no_such_node(0)
  expect empty.label_of(site(0, [0, 0])) fails :no_such_node(0)
  expect "{Problem.no_such_node(0)}" == "there's no node 0"
}

test "a problem says what's wrong" {
  expect "{Problem.no_such_node(7)}" == "there's no node 7"
  expect "{Problem.wrong_length(Mismatch { expected: 3, found: 2 })}"
    == "expected a list of 3, but it has 2"

  expect "{Problem.bad_count(-1)}" == "-1 can't be used as a count or a size"
  expect "{Problem.no_such_edge(4)}" == "there's no edge 4"
  expect "{Problem.step_starts_elsewhere(Step { edge: 5 })}"
    == "the step along edge 5 starts at another node"
  expect "{Problem.cell_out_of_range}" == "a cell or an offset doesn't fit in an Int"
  expect "{Problem.too_many_sites(9)}" == "the search needs more than max_sites, which is 9"
  expect "{Problem.block_too_large}"
    == "the block has more cells, nodes or edges than a list can hold"
  expect "{Problem.too_many_copies}" == "the piece has more copies than a list can hold"
}
