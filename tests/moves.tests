import periodic { Graph, Site }
import ./model
import ./nets { Sample, Spot, cuprite, edge, honeycomb, label, site }

test "moving a node adjusts the edges at both of its ends, but not its edges to itself" {
  graph = Graph(1, 2, [edge(0, 1, [1]), edge(1, 0, [1]), edge(1, 1, [1])])
  expect graph.with_node_moved(1, [5]).edges == [edge(0, 1, [-4]), edge(1, 0, [6]), edge(1, 1, [1])]
}

test "the node that's named is the one that moves" {
  ring = Graph(1, 50, List.filled_by(50, node => edge(node, (node + 1) % 50, [0])))
  node = each(1, 2, 49)
  expect ring.with_node_moved(node, [7]).edges.filter(each => each.offset != [0])
    == [edge(node - 1, node, [-7]), edge(node, (node + 1) % 50, [7])]
}

test "cuprite is still two frameworks when an atom is moved far away" {
  expect cuprite().with_node_moved(each(0..6), [1 << 60, -7, 3]).pieces() == cuprite().pieces()
}

test "a label that's kept across a move may name another copy" {
  before = Graph(1, 2, [edge(0, 1, [0])])
  kept = before.label_of(site(1, [0]))
  expect kept == label(0, [0])

  after = before.with_node_moved(0, [1])
  expect after.edges == [edge(0, 1, [1])] and after.pieces() == before.pieces()
  expect after.label_of(site(1, [0])) == label(0, [-1])
  expect after.label_of(site(1, [1])) == kept
}

test "a move is refused only if an offset ends up outside an Int's range" {
  (low, high) = (Int.min_value(), Int.max_value())
  graph = Graph(1, 2, [edge(0, 1, [high])])
  expect graph.with_nodes_moved([[high], [high]]).edges == graph.edges
  expect graph.with_nodes_moved([[low], [-1]]).edges == [edge(0, 1, [0])]
  expect graph.with_nodes_moved([[1], [0]]) fails :cell_out_of_range
}

test "a move that makes no sense is refused" {
  expect honeycomb().with_node_moved(2, [0, 0]) fails :no_such_node(2)
  expect honeycomb().with_node_moved(1, [0]) fails :wrong_length(_)
  expect honeycomb().with_nodes_moved([[0, 0]]) fails :wrong_length(_)
  expect honeycomb().with_node_moved(1, [Int.min_value(), 0]) fails :cell_out_of_range
}

fn renamed(before: Site, shifts: [List<Int>]) -> Site {
  site(before.node, model.plus(before.cell, shifts[before.node], -1))
}

test "moves keep the pieces and each site's neighbors" (
  sample: Sample,
  moves: [[i32; 6]; 4],
  spot: Spot,
) {
  (graph, start) = (sample.graph(), sample.site(spot))
  shifts = moves[..graph.node_count].map(move => move[..graph.dimension].map(n => Int(n)))
  moved = graph.with_nodes_moved(shifts)
  expect moved.pieces() == graph.pieces()

  expected = model.neighbors(graph, start).map(each => renamed(each, shifts))
  expect moved.neighbors(renamed(start, shifts)) == expected
}

test "moving one node moves no other" (sample: Sample, spot: Spot) {
  (graph, Site { node, cell: shift }) = (sample.graph(), sample.site(spot))
  expected = graph.edges.map(each => {
    times = Int(each.from == node) - Int(each.to == node)
    edge(each.from, each.to, model.plus(each.offset, shift, times))
  })

  expect graph.with_node_moved(node, shift).edges == expected
}
