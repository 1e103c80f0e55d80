import big
import periodic { Graph, Mismatch }
import ./model
import ./nets { NarrowSample, Sample, Spot, bishop, edge, one_node, site, slanted_chain }

test "a bishop's squares convert to its own color's, and back" {
  taken = bishop().take_out(site(0, [4, 0]))
  expect taken.from_original(site(0, [4, 0])) == site(0, [4, -2])
  expect taken.from_original(site(0, [-3, 0])) is none
  expect taken.to_original(site(0, [1, 1])) == site(0, [1, 3])
}

test "a copy that's taken out of a copy is the same again" {
  taken = bishop().take_out(site(0, [-3, 0]))
  expect taken.to_original(site(0, [2, 3])) == site(0, [2, 9])

  again = taken.graph.take_out(site(0, [5, -7]))
  expect again.graph.edges == [edge(0, 0, [1, 0]), edge(0, 0, [1, -1])]
  expect again.graph.edges == taken.graph.edges
  expect again.to_original(site(0, [2, 3])) == site(0, [2, 3])
  expect again.from_original(site(0, [2, 3])) == site(0, [2, 3])
}

test "a molecule is put together across the cell's walls" {
  taken = nets.molecule_beside_chain().take_out(site(3, [0, 0, 0]))
  expect [0, 1, 2].map(node => taken.to_original(site(node, [])))
    == [site(1, [-1, 0, 0]), site(2, [0, -1, 0]), site(3, [0, 0, 0])]
  expect taken.from_original(site(2, [0, -1, 0])) == site(1, [])
  expect taken.from_original(site(each(0, 1), [0, 0, 0])) is none
}

test "a cell along a chain is one direction further on" {
  taken = slanted_chain().take_out(site(1, [2, 0]))
  expect taken.from_original(site(1, [2, 0])) == site(1, [1])
  expect taken.to_original(site(1, [3])) == site(1, [6, 8])
}

test "a site is refused if it isn't in the graph that it's converted from" {
  chain = slanted_chain().take_out(site(1, [2, 0]))
  expect chain.to_original(site(1, [3, 0])) fails :wrong_length(Mismatch { expected: 1, found: 2 })
  expect chain.from_original(site(1, [3])) fails :wrong_length(Mismatch { expected: 2, found: 1 })

  molecule = nets.molecule_beside_chain().take_out(site(3, [0, 0, 0]))
  expect molecule.to_original(site(each(-1, 3), [])) fails :no_such_node(_)
  expect molecule.from_original(site(each(-1, 4), [0, 0, 0])) fails :no_such_node(_)
  expect molecule.from_original(site(0, [0])) fails :wrong_length(_)
}

test "a site is refused if the original's cell doesn't fit" {
  taken = nets.long_molecule().take_out(site(2, [-2]))
  expect taken.to_original(site(2, [])) == site(2, [-2])
  expect taken.to_original(site(each(0, 1), [])) fails :cell_out_of_range
  expect taken.from_original(site(2, [-2])) == site(2, [])
}

test "a site is refused if the copy's cell doesn't fit, unless it's in another copy" {
  (low, high) = (Int.min_value(), Int.max_value())
  taken = one_node(3, [[1, 0, 1], [0, 1, 1], [0, 0, 2]]).take_out(site(0, [0, 0, 0]))
  expect taken.from_original(site(0, [high, high, low])) fails :cell_out_of_range
  expect taken.from_original(site(0, [high, high, low + 1])) is none
}

test "large numbers along the way refuse no conversion" {
  high = Int.max_value()
  taken = one_node(2, [[1, high - 1], [0, high]]).take_out(site(0, [0, 0]))
  expect taken.to_original(site(0, [high, -high])) == site(0, [high, -high])
  expect taken.from_original(site(0, [high, 0])) == site(0, [high, 1 - high])

  // Node 0's standard cell here is outside an Int's range.
  graph = Graph(2, 1, [edge(0, 0, [1, high])])
  start = site(0, [high, 0])
  expect graph.take_out(start).from_original(start) == site(0, [high])
  expect graph.take_out(start).to_original(site(0, [high])) == start
}

test "just the sites that the model joins convert" (sample: NarrowSample, a: Spot, b: Spot) {
  (graph, from, to) = (sample.graph(), sample.site(a), sample.site(b))
  taken = graph.take_out(from)
  expect (taken.from_original(to) is not none) == model.is_connected(graph, from, to)
  if taken.from_original(to) is some(inner) { expect taken.to_original(inner) == to }
}

test "a copy's sites and edges match the original's" (sample: Sample, spot: Spot) {
  (graph, start) = (sample.graph(), sample.site(spot))
  taken = graph.take_out(start)
  first = taken.from_original(start) else panic("a site is in its own copy")
  for inner, _ in model.distances(taken.graph, first, 2) {
    outer = taken.to_original(inner)
    expect taken.from_original(outer) == inner
    expect model.neighbors(taken.graph, inner).map(each => taken.to_original(each))
      == model.neighbors(graph, outer)
  }
}

test "cell 0 has the standard cells, and each axis is a direction" (sample: Sample, spot: Spot) {
  (graph, start) = (sample.graph(), sample.site(spot))
  taken = graph.take_out(start)
  directions = graph.pieces()[graph.piece_of(start.node)].directions
  for node in 0..taken.graph.node_count {
    standard = taken.to_original(site(node, List.filled(directions.size, 0))).cell
    expect model.is_standard(standard.map(n => big.Integer.from_int(n)), directions)
    for axis, direction in directions {
      next = site(node, List.filled_by(directions.size, at => Int(at == axis)))
      expect taken.to_original(next).cell == model.plus(standard, model.ints(direction))
    }
  }
}
