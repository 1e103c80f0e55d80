import periodic { Graph }
import ./model
import ./nets { NarrowSample, Sample, Spot, cuprite, edge, one_node, site, square }

test "cuprite's two networks alternate from cell to cell, however far" {
  origin = site(0, [0, 0, 0])
  far = 1_000_000_000_000_000
  expect cuprite().is_connected(origin, site(0, [far, -far, far]))
  expect not cuprite().is_connected(origin, site(0, [far, -far, far + 1]))
}

test "parallel chains and separate pieces never meet" {
  graph = Graph(2, 2, [edge(0, 0, [1, 1]), edge(1, 1, [1, 1])])
  expect graph.is_connected(site(0, [0, 3]), site(0, [-7, -4]))
  expect not graph.is_connected(site(0, [0, 3]), site(0, [-7, -5]))
  expect not graph.is_connected(site(0, [0, 3]), site(1, [0, 3]))
}

test "neighboring cells may only be joined by a huge detour" {
  graph = one_node(1, [[Int.max_value()], [Int.max_value() - 1]])
  expect graph.is_connected(site(0, [0]), site(0, [1]))
}

test "cells may be further apart than an Int holds" {
  // These are 2^64 - 1 apart, which is a multiple of 3 and not of 7.
  (low, high) = (site(0, [Int.min_value()]), site(0, [Int.max_value()]))
  expect one_node(1, [[3]]).is_connected(low, high)
  expect not one_node(1, [[7]]).is_connected(low, high)
}

test "either site may be refused" {
  expect square().is_connected(site(1, [0, 0]), site(0, [0, 0])) fails :no_such_node(1)
  expect square().is_connected(site(0, [0, 0]), site(0, [0])) fails :wrong_length(_)
}

test "wherever a walk can get to is connected" (sample: Sample, spot: Spot) {
  (graph, start) = (sample.graph(), sample.site(spot))
  for end, _ in model.distances(graph, start, 4) { expect graph.is_connected(start, end) }
}

test "connection agrees with the model" (sample: NarrowSample, a: Spot, b: Spot) {
  (graph, from, to) = (sample.graph(), sample.site(a), sample.site(b))
  expect graph.is_connected(from, to) == model.is_connected(graph, from, to)
}
