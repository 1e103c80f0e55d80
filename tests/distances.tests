import periodic { Graph }
import ./model
import ./nets { Sample, Spot, cubic, diamond, edge, grid, honeycomb, one_node, square }

test "known networks have their published coordination sequences" {
  expect square().counts_by_distance(0, 4) == [1, 4, 8, 12, 16]
  expect honeycomb().counts_by_distance(1, 4) == [1, 3, 6, 9, 12]
  expect cubic().counts_by_distance(0, 5) == [1, 6, 18, 38, 66, 102]
  expect diamond().counts_by_distance(0, 10) == [1, 4, 12, 24, 42, 64, 92, 124, 162, 204, 252]
}

test "every axis adds to the counts" {
  expect grid(4).counts_by_distance(0, 5) == [1, 8, 32, 88, 192, 360]

  axes = each(1, 5, 70)
  expect grid(axes).counts_by_distance(0, 2) == [1, 2 * axes, 2 * axes * axes]
}

test "a clump's counts end in zeros" {
  expect Graph(1, 2, [edge(0, 1, [9])]).counts_by_distance(0, 3) == [1, 1, 0, 0]
}

test "counting goes on past the cells that an Int can name" {
  expect one_node(1, [[Int.min_value()]]).counts_by_distance(0, 4) == [1, 2, 2, 2, 2]
}

test "a distance may be 0, and no less" {
  expect square().counts_by_distance(0, 0) == [1]
  expect square().counts_by_distance(0, -1) fails :bad_count(-1)
  expect square().counts_by_distance(1, 1) fails :no_such_node(1)
}

test "counts agree with a plain search" (sample: Sample, spot: Spot) {
  (graph, start) = (sample.graph(), sample.site(spot))
  distances = model.distances(graph, start, 5).values()
  expected = List.filled_by(6, wanted => distances.count(distance => distance == wanted))
  expect graph.counts_by_distance(start.node, 5) == expected
}
