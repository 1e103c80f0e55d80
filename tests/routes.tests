import big { Integer }
import periodic { Graph, Leg, Site, Step }
import ./model
import ./nets { Few, Sample, Spot, cuprite, edge, one_node, site, square }

// Checks that there's a route just when the sites are connected, and that it arrives.
fn expect_right_route(graph: Graph, from: Site, to: Site) {
  route = graph.route(from, to)
  expect (route is not none) == graph.is_connected(from, to)
  if route is some(legs) { expect model.arrives(graph, from, to, legs) }
}

test "a long route is a few repeated legs" {
  expect square().route(site(0, [0, 0]), site(0, [1 << 50, -3])) == [
    Leg { steps: [Step { edge: 0 }], times: Integer.from_int(1 << 50) },
    Leg { steps: [Step { edge: 1, is_backward: true }], times: Integer.from_int(3) },
  ]
}

test "a route stays in its own copy" {
  (from, to) = (site(3, [0, 0, 0]), site(5, [1 << 40, 1 << 41, -2]))
  expect cuprite().route(from, to) is some(legs) and model.arrives(cuprite(), from, to, legs)
  expect cuprite().route(from, site(5, [1 << 40, 1 << 41, -1])) is none
  expect cuprite().route(from, site(6, [0, 0, 0])) fails :no_such_node(6)
}

test "a route may have more steps than an Int can count" {
  (low, high) = (Int.min_value(), Int.max_value())
  graph = one_node(2, [[high, high - 1], [high - 1, high - 2]])
  (from, to) = (site(0, [low, high]), site(0, [high, low]))
  legs = graph.route(from, to) else panic("these offsets reach every cell")
  expect model.arrives(graph, from, to, legs) and legs.all(leg => leg.times.to_int() is none)
}

// On each axis, one node has an edge of 2^62 cells, then one of 2^61, and so on down to 1.
fn halving(dimension: Int) -> Graph {
  one_node(dimension, List.filled_by(dimension * 63, at => {
    List.filled_by(dimension, axis => Int(axis == at % dimension) << (62 - at / dimension))
  }))
}

test "a route may need many loops that each help a little" {
  expect_right_route(halving(3), site(0, [0, 0, 0]), site(0, [-1, 12_345, 1 << 61]))
}

// If it's slow, this runs past the limit on a test's steps.
test "loops that later ones make up for don't slow a route down" {
  expect_right_route(halving(24), site(0, List.filled(24, 0)), site(0, List.filled(24, 5)))
}

test "routes arrive in small networks" (sample: Sample, a: Spot, b: Spot) {
  expect_right_route(sample.graph(), sample.site(a), sample.site(b))
}

test "routes arrive with any offsets" (edges: [(Few, Few, [Int; 2]); 8], a: [Int; 2], b: [Int; 2]) {
  graph = Graph(2, 4, edges.map(((from, to, offset)) => edge(from, to, offset)))
  expect_right_route(graph, site(each(0..4), a), site(3, b))
}
