import periodic { Graph, Site, Step }
import ./model
import ./nets {
  Few, NarrowSample, Sample, Spot, cubic, cuprite, edge, grid, honeycomb, one_node, site,
}

test "a path names its edges and their directions" {
  path = honeycomb().shortest_path(site(0, [0, 0]), site(0, [1, 0]))
  expect path == [Step { edge: 0 }, Step { edge: 1, is_backward: true }]
}

test "a site's path to itself has no steps" {
  expect cubic().shortest_path(site(0, [1, 2, 3]), site(0, [1, 2, 3]))?.size == 0
}

test "there's no search between frameworks that never meet" {
  expect cuprite().shortest_path(site(0, [0, 0, 0]), site(0, [1, 0, 0]), max_sites: 0) is none
}

test "a path may run along the last of many axes" {
  origin = List.filled(70, 0)
  path = grid(70).shortest_path(site(0, origin), site(0, origin[1..] + [3]))
  expect path == List.filled(3, Step { edge: 69 })
}

test "a path may have to overshoot" {
  path = one_node(1, [[20], [21]]).shortest_path(site(0, [0]), site(0, [10]))
  expect path?.size == 20
}

test "a path may pass through cells that an Int can't name" {
  high = Int.max_value()
  graph = one_node(1, [[high], [high - 1]])
  expect graph.shortest_path(site(0, [high - 1]), site(0, [high]))?.size == 2
}

test "a search stops at the caller's limit" {
  (from, to) = (site(0, [0, 0, 0]), site(0, [5, 5, 5]))
  expect cubic().shortest_path(from, to, max_sites: 100) fails :too_many_sites(100)
  expect cubic().shortest_path(from, to, max_sites: 2_000)?.size == 15
  expect cubic().shortest_path(from, to, max_sites: -1) fails :bad_count(-1)
}

test "a search may pass the limit by one site's neighbors, and returns a path among them" {
  (line, from) = (one_node(1, [[1]]), site(0, [0]))
  expect line.shortest_path(from, site(0, [1]), max_sites: 0) == [Step { edge: 0 }]
  expect line.shortest_path(from, site(0, [10]), max_sites: 0) fails :too_many_sites(0)
}

test "the limit counts the sites on both sides of the search" {
  // Nodes 0 and 4 are four steps apart, and each has 50 dead ends, so the search keeps every site.
  bridge = List.filled_by(4, node => edge(node, node + 1, []))
  dead_ends = List.filled_by(100, at => edge(at % 2 * 4, 5 + at, []))
  graph = Graph(0, 105, bridge + dead_ends)
  (from, to) = each((site(0, []), site(4, [])), (site(4, []), site(0, [])))
  expect graph.shortest_path(from, to, max_sites: 105)?.size == 4
  expect graph.shortest_path(from, to, max_sites: each(60, 104)) fails :too_many_sites(_)
}

test "dead ends on one side don't send the other side deep into a framework" {
  // Nodes 0 and 400 are joined by a bridge, and a framework begins half-way along it. Only 1,402
  // sites are within 200 steps of either end.
  bridge = List.filled_by(400, node => edge(node, node + 1, [0, 0, 0]))
  framework = cubic().edges.map(each => edge(200, 200, each.offset))
  dead_ends = List.filled_by(1_000, at => edge(400, 401 + at, [0, 0, 0]))
  graph = Graph(3, 1_401, bridge + framework + dead_ends)
  (near, far) = (site(0, [0, 0, 0]), site(400, [0, 0, 0]))
  (from, to) = each((near, far), (far, near))
  expect graph.shortest_path(from, to, max_sites: 3 * 1_402)?.size == 400
}

// How a search's end is joined to a network: by a bridge of some length, among some dead ends.
data Approach { node: Few, bridge: Length, dead_ends: Crowd }
type Length = Int where 0 <= it <= 16
type Crowd = Int where 0 <= it <= 60

// Returns the graph with an approach added, and the site at its outer end.
fn with_approach(graph: Graph, approach: Approach) -> (Graph, Site) {
  zero = List.filled(graph.dimension, 0)
  var edges = graph.edges, node_count = graph.node_count, end = approach.node % node_count
  for added in 0..approach.bridge + approach.dead_ends {
    edges.push(edge(end, node_count, zero))
    if added < approach.bridge { end = node_count }
    node_count += 1
  }

  (Graph(graph.dimension, node_count, edges), site(end, zero))
}

// How many sites a search from one end has, at the first distance that gives it more than `count`.
fn sites_just_past(count: Int, graph: Graph, end: Site, max_distance: Int) -> Int {
  var sites = 1
  for distance in 1..=max_distance {
    if sites > count { break }
    sites = graph.counts_by_distance(end.node, distance).sum()
  }

  sites
}

test "neither side goes on once it has more sites than are within half-way of either end" (
  sample: NarrowSample,
  first: Approach,
  second: Approach,
) {
  (lopsided, from) = with_approach(sample.graph(), first)
  (graph, to) = with_approach(lopsided, second)

  path = graph.shortest_path(from, to) else return
  near = max(
    graph.counts_by_distance(from.node, path.size / 2).sum(),
    graph.counts_by_distance(to.node, path.size / 2).sum(),
  )

  enough = [from, to].sum(end => sites_just_past(near, graph, end, path.size))
  expect graph.shortest_path(from, to, max_sites: enough)?.size == path.size
}

test "a path arrives, in as few steps as a plain search takes" (
  sample: Sample,
  spot: Spot,
  pick: u16,
) {
  (graph, from) = (sample.graph(), sample.site(spot))
  distances = model.distances(graph, from, 6)

  // The furthest sites come last.
  to = distances.key_at(distances.size - 1 - pick % distances.size)
  path = graph.shortest_path(from, to) else panic("a walk got there")
  expect model.end_of(graph, from, path) == to and path.size == distances[to]
}
