// Large cells on many axes, built around an answer that's known beforehand. No model could search
// them.
import periodic { Edge, Graph, Site }
import random
import ./model { plus }
import ./nets { edge, site }

// A network of one piece, and the secret of how it was made.
data Planted {
  graph: Graph,
  // Each cell is a sum of whole multiples of these, in just one way.
  basis: List<List<Int>>,
  // The piece repeats at these multiples of the first few vectors of the basis, and nowhere else.
  periods: List<Int>,
  // The cell of each node in one copy of the piece.
  homes: List<List<Int>>,
}

// Adds the vectors to each other, which doesn't change what they add up to.
fn scrambled(take vectors: List<List<Int>>, edit rng: random.Rng) -> List<List<Int>> {
  for _ in 0..3 * vectors.size {
    (i, j) = (rng.below(vectors.size), rng.below(vectors.size))
    if i != j { vectors[i] = plus(vectors[i], vectors[j], rng.below(3) - 1) }
  }

  rng.shuffle(edit vectors)
  vectors
}

fn plant(dimension: Int, node_count: Int, edit rng: random.Rng) -> Planted {
  zero = List.filled(dimension, 0)
  units = List.filled_by(dimension, i => List.filled_by(dimension, j => Int(i == j)))
  basis = scrambled(units, edit rng)
  periods = List.filled_by(rng.below(dimension + 1), _ => 1 + rng.below(4))
  homes = List.filled_by(node_count, _ => List.filled_by(dimension, _ => rng.below(19) - 9))

  // A tree joins the nodes, and each edge after those closes a loop. Only a few loops lead
  // anywhere.
  var ends = List.filled_by(node_count - 1, at => (at + 1, rng.below(at + 1), zero))
  laps = scrambled(List.filled_by(periods.size, at => plus(zero, basis[at], periods[at])), edit rng)
  for lap in laps + List.filled(node_count / 2, zero) {
    ends.push((rng.below(node_count), rng.below(node_count), lap))
  }

  rng.shuffle(edit ends)
  edges = ends.map(((from, to, lap)) => edge(from, to, plus(plus(lap, homes[to]), homes[from], -1)))
  Planted { graph: Graph(dimension, node_count, edges), basis, periods, homes }
}

fn any_planted(edit rng: random.Rng) -> Planted {
  plant(1 + rng.below(9), [1, 7, 300][rng.below(3)], edit rng)
}

// A site in the copy that `homes` describes, up to `reach` periods away in each direction.
fn Planted.any_site(self, reach: Int, edit rng: random.Rng) -> Site {
  node = rng.below(@homes.size)
  var cell = @homes[node]
  for at, period in @periods {
    cell = plus(cell, @basis[at], period * (rng.below(2 * reach + 1) - reach))
  }

  site(node, cell)
}

// The sites that are one vector of the basis on from this one, and whether each is in its copy.
fn Planted.sites_beside(self, start: Site) -> List<(Site, Bool)> {
  List.filled_by(@basis.size, at => {
    (site(start.node, plus(start.cell, @basis[at])), @periods.get(at) == 1)
  })
}

test "a piece has the dimension and copies that were planted" (seed: u64) {
  var rng = random.new(seed), copies = 1
  planted = any_planted(edit rng)
  for period in planted.periods { copies *= period }

  [piece] = planted.graph.pieces() else panic("a tree joins all of the nodes")
  expect piece.nodes == List.filled_by(planted.homes.size, node => node)
  expect piece.dimension() == planted.periods.size and piece.copies.to_int() == copies
}

test "directions are the same whichever edges make them" (seed: u64) {
  var rng = random.new(seed)
  Planted { graph, basis, periods, .. } = any_planted(edit rng)
  zero = List.filled(graph.dimension, 0)
  laps = List.filled_by(periods.size, at => plus(zero, basis[at], periods[at]))
  expect graph.pieces()[0].directions == nets.one_node(graph.dimension, laps).pieces()[0].directions
}

test "a route joins far sites of one copy, and none leaves it" (seed: u64) {
  var rng = random.new(seed)
  planted = any_planted(edit rng)
  graph = planted.graph
  (from, to) = (planted.any_site(1_000_000, edit rng), planted.any_site(1_000_000, edit rng))
  expect graph.is_connected(from, to)
  expect graph.route(from, to) is some(legs) and model.arrives(graph, from, to, legs)

  for (beside, is_same_copy) in planted.sites_beside(to) {
    expect graph.is_connected(from, beside) == is_same_copy
    expect (graph.route(from, beside) is not none) == is_same_copy
  }
}

test "far sites of one copy share a label, and no site beside it does" (seed: u64) {
  var rng = random.new(seed)
  planted = any_planted(edit rng)
  graph = planted.graph
  (from, to) = (planted.any_site(1_000_000, edit rng), planted.any_site(1_000_000, edit rng))
  expect graph.label_of(from) == graph.label_of(to)

  for (beside, is_same_copy) in planted.sites_beside(to) {
    expect (graph.label_of(from) == graph.label_of(beside)) == is_same_copy
  }
}

test "the interlocked copies are those that were planted" (seed: u64) {
  var rng = random.new(seed)
  planted = plant(1 + rng.below(7), 7, edit rng)
  (graph, start) = (planted.graph, planted.any_site(1_000_000, edit rng))

  // There's one for each way to take less than a period of each direction.
  var cells: List<List<Int>> = [start.cell]
  for at, period in planted.periods {
    cells = cells.flat_map(cell => List.filled_by(period, n => plus(cell, planted.basis[at], n)))
  }

  labels = cells.map(cell => graph.label_of(site(start.node, cell)))
  expect graph.interlocked_copies(start) == labels.sorted_by(each => model.ints(each.anchor))
}

test "far sites convert to their own copy and back, and none beside it does" (seed: u64) {
  var rng = random.new(seed)
  planted = any_planted(edit rng)
  graph = planted.graph
  taken = graph.take_out(planted.any_site(1_000_000, edit rng))
  expect taken.graph.dimension == planted.periods.size

  far = planted.any_site(1_000_000, edit rng)
  inner = taken.from_original(far) else panic("it's in the same copy")
  expect taken.to_original(inner) == far
  expect model.neighbors(taken.graph, inner).map(each => taken.to_original(each))
    == model.neighbors(graph, far)

  for (beside, is_same_copy) in planted.sites_beside(far) {
    expect (taken.from_original(beside) is not none) == is_same_copy
  }
}

test "searches of a large cell agree with a plain one" (seed: u64) {
  var rng = random.new(seed)
  planted = plant(1 + rng.below(9), 200, edit rng)
  (graph, from) = (planted.graph, planted.any_site(1_000_000, edit rng))
  distances = model.distances(graph, from, 5)
  expect graph.counts_by_distance(from.node, 5)
    == List.filled_by(6, wanted => distances.count((_, distance) => distance == wanted))

  for _ in 0..5 {
    to = distances.key_at(rng.below(distances.size))
    path = graph.shortest_path(from, to) else panic("a walk got there")
    expect model.end_of(graph, from, path) == to and path.size == distances[to]
  }
}

// Each vector of a basis comes as a long run of loops, each of which divides the one before it. If
// a route's work grows much faster than the graph's, this runs past the limit on a test's steps.
test "a route is quick however many loops it took to find the directions" (seed: u64) {
  var rng = random.new(seed)
  Planted { graph: tree, basis, .. } = plant(20 + rng.below(5), 7, edit rng)
  zero = List.filled(tree.dimension, 0)

  var runs = List<List<Edge>>()
  for direction in basis {
    var run = List<Edge>(), times = 1
    while times < 1 << 48 {
      node = rng.below(tree.node_count)
      run.push(edge(node, node, plus(zero, direction, times)))
      times *= 2 + rng.below(2)
    }

    runs.push(run.reversed())
  }

  graph = Graph(tree.dimension, tree.node_count, runs.join([]) + tree.edges)
  (from, to) = (site(0, zero), site(6, zero.map(_ => rng.below(1 << 62))))
  expect graph.route(from, to) is some(legs) and model.arrives(graph, from, to, legs)
}

// Each direction mixes an axis with a later one, and they come in any order. Every hundredth axis
// doubles the copies.
fn mixed_laps(axes: Int, seed: u64) -> List<List<Int>> {
  var rng = random.new(seed)
  var laps = List.filled(axes, List.filled(axes, 0))
  for axis, edit lap in laps {
    lap[axis + rng.below(axes - axis)] = rng.below(3) - 1
    lap[axis] = if axis % 100 == 0 { 2 } else { 1 }
  }

  rng.shuffle(edit laps)
  laps
}

// If any call's work grows faster than the cube of the axes, this runs past the limit on a test's
// steps.
test "each call that reduces directions is quick on hundreds of axes" {
  axes = 400
  laps = mixed_laps(axes, each(1, 2))
  graph = nets.one_node(axes, laps)
  [piece] = graph.pieces() else panic("there's one node")
  expect piece.dimension() == axes and piece.copies.to_int() == 16

  (from, to) = (site(0, laps[0]), site(0, plus(laps[1], laps[2], 1_000)))
  expect graph.route(from, to) is some(legs) and model.arrives(graph, from, to, legs)
}

test "listing copies is quick on hundreds of axes" {
  laps = mixed_laps(400, 1)
  graph = nets.one_node(400, laps)
  labels = graph.interlocked_copies(site(0, laps[0]))
  expect labels.size == 16 and labels.has(graph.label_of(site(0, List.filled(400, 7))))
}

test "taking a copy out is quick on hundreds of axes" {
  laps = mixed_laps(300, 2)
  taken = nets.one_node(300, laps).take_out(site(0, laps[0]))
  expect taken.graph.edges.map(each => taken.to_original(site(0, each.offset)).cell) == laps
}
