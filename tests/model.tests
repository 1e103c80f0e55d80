// Slow, plain answers, worked out from a graph's edges alone. They ask the package no questions.
import big { Integer }
import periodic { Edge, Graph, Leg, Site, Step }

pub fn plus(a: [Int], b: [Int], times: Int = 1) -> List<Int> {
  List.filled_by(a.size, axis => a[axis] + times * b[axis])
}

pub fn neighbors(graph: Graph, site: Site) -> List<Site> {
  var found = List<Site>()
  for edge in graph.edges {
    if edge.from == site.node {
      found.push(Site { node: edge.to, cell: plus(site.cell, edge.offset) })
    }

    if edge.to == site.node {
      found.push(Site { node: edge.from, cell: plus(site.cell, edge.offset, -1) })
    }
  }

  found
}

// A block's sites in the order that they're numbered, or none if a cell doesn't fit in an Int.
pub fn block_sites(graph: Graph, corner: [Int], sizes: [Int]) -> List<Site>? {
  var cells: List<List<Int>> = [[]]
  for axis, size in sizes {
    var longer = List<List<Int>>()
    for cell in cells {
      for step in 0..size { longer.push(cell + [try corner[axis].checked_add(step)]) }
    }

    cells = longer
  }

  cells.flat_map(cell => List.filled_by(graph.node_count, node => Site { node, cell }))
}

// The distance to every site that's at most `limit` steps away.
pub fn distances(graph: Graph, start: Site, limit: Int) -> Map<Site, Int> {
  var found = Map.of_pairs([(start, 0)]), at = 0
  while at < found.size and found.value_at(at) < limit {
    distance = found.value_at(at) + 1
    for next in neighbors(graph, found.key_at(at)) { _ = found.get_or_insert(next, distance) }
    at += 1
  }

  found
}

// The sites near a node of cell 0. They include every node of its piece, and the end of each loop
// through it that repeats no node.
fn nearby(graph: Graph, node: Int) -> List<Site> {
  distances(graph, Site { node, cell: List.filled(graph.dimension, 0) }, graph.node_count).keys()
}

pub fn nodes_joined_to(graph: Graph, node: Int) -> List<Int> {
  Set.of(nearby(graph, node).map(site => site.node)).keys().sorted()
}

// A piece's dimension is the size of the largest determinant of its loops' offsets that isn't 0,
// and its copies are the gcd of the determinants of that size.
pub fn dimension_and_copies(graph: Graph, nodes: [Int]) -> (Int, Int) {
  var offsets = Set<List<Int>>()
  for node in nodes {
    for site in nearby(graph, node) {
      if site.node == node and site.cell > List.filled(graph.dimension, 0) {
        offsets.add(site.cell)
      }
    }
  }

  for size in reverse 1..=graph.dimension {
    copies = gcd_of_minors(offsets.keys(), graph.dimension, size)
    if copies != 0 { return (size, copies) }
  }

  (0, 1)
}

fn gcd_of_minors(rows: [List<Int>], width: Int, size: Int) -> Int {
  var divisor = 0
  for axes in choices(width, size) {
    for chosen in choices(rows.size, size) {
      divisor = divisor.gcd(determinant(chosen.map(row => axes.map(axis => rows[row][axis]))))
    }
  }

  divisor
}

// Every way to choose `size` of the numbers below `count`.
fn choices(count: Int, size: Int) -> List<List<Int>> {
  if size == 0 { return [[]] }
  var found = List<List<Int>>()
  for last in 0..count {
    found.append(choices(last, size - 1).map(rest => rest + [last]))
  }

  found
}

fn determinant(rows: [List<Int>]) -> Int {
  if rows.is_empty() { return 1 }
  var total = 0
  for at, n in rows[0] {
    minor = determinant(rows[1..].map(row => row[..at] + row[at + 1..]))
    total += if at % 2 == 0 { n * minor } else { -n * minor }
  }

  total
}

// Two sites are already connected if a new edge between them would change nothing.
pub fn is_connected(graph: Graph, from: Site, to: Site) -> Bool {
  nodes = nodes_joined_to(graph, from.node)
  shortcut = Edge { from: from.node, to: to.node, offset: plus(to.cell, from.cell, -1) }
  joined = Graph(graph.dimension, graph.node_count, graph.edges + [shortcut])
  nodes.has(to.node) and dimension_and_copies(joined, nodes) == dimension_and_copies(graph, nodes)
}

// On each direction's leading axis, the cell is at least 0 and less than the direction.
pub fn is_standard(cell: [Integer], directions: [List<Integer>]) -> Bool {
  directions.all(direction => {
    axis = direction.find_where(n => not n.is_zero()) else panic("a direction isn't 0")
    cell[axis].sign() >= 0 and cell[axis].compare(direction[axis]) < 0
  })
}

// For numbers that are known to be small.
pub fn ints(numbers: [Integer]) -> List<Int> {
  numbers.map(n => n.to_int() else panic("{n} isn't small"))
}

// Where some steps lead, or none if one of them doesn't start where the last ended.
pub fn end_of(graph: Graph, start: Site, steps: [Step]) -> Site? {
  var site = start
  for step in steps {
    edge = try graph.edges.get(step.edge)
    (from, to, sign) = if step.is_backward {
      (edge.to, edge.from, -1)
    } else {
      (edge.from, edge.to, 1)
    }

    if from != site.node { return none }
    site = Site { node: to, cell: plus(site.cell, edge.offset, sign) }
  }

  site
}

// Whether a route goes from one site to the other. A leg that's repeated has to be a loop.
pub fn arrives(graph: Graph, from: Site, to: Site, legs: [Leg]) -> Bool {
  var node = from.node, cell = from.cell.map(n => Integer.from_int(n))
  for leg in legs {
    if leg.steps.is_empty() or leg.times.sign() <= 0 { return false }
    start = node
    for step in leg.steps {
      edge = graph.edges[step.edge]
      if node != if step.is_backward { edge.to } else { edge.from } { return false }
      node = if step.is_backward { edge.from } else { edge.to }
      times = if step.is_backward { leg.times.neg() } else { leg.times }
      for axis, n in edge.offset { cell[axis] = cell[axis].add(times.mul_int(n)) }
    }

    if node != start and leg.times.to_int() != 1 { return false }
  }

  node == to.node and cell == to.cell.map(n => Integer.from_int(n))
}
