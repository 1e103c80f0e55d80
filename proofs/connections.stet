// Why a piece's lattice decides which sites are connected.
part of periodic

spec fn Graph.root_of(self, node: Int) -> Int {
  require 0 <= node < @node_count

  @forest.roots[@forest.tree_of[node]]
}

spec fn Graph.basis_at(self, node: Int) -> [List<Int>] {
  require 0 <= node < @node_count

  lattice.matrix(@repeats[@forest.tree_of[node]].lattice.rows)
}

// The offset of the loop that comes down from the root, takes these steps and goes back up.
spec fn Graph.closed_offset(self, from: Int, steps: [Step], to: Int) -> [Int] {
  opaque

  require 0 <= from < @node_count, 0 <= to < @node_count
  claim result.size == @dimension
  claim every axis in 0..@dimension {
    result[axis] == @homes[from][axis] + walks.net_offset(@edges, steps, axis) - @homes[to][axis]
  }

  range_list(0, @dimension)
    .map(axis => @homes[from][axis] + walks.net_offset(@edges, steps, axis) - @homes[to][axis])
}

proof fn edge_is_in_lattice(graph: Graph, index: Int) {
  require 0 <= index < graph.edges.size
  claim span.spans(graph.basis_at(graph.edges[index].from), graph.loops[index].offset)

  node = graph.edges[index].from
  span.spans_itself(graph.basis_at(node))
}

// No walk leaves its piece, or the lattice.
proof fn walk_is_in_lattice(graph: Graph, from: Int, steps: [Step], to: Int) {
  require 0 <= from < graph.node_count, walks.is_walk(graph.edges, from, steps, to)
  claim 0 <= to < graph.node_count and graph.forest.tree_of[from] == graph.forest.tree_of[to]
  claim span.spans(graph.basis_at(from), graph.closed_offset(from, steps, to))
  decreases steps.size

  if steps.last() is some(last) {
    earlier = steps[..steps.size - 1]
    middle = walks.tail(graph.edges, last)
    walk_is_in_lattice(graph, from, earlier, middle)
    edge_is_in_lattice(graph, last.edge)

    before = graph.closed_offset(from, earlier, middle)
    sign = if last.is_backward { -1 } else { 1 }
    span.spans_sum(graph.basis_at(from), before, sign, graph.loops[last.edge].offset)
    prove steps == earlier + [last]
    prove graph.closed_offset(from, steps, to)
      == span.plus(before, sign, graph.loops[last.edge].offset)
  } else {
    span.spans_zero(graph.basis_at(from), graph.closed_offset(from, steps, to))
  }
}

proof fn root_reaches_home(graph: Graph, node: Int) {
  require 0 <= node < graph.node_count
  claim walks.reaches(graph.edges, graph.root_of(node), node, graph.homes[node])
  decreases graph.forest.rank[node]

  if graph.forest.branches[node] is some(branch) {
    offset = span.plus(graph.homes[node], -1, graph.homes[branch.parent])
    root_reaches_home(graph, branch.parent)
    reach.by_walk(graph.edges, branch.parent, Walk { steps: [branch.step] }, node, offset)
    reach.by_joining(
      graph.edges,
      graph.root_of(node),
      branch.parent,
      node,
      graph.homes[branch.parent],
      offset,
    )
  }
}

proof fn edge_closes_a_loop(graph: Graph, index: Int) {
  require 0 <= index < graph.edges.size
  claim walks.reaches(
    graph.edges,
    graph.root_of(graph.edges[index].from),
    graph.root_of(graph.edges[index].from),
    graph.loops[index].offset,
  )

  edge = graph.edges[index]
  root = graph.root_of(edge.from)
  across = span.plus(graph.homes[edge.from], 1, edge.offset)
  up = reach.negated(graph.homes[edge.to])

  // The loop goes down to one end of the edge, along it, and up from the other end.
  root_reaches_home(graph, edge.from)
  root_reaches_home(graph, edge.to)
  reach.by_walk(
    graph.edges,
    edge.from,
    Walk { steps: [Step { edge: index }] },
    edge.to,
    edge.offset,
  )
  reach.by_joining(graph.edges, root, edge.from, edge.to, graph.homes[edge.from], edge.offset)
  reach.by_reversing(graph.edges, root, edge.to, graph.homes[edge.to])
  reach.by_joining(graph.edges, root, edge.to, root, across, up)
  prove span.plus(across, 1, up) == graph.loops[index].offset
}

// Each offset in the lattice is that of some loop through the root.
proof fn lattice_has_only_loops(graph: Graph, node: Int, offset: [Int]) {
  require 0 <= node < graph.node_count, offset.size == graph.dimension
  require span.spans(graph.basis_at(node), offset)
  claim walks.reaches(graph.edges, graph.root_of(node), graph.root_of(node), offset)

  root = graph.root_of(node)
  laps = span.Vectors { all: loops.offsets_in(graph.loops, graph.forest.tree_of[node]) }
  span.spans_itself(laps.all)
  span.spans_through(laps.all, graph.basis_at(node), offset)
  prove every index, each in graph.loops {
    if each.tree == graph.forest.tree_of[node] {
      walks.reaches(graph.edges, root, root, each.offset)
    }
  } by {
    edge_closes_a_loop(graph, index)
  }

  reach.by_combining(graph.edges, root, laps.all, offset)
}

// The walk goes up to the root, round loops that make up the gap, and down again.
proof fn reaches_by_root(graph: Graph, from: Int, to: Int, gap: [Int]) {
  require 0 <= from < graph.node_count, 0 <= to < graph.node_count, gap.size == graph.dimension
  require graph.forest.tree_of[from] == graph.forest.tree_of[to]
  require span.spans(graph.basis_at(from), gap)
  claim walks.reaches(
    graph.edges,
    from,
    to,
    span.plus(span.plus(reach.negated(graph.homes[from]), 1, gap), 1, graph.homes[to]),
  )

  root = graph.root_of(from)
  up = reach.negated(graph.homes[from])
  root_reaches_home(graph, to)
  lattice_has_only_loops(graph, from, gap)
  reach.by_reversing(graph.edges, root, from, graph.homes[from])
  reach.by_joining(graph.edges, from, root, root, up, gap)
  reach.by_joining(graph.edges, from, root, to, span.plus(up, 1, gap), graph.homes[to])
}

spec fn Graph.is_gap(self, from: Site, to: Site, gap: [Int]) -> Bool {
  @has_point(from.point())
    and @has_point(to.point())
    and gap.size == @dimension
    and every axis, n in gap {
      n == (to.cell[axis] - @homes[to.node][axis]) - (from.cell[axis] - @homes[from.node][axis])
    }
}

// Where the root is, after climbing the tree from this point.
spec fn Graph.root_cell(self, point: Point) -> [Int] {
  require 0 <= point.node < @node_count

  span.plus(point.cell, -1, @homes[point.node])
}

proof fn root_cells_decide(graph: Graph, from: Point, to: Point) {
  spec is_in_lattice = graph.forest.tree_of[from.node] == graph.forest.tree_of[to.node]
    and span.differ_by(graph.basis_at(from.node), graph.root_cell(to), graph.root_cell(from))

  require graph.has_point(from), graph.has_point(to)

  claim walks.has_path(graph.edges, from, to) == is_in_lattice

  gap = span.plus(graph.root_cell(to), -1, graph.root_cell(from))
  unfold walks.has_path(graph.edges, from, to)
  prove every walk: Walk {
    if walks.is_path(graph.edges, from, walk.steps, to) { is_in_lattice }
  } by {
    walk_is_in_lattice(graph, from.node, walk.steps, to.node)
    prove graph.closed_offset(from.node, walk.steps, to.node) == gap
  }

  if is_in_lattice {
    up = reach.negated(graph.homes[from.node])
    reaches_by_root(graph, from.node, to.node, gap)
    unfold walks.reaches(
      graph.edges,
      from.node,
      to.node,
      span.plus(span.plus(up, 1, gap), 1, graph.homes[to.node]),
    )
  }
}

proof fn gap_decides(graph: Graph, from: Site, to: Site, gap: [Int]) {
  require graph.is_gap(from, to, gap)
  claim walks.has_path(graph.edges, from.point(), to.point())
    == (graph.forest.tree_of[from.node] == graph.forest.tree_of[to.node]
      and span.spans(graph.basis_at(from.node), gap))

  (start, end) = (from.point(), to.point())
  root_cells_decide(graph, start, end)
  prove gap == span.plus(graph.root_cell(end), -1, graph.root_cell(start))
}

// Connection goes both ways, and passes along.
proof fn connection_is_shared(graph: Graph, a: Point, b: Point, c: Point) {
  require graph.has_point(a), graph.has_point(b), graph.has_point(c)
  require walks.has_path(graph.edges, a, b)
  claim walks.has_path(graph.edges, b, a)
  claim walks.has_path(graph.edges, a, c) == walks.has_path(graph.edges, b, c)

  rows = graph.basis_at(a.node)
  (x, y, z) = (graph.root_cell(a), graph.root_cell(b), graph.root_cell(c))
  root_cells_decide(graph, a, b)
  root_cells_decide(graph, b, a)
  root_cells_decide(graph, a, c)
  root_cells_decide(graph, b, c)
  classes.symmetric(rows, y, x)
  if span.differ_by(rows, z, x) { classes.transitive(rows, z, x, y) }
  if span.differ_by(rows, z, y) { classes.transitive(rows, z, y, x) }
}

// Two cells of one node are in the same copy just when they differ by the lattice.
proof fn cells_decide(graph: Graph, a: Point, b: Point) {
  require graph.has_point(a), graph.has_point(b), a.node == b.node
  claim walks.has_path(graph.edges, a, b) == span.differ_by(graph.basis_at(a.node), b.cell, a.cell)

  root_cells_decide(graph, a, b)
}

// Once one cell of a node is known to be in the site's copy, the lattice says which others are.
proof fn one_cell_decides(graph: Graph, site: Site, known: Point, cell: [Int]) {
  spec other = Point { node: known.node, cell }

  require graph.has_point(site.point()), graph.has_point(known), cell.size == graph.dimension
  require walks.has_path(graph.edges, site.point(), known)

  claim walks.has_path(graph.edges, site.point(), other)
    == span.differ_by(graph.basis_at(site.node), cell, known.cell)

  root_cells_decide(graph, site.point(), known)
  connection_is_shared(graph, site.point(), known, other)
  cells_decide(graph, known, other)
}
