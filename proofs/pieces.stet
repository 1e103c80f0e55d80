// Why each tree, with its lattice, is a piece of the endless network.
part of periodic

// The piece has the tree's nodes, and its lattice's rows and index.
spec fn describes(piece: Piece, tree: Int, tree_of: [Int], repeats: Repeats) -> Bool {
  is_rising(piece.nodes)
    and (every node in piece.nodes { tree_of.get(node) == tree })
    and (every node, each in tree_of { each != tree or piece.nodes.has(node) })
    and piece.directions == repeats.lattice.rows
    and span.has_index(
      lattice.matrix(piece.directions),
      repeats.lattice.dimension,
      piece.copies.value(),
    )
}

proof fn tree_decides_walks(graph: Graph, from: Int, to: Int) {
  spec is_same_tree = graph.forest.tree_of[from] == graph.forest.tree_of[to]

  require 0 <= from < graph.node_count, 0 <= to < graph.node_count

  claim walks.has_walk(graph.edges, from, to) == is_same_tree

  prove every walk: Walk {
    if walks.is_walk(graph.edges, from, walk.steps, to) { is_same_tree }
  } by {
    walk_is_in_lattice(graph, from, walk.steps, to)
  }

  if is_same_tree {
    gap = span.zero(graph.dimension)
    span.spans_zero(graph.basis_at(from), gap)
    reaches_by_root(graph, from, to, gap)
  }
}

proof fn lattice_decides_shifts(graph: Graph, node: Int, shift: [Int]) {
  require 0 <= node < graph.node_count, shift.size == graph.dimension
  claim walks.reaches(graph.edges, node, node, shift) == span.spans(graph.basis_at(node), shift)

  prove every walk: Walk {
    if walks.is_walk(graph.edges, node, walk.steps, node)
        and walks.adds_up_to(graph.edges, walk.steps, shift) {
      span.spans(graph.basis_at(node), shift)
    }
  } by {
    walk_is_in_lattice(graph, node, walk.steps, node)
  }

  if span.spans(graph.basis_at(node), shift) {
    reaches_by_root(graph, node, node, shift)
    prove span.plus(span.plus(reach.negated(graph.homes[node]), 1, shift), 1, graph.homes[node])
      == shift
  }
}

proof fn described_piece_is_real(graph: Graph, tree: Int, piece: Piece) {
  require 0 <= tree < graph.repeats.size
  require describes(piece, tree, graph.forest.tree_of, graph.repeats[tree])
  claim graph.has_piece(piece) and piece.nodes[0] == graph.forest.roots[tree]

  directions = lattice.matrix(piece.directions)
  prove piece.nodes.has(graph.forest.roots[tree])
  basis.echelon_is_independent(directions, graph.dimension)
  prove every node in piece.nodes { graph.reaches_just(node, piece.nodes) } by {
    prove every other in 0..graph.node_count {
      piece.nodes.has(other) == walks.has_walk(graph.edges, node, other)
    } by {
      tree_decides_walks(graph, node, other)
    }
  }

  prove every node in piece.nodes { graph.repeats_by(node, directions) } by {
    prove every shift: span.Numbers {
      if shift.all.size == graph.dimension {
        walks.reaches(graph.edges, node, node, shift.all) == span.spans(directions, shift.all)
      }
    } by {
      lattice_decides_shifts(graph, node, shift.all)
    }
  }
}

proof fn pieces_are_listed_by_tree(graph: Graph, tree: Int) {
  require 0 <= tree < graph.repeats.size
  claim graph.pieces().size == graph.repeats.size
  claim describes(graph.pieces()[tree], tree, graph.forest.tree_of, graph.repeats[tree])
  claim graph.pieces()[tree].nodes[0] == graph.forest.roots[tree]
}
