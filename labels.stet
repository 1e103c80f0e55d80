// Telling a piece's copies apart.
part of periodic

// Names one copy of a piece. Two sites have equal labels exactly when some path joins them.
pub data Label is Bytes {
  // The piece's index in `pieces()`.
  piece: Int,
  // The standard cell of the piece's lowest node. That's its one cell in this copy which, on each
  // direction's leading axis, is at least 0 and less than the direction.
  anchor: List<Integer>,
}

Label is Shown {
  fn text(self) -> Text {
    claim never panics except ["deep recursion"]

    "Label \{ piece: {@piece}, anchor: {@anchor} }"
  }
}

// Returns the label of the copy that has this site. It doesn't search.
pub fn Graph.label_of(self, site: Site) -> Label fails Problem {
  claim succeeds == @has_point(site.point())
  claim if succeeds {
    @pieces().get(result.piece) is some(piece)
      and piece.nodes.has(site.node)
      and @is_standard_for(site, lattice.matrix(piece.directions), Point {
        node: piece.nodes[0],
        cell: vector.values(result.anchor),
      })
  }

  claim terminates
  claim never panics except ["deep recursion"]

  @check_site(site)
  tree = @forest.tree_of[site.node]
  Label { piece: tree, anchor: @standard_cell(site, @forest.roots[tree]) }
}

// Nothing calls this. It's README.md's promise about labels.
pub proof fn labels_tell_copies_apart(graph: Graph, a: Site, b: Site) {
  require graph.has_point(a.point()), graph.has_point(b.point())
  claim (graph.label_of(a) == graph.label_of(b))
    == walks.has_path(graph.edges, a.point(), b.point())

  (first, second) = (graph.label_of(a), graph.label_of(b))
  vector.equals_by_values(first.anchor, second.anchor)
  if first.piece == second.piece {
    from = Point { node: graph.root_of(a.node), cell: vector.values(first.anchor) }
    standard_cells_decide(graph, a, b, from, Point { ..from, cell: vector.values(second.anchor) })
  } else {
    root_cells_decide(graph, a.point(), b.point())
  }
}
