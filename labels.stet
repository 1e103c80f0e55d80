// Telling a piece's copies apart.
part of periodic

// Names one copy of a piece. Two sites have equal labels exactly when some path joins them.
pub data Label is Bytes {
  // The piece's index in `pieces()`.
  piece: Int,
  // The standard cell of the piece's lowest node. That's its one cell in this copy which, on each
  // direction's leading axis, is at least 0 and less than the direction.
  anchor: List<Integer>,
}

Label is Shown {
  fn text(self) -> Text {
    claim never panics except ["deep recursion"]

    "Label \{ piece: {@piece}, anchor: {@anchor} }"
  }
}

// Returns the label of the copy that has this site. It doesn't search.
pub fn Graph.label_of(self, site: Site) -> Label fails Problem {
  claim succeeds == @has_point(site.point())
  claim if succeeds {
    @pieces().get(result.piece) is some(piece)
      and piece.nodes.has(site.node)
      and @is_standard_for(site, lattice.matrix(piece.directions), Point {
        node: piece.nodes[0],
        cell: vector.values(result.anchor),
      })
  }

  claim terminates
  claim never panics except ["deep recursion"]

  @check_site(site)
  tree = @forest.tree_of[site.node]
  Label { piece: tree, anchor: @standard_cell(site, @forest.roots[tree]) }
}

pub proof fn labels_tell_copies_apart(graph: Graph, a: Site, b: Site) {
  require graph.has_point(a.point()), graph.has_point(b.point())
  claim (graph.label_of(a) == graph.label_of(b))
    == walks.has_path(graph.edges, a.point(), b.point())

  (first, second) = (graph.label_of(a), graph.label_of(b))
  vector.equals_by_values(first.anchor, second.anchor)
  if first.piece == second.piece {
    from = Point { node: graph.root_of(a.node), cell: vector.values(first.anchor) }
    standard_cells_decide(graph, a, b, from, Point { ..from, cell: vector.values(second.anchor) })
  } else {
    root_cells_decide(graph, a.point(), b.point())
  }
}

// The point is in the site's copy, and its cell is a standard one.
spec fn Graph.is_standard_for(self, site: Site, directions: [List<Int>], point: Point) -> Bool {
  @has_point(point)
    and walks.has_path(@edges, site.point(), point)
    and span.is_standard(directions, point.cell)
}

// Returns the labels of the copies of this site's piece that run through the same line, plane or
// space as its own, sorted by anchor. Its own is among them.
pub fn Graph.interlocked_copies(self, site: Site) -> List<Label> fails Problem {
  claim succeeds
    == (@has_point(site.point())
      and @pieces()[@piece_of(site.node)].copies.value() <= Size.max_items())
  claim if succeeds {
    are_interlocked(@pieces()[@piece_of(site.node)], @label_of(site), result)
  }

  claim if succeeds { result.has(@label_of(site)) }
  claim terminates
  claim never panics except ["deep recursion"]

  Label { piece: tree, anchor: own } = @label_of(site)
  spec own_label = Label { piece: tree, anchor: own }
  repeats = @repeats[tree].lattice
  count = repeats.index()
  spec (rows, start) = (lattice.matrix(repeats.rows), vector.values(own))
  proof piece_is_tree(self, tree)
  proof index_is_copies(self, tree, count.value())
  if count.compare(Integer.from_int(Size.max_items())) > 0 { fail :too_many_copies }

  anchors = translates.through(repeats, own)
  spec cells = lattice.matrix(anchors)
  proof counting.cells_are_counted(rows, start, cells, count.value())

  var labels = List<Label>()
  for _at, anchor in take anchors {
    invariant labels.size == _at and every at, label in labels {
      label.piece == tree and vector.values(label.anchor) == cells[at]
    }

    labels.push(Label { piece: tree, anchor })
  }

  prove anchors_of(labels) == cells
  proof own_is_listed(rows, own_label, labels)
  labels
}

// There's a label for each of the piece's copies. Their anchors are all of the standard cells in
// the line, plane or space through this one's, in strictly rising order.
spec fn are_interlocked(piece: Piece, own: Label, labels: [Label]) -> Bool {
  labels.size == piece.copies.value()
    and (every label in labels { label.piece == own.piece })
    and span.are_standard_near(
      lattice.matrix(piece.directions),
      vector.values(own.anchor),
      anchors_of(labels),
    )
}

spec fn anchors_of(labels: [Label]) -> [List<Int>] {
  labels.map(label => vector.values(label.anchor))
}

// The standard cell of a node of the site's piece, in the site's copy. The tree leads from the site
// to one of the node's cells, and the others differ from that by the lattice.
fn Graph.standard_cell(self, site: Site, node: Int) -> Vector {
  proved require @has_point(site.point()), @forest.tree_of.get(node) == @forest.tree_of[site.node]
  claim @is_standard_for(site, @basis_at(site.node), Point { node, cell: vector.values(result) })

  reached = List.filled_by(@dimension, axis => {
    site.cell[axis] - @homes[site.node][axis] + @homes[node][axis]
  })

  cell = @repeats[@forest.tree_of[site.node]].lattice.remainder(vector.of(reached))
  proof {
    (start, end) = (site.point(), Point { node, cell: vector.values(cell) })
    classes.symmetric(@basis_at(node), reached, end.cell)
    classes.shifted(@basis_at(node), end.cell, reached, @root_cell(end), @root_cell(start))
    root_cells_decide(self, start, end)
  }

  cell
}
