// Telling a piece's copies apart.
part of periodic

// Names one copy of a piece. Two sites have equal labels exactly when some path joins them.
pub data Label {
  // The piece's index in `pieces()`.
  piece: Int,
  // The standard cell of the piece's lowest node. That's its one cell in this copy which, on each
  // direction's leading axis, is at least 0 and less than the direction.
  anchor: List<Integer>,
}

// Returns the label of the copy that has this site. It doesn't search.
pub fn Graph.label_of(self, site: Site) -> Label fails Problem {
  @check_site(site)
  piece = @forest.tree_of[site.node]
  Label { piece, anchor: @standard_cell(site, @forest.roots[piece]) }
}

// Returns the labels of the copies of this site's piece that run through the same line, plane or
// space as its own, sorted by anchor. Its own is among them.
pub fn Graph.interlocked_copies(self, site: Site) -> List<Label> fails Problem {
  own = @label_of(site)
  repeats = @repeats[own.piece].lattice
  if repeats.index().compare(Integer.from_int(Size.max_items())) > 0 { fail :too_many_copies }

  var labels = List<Label>()
  for anchor in take translates.through(repeats, own.anchor) {
    labels.push(Label { piece: own.piece, anchor })
  }

  labels
}

// The standard cell of a node of the site's piece, in the site's copy. The tree leads from the site
// to one of the node's cells, and the others differ from that by the lattice.
fn Graph.standard_cell(self, site: Site, node: Int) -> Vector {
  reached = List.filled_by(@dimension, axis => {
    site.cell[axis] - @homes[site.node][axis] + @homes[node][axis]
  })

  @repeats[@forest.tree_of[site.node]].lattice.remainder(vector.of(reached))
}
