// Listing the copies of a piece that share one line, plane or space.
part of periodic

// Returns the labels of the copies of this site's piece that run through the same line, plane or
// space as its own, sorted by anchor. Its own is among them.
pub fn Graph.interlocked_copies(self, site: Site) -> List<Label> fails Problem {
  claim succeeds
    == (@has_point(site.point())
      and @pieces()[@piece_of(site.node)].copies.value() <= Size.max_items())
  claim if succeeds {
    are_interlocked(@pieces()[@piece_of(site.node)], @label_of(site), result)
  }

  claim if succeeds { result.has(@label_of(site)) }
  claim terminates
  claim never panics except ["deep recursion"]

  Label { piece: tree, anchor: own } = @label_of(site)
  spec own_label = Label { piece: tree, anchor: own }
  repeats = @repeats[tree].lattice
  count = repeats.index()
  spec (rows, start) = (lattice.matrix(repeats.rows), vector.values(own))
  proof pieces_are_listed_by_tree(self, tree)
  proof index_is_copies(self, tree, count.value())
  if count.compare(Integer.from_int(Size.max_items())) > 0 { fail :too_many_copies }

  anchors = translates.through(repeats, own)
  spec cells = lattice.matrix(anchors)
  proof counting.cells_are_counted(rows, start, cells, count.value())

  var labels = List<Label>()
  for _at, anchor in take anchors {
    invariant labels.size == _at and every at, label in labels {
      label.piece == tree and vector.values(label.anchor) == cells[at]
    }

    labels.push(Label { piece: tree, anchor })
  }

  prove anchors_of(labels) == cells
  proof own_is_listed(rows, own_label, labels)
  labels
}

// There's a label for each of the piece's copies. Their anchors are all of the standard cells in
// the line, plane or space through this one's, in strictly rising order.
spec fn are_interlocked(piece: Piece, own: Label, labels: [Label]) -> Bool {
  labels.size == piece.copies.value()
    and (every label in labels { label.piece == own.piece })
    and span.are_standard_near(
      lattice.matrix(piece.directions),
      vector.values(own.anchor),
      anchors_of(labels),
    )
}

spec fn anchors_of(labels: [Label]) -> [List<Int>] {
  labels.map(label => vector.values(label.anchor))
}
