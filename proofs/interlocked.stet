// Why the list of interlocked copies is as long as the piece says, and has the site's own.
part of periodic

proof fn index_is_copies(graph: Graph, tree: Int, index: Int) {
  spec repeats = graph.repeats[tree].lattice

  require 0 <= tree < graph.repeats.size
  require span.has_index(lattice.matrix(repeats.rows), repeats.dimension, index)

  claim graph.pieces().get(tree) is some(piece) and piece.copies.value() == index

  copies = graph.pieces()[tree].copies.value()
  counting.index_is_unique(lattice.matrix(repeats.rows), repeats.dimension, index, copies)
}

proof fn own_is_listed(rows: [List<Int>], own: Label, labels: [Label]) {
  spec start = span.Numbers { all: vector.values(own.anchor) }

  require span.is_standard(rows, start.all),
    span.are_standard_near(rows, start.all, anchors_of(labels))
  require every label in labels { label.piece == own.piece }

  claim labels.has(own)

  nothing = span.plus(start.all, -1, start.all)
  span.spans_zero(rows, span.scaled(1, nothing))
  if anchors_of(labels).find(start.all) is some(at) {
    vector.equals_by_values(labels[at].anchor, own.anchor)
  }
}
