// Why wrapping an edge's end into the block gives the block edge that has its number.
part of periodic

spec fn is_wrapped(sizes: [Int], cell: [Int], shift: [Int], number: Int, offset: [Int]) -> Bool {
  numbering.are_sizes(sizes)
    and 0 <= number < numbering.cell_count(sizes)
    and every axis, size in sizes {
      span.at(offset, axis) * size + numbering.cell_at(sizes, number)[axis]
        == span.at(cell, axis) + span.at(shift, axis)
    }
}

proof fn wrapping_gives_block_edge(
  graph: Graph,
  sizes: [Int],
  number: Int,
  to_cell: Int,
  offset: [Int],
) {
  spec from_cell = number / graph.edges.size
  spec edge = graph.edges[number % graph.edges.size]

  require graph.has_block(sizes), offset.size == graph.dimension
  require graph.edges.size > 0, 0 <= number < numbering.cell_count(sizes) * graph.edges.size
  require is_wrapped(sizes, numbering.cell_at(sizes, from_cell), edge.offset, to_cell, offset)

  claim graph.is_block_edge(
    sizes,
    number,
    from_cell * graph.node_count + edge.from,
    to_cell * graph.node_count + edge.to,
    offset,
  )

  cells = numbering.cell_count(sizes)
  numbering.digit_splits(from_cell, cells, edge.from, graph.node_count)
}
