// Describing the same network with a larger cell.
part of periodic

// Returns the same network, with a whole block of cells as its one cell. Its nodes are numbered as
// the sites of `patch(sizes)` are. Ignoring its offsets gives a finite graph that wraps around.
pub fn Graph.supercell(self, sizes: [Int]) -> Graph fails Problem {
  claim succeeds == @has_block(sizes)
  claim if succeeds {
    result.dimension == @dimension
      and result.node_count == numbering.cell_count(sizes) * @node_count
      and result.edges.size == numbering.cell_count(sizes) * @edges.size
      and every number, edge in result.edges {
        @is_block_edge(sizes, number, edge.from, edge.to, edge.offset)
      }
  }

  claim never panics except ["deep recursion"]

  block = Block(self, sizes)
  var edges = List<Edge>()
  @each_edge_in(block, (from, to, _edge, offset) => {
    invariant every number, edge in edges {
      @is_block_edge(sizes, number, edge.from, edge.to, edge.offset)
    }

    edges.push(Edge { from, to, offset })
  })

  Graph(@dimension, block.site_count, edges)
}
