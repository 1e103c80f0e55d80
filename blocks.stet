// Blocks of several cells, which patches and supercells are both made from.
part of periodic

// The cells from 0 up to, but not including, a size on each axis.
type Block { sizes: List<Int>, node_count: Int, site_count: Int, edge_count: Int }
  claim numbering.are_sizes(@sizes), @node_count >= 0
  claim @site_count == numbering.cell_count(@sizes) * @node_count
  claim numbering.cell_count(@sizes) <= Size.max_items()

// There's a size for each axis, and a list can hold the block's cells, sites or edges.
spec fn Graph.has_block(self, sizes: [Int]) -> Bool {
  sizes.size == @dimension
    and numbering.are_sizes(sizes)
    and numbering.cell_count(sizes) <= Size.max_items()
    and numbering.cell_count(sizes) * @node_count <= Size.max_items()
    and numbering.cell_count(sizes) * @edges.size <= Size.max_items()
}

spec fn Block.is_for(self, graph: Graph) -> Bool {
  @sizes.size == graph.dimension
    and @node_count == graph.node_count
    and @edge_count == numbering.cell_count(@sizes) * graph.edges.size
}

fn Block.new(graph: Graph, sizes: [Int]) -> Block fails Problem {
  claim succeeds == graph.has_block(sizes)
  claim if succeeds { result.sizes == sizes and result.is_for(graph) }

  check_length(sizes.size, graph.dimension)
  if sizes.first_where(size => size < 1) is some(size) { fail :bad_count(size) }

  var cell_count = 1
  for axis, size in sizes {
    invariant cell_count == numbering.cell_count(sizes[..axis]), cell_count <= Size.max_items()

    proof numbering.count_grows(sizes, axis + 1)
    cell_count = list_size(cell_count, size)
  }

  Block {
    sizes,
    node_count: graph.node_count,
    site_count: list_size(cell_count, graph.node_count),
    edge_count: list_size(cell_count, graph.edges.size),
  }
}

fn list_size(groups: Int, per_group: Int) -> Int fails Problem {
  proved require groups >= 0, per_group >= 0

  if i128(groups) * per_group > Size.max_items() { fail :block_too_large }
  groups * per_group
}

fn Block.cell(self, number: Int) -> List<Int> {
  proved require number >= 0
  claim result == numbering.cell_at(@sizes, number)

  var cell = List.filled(@sizes.size, 0), rest = number
  for axis, size in reverse @sizes {
    invariant cell.size == @sizes.size and rest >= 0
    invariant numbering.cell_at(@sizes, number)
      == numbering.cell_at(@sizes[..axis], rest) + cell[axis..]

    cell[axis] = rest % size
    rest /= size
  }

  cell
}

// Returns the number of the cell that's `shift` on from this one, once it's wrapped into the block.
// `offset` is set to how many whole blocks that took.
inline fn Block.wrap(self, cell: [Int], shift: [Int], edit offset: List<Int>) -> Int {
  proved require numbering.has_cell(@sizes, cell), shift.size == cell.size, offset.size == cell.size
  claim offset.size == cell.size, is_wrapped(@sizes, cell, shift, result, offset)

  spec var end: List<Int> = []
  var number = 0
  for axis, size in @sizes {
    invariant number == numbering.cell_number(@sizes[..axis], end)
    invariant every i in 0..axis { offset[i] * @sizes[i] + end[i] == cell[i] + shift[i] }

    proof numbering.next_axis_fits(@sizes, end, size - 1)

    // Splitting the shift first keeps the sum in an Int's range.
    reach = cell[axis] + shift[axis].floor_mod(size)
    offset[axis] = shift[axis].floor_div(size) + reach / size
    number = number * size + reach % size
    spec end = end + [reach % size]
  }

  proof numbering.cell_comes_back(@sizes, end)
  number
}

// A block repeats each of the graph's edges in each of its cells. These block edges are numbered by
// cell and then by edge. The one that has this number starts at site `from`, and ends at site `to`
// of the block that's `offset` whole blocks away.
spec fn Graph.is_block_edge(
  self,
  sizes: [Int],
  number: Int,
  from: Int,
  to: Int,
  offset: [Int],
) -> Bool {
  opaque

  claim if result {
    0 <= from < numbering.cell_count(sizes) * @node_count
      and 0 <= to < numbering.cell_count(sizes) * @node_count
      and offset.size == @dimension
  }

  site_count = numbering.cell_count(sizes) * @node_count
  if not numbering.are_sizes(sizes) or @edges.size == 0 or number < 0 { return false }
  if not (0 <= from < site_count and 0 <= to < site_count) { return false }
  if sizes.size != @dimension or offset.size != @dimension { return false }

  edge = @edges[number % @edges.size]
  cell = numbering.cell_at(sizes, number / @edges.size)
  end = numbering.site_at(sizes, @node_count, to)
  numbering.site_at(sizes, @node_count, from) == Point { node: edge.from, cell }
    and end.node == edge.to
    and every axis, size in sizes {
      offset[axis] * size + end.cell[axis] == cell[axis] + edge.offset[axis]
    }
}

// Calls `visit(from, to, edge, offset)` for each block edge in order, with the numbers of its sites
// and of the graph's edge. One that leaves the block is wrapped around to the far side, and its
// offset says how many whole blocks away it really ends.
fn Graph.each_edge_in(self, block: Block, visit: fn(Int, Int, Int, [Int])) {
  proved require @has_block(block.sizes), block.is_for(self)

  var cell = List<Int>(), offset = List.filled(@dimension, 0)
  for number in 0..block.edge_count {
    invariant number == 0 or cell == numbering.cell_at(block.sizes, (number - 1) / @edges.size)

    (from_cell, index) = (number / @edges.size, number % @edges.size)
    if index == 0 { cell = block.cell(from_cell) }

    edge = @edges[index]
    to_cell = block.wrap(cell, edge.offset, edit offset)
    (from, to) = (from_cell * @node_count + edge.from, to_cell * @node_count + edge.to)
    proof wrapping_gives_block_edge(self, block.sizes, number, to_cell, offset)
    visit(from, to, index, offset)
  }
}
