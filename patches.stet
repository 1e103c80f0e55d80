// Blocks of several cells.
part of periodic

// Joins two sites of a patch, by their numbers. It follows the graph's edge with this index.
pub data Link { from: Int, to: Int, edge: Int }

// A finite part of a network. Its sites are numbered from 0 at its corner, cell by cell with the
// last axis changing fastest, and by node within a cell.
pub type Patch {
  // The network's cell where the block's cell 0 is placed.
  corner: List<Int>,
  block: Block,
  pub readonly site_count: Int,
  pub readonly links: List<Link>,
}
  claim @site_count == @block.site_count, fits_block(@corner, @block.sizes)

// The cells from 0 up to, but not including, a size on each axis.
type Block { sizes: List<Int>, node_count: Int, site_count: Int, edge_count: Int }
  claim numbering.are_sizes(@sizes), @node_count >= 0
  claim @site_count == numbering.cell_count(@sizes) * @node_count
  claim numbering.cell_count(@sizes) <= Size.max_items()

// Returns the sites in a block of cells that starts at cell 0, and all of the edges between them.
// Edges that leave the block are cut.
pub fn Graph.patch(self, sizes: [Int]) -> Patch fails Problem {
  claim succeeds == @has_block(sizes)
  claim if succeeds { result.block.sizes == sizes and result.block.is_for(self) }
  claim if succeeds {
    result.corner.all(n => n == 0) and @has_links(sizes, result.links)
  }

  claim never panics

  @patch_at(List.filled(@dimension, 0), sizes)
}

// Like `patch`, for the block whose lowest cell is `corner`. Its sites are in their true cells, and
// its links are the same wherever it is.
pub fn Graph.patch_at(self, corner: [Int], sizes: [Int]) -> Patch fails Problem {
  claim succeeds == (@has_block(sizes) and fits_block(corner, sizes))
  claim if succeeds { result.block.sizes == sizes and result.block.is_for(self) }
  claim if succeeds { result.corner == corner and @has_links(sizes, result.links) }
  claim if succeeds { result.links == @links_in(result.block) }
  claim never panics

  check_length(corner.size, @dimension)
  block = Block(self, sizes)
  for axis, size in sizes { _ = to_coordinate(i128(corner[axis]) + size - 1) }
  Patch { corner, block, site_count: block.site_count, links: @links_in(block) }
}

fn Graph.links_in(self, block: Block) -> List<Link> {
  spec sizes = block.sizes

  proved require @has_block(sizes), block.is_for(self)
  claim @has_links(sizes, result)

  var links = List<Link>()
  spec var done = 0
  @each_edge_in(block, (link, offset) => {
    prove @is_block_edge(sizes, done, link.from, link.to, offset)
      and link.edge == done % @edges.size
    proof links_advance(self, sizes, links, done, link, offset)
    spec done += 1
    if offset.all(n => n == 0) { links.push(link) }
  })

  prove done == block.edge_count
  proof links_are_all(self, sizes, links)

  links
}

// The corner has a number for each axis, and the block's last cell fits in an Int.
spec fn fits_block(corner: [Int], sizes: [Int]) -> Bool {
  corner.size == sizes.size and every axis, size in sizes { fits_int(corner[axis] + size - 1) }
}

// Where a site of the network is, counting its cell from the patch's corner.
spec fn Patch.in_block(self, point: Point) -> Point {
  Point { node: point.node, cell: span.plus(point.cell, -1, @corner) }
}

// Each edge between two sites of the block has one link, and there are no others.
spec fn Graph.has_links(self, sizes: [Int], links: [Link]) -> Bool {
  (every link in links { @is_link(sizes, link) })
    and links.all_distinct(link => (link.from, link.edge))
    and every start: Point, edge: Int {
      if @stays_inside(sizes, start, edge) {
        any link in links {
          link.from == numbering.site_number(sizes, @node_count, start) and link.edge == edge
        }
      }
    }
}

// The link's edge leads from the one site that it names to the other.
spec fn Graph.is_link(self, sizes: [Int], link: Link) -> Bool {
  opaque

  site_count = numbering.cell_count(sizes) * @node_count
  if not numbering.are_sizes(sizes) or @node_count == 0 { return false }
  if not (0 <= link.from < site_count and 0 <= link.to < site_count) { return false }
  (start, step) = (numbering.site_at(sizes, @node_count, link.from), Step { edge: link.edge })
  walks.can_take(@edges, start.node, step)
    and walks.after(@edges, start, step) == numbering.site_at(sizes, @node_count, link.to)
}

spec fn Graph.stays_inside(self, sizes: [Int], start: Point, edge: Int) -> Bool {
  numbering.has_point(sizes, @node_count, start)
    and 0 <= edge < @edges.size
    and @edges[edge].from == start.node
    and numbering.has_point(sizes, @node_count, walks.after(@edges, start, Step { edge }))
}

// Returns the same network, with a whole block of cells as its one cell. Its nodes are numbered as
// the sites of `patch(sizes)` are. Ignoring its offsets gives a finite graph that wraps around.
pub fn Graph.supercell(self, sizes: [Int]) -> Graph fails Problem {
  claim succeeds == @has_block(sizes)
  claim if succeeds {
    result.dimension == @dimension
      and result.node_count == numbering.cell_count(sizes) * @node_count
      and result.edges.size == numbering.cell_count(sizes) * @edges.size
      and every number, edge in result.edges {
        @is_block_edge(sizes, number, edge.from, edge.to, edge.offset)
      }
  }

  claim never panics except ["deep recursion"]

  block = Block(self, sizes)
  var edges = List<Edge>()
  @each_edge_in(block, (link, offset) => {
    invariant every number, edge in edges {
      @is_block_edge(sizes, number, edge.from, edge.to, edge.offset)
    }

    edges.push(Edge { from: link.from, to: link.to, offset })
  })

  Graph(@dimension, block.site_count, edges)
}

// A block repeats each of the graph's edges in each of its cells. These block edges are numbered by
// cell and then by edge. The one that has this number starts at site `from`, and ends at site `to`
// of the block that's `offset` whole blocks away.
spec fn Graph.is_block_edge(
  self,
  sizes: [Int],
  number: Int,
  from: Int,
  to: Int,
  offset: [Int],
) -> Bool {
  opaque

  claim if result {
    0 <= from < numbering.cell_count(sizes) * @node_count
      and 0 <= to < numbering.cell_count(sizes) * @node_count
      and offset.size == @dimension
  }

  site_count = numbering.cell_count(sizes) * @node_count
  if not numbering.are_sizes(sizes) or @edges.size == 0 or number < 0 { return false }
  if not (0 <= from < site_count and 0 <= to < site_count) { return false }
  if sizes.size != @dimension or offset.size != @dimension { return false }

  edge = @edges[number % @edges.size]
  cell = numbering.cell_at(sizes, number / @edges.size)
  end = numbering.site_at(sizes, @node_count, to)
  numbering.site_at(sizes, @node_count, from) == Point { node: edge.from, cell }
    and end.node == edge.to
    and every axis, size in sizes {
      offset[axis] * size + end.cell[axis] == cell[axis] + edge.offset[axis]
    }
}

// Returns the site that has this number, if any.
pub fn Patch.site(self, number: Int) -> Site? {
  claim (result is not none) == (0 <= number < @site_count)
  claim if result is some(site) {
    @in_block(site.point()) == numbering.site_at(@block.sizes, @block.node_count, number)
  }

  // No two numbers name the same site.
  claim if result is some(site) { @number_of(site) == number }
  claim never panics

  if not (0 <= number < @site_count) { return none }
  proof numbering.site_number_comes_back(@block.sizes, @block.node_count, number)
  var cell = @block.cell(number / @block.node_count)
  for axis, start in @corner { cell[axis] += start }
  Site { node: number % @block.node_count, cell }
}

// Returns a site's number, or none if its cell is outside the patch.
pub fn Patch.number_of(self, site: Site) -> Int? fails Problem {
  spec point = @in_block(site.point())

  claim succeeds == (0 <= site.node < @block.node_count and site.cell.size == @block.sizes.size)
  claim if succeeds {
    (result is not none) == numbering.has_cell(@block.sizes, point.cell)
  }

  claim if succeeds and result is some(number) {
    0 <= number < @site_count
      and number == numbering.site_number(@block.sizes, @block.node_count, point)
      and point == numbering.site_at(@block.sizes, @block.node_count, number)
  }

  claim never panics

  check_node(site.node, @block.node_count)
  check_length(site.cell.size, @block.sizes.size)

  var cell_number = 0
  for axis, size in @block.sizes {
    invariant cell_number == numbering.cell_number(@block.sizes[..axis], point.cell[..axis])

    // A cell that's further from the corner than an Int holds is outside any patch.
    at = site.cell[axis].checked_sub(@corner[axis]) else return none
    if not (0 <= at < size) { return none }
    proof numbering.next_axis_fits(@block.sizes, point.cell[..axis], at)
    cell_number = cell_number * size + at
  }

  proof numbering.site_comes_back(@block.sizes, @block.node_count, point)
  cell_number * @block.node_count + site.node
}

// A site that has a number is the site of that number, and of no other.
pub proof fn patch_sites_come_back(patch: Patch, site: Site, number: Int) {
  require 0 <= site.node < patch.block.node_count, site.cell.size == patch.corner.size
  claim (patch.number_of(site) == number) == (patch.site(number) == site)
}

// A site has a number just when its true cell is in the block, on every axis.
pub proof fn patch_has_its_cells(graph: Graph, corner: [Int], sizes: [Int], site: Site) {
  require graph.has_block(sizes), fits_block(corner, sizes), graph.has_point(site.point())
  claim (graph.patch_at(corner, sizes).number_of(site) is not none)
    == every axis, at in site.cell { corner[axis] <= at < corner[axis] + sizes[axis] }
}

// There's a link just where its edge leads from one of the patch's sites to another, in their true
// cells.
pub proof fn patch_links_are_edges(graph: Graph, patch: Patch, link: Link) {
  spec step = Step { edge: link.edge }

  require patch.block.is_for(graph), graph.has_links(patch.block.sizes, patch.links)

  claim patch.links.has(link)
    == (patch.site(link.from) is some(from)
      and patch.site(link.to) is some(to)
      and walks.can_take(graph.edges, from.node, step)
      and walks.after(graph.edges, from.point(), step) == to.point())

  link_is_listed(graph, patch.block.sizes, patch.links, link)
  if patch.site(link.from) is some(from) and patch.site(link.to) is some(to) {
    corner_keeps_steps(graph, patch, from.point(), step, to.point())
  }
}

// Wherever a patch is, it has the same count and links. At cell 0, it's the same in every way.
pub proof fn corner_only_moves_sites(graph: Graph, corner: [Int], sizes: [Int]) {
  require graph.has_block(sizes), fits_block(corner, sizes)
  claim graph.patch_at(corner, sizes).site_count == graph.patch(sizes).site_count
  claim graph.patch_at(corner, sizes).links == graph.patch(sizes).links
  claim if corner.all(n => n == 0) { identical(graph.patch_at(corner, sizes), graph.patch(sizes)) }
}

// Visits each edge that starts in the block. One that leaves it is wrapped around to the far side,
// and comes with the offset, in whole blocks, of where it really ends.
fn Graph.each_edge_in(self, block: Block, visit: fn(Link, [Int])) {
  proved require @has_block(block.sizes), block.is_for(self)

  var cell = List<Int>(), offset = List.filled(@dimension, 0)
  for number in 0..block.edge_count {
    invariant number == 0 or cell == numbering.cell_at(block.sizes, (number - 1) / @edges.size)

    (from_cell, index) = (number / @edges.size, number % @edges.size)
    if index == 0 { cell = block.cell(from_cell) }

    edge = @edges[index]
    to_cell = block.wrap(cell, edge.offset, edit offset)
    (from, to) = (from_cell * @node_count + edge.from, to_cell * @node_count + edge.to)
    proof wrapping_gives_block_edge(self, block.sizes, number, to_cell, offset)
    visit(Link { from, to, edge: index }, offset)
  }
}

// Returns the number of the cell that's `shift` on from this one, once it's wrapped into the block.
// `offset` is set to how many whole blocks that took.
inline fn Block.wrap(self, cell: [Int], shift: [Int], edit offset: List<Int>) -> Int {
  proved require numbering.has_cell(@sizes, cell), shift.size == cell.size, offset.size == cell.size
  claim offset.size == cell.size, is_wrapped(@sizes, cell, shift, result, offset)

  spec var end: List<Int> = []
  var number = 0
  for axis, size in @sizes {
    invariant number == numbering.cell_number(@sizes[..axis], end)
    invariant every i in 0..axis { offset[i] * @sizes[i] + end[i] == cell[i] + shift[i] }

    proof numbering.next_axis_fits(@sizes, end, size - 1)

    // Splitting the shift first keeps the sum in an Int's range.
    reach = cell[axis] + shift[axis].floor_mod(size)
    offset[axis] = shift[axis].floor_div(size) + reach / size
    number = number * size + reach % size
    spec end = end + [reach % size]
  }

  proof numbering.cell_comes_back(@sizes, end)
  number
}

// There's a size for each axis, and a list can hold the block's cells, sites or edges.
spec fn Graph.has_block(self, sizes: [Int]) -> Bool {
  sizes.size == @dimension
    and numbering.are_sizes(sizes)
    and numbering.cell_count(sizes) <= Size.max_items()
    and numbering.cell_count(sizes) * @node_count <= Size.max_items()
    and numbering.cell_count(sizes) * @edges.size <= Size.max_items()
}

spec fn Block.is_for(self, graph: Graph) -> Bool {
  @sizes.size == graph.dimension
    and @node_count == graph.node_count
    and @edge_count == numbering.cell_count(@sizes) * graph.edges.size
}

fn Block.new(graph: Graph, sizes: [Int]) -> Block fails Problem {
  claim succeeds == graph.has_block(sizes)
  claim if succeeds { result.sizes == sizes and result.is_for(graph) }

  check_length(sizes.size, graph.dimension)
  if sizes.first_where(size => size < 1) is some(size) { fail :bad_count(size) }

  var cell_count = 1
  for axis, size in sizes {
    invariant cell_count == numbering.cell_count(sizes[..axis]), cell_count <= Size.max_items()

    proof numbering.count_grows(sizes, axis + 1)
    cell_count = list_size(cell_count, size)
  }

  Block {
    sizes,
    node_count: graph.node_count,
    site_count: list_size(cell_count, graph.node_count),
    edge_count: list_size(cell_count, graph.edges.size),
  }
}

fn Block.cell(self, number: Int) -> List<Int> {
  proved require number >= 0
  claim result == numbering.cell_at(@sizes, number)

  var cell = List.filled(@sizes.size, 0), rest = number
  for axis, size in reverse @sizes {
    invariant cell.size == @sizes.size and rest >= 0
    invariant numbering.cell_at(@sizes, number)
      == numbering.cell_at(@sizes[..axis], rest) + cell[axis..]

    cell[axis] = rest % size
    rest /= size
  }

  cell
}

fn list_size(groups: Int, per_group: Int) -> Int fails Problem {
  proved require groups >= 0, per_group >= 0

  if i128(groups) * per_group > Size.max_items() { fail :block_too_large }
  groups * per_group
}
