// Finite parts of the network, with their sites numbered.
part of periodic

// Joins two sites of a patch, by their numbers. It follows the graph's edge with this index.
pub data Link { from: Int, to: Int, edge: Int }

// A finite part of a network. Its sites are numbered from 0 at its corner, cell by cell with the
// last axis changing fastest, and by node within a cell.
pub type Patch {
  // The network's cell where the block's cell 0 is placed.
  corner: List<Int>,
  block: Block,
  pub readonly site_count: Int,
  pub readonly links: List<Link>,
}
  claim @site_count == @block.site_count, fits_block(@corner, @block.sizes)

// The corner has a number for each axis, and the block's last cell fits in an Int.
spec fn fits_block(corner: [Int], sizes: [Int]) -> Bool {
  corner.size == sizes.size and every axis, size in sizes { fits_int(corner[axis] + size - 1) }
}

// Where a site of the network is, counting its cell from the patch's corner.
spec fn Patch.in_block(self, point: Point) -> Point {
  Point { node: point.node, cell: span.plus(point.cell, -1, @corner) }
}

// Returns the site that has this number, if any.
pub fn Patch.site(self, number: Int) -> Site? {
  claim (result is not none) == (0 <= number < @site_count)
  claim if result is some(site) {
    @in_block(site.point()) == numbering.site_at(@block.sizes, @block.node_count, number)
  }

  // No two numbers name the same site.
  claim if result is some(site) { @number_of(site) == number }
  claim never panics

  if not (0 <= number < @site_count) { return none }
  proof numbering.site_number_comes_back(@block.sizes, @block.node_count, number)
  var cell = @block.cell(number / @block.node_count)
  for axis, start in @corner { cell[axis] += start }
  Site { node: number % @block.node_count, cell }
}

// Returns a site's number, or none if its cell is outside the patch.
pub fn Patch.number_of(self, site: Site) -> Int? fails Problem {
  spec point = @in_block(site.point())

  claim succeeds == (0 <= site.node < @block.node_count and site.cell.size == @block.sizes.size)
  claim if succeeds {
    (result is not none) == numbering.has_cell(@block.sizes, point.cell)
  }

  claim if succeeds and result is some(number) {
    0 <= number < @site_count
      and number == numbering.site_number(@block.sizes, @block.node_count, point)
      and point == numbering.site_at(@block.sizes, @block.node_count, number)
  }

  claim never panics

  check_node(site.node, @block.node_count)
  check_length(site.cell.size, @block.sizes.size)

  var cell_number = 0
  for axis, size in @block.sizes {
    invariant cell_number == numbering.cell_number(@block.sizes[..axis], point.cell[..axis])

    // A cell that's further from the corner than an Int holds is outside any patch.
    at = site.cell[axis].checked_sub(@corner[axis]) else return none
    if not (0 <= at < size) { return none }
    proof numbering.next_axis_fits(@block.sizes, point.cell[..axis], at)
    cell_number = cell_number * size + at
  }

  proof numbering.site_comes_back(@block.sizes, @block.node_count, point)
  cell_number * @block.node_count + site.node
}

// Returns the sites in a block of cells that starts at cell 0, and all of the edges between them.
// Edges that leave the block are cut.
pub fn Graph.patch(self, sizes: [Int]) -> Patch fails Problem {
  claim succeeds == @has_block(sizes)
  claim if succeeds { result.block.sizes == sizes and result.block.is_for(self) }
  claim if succeeds {
    result.corner.all(n => n == 0) and @has_links(sizes, result.links)
  }

  claim never panics

  @patch_at(List.filled(@dimension, 0), sizes)
}

// Like `patch`, for the block whose lowest cell is `corner`. Its sites are in their true cells, and
// its links are the same wherever it is.
pub fn Graph.patch_at(self, corner: [Int], sizes: [Int]) -> Patch fails Problem {
  claim succeeds == (@has_block(sizes) and fits_block(corner, sizes))
  claim if succeeds { result.block.sizes == sizes and result.block.is_for(self) }
  claim if succeeds { result.corner == corner and @has_links(sizes, result.links) }
  claim if succeeds { result.links == @links_in(result.block) }
  claim never panics

  check_length(corner.size, @dimension)
  block = Block(self, sizes)
  check_last_cell(corner, sizes)
  Patch { corner, block, site_count: block.site_count, links: @links_in(block) }
}

// `Patch.site` adds the corner to a cell of the block, and can't fail. So a patch is refused whole
// unless all of its cells fit in an Int, which they do if the last one does.
fn check_last_cell(corner: [Int], sizes: [Int]) fails Problem {
  require corner.size == sizes.size
  claim succeeds == fits_block(corner, sizes)

  for axis, size in sizes {
    if Int.of(i128(corner[axis]) + size - 1) is none { fail :cell_out_of_range }
  }
}

fn Graph.links_in(self, block: Block) -> List<Link> {
  spec sizes = block.sizes

  proved require @has_block(sizes), block.is_for(self)
  claim @has_links(sizes, result)

  var links = List<Link>()
  spec var done = 0
  @each_edge_in(block, (from, to, edge, offset) => {
    link = Link { from, to, edge }
    prove @is_block_edge(sizes, done, from, to, offset) and edge == done % @edges.size
    proof links_advance(self, sizes, links, done, link, offset)
    spec done += 1
    if offset.all(n => n == 0) { links.push(link) }
  })

  prove done == block.edge_count
  proof links_are_all(self, sizes, links)

  links
}

// Each edge between two sites of the block has one link, and there are no others.
spec fn Graph.has_links(self, sizes: [Int], links: [Link]) -> Bool {
  (every link in links { @is_link(sizes, link) })
    and links.all_distinct(link => (link.from, link.edge))
    and every start: Point, edge: Int {
      if @stays_inside(sizes, start, edge) {
        any link in links {
          link.from == numbering.site_number(sizes, @node_count, start) and link.edge == edge
        }
      }
    }
}

// The link's edge leads from the one site that it names to the other.
spec fn Graph.is_link(self, sizes: [Int], link: Link) -> Bool {
  opaque

  site_count = numbering.cell_count(sizes) * @node_count
  if not numbering.are_sizes(sizes) or @node_count == 0 { return false }
  if not (0 <= link.from < site_count and 0 <= link.to < site_count) { return false }
  (start, step) = (numbering.site_at(sizes, @node_count, link.from), Step { edge: link.edge })
  walks.can_take(@edges, start.node, step)
    and walks.after(@edges, start, step) == numbering.site_at(sizes, @node_count, link.to)
}

spec fn Graph.stays_inside(self, sizes: [Int], start: Point, edge: Int) -> Bool {
  numbering.has_point(sizes, @node_count, start)
    and 0 <= edge < @edges.size
    and @edges[edge].from == start.node
    and numbering.has_point(sizes, @node_count, walks.after(@edges, start, Step { edge }))
}

// Nothing calls the lemmas below. They state what README.md promises of a patch.

// A site that has a number is the site of that number, and of no other.
pub proof fn patch_sites_come_back(patch: Patch, site: Site, number: Int) {
  require 0 <= site.node < patch.block.node_count, site.cell.size == patch.corner.size
  claim (patch.number_of(site) == number) == (patch.site(number) == site)
}

// A site has a number just when its true cell is in the block, on every axis.
pub proof fn patch_has_its_cells(graph: Graph, corner: [Int], sizes: [Int], site: Site) {
  require graph.has_block(sizes), fits_block(corner, sizes), graph.has_point(site.point())
  claim (graph.patch_at(corner, sizes).number_of(site) is not none)
    == every axis, at in site.cell { corner[axis] <= at < corner[axis] + sizes[axis] }
}

// There's a link just where its edge leads from one of the patch's sites to another, in their true
// cells.
pub proof fn patch_links_are_edges(graph: Graph, patch: Patch, link: Link) {
  spec step = Step { edge: link.edge }

  require patch.block.is_for(graph), graph.has_links(patch.block.sizes, patch.links)

  claim patch.links.has(link)
    == (patch.site(link.from) is some(from)
      and patch.site(link.to) is some(to)
      and walks.can_take(graph.edges, from.node, step)
      and walks.after(graph.edges, from.point(), step) == to.point())

  link_is_listed(graph, patch.block.sizes, patch.links, link)
  if patch.site(link.from) is some(from) and patch.site(link.to) is some(to) {
    corner_keeps_steps(graph, patch, from.point(), step, to.point())
  }
}

// Wherever a patch is, it has the same count and links. At cell 0, it's the same in every way.
pub proof fn corner_only_moves_sites(graph: Graph, corner: [Int], sizes: [Int]) {
  require graph.has_block(sizes), fits_block(corner, sizes)
  claim graph.patch_at(corner, sizes).site_count == graph.patch(sizes).site_count
  claim graph.patch_at(corner, sizes).links == graph.patch(sizes).links
  claim if corner.all(n => n == 0) { identical(graph.patch_at(corner, sizes), graph.patch(sizes)) }
}
