// Why the block edges that stay in their block are a patch's links.
part of periodic

// Which block edge a link is.
spec fn Graph.block_edge_number(self, link: Link) -> Int {
  link.from / max(@node_count, 1) * @edges.size + link.edge
}

// Where the block edge that has this number starts.
spec fn Graph.block_edge_start(self, sizes: [Int], number: Int) -> Point {
  require numbering.are_sizes(sizes), @edges.size > 0, number >= 0

  Point {
    node: @edges[number % @edges.size].from,
    cell: numbering.cell_at(sizes, number / @edges.size),
  }
}

spec fn Graph.is_kept(self, sizes: [Int], number: Int) -> Bool {
  opaque
  numbering.are_sizes(sizes)
    and @edges.size > 0
    and number >= 0
    and @stays_inside(sizes, @block_edge_start(sizes, number), number % @edges.size)
}

// The links are the block edges before number `done` that stay inside, in order.
spec fn Graph.are_links_before(self, sizes: [Int], links: [Link], done: Int) -> Bool {
  (every link in links { @is_link(sizes, link) and @block_edge_number(link) < done })
    and (every j in 0..links.size {
      every i in 0..j { @block_edge_number(links[i]) < @block_edge_number(links[j]) }
    })
    and every number in 0..done {
      if @is_kept(sizes, number) {
        any link in links { @block_edge_number(link) == number }
      }
    }
}

// A block edge stays inside just when it moves no whole blocks.
proof fn offset_decides(graph: Graph, sizes: [Int], number: Int, link: Link, offset: [Int]) {
  require graph.has_block(sizes), graph.edges.size > 0
  require 0 <= number < numbering.cell_count(sizes) * graph.edges.size
  require graph.is_block_edge(sizes, number, link.from, link.to, offset)
  require link.edge == number % graph.edges.size
  claim graph.block_edge_number(link) == number
  claim graph.is_kept(sizes, number) == offset.all(n => n == 0)
  claim if graph.is_kept(sizes, number) { graph.is_link(sizes, link) }

  unfold graph.is_block_edge(sizes, number, link.from, link.to, offset)
  start = graph.block_edge_start(sizes, number)
  end = walks.after(graph.edges, start, Step { edge: link.edge })
  wrapped = numbering.site_at(sizes, graph.node_count, link.to)
  prove every axis, size in sizes { (0 <= end.cell[axis] < size) == (offset[axis] == 0) }
  if offset.all(n => n == 0) { prove end == wrapped }

  numbering.number_comes_back(sizes, number / graph.edges.size)
  numbering.number_comes_back(sizes, link.from / graph.node_count)
}

proof fn links_advance(
  graph: Graph,
  sizes: [Int],
  links: [Link],
  done: Int,
  link: Link,
  offset: [Int],
) {
  require graph.has_block(sizes), graph.edges.size > 0, graph.are_links_before(sizes, links, done)
  require 0 <= done < numbering.cell_count(sizes) * graph.edges.size
  require graph.is_block_edge(sizes, done, link.from, link.to, offset),
    link.edge == done % graph.edges.size
  claim graph.are_links_before(
    sizes,
    if offset.all(n => n == 0) { links + [link] } else { links },
    done + 1,
  )

  offset_decides(graph, sizes, done, link, offset)
}

proof fn edge_has_link(graph: Graph, sizes: [Int], links: [Link], start: Point, edge: Int) {
  spec cells = numbering.cell_count(sizes)

  require graph.has_block(sizes), graph.are_links_before(sizes, links, cells * graph.edges.size)
  require graph.stays_inside(sizes, start, edge)

  claim any link in links {
    link.from == numbering.site_number(sizes, graph.node_count, start) and link.edge == edge
  }

  cell = numbering.cell_number(sizes, start.cell)
  number = cell * graph.edges.size + edge
  numbering.cell_comes_back(sizes, start.cell)
  numbering.digit_splits(cell, cells, edge, graph.edges.size)
  prove graph.block_edge_start(sizes, number) == start and graph.is_kept(sizes, number)
  prove every link in links {
    if graph.block_edge_number(link) == number {
      link.from == numbering.site_number(sizes, graph.node_count, start) and link.edge == edge
    }
  }
}

proof fn links_are_all(graph: Graph, sizes: [Int], links: [Link]) {
  require graph.has_block(sizes)
  require graph.are_links_before(sizes, links, numbering.cell_count(sizes) * graph.edges.size)
  claim graph.has_links(sizes, links)

  prove every start: Point, edge: Int {
    if graph.stays_inside(sizes, start, edge) {
      any link in links {
        link.from == numbering.site_number(sizes, graph.node_count, start) and link.edge == edge
      }
    }
  } by {
    edge_has_link(graph, sizes, links, start, edge)
  }
}

proof fn link_is_listed(graph: Graph, sizes: [Int], links: [Link], link: Link) {
  require sizes.size == graph.dimension, graph.has_links(sizes, links)
  claim links.has(link) == graph.is_link(sizes, link)

  if graph.is_link(sizes, link) {
    numbering.site_number_comes_back(sizes, graph.node_count, link.from)
    numbering.site_number_comes_back(sizes, graph.node_count, link.to)
    prove graph.stays_inside(
      sizes,
      numbering.site_at(sizes, graph.node_count, link.from),
      link.edge,
    )
    prove every other in links {
      if other.from == link.from and other.edge == link.edge { other == link }
    } by {
      numbering.site_number_comes_back(sizes, graph.node_count, other.to)
    }
  }
}

proof fn corner_keeps_steps(graph: Graph, patch: Patch, from: Point, step: Step, to: Point) {
  claim (walks.after(graph.edges, from, step) == to)
    == (walks.after(graph.edges, patch.in_block(from), step) == patch.in_block(to))
}
