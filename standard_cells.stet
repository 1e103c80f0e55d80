// A node has one standard cell in each copy. A label names a copy by one of those, and a copy
// that's taken out has them as its cell 0.
part of periodic

// The point is in the site's copy, and its cell is a standard one.
spec fn Graph.is_standard_for(self, site: Site, directions: [List<Int>], point: Point) -> Bool {
  @has_point(point)
    and walks.has_path(@edges, site.point(), point)
    and span.is_standard(directions, point.cell)
}

// The standard cell of a node of the site's piece, in the site's copy. The tree leads from the site
// to one of the node's cells, and the others differ from that by the lattice.
fn Graph.standard_cell(self, site: Site, node: Int) -> Vector {
  proved require @has_point(site.point()), @forest.tree_of.get(node) == @forest.tree_of[site.node]
  claim @is_standard_for(site, @basis_at(site.node), Point { node, cell: vector.values(result) })

  reached = List.filled_by(@dimension, axis => {
    site.cell[axis] - @homes[site.node][axis] + @homes[node][axis]
  })

  cell = @repeats[@forest.tree_of[site.node]].lattice.remainder(vector.of(reached))
  proof {
    (start, end) = (site.point(), Point { node, cell: vector.values(cell) })
    classes.symmetric(@basis_at(node), reached, end.cell)
    classes.shifted(@basis_at(node), end.cell, reached, @root_cell(end), @root_cell(start))
    root_cells_decide(self, start, end)
  }

  cell
}
