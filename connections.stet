// Whether one site can be reached from another.
part of periodic

// Returns true if some path joins the two sites. It doesn't search, so distance costs nothing.
pub fn Graph.is_connected(self, from: Site, to: Site) -> Bool fails Problem {
  @check_site(from)
  @check_site(to)
  tree = @forest.tree_of[from.node]
  tree == @forest.tree_of[to.node] and @piece_loops[tree].lattice.has(@gap(from, to))
}

// Climbing its tree takes each site to its root in some cell. This is the offset between those two
// cells, which loops have to make up.
fn Graph.gap(self, from: Site, to: Site) -> Vector {
  vector.of(List.filled_by(@dimension, axis => {
    (to.cell[axis] - @homes[to.node][axis]) - (from.cell[axis] - @homes[from.node][axis])
  }))
}
