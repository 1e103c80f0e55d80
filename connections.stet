// Whether one site can be reached from another.
part of periodic

// Returns true if some path joins the two sites. It doesn't search, so distance costs nothing.
pub fn Graph.is_connected(self, from: Site, to: Site) -> Bool fails Problem {
  claim succeeds == (@has_point(from.point()) and @has_point(to.point()))
  claim if succeeds { result == walks.has_path(@edges, from.point(), to.point()) }
  claim terminates
  claim never panics except ["deep recursion"]

  @check_site(from)
  @check_site(to)
  gap = @gap(from, to)
  proof gap_decides(self, from, to, vector.values(gap))
  tree = @forest.tree_of[from.node]
  tree == @forest.tree_of[to.node] and @repeats[tree].lattice.has(gap)
}

// Climbing its tree takes each site to its root in some cell. This is the offset between those two
// cells, which loops have to make up.
fn Graph.gap(self, from: Site, to: Site) -> Vector {
  proved require @has_point(from.point()) and @has_point(to.point())
  claim @is_gap(from, to, vector.values(result))

  vector.of(List.filled_by(@dimension, axis => {
    (to.cell[axis] - @homes[to.node][axis]) - (from.cell[axis] - @homes[from.node][axis])
  }))
}
