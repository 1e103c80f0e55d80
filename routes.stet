// Paths that are worked out from a piece's loops, for sites that are too far apart to search.
part of periodic

// Some steps to take `times` times over. There's at least one step, and `times` is at least 1.
pub data Leg { steps: List<Step>, times: Integer }

// Returns a path as a few legs to take in order, or none if the sites aren't connected. It doesn't
// search, so distance costs nothing, but the path may be much longer than the shortest one.
pub fn Graph.route(self, from: Site, to: Site) -> List<Leg>? fails Problem {
  if not @is_connected(from, to) { return none }

  generators = @repeats[@forest.tree_of[from.node]].generators
  offsets = generators.map(edge => vector.of(@loops[edge].offset))
  counts = lattice.combination(offsets, @gap(from, to)) else panic("loops make up a connected gap")

  // The route climbs to the root, goes round each loop from there, and comes down again.
  var legs = List<Leg>()
  once = Integer.from_int(1)
  add_leg(edit legs, unit.way_back(@forest.steps_to(from.node)), once)
  for at, edge in generators { add_leg(edit legs, @loop_through(edge), counts[at]) }
  add_leg(edit legs, @forest.steps_to(to.node), once)
  legs
}

// The loop that an edge closes, from its root and back again.
fn Graph.loop_through(self, edge: Int) -> List<Step> {
  down = @forest.steps_to(@edges[edge].from)
  up = unit.way_back(@forest.steps_to(@edges[edge].to))
  down + [Step { edge }] + up
}

// A negative count means going round the other way.
fn add_leg(edit legs: List<Leg>, take steps: List<Step>, count: Integer) {
  if steps.is_empty() or count.is_zero() { return }
  legs.push(Leg {
    steps: if count.negative { unit.way_back(steps) } else { steps },
    times: count.abs(),
  })
}
