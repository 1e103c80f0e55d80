// Shortest paths between sites.
part of periodic

// One side of a search for a path.
type Search {
  // Each place so far, nearest first, with the step from it that leads back toward the start.
  reached: Map<Place, Step?>,
  // Where the furthest shell begins in `reached`.
  shell_start: Size = 0,
}

// Returns a path with the fewest steps, or none at once if the sites aren't connected. The search
// keeps about as many sites as lie within half of the path's length of either end. It fails if
// that's more than `max_sites`, which by default is no limit.
pub fn Graph.shortest_path(
  self,
  from: Site,
  to: Site,
  max_sites: Int = Int.max_value(),
) -> List<Step>? fails Problem {
  claim if @has_site(from) and @has_site(to) and max_sites >= 0 {
    succeeds or fails :too_many_sites(_)
  }

  claim if succeeds { (result is not none) == walks.has_path(@edges, from, to) }
  claim if succeeds and result is some(steps) { walks.is_path(@edges, from, steps, to) }

  if max_sites < 0 { fail :bad_count(max_sites) }
  if not @is_connected(from, to) { return none }
  if from == to { return List<Step>() }

  var outward = Search(from), inward = Search(to)
  loop {
    invariant outward.leads_to(from, @edges) and inward.leads_to(to, @edges)

    meeting = if outward.shell_size() <= inward.shell_size() {
      outward.grow(self, inward, max_sites)
    } else {
      inward.grow(self, outward, max_sites)
    }

    middle = meeting else continue
    (behind, ahead) = (outward.steps_from(middle, @edges), inward.steps_from(middle, @edges))
    proof walks.walk_reverses(@edges, middle.node, behind, from.node)
    proof walks.walks_join(@edges, from.node, walks.undone(behind), middle.node, ahead, to.node)
    return unit.way_back(behind) + ahead
  }
}

// Each step starts at its place's node, and only the start has no step.
spec fn Search.leads_to(self, start: Site, edges: [Edge]) -> Bool {
  every place, back in @reached {
    match back {
      some(step) => walks.is_step(edges, place.node, step, walks.head(edges, step))
      none => place.node == start.node
        and place.cell.size == start.cell.size
        and every axis, at in start.cell { place.cell[axis] == at }
    }
  }
}

fn Search.new(start: Site) -> Search {
  var reached = Map<Place, Step?>()
  reached.put(Place { node: start.node, cell: start.cell.map(n => i128(n)) }, none)
  Search { reached }
}

fn Search.shell_size(self) -> Int { @reached.size - @shell_start }

// Adds the next shell, and stops early at a place that the other side has reached. Both sides grow
// by whole shells, so the first such place is on a shortest path.
fn Search.grow(edit self, graph: Graph, other: Search, max_sites: Int) -> Place? fails Problem {
  claim every start: Site {
    if (old self).leads_to(start, graph.edges) { @leads_to(start, graph.edges) }
  }

  shell_end = @reached.size
  if @shell_start == shell_end { panic("connected sites meet before either side runs out") }

  for at in @shell_start..shell_end {
    var meeting: Place? = none
    place = copy @reached.key_at(at)
    graph.each_neighbor(place, (next, step) => {
      if @reached.has(next) { return }
      @reached.put(next, step.reversed())
      if other.reached.has(next) { meeting = next }
    })

    if meeting is not none { return meeting }
    if @reached.size + other.reached.size > max_sites { fail :too_many_sites(max_sites) }
  }

  @shell_start = shell_end
  none
}

// The steps from a place that was reached back to this side's start.
fn Search.steps_from(self, take place: Place, edges: [Edge]) -> List<Step> {
  claim every start: Site {
    if @leads_to(start, edges) {
      walks.is_walk(edges, old place.node, result, start.node)
        and old place.cell.size == start.cell.size
        and every axis, at in start.cell {
          old place.cell[axis] + walks.net_offset(edges, result, axis) == at
        }
    }
  }

  var steps = List<Step>()
  while @reached[place] is some(step) {
    invariant place.cell.size == old place.cell.size
    invariant every axis, at in place.cell {
      old place.cell[axis] + walks.net_offset(edges, steps, axis) == at
    }

    invariant every start: Site {
      if @leads_to(start, edges) { walks.is_walk(edges, old place.node, steps, place.node) }
    }

    steps.push(step)
    place.node = step.end(edges)
    for axis in 0..place.cell.size { place.cell[axis] += step.shift(edges, axis) }
  }

  steps
}
