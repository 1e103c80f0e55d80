// Shortest paths between sites.
part of periodic

// One side of a search for a path.
type Search {
  // Each place so far, nearest first, with the step from it that leads back toward the start.
  reached: Map<Place, Step?>,
  // Where the furthest shell begins in `reached`.
  shell_start: Size = 0,
  origin: ProofOnly<Point>,
  // How far the furthest shell is from the origin.
  radius: ProofOnly<span.Whole>,
}

// Returns a path with the fewest steps, or none at once if the sites aren't connected. It searches
// from both ends, and neither side goes on to a further distance once it has more sites than lie
// within half of the path's length of either end. It gives up if the two sides together have more
// than `max_sites` before they meet. By default that's no limit.
pub fn Graph.shortest_path(
  self,
  from: Site,
  to: Site,
  max_sites: Int = Int.max_value(),
) -> List<Step>? fails Problem {
  spec start = from.point()
  spec end = to.point()

  claim if @has_point(start) and @has_point(end) and max_sites >= 0 {
    succeeds or (fails :too_many_sites(_) and max_sites < Int.max_value())
  }

  // It gives up just when a side does, and the sides are held to the caller's own limit.
  claim (fails :too_many_sites(_)) == (Search.grow failed _)
  claim before Search.grow(max_sites: limit) { limit == max_sites }

  claim if succeeds { @has_point(start) and @has_point(end) and max_sites >= 0 }
  claim if succeeds { (result is not none) == walks.has_path(@edges, start, end) }
  claim if succeeds and result is some(steps) { walks.is_path(@edges, start, steps, end) }

  // No path has fewer steps.
  claim if succeeds and result is some(steps) {
    not walks.is_within(@edges, start, end, steps.size - 1)
  }

  claim terminates
  claim never panics except ["deep recursion"]

  if max_sites < 0 { fail :bad_count(max_sites) }
  if not @is_connected(from, to) { return none }
  if from == to { return List<Step>() }

  var outward = Search(from), inward = Search(to)
  proof first_ball(@edges, start)
  proof first_ball(@edges, end)
  loop {
    invariant outward.leads_to(from, @edges) and inward.leads_to(to, @edges)

    // Each side has every site within its radius, and they have none in common yet.
    invariant outward.is_whole(@edges)
      and inward.is_whole(@edges)
      and are_apart(outward.points(), inward.points())
    decreases 2 * Size.max_items() - outward.shell_start - inward.shell_start

    proof sides_go_on(@edges, start, end, outward, inward)

    // Each pass adds 1 to a radius, so there are no more passes than a shortest path has steps.
    prove not walks.is_within(@edges, start, end, outward.radius.value + inward.radius.value)

    // Growing the side with fewer sites keeps either from running far ahead of the other.
    meeting = if outward.reached.size <= inward.reached.size {
      outward.grow(self, inward, max_sites)
    } else {
      inward.grow(self, outward, max_sites)
    }

    middle = meeting else continue
    (behind, ahead) = (outward.steps_from(middle, self), inward.steps_from(middle, self))
    proof walks.walk_reverses(@edges, middle.node, behind, from.node)
    proof walks.walks_join(@edges, from.node, walks.undone(behind), middle.node, ahead, to.node)
    return unit.way_back(behind) + ahead
  }
}

// Each step starts at its place's node, and only the start has no step.
spec fn Search.leads_to(self, start: Site, edges: [Edge]) -> Bool {
  every place, back in @reached {
    match back {
      some(step) => walks.is_step(edges, place.node, step, walks.head(edges, step))
      none => place.node == start.node
        and place.cell.size == start.cell.size
        and every axis, at in start.cell { place.cell[axis] == at }
    }
  }
}

fn Search.new(start: Site) -> Search {
  claim result.leads_to(start, [])
    and result.reached.size == 1
    and result.reached.value_at(0) is none
  claim result.origin == start.point() and result.points() == [result.origin]
  claim result.shell_start == 0 and result.radius.value == 0

  var reached = Map<Place, Step?>()
  reached.put(Place { node: start.node, cell: start.cell.map(n => i128(n)) }, none)
  Search { reached, origin: proof_only(start.point()), radius: proof_only(span.Whole { value: 0 }) }
}

// Adds the next shell, and stops early at a place that the other side has reached. Both sides grow
// by whole shells, so the first such place is on a shortest path.
fn Search.grow(edit self, graph: Graph, other: Search, max_sites: Int) -> Place? fails Problem {
  spec edges = graph.edges

  // Connected sites meet before either side runs out.
  proved require @shell_start < @reached.size
  proved require graph.can_start(@origin), @radius.value <= @shell_start
  proved require @is_whole(edges), @descends(edges), are_apart(@points(), other.points())
  claim every start: Site {
    if (old self).leads_to(start, edges) { @leads_to(start, edges) }
  }

  claim @origin == old @origin, @descends(edges), @radius.value == (old @radius).value + 1
  claim if succeeds and result is some(meeting) {
    @points().has(meeting.point())
      and other.points().has(meeting.point())
      and walks.is_within(edges, @origin, meeting.point(), @radius.value)
  }

  claim if succeeds and result is none {
    @is_whole(edges) and are_apart(@points(), other.points()) and @shell_start > old @shell_start
  }

  // The limit counts the sites on both sides.
  claim if fails { @reached.size + other.reached.size > max_sites }
  claim if succeeds and result is none { @reached.size + other.reached.size <= max_sites }

  spec (ball, radius) = (@points(), @radius.value)
  @radius = proof_only(span.Whole { value: radius + 1 })
  proof ball_starts_growing(edges, @origin, ball, @shell_start, radius)
  shell_end = @reached.size
  for at in @shell_start..shell_end {
    invariant is_growing(edges, @origin, ball, @points(), radius), @descends(edges)
    invariant are_apart(@points(), other.points())
    invariant every i in @shell_start..at { has_all_next(edges, ball[i], @points()) }

    spec before = self
    prove ball.has(ball[at])
    proof search_has_room(graph, @origin, ball[at], radius)
    meeting = @add_neighbors(graph, other, at)
    proof neighbors_are_further(edges, before, self, ball, radius, at)
    proof next_points_stay(edges, ball, before.points(), @points())
    if meeting is not none { return meeting }
    if @reached.size + other.reached.size > max_sites { fail :too_many_sites(max_sites) }
  }

  proof ball_grows(edges, @origin, ball, @shell_start, radius, @points())
  @shell_start = shell_end
  none
}

// Adds the new neighbors of the place at this index, and returns one that the other side has.
fn Search.add_neighbors(edit self, graph: Graph, other: Search, at: Size) -> Place? {
  spec edges = graph.edges
  spec center = (old self).points()[at]

  proved require at < @reached.size, are_apart(@points(), other.points()), graph.can_leave(center)
  claim @adds_around(old self, edges, center), has_all_next(edges, center, @points())
  claim @has_met(other, result)

  var meeting: Place? = none
  place = copy @reached.key_at(at)
  prove place.point() == center
  spec var done = 0
  graph.each_neighbor(place, (next, step) => {
    // Only this place's neighbors are added, and any meeting among them is noticed.
    invariant @adds_around(old self, edges, center), @has_met(other, meeting)
    invariant every exit in graph.exits[place.node][..done] {
      @points().has(walks.after(edges, center, exit.step))
    }

    prove step == graph.exits[place.node][done].step
    prove next.point() == walks.after(edges, center, step)
    spec done += 1
    spec before = @points()
    proof search_has(self, next)
    proof nearness.step_is_undone(edges, center, step)
    if @reached.has(next) { return }
    @reached.put(next, step.reversed())
    prove @points() == before + [next.point()]
    if other.reached.has(next) { meeting = next }
  })

  meeting
}

// The steps from a place that was reached back to this side's start.
fn Search.steps_from(self, take place: Place, graph: Graph) -> List<Step> {
  spec edges = graph.edges

  proved require graph.can_start(@origin),
    @radius.value <= max_search_steps,
    @points().has(place.point())
  proved require @descends(edges), walks.is_within(edges, @origin, place.point(), @radius.value)
  claim result.size <= @radius.value
  claim every start: Site {
    if @leads_to(start, edges) {
      walks.is_walk(edges, old place.node, result, start.node)
        and old place.cell.size == start.cell.size
        and every axis, at in start.cell {
          old place.cell[axis] + walks.net_offset(edges, result, axis) == at
        }
    }
  }

  spec radius = @radius.value
  proof search_has(self, place)
  var steps = List<Step>()
  while @reached[place] is some(step) {
    invariant place.cell.size == old place.cell.size, @reached.has(place)
    invariant every axis, at in place.cell {
      old place.cell[axis] + walks.net_offset(edges, steps, axis) == at
    }

    invariant every start: Site {
      if @leads_to(start, edges) { walks.is_walk(edges, old place.node, steps, place.node) }
    }

    invariant walks.is_within(edges, @origin, place.point(), @radius.value - steps.size)
    decreases radius - steps.size

    proof descend(edges, @origin, place.point(), step, span.Whole {
      value: @radius.value - steps.size,
    })

    proof search_has_room(graph, @origin, place.point(), radius - steps.size)
    steps.push(step)
    place.node = step.end(graph.edges)
    for axis in 0..place.cell.size { place.cell[axis] += step.shift(graph.edges, axis) }
  }

  steps
}
