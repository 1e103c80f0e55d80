// Why each shell has just the points at its distance, given only the two shells before it.
part of periodic

spec fn holds(places: Set<Place>, point: Point) -> Bool {
  any place in places { place.point() == point }
}

spec fn is_held(point: Point, inner: Set<Place>, shell: Set<Place>, outer: Set<Place>) -> Bool {
  holds(inner, point) or holds(shell, point) or holds(outer, point)
}

spec fn is_shell(edges: [Edge], start: Point, places: Set<Place>, distance: Int) -> Bool {
  opaque
  every point: Point {
    holds(places, point) == walks.is_at(edges, start, point, distance)
  }
}

spec fn is_beside(edges: [Edge], shell: Set<Place>, point: Point) -> Bool {
  opaque
  any place in shell {
    any step: Step {
      walks.can_take(edges, place.node, step) and walks.after(edges, place.point(), step) == point
    }
  }
}

spec fn are_new_neighbors(
  edges: [Edge],
  inner: Set<Place>,
  shell: Set<Place>,
  outer: Set<Place>,
) -> Bool {
  every place in outer {
    not inner.has(place) and not shell.has(place) and is_beside(edges, shell, place.point())
  }
}

spec fn has_neighbors(
  edges: [Edge],
  place: Place,
  inner: Set<Place>,
  shell: Set<Place>,
  outer: Set<Place>,
) -> Bool {
  opaque
  every step: Step {
    if walks.can_take(edges, place.node, step) {
      is_held(walks.after(edges, place.point(), step), inner, shell, outer)
    }
  }
}

proof fn shell_has_room(graph: Graph, start: Point, shell: Set<Place>, distance: Int) {
  require graph.can_start(start),
    distance <= max_search_steps,
    is_shell(graph.edges, start, shell, distance)
  claim every place in shell { graph.can_leave(place.point()) } by {
    search_has_room(graph, start, place.point(), distance)
  }
}

proof fn neighbors_stay(
  edges: [Edge],
  inner: Set<Place>,
  shell: Set<Place>,
  before: Set<Place>,
  after: Set<Place>,
) {
  require every place in before { after.has(place) }
  claim every place in shell {
    if has_neighbors(edges, place, inner, shell, before) {
      has_neighbors(edges, place, inner, shell, after)
    }
  }
}

proof fn first_shells(edges: [Edge], start: Point, inner: Set<Place>, shell: Set<Place>) {
  require inner.size == 0, holds(shell, start), every place in shell { place.point() == start }
  claim is_shell(edges, start, inner, -1), is_shell(edges, start, shell, 0)
}

proof fn new_neighbor_is_further(
  edges: [Edge],
  start: Point,
  inner: Set<Place>,
  shell: Set<Place>,
  next: Place,
  distance: Int,
) {
  require is_shell(edges, start, inner, distance - 1), is_shell(edges, start, shell, distance)
  require not inner.has(next), not shell.has(next), is_beside(edges, shell, next.point())
  claim walks.is_at(edges, start, next.point(), distance + 1)

  prove every place in shell {
    every step: Step {
      if walks.can_take(edges, place.node, step)
          and walks.after(edges, place.point(), step) == next.point() {
        walks.is_at(edges, start, next.point(), distance + 1)
      }
    }
  } by {
    nearness.neighbor_is_near(edges, start, place.point(), distance, step)
  }
}

proof fn shell_follows(
  edges: [Edge],
  start: Point,
  inner: Set<Place>,
  shell: Set<Place>,
  outer: Set<Place>,
  distance: Int,
) {
  require distance >= 0
  require is_shell(edges, start, inner, distance - 1), is_shell(edges, start, shell, distance)
  require are_new_neighbors(edges, inner, shell, outer)
  require every place in shell { has_neighbors(edges, place, inner, shell, outer) }
  claim is_shell(edges, start, outer, distance + 1)

  prove every place in outer { walks.is_at(edges, start, place.point(), distance + 1) } by {
    new_neighbor_is_further(edges, start, inner, shell, place, distance)
  }

  prove every point: Point {
    if walks.is_at(edges, start, point, distance + 1) { holds(outer, point) }
  } by {
    nearness.has_nearer_neighbor(edges, start, point, distance)
    prove every step: Step {
      if walks.can_take(edges, point.node, step)
          and walks.is_at(edges, start, walks.after(edges, point, step), distance) {
        holds(outer, point)
      }
    } by {
      nearness.step_is_undone(edges, point, step)
    }
  }
}

proof fn shell_is_counted(edges: [Edge], start: Point, shell: Set<Place>, distance: Int) {
  require is_shell(edges, start, shell, distance)
  claim walks.has_count(edges, start, distance, shell.size)

  points = walks.Points { all: shell.keys().map(place => place.point()) }
  prove points.all.all_distinct(point => point)
  prove every point: Point { points.all.has(point) == holds(shell, point) }
  prove walks.are_all_at(edges, start, points.all, distance)
}
