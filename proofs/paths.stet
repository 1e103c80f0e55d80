// Why the two sides of a search first meet on a shortest path. Each side holds all of the points
// within its radius, so while they're apart, no path is as short as the two radii together.
part of periodic

spec fn Search.points(self) -> [Point] {
  opaque

  claim result.size == @reached.size
  claim every at, entry in @reached.entry_list() { result[at] == entry.key.point() }

  @reached.entry_list().map(entry => entry.key.point())
}

proof fn search_has(search: Search, place: Place) {
  claim search.reached.has(place) == search.points().has(place.point())
}

// The points are all those within the radius, and any that come before the shell are nearer.
spec fn is_ball(
  edges: [Edge],
  origin: Point,
  points: [Point],
  shell_start: Int,
  radius: Int,
) -> Bool {
  opaque
  0 <= shell_start <= points.size
    and radius >= 0
    and (every point: Point {
      points.has(point) == walks.is_within(edges, origin, point, radius)
    })
    and every at in 0..shell_start { walks.is_within(edges, origin, points[at], radius - 1) }
}

spec fn Search.is_whole(self, edges: [Edge]) -> Bool {
  is_ball(edges, @origin, @points(), @shell_start, @radius.value)
}

spec fn is_growing(
  edges: [Edge],
  origin: Point,
  ball: [Point],
  points: [Point],
  radius: Int,
) -> Bool {
  ball.is_prefix_of(points)
    and every point in points { walks.is_within(edges, origin, point, radius + 1) }
}

spec fn are_apart(a: [Point], b: [Point]) -> Bool {
  every point in a { not b.has(point) }
}

spec fn has_all_next(edges: [Edge], point: Point, points: [Point]) -> Bool {
  opaque
  every step: Step {
    if walks.can_take(edges, point.node, step) { points.has(walks.after(edges, point, step)) }
  }
}

spec fn goes_nearer(edges: [Edge], origin: Point, point: Point, step: Step) -> Bool {
  opaque
  every distance: span.Whole {
    if walks.is_within(edges, origin, point, distance.value) {
      walks.is_within(edges, origin, walks.after(edges, point, step), distance.value - 1)
    }
  }
}

spec fn Search.descends(self, edges: [Edge]) -> Bool {
  every place, back in @reached {
    if back is some(step) {
      walks.can_take(edges, place.node, step)
        and goes_nearer(edges, @origin, place.point(), step)
        and @points().has(walks.after(edges, place.point(), step))
    }
  }
}

proof fn descend(edges: [Edge], origin: Point, point: Point, step: Step, distance: span.Whole) {
  require goes_nearer(edges, origin, point, step)
  require walks.is_within(edges, origin, point, distance.value)
  claim walks.is_within(edges, origin, walks.after(edges, point, step), distance.value - 1)
}

proof fn first_ball(edges: [Edge], origin: Point) { claim is_ball(edges, origin, [origin], 0, 0) }

proof fn ball_starts_growing(
  edges: [Edge],
  origin: Point,
  ball: [Point],
  shell_start: Int,
  radius: Int,
) {
  require is_ball(edges, origin, ball, shell_start, radius)
  claim is_growing(edges, origin, ball, ball, radius)
}

proof fn new_point_is_further(
  edges: [Edge],
  origin: Point,
  ball: [Point],
  shell_start: Int,
  radius: Int,
  at: Int,
  step: Step,
) {
  spec next = walks.after(edges, ball[at], step)

  require is_ball(edges, origin, ball, shell_start, radius), 0 <= at < ball.size
  require walks.can_take(edges, ball[at].node, step), not ball.has(next)

  claim walks.is_within(edges, origin, next, radius + 1)
  claim goes_nearer(edges, origin, next, nearness.back(step))

  nearness.step_on(edges, origin, ball[at], radius, step)
}

// Nothing has changed, apart from new places whose steps lead back to `center`.
spec fn Search.adds_around(self, before: Search, edges: [Edge], center: Point) -> Bool {
  @origin == before.origin
    and @radius == before.radius
    and @shell_start == before.shell_start
    and before.reached.entry_list().is_prefix_of(@reached.entry_list())
    and every entry in @reached.entry_list()[before.reached.size..] {
      entry.value is some(back)
        and walks.can_take(edges, entry.key.node, back)
        and walks.after(edges, entry.key.point(), back) == center
    }
}

spec fn Search.has_met(self, other: Search, meeting: Place?) -> Bool {
  match meeting {
    none => are_apart(@points(), other.points())
    some(place) => @points().has(place.point()) and other.points().has(place.point())
  }
}

proof fn neighbors_are_further(
  edges: [Edge],
  before: Search,
  after: Search,
  ball: [Point],
  radius: Int,
  at: Int,
) {
  require is_ball(edges, before.origin, ball, before.shell_start, radius), 0 <= at < ball.size
  require is_growing(edges, before.origin, ball, before.points(), radius), before.descends(edges)
  require after.adds_around(before, edges, ball[at])
  claim is_growing(edges, after.origin, ball, after.points(), radius), after.descends(edges)
  claim before.points().is_prefix_of(after.points())
  claim every start: Site {
    if before.leads_to(start, edges) { after.leads_to(start, edges) }
  }

  entries = after.reached.entry_list()
  prove every i in before.reached.size..entries.size {
    walks.is_within(edges, before.origin, after.points()[i], radius + 1)
      and entries[i].value is some(back)
      and goes_nearer(edges, before.origin, after.points()[i], back)
  } by {
    if entries[i].value is some(step) {
      prove every j in 0..ball.size { entries[j].key != entries[i].key }
      new_point_is_further(
        edges,
        before.origin,
        ball,
        before.shell_start,
        radius,
        at,
        nearness.back(step),
      )
    }
  }
}

proof fn next_points_stay(edges: [Edge], ball: [Point], before: [Point], after: [Point]) {
  require before.is_prefix_of(after)
  claim every point in ball {
    if has_all_next(edges, point, before) { has_all_next(edges, point, after) }
  }
}

proof fn ball_grows(
  edges: [Edge],
  origin: Point,
  ball: [Point],
  shell_start: Int,
  radius: Int,
  points: [Point],
) {
  require 0 <= shell_start, is_ball(edges, origin, ball, shell_start, radius)
  require is_growing(edges, origin, ball, points, radius)
  require every at in shell_start..ball.size { has_all_next(edges, ball[at], points) }
  claim is_ball(edges, origin, points, ball.size, radius + 1)

  prove every point: Point {
    if walks.is_at(edges, origin, point, radius + 1) { points.has(point) }
  } by {
    nearness.has_nearer_neighbor(edges, origin, point, radius)
    prove every step: Step {
      if walks.can_take(edges, point.node, step)
          and walks.is_at(edges, origin, walks.after(edges, point, step), radius) {
        points.has(point)
      }
    } by {
      nearness.step_is_undone(edges, point, step)
    }
  }
}

// A side can only run out of sites once it has the other's origin.
proof fn shell_has_points(edges: [Edge], side: Search, other: Search, distance: Int) {
  require side.is_whole(edges), other.is_whole(edges), are_apart(side.points(), other.points())
  require walks.is_within(edges, side.origin, other.origin, distance)
  claim side.shell_start < side.reached.size

  nearness.pass_through(edges, side.origin, other.origin, distance, side.radius.value)
}

proof fn sides_go_on(edges: [Edge], start: Point, end: Point, outward: Search, inward: Search) {
  spec searched = outward.radius.value + inward.radius.value

  require walks.has_path(edges, start, end), outward.origin == start, inward.origin == end
  require outward.is_whole(edges), inward.is_whole(edges)
  require are_apart(outward.points(), inward.points())

  claim outward.shell_start < outward.reached.size, inward.shell_start < inward.reached.size
  claim not walks.is_within(edges, start, end, searched)

  prove every walk: Walk {
    if walks.is_path(edges, start, walk.steps, end) {
      outward.shell_start < outward.reached.size and inward.shell_start < inward.reached.size
    }
  } by {
    nearness.either_way(edges, start, end, walk.steps.size)
    shell_has_points(edges, outward, inward, walk.steps.size)
    shell_has_points(edges, inward, outward, walk.steps.size)
  }

  if walks.is_within(edges, start, end, searched) {
    nearness.meet_between(edges, start, end, end, outward.radius.value, 0, inward.radius.value)
  }
}
