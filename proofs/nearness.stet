// How one step changes a point's distance.
import ../cell { Edge, Step }
import ../walks { Point, Walk, after, can_take, is_at, is_path, is_within }

pub proof fn by_walk(edges: [Edge], from: Point, walk: Walk, to: Point, distance: Int) {
  require is_path(edges, from, walk.steps, to), walk.steps.size <= distance
  claim is_within(edges, from, to, distance)
}

pub proof fn step_on(edges: [Edge], from: Point, to: Point, distance: Int, step: Step) {
  require is_within(edges, from, to, distance), can_take(edges, to.node, step)
  claim is_within(edges, from, after(edges, to, step), distance + 1)

  prove every walk: Walk {
    if walk.steps.size <= distance and is_path(edges, from, walk.steps, to) {
      is_within(edges, from, after(edges, to, step), distance + 1)
    }
  } by {
    by_walk(edges, from, Walk { steps: walk.steps + [step] }, after(edges, to, step), distance + 1)
  }
}

pub spec fn back(step: Step) -> Step { Step { edge: step.edge, is_backward: not step.is_backward } }

pub proof fn step_is_undone(edges: [Edge], start: Point, step: Step) {
  require can_take(edges, start.node, step)
  claim can_take(edges, after(edges, start, step).node, back(step))
  claim after(edges, after(edges, start, step), back(step)) == start
}

// A point that isn't the start has a neighbor that's nearer.
pub proof fn step_back(edges: [Edge], from: Point, to: Point, distance: Int) {
  require is_within(edges, from, to, distance), from != to
  claim any step: Step {
    can_take(edges, to.node, step) and is_within(edges, from, after(edges, to, step), distance - 1)
  }

  prove every walk: Walk {
    if walk.steps.size <= distance and is_path(edges, from, walk.steps, to) {
      any step: Step {
        can_take(edges, to.node, step)
          and is_within(edges, from, after(edges, to, step), distance - 1)
      }
    }
  } by {
    if walk.steps.last() is some(last) {
      earlier = Walk { steps: walk.steps[..walk.steps.size - 1] }
      prove walk.steps == earlier.steps + [last] and can_take(edges, to.node, back(last))
      by_walk(edges, from, earlier, after(edges, to, back(last)), distance - 1)
    }
  }
}

// A neighbor of a point is at most one step nearer or further.
pub proof fn neighbor_is_near(
  edges: [Edge],
  start: Point,
  point: Point,
  distance: Int,
  step: Step,
) {
  spec next = after(edges, point, step)

  require is_at(edges, start, point, distance), can_take(edges, point.node, step)

  claim is_within(edges, start, next, distance + 1)
  claim not is_within(edges, start, next, distance - 2)

  if is_within(edges, start, next, distance - 2) {
    step_on(edges, start, next, distance - 2, back(step))
  }
}

// A point is one step on from some point at the distance before.
pub proof fn has_nearer_neighbor(edges: [Edge], start: Point, point: Point, distance: Int) {
  require distance >= 0, is_at(edges, start, point, distance + 1)
  claim any step: Step {
    can_take(edges, point.node, step) and is_at(edges, start, after(edges, point, step), distance)
  }

  step_back(edges, start, point, distance + 1)
  prove every step: Step {
    if can_take(edges, point.node, step) {
      not is_within(edges, start, after(edges, point, step), distance - 1)
    }
  } by {
    neighbor_is_near(edges, start, point, distance + 1, step)
  }
}

pub proof fn either_way(edges: [Edge], from: Point, to: Point, distance: Int) {
  require is_within(edges, from, to, distance)
  claim is_within(edges, to, from, distance)

  prove every walk: Walk {
    if walk.steps.size <= distance and is_path(edges, from, walk.steps, to) {
      is_within(edges, to, from, distance)
    }
  } by {
    walks.walk_reverses(edges, from.node, walk.steps, to.node)
    by_walk(edges, to, Walk { steps: walks.undone(walk.steps) }, from, distance)
  }
}

// A path can be cut anywhere, by moving the cut at `middle` back toward `from` a step at a time.
pub proof fn meet_between(
  edges: [Edge],
  from: Point,
  middle: Point,
  to: Point,
  far: Int,
  behind: Int,
  moves: Int,
) {
  require far >= 0, moves >= 0
  require is_within(edges, from, middle, far + moves), is_within(edges, to, middle, behind)
  claim any point: Point {
    is_within(edges, from, point, far) and is_within(edges, to, point, behind + moves)
  }

  decreases moves

  if moves > 0 and middle != from {
    step_back(edges, from, middle, far + moves)
    prove every step: Step {
      if can_take(edges, middle.node, step)
          and is_within(edges, from, after(edges, middle, step), far + moves - 1) {
        any point: Point {
          is_within(edges, from, point, far) and is_within(edges, to, point, behind + moves)
        }
      }
    } by {
      step_on(edges, to, middle, behind, step)
      meet_between(edges, from, after(edges, middle, step), to, far, behind + 1, moves - 1)
    }
  }
}

// On the way to a point, there's one at each distance.
pub proof fn pass_through(edges: [Edge], from: Point, to: Point, far: Int, near: Int) {
  require near >= 0, is_within(edges, from, to, far), not is_within(edges, from, to, near - 1)
  claim any point: Point { is_at(edges, from, point, near) }
  decreases far

  if not is_within(edges, from, to, near) {
    step_back(edges, from, to, far)
    prove every step: Step {
      if can_take(edges, to.node, step)
          and is_within(edges, from, after(edges, to, step), far - 1) {
        any point: Point { is_at(edges, from, point, near) }
      }
    } by {
      next = after(edges, to, step)
      if is_within(edges, from, next, near - 1) { step_on(edges, from, next, near - 1, back(step)) }
      pass_through(edges, from, next, far - 1, near)
    }
  }
}
