// How one step changes a point's distance.
import ../cell { Edge, Step }
import ../walks { Point, Walk, after, can_take, is_within, joins }

pub proof fn by_walk(edges: [Edge], from: Point, walk: Walk, to: Point, distance: Int) {
  require joins(edges, from, walk.steps, to), walk.steps.size <= distance
  claim is_within(edges, from, to, distance)
}

pub proof fn at_start(edges: [Edge], from: Point, to: Point, distance: Int) {
  require distance <= 0
  claim is_within(edges, from, to, distance) == (distance == 0 and from == to)

  unfold is_within(edges, from, to, distance)
  if distance == 0 and from == to { by_walk(edges, from, Walk { steps: [] }, to, 0) }
}

pub proof fn widen(edges: [Edge], from: Point, to: Point, near: Int, far: Int) {
  require is_within(edges, from, to, near), near <= far
  claim is_within(edges, from, to, far)
}

pub proof fn step_on(edges: [Edge], from: Point, to: Point, distance: Int, step: Step) {
  require is_within(edges, from, to, distance), can_take(edges, to.node, step)
  claim is_within(edges, from, after(edges, to, step), distance + 1)

  prove every walk: Walk {
    if walk.steps.size <= distance and joins(edges, from, walk.steps, to) {
      is_within(edges, from, after(edges, to, step), distance + 1)
    }
  } by {
    by_walk(edges, from, Walk { steps: walk.steps + [step] }, after(edges, to, step), distance + 1)
  }
}

pub spec fn back(step: Step) -> Step { Step { edge: step.edge, is_backward: not step.is_backward } }

pub proof fn step_is_undone(edges: [Edge], start: Point, step: Step) {
  require can_take(edges, start.node, step)
  claim can_take(edges, after(edges, start, step).node, back(step))
  claim after(edges, after(edges, start, step), back(step)) == start
}

// A point that isn't the start has a neighbor that's nearer.
pub proof fn step_back(edges: [Edge], from: Point, to: Point, distance: Int) {
  require is_within(edges, from, to, distance), from != to
  claim any step: Step {
    can_take(edges, to.node, step) and is_within(edges, from, after(edges, to, step), distance - 1)
  }

  prove every walk: Walk {
    if walk.steps.size <= distance and joins(edges, from, walk.steps, to) {
      any step: Step {
        can_take(edges, to.node, step)
          and is_within(edges, from, after(edges, to, step), distance - 1)
      }
    }
  } by {
    if walk.steps.last() is some(last) {
      earlier = Walk { steps: walk.steps[..walk.steps.size - 1] }
      prove walk.steps == earlier.steps + [last] and can_take(edges, to.node, back(last))
      by_walk(edges, from, earlier, after(edges, to, back(last)), distance - 1)
    }
  }
}
