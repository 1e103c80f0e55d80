// Why a search can't overflow a place's cell.
part of periodic

proof fn offset_is_bounded(edges: [Edge], steps: [Step], axis: Int) {
  claim -steps.size * (1 << 63) <= walks.net_offset(edges, steps, axis) <= steps.size * (1 << 63)
}

// No search that a list could hold gets near the end of an i128.
proof fn search_has_room(graph: Graph, start: Point, point: Point, distance: Int) {
  require graph.can_start(start), distance <= max_search_steps
  require walks.is_within(graph.edges, start, point, distance)
  claim graph.can_leave(point)

  prove every walk: Walk {
    if walk.steps.size <= distance and walks.is_path(graph.edges, start, walk.steps, point) {
      graph.can_leave(point)
    }
  } by {
    prove every axis, at in point.cell { at.abs() <= max_search_coordinate } by {
      offset_is_bounded(graph.edges, walk.steps, axis)
    }
  }
}
