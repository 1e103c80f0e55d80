// Why a node's exits have each step that starts there, and have it once.
part of periodic

proof fn exits_are_steps(graph: Graph, node: Int) {
  require 0 <= node < graph.node_count
  claim every step: Step {
    if walks.can_take(graph.edges, node, step) {
      any exit in graph.exits[node] { exit.step == step }
    }
  }
}

proof fn steps_differ(edges: [Edge], node: Int) {
  require edges.size <= Size.max_items()
  claim walks.steps_out(edges, node).all_distinct(step => step)
  decreases edges.size

  if edges.size > 0 { steps_differ(edges[..edges.size - 1], node) }
}

proof fn exits_differ(graph: Graph, node: Int) {
  require 0 <= node < graph.node_count
  claim graph.exits[node].all_distinct(exit => exit.step)

  steps_differ(graph.edges, node)
}
