// Why a node's exits have each step that starts there, and have it once.
part of periodic

proof fn exits_are_steps(graph: Graph, node: Int) {
  require 0 <= node < graph.node_count
  claim every step: Step {
    if walks.can_take(graph.edges, node, step) {
      any exit in graph.exits[node] { exit.step == step }
    }
  }
}

proof fn steps_differ(edges: [Edge], node: Int) {
  require edges.size <= Size.max_items()
  claim walks.steps_out(edges, node).all_distinct(step => step)
  decreases edges.size

  if edges.size > 0 { steps_differ(edges[..edges.size - 1], node) }
}

proof fn exits_differ(graph: Graph, node: Int) {
  require 0 <= node < graph.node_count
  claim graph.exits[node].all_distinct(exit => exit.step)

  steps_differ(graph.edges, node)
}

// Each edge is an exit from both of its ends, so if none leads to a later tree, none joins two.
proof fn edges_stay_in_trees(exits: [List<Exit>], edges: [Edge], tree_of: [Int]) {
  require unit.are_real(exits, edges), unit.are_complete(exits, edges), tree_of.size == exits.size
  require every edge in edges { 0 <= edge.from < exits.size and 0 <= edge.to < exits.size }
  require every node, list in exits { forest.stay_behind(list, tree_of[node], tree_of) }
  claim every index, edge in edges { tree_of[edge.from] == tree_of[edge.to] } by {
    prove walks.steps_out(edges, edge.from).has(Step { edge: index })
    prove walks.steps_out(edges, edge.to).has(Step { edge: index, is_backward: true })
  }
}
