// The contents of the one cell that repeats, and the ways out of each of its nodes.
import bytes { Bytes }
import json { Json }
import ./walks { Point }

// Joins node `from` in any cell to node `to` in the cell that's `offset` further on. It can be
// followed in both directions.
pub data Edge is Json, Bytes { from: Int, to: Int, offset: List<Int> }

// A user's program can't print a package's record by its parts if it holds a list, so each such
// record has a line like this. It returns a Text, since a LogLine would quote a long number.
// A record that has one can only be saved in the formats that it names.
Edge is Shown {
  fn text(self) -> Text {
    claim never panics

    "Edge \{ from: {@from}, to: {@to}, offset: {@offset} }"
  }
}

// A placed node, which is one node in one cell.
pub data Site is Json, Bytes { node: Int, cell: List<Int> }

Site is Shown {
  fn text(self) -> Text {
    claim never panics

    "Site \{ node: {@node}, cell: {@cell} }"
  }
}

internal spec fn Site.point(self) -> Point { Point { node: @node, cell: @cell } }

// One move along the edge that has this index. A backward step goes from the edge's `to` to its
// `from`, and subtracts its offset.
pub data Step { edge: Int, is_backward: Bool = false }

// A step that leaves some node, and the node where it ends.
pub data Exit { step: Step, to: Int }

pub fn Step.reversed(self) -> Step { Step { edge: @edge, is_backward: not @is_backward } }

// The steps that go back the way that these came.
pub fn way_back(steps: [Step]) -> List<Step> {
  claim result == walks.undone(steps)

  steps.reversed().map(step => step.reversed())
}

// The node where this step starts.
internal fn Step.start(self, edges: [Edge]) -> Int {
  proved require 0 <= @edge < edges.size

  if @is_backward { edges[@edge].to } else { edges[@edge].from }
}

// The node where this step ends.
internal fn Step.end(self, edges: [Edge]) -> Int {
  proved require 0 <= @edge < edges.size

  if @is_backward { edges[@edge].from } else { edges[@edge].to }
}

// How many cells this step moves along an axis. An i128 holds the sum of any list of these.
internal fn Step.shift(self, edges: [Edge], axis: Int) -> i128 {
  proved require 0 <= @edge < edges.size, 0 <= axis < edges[@edge].offset.size
  claim result == walks.step_offset(edges, self, axis)

  offset = i128(edges[@edge].offset[axis])
  if @is_backward { -offset } else { offset }
}

// Each exit is a real step from its node.
pub spec fn are_real(exits: [List<Exit>], edges: [Edge]) -> Bool {
  every node, list in exits {
    every exit in list { walks.is_step(edges, node, exit.step, exit.to) }
  }
}

// Each node has an exit for each step that starts there.
pub spec fn are_complete(exits: [List<Exit>], edges: [Edge]) -> Bool {
  edges.size <= Size.max_items()
    and every node, list in exits { list.map(exit => exit.step) == walks.steps_out(edges, node) }
}

// Lists each node's exits, given the two ends of each edge.
pub fn exits_by_node(node_count: Size, ends: [(Int, Int)]) -> List<List<Exit>> {
  proved require every (from, to) in ends { 0 <= from < node_count and 0 <= to < node_count }
  claim result.size == node_count
  claim every node, list in result {
    every exit in list { leaves(ends, node, exit) }
  }

  claim every edges: List<Edge> {
    if are_ends(ends, edges) { are_complete(result, edges) }
  }

  var exits = List.filled(node_count, List<Exit>())
  for edge, (from, to) in ends {
    invariant every edges: List<Edge> {
      if are_ends(ends, edges) { are_complete(exits, edges[..edge]) }
    }

    exits[from].push(Exit { step: Step { edge }, to })
    exits[to].push(Exit { step: Step { edge, is_backward: true }, to: from })
  }

  exits
}

pub spec fn are_ends(ends: [(Int, Int)], edges: [Edge]) -> Bool {
  ends.size == edges.size and every at, edge in edges { ends[at] == (edge.from, edge.to) }
}

pub spec fn leaves(ends: [(Int, Int)], node: Int, exit: Exit) -> Bool {
  (from, to) = ends.get(exit.step.edge) else return false
  if exit.step.is_backward {
    node == to and exit.to == from
  } else {
    node == from and exit.to == to
  }
}
