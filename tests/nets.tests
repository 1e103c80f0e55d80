// Well-known networks, and short ways to write others.
import periodic { Edge, Graph, Site }

pub fn edge(from: Int, to: Int, offset: [Int]) -> Edge { Edge { from, to, offset } }

pub fn site(node: Int, cell: [Int]) -> Site { Site { node, cell } }

// One node, joined to its own copy at each of these offsets.
pub fn one_node(dimension: Int, offsets: [List<Int>]) -> Graph {
  Graph(dimension, 1, offsets.map(offset => edge(0, 0, offset)))
}

pub fn square() -> Graph { one_node(2, [[1, 0], [0, 1]]) }

pub fn honeycomb() -> Graph {
  Graph(2, 2, [edge(0, 1, [0, 0]), edge(0, 1, [-1, 0]), edge(0, 1, [0, -1])])
}
