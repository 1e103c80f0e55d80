// Well-known networks, and short ways to write others.
import big { Integer }
import periodic { Edge, Graph, Label, Site }

pub fn edge(from: Int, to: Int, offset: [Int]) -> Edge { Edge { from, to, offset } }

pub fn site(node: Int, cell: [Int]) -> Site { Site { node, cell } }

pub fn label(piece: Int, anchor: [Int]) -> Label {
  Label { piece, anchor: anchor.map(n => Integer.from_int(n)) }
}

// One node, joined to itself at each of these offsets.
pub fn one_node(dimension: Int, offsets: [List<Int>]) -> Graph {
  Graph(dimension, 1, offsets.map(offset => edge(0, 0, offset)))
}

pub fn square() -> Graph { one_node(2, [[1, 0], [0, 1]]) }

pub fn honeycomb() -> Graph {
  Graph(2, 2, [edge(0, 1, [0, 0]), edge(0, 1, [-1, 0]), edge(0, 1, [0, -1])])
}

// The same network, with its last two edges written from their other ends.
pub fn honeycomb_with_reversed_edges() -> Graph {
  Graph(2, 2, [edge(0, 1, [0, 0]), edge(1, 0, [1, 0]), edge(1, 0, [0, 1])])
}

pub fn cubic() -> Graph { one_node(3, [[1, 0, 0], [0, 1, 0], [0, 0, 1]]) }

// The cubic network's like, on any number of axes.
pub fn grid(dimension: Int) -> Graph {
  one_node(dimension, List.filled_by(dimension, i => List.filled_by(dimension, j => Int(i == j))))
}

pub fn diamond() -> Graph {
  Graph(3, 2, [[0, 0, 0], [-1, 0, 0], [0, -1, 0], [0, 0, -1]].map(offset => edge(0, 1, offset)))
}

// Cu2O, which is two diamond networks that never touch. Nodes 0 and 1 are oxygen, at a corner and
// the center of a cube, and each copper joins the center to one of four alternate corners.
pub fn cuprite() -> Graph {
  var edges = List<Edge>()
  for at, corner in [[0, 0, 0], [1, 1, 0], [1, 0, 1], [0, 1, 1]] {
    edges.extend([edge(1, 2 + at, [0, 0, 0]), edge(2 + at, 0, corner)])
  }

  Graph(3, 6, edges)
}

pub fn bishop() -> Graph { one_node(2, [[1, 1], [1, -1]]) }

// Node 0 is a chain, and the others are a molecule that the cell's walls cut apart.
pub fn molecule_beside_chain() -> Graph {
  Graph(3, 4, [edge(3, 1, [-1, 0, 0]), edge(0, 0, [0, 0, 1]), edge(2, 3, [0, 1, 0])])
}

pub fn slanted_chain() -> Graph { Graph(2, 2, [edge(0, 1, [1, 0]), edge(1, 0, [1, 4])]) }

// It has 2^64 copies.
pub fn wide_square() -> Graph { one_node(2, [[1 << 32, 0], [0, 1 << 32]]) }

// A clump whose ends are further apart than an Int holds.
pub fn long_molecule() -> Graph {
  Graph(1, 3, [edge(0, 1, [Int.max_value()]), edge(1, 2, [Int.max_value()])])
}

// Its last edge is more of its last direction than an Int holds.
pub fn far_reaching() -> Graph {
  (low, high) = (Int.min_value(), Int.max_value())
  one_node(3, [[1, 0, 1], [0, 1, 1], [0, 0, 2], [high, high, low]])
}

// These types keep generated networks small and crowded enough for a model to search.
pub type Few = Int where 0 <= it <= 3
pub type Axes = Int where 0 <= it <= 6
pub type Near = Int where -2 <= it <= 2
pub type Side = Int where 1 <= it <= 3
pub data Spot { node: Few, cell: [Near; 6] }
pub data Sample { dimension: Axes, last_node: Few, edges: List<(Few, Spot)> } where edges.size <= 6

// The model's determinants are too slow on more axes than this. planted.tests goes further.
pub type NarrowSample = Sample where it.dimension <= 3

pub fn Sample.site(self, spot: Spot) -> Site {
  site(spot.node % (@last_node + 1), spot.cell[..@dimension].map(n => Int(n)))
}

pub fn Sample.sizes(self, sides: [Side; 6]) -> List<Int> {
  sides[..@dimension].map(side => Int(side))
}

pub fn Sample.graph(self) -> Graph {
  edges = @edges.map(((from, spot)) => {
    to = @site(spot)
    edge(from % (@last_node + 1), to.node, to.cell)
  })

  Graph(@dimension, @last_node + 1, edges)
}
