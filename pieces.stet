// The pieces that a network falls into, and how far each one extends.
part of periodic

pub type Shape = clump | chain | sheet | framework

// Some of a cell's nodes that are joined to each other, and to none of the rest. In the endless
// network it appears as one or more separate copies, which differ only by a shift.
pub data Piece {
  // These are in rising order.
  nodes: List<Int>,
  // The shifts that take a copy onto itself are the sums of whole multiples of these. They're in
  // Hermite normal form, so two pieces that repeat alike have equal lists.
  directions: List<List<Integer>>,
  // How many separate copies interlock in the same line, plane or space of cells. Copies that lie
  // beside each other, like the sheets of a stack, aren't counted.
  copies: Integer,
}

// The number of independent directions in which each copy goes on forever.
pub fn Piece.dimension(self) -> Size { @directions.size }

pub fn Piece.shape(self) -> Shape { shape_in(@dimension()) }

table shape_in(dimension: Size) -> Shape {
  0    => :clump
  1    => :chain
  2    => :sheet
  else => :framework
}

// Returns all of the pieces, in order of their lowest nodes.
pub fn Graph.pieces(self) -> List<Piece> { describe(@forest.tree_of, @repeats) }

fn describe(tree_of: [Int], repeats: [Repeats]) -> List<Piece> {
  var found = repeats.map(each => {
    Piece { nodes: [], directions: each.lattice.rows, copies: each.lattice.index() }
  })

  for node, tree in tree_of { found[tree].nodes.push(node) }
  found
}

// Returns the index in `pieces()` of the piece that has this node.
pub fn Graph.piece_of(self, node: Int) -> Int fails Problem {
  check_node(node, @node_count)
  @forest.tree_of[node]
}
