// The pieces that a network falls into, and how far each one extends.
part of periodic

pub type Shape = clump | chain | sheet | framework

// Some of a cell's nodes that are joined to each other, and to none of the rest. In the endless
// network it appears as one or more separate copies, which differ only by a shift.
pub data Piece is Bytes {
  // These are in rising order.
  nodes: List<Int>,
  // The shifts that take a copy onto itself are the sums of whole multiples of these. They're in
  // Hermite normal form, so two pieces that repeat alike have equal lists.
  directions: List<List<Integer>>,
  // How many separate copies interlock in the same line, plane or space of cells. Copies that lie
  // beside each other, like the sheets of a stack, aren't counted.
  copies: Integer,
}

Piece is Shown {
  fn text(self) -> Text {
    claim never panics except ["deep recursion"]

    "Piece \{ nodes: {@nodes}, directions: {@directions}, copies: {@copies} }"
  }
}

// The number of independent directions in which each copy goes on forever.
pub fn Piece.dimension(self) -> Size { @directions.size }

pub fn Piece.shape(self) -> Shape { shape_in(@dimension()) }

table shape_in(dimension: Size) -> Shape {
  0    => :clump
  1    => :chain
  2    => :sheet
  else => :framework
}

// Returns all of the pieces, in order of their lowest nodes.
pub fn Graph.pieces(self) -> List<Piece> {
  claim every piece in result { @has_piece(piece) }
  claim every node in 0..@node_count {
    any piece in result { piece.nodes.has(node) }
  }

  claim every at in 1..result.size { result[at - 1].nodes[0] < result[at].nodes[0] }
  claim terminates
  claim never panics except ["deep recursion"]

  found = describe(@forest.tree_of, @repeats)
  prove every tree, piece in found {
    @has_piece(piece) and piece.nodes[0] == @forest.roots[tree]
  } by {
    described_piece_is_real(self, tree, piece)
  }

  found
}

// This is a piece of the endless network. It's said in terms of walks along the edges alone.
spec fn Graph.has_piece(self, piece: Piece) -> Bool {
  directions = lattice.matrix(piece.directions)

  // Its nodes are all those that can be reached from any one of them, and none is listed twice.
  piece.nodes.size > 0
    and is_rising(piece.nodes)
    and (every node in piece.nodes { @reaches_just(node, piece.nodes) })
    // Its directions are a basis of the shifts that take a copy onto itself.
    and (every node in piece.nodes { @repeats_by(node, directions) })
    and span.is_independent(directions, @dimension)
    and span.is_echelon(directions, @dimension)
    and span.is_hermite(directions)
    and piece.dimension() == directions.size
    // It takes just that many copies to visit a node in every cell of its line, plane or space.
    and span.has_index(directions, @dimension, piece.copies.value())
}

// Walks from this node get to these nodes, and to no others.
spec fn Graph.reaches_just(self, node: Int, nodes: [Int]) -> Bool {
  0 <= node < @node_count
    and every other in 0..@node_count { nodes.has(other) == walks.has_walk(@edges, node, other) }
}

// The node can reach itself at each sum of whole multiples of the directions, and nowhere else.
spec fn Graph.repeats_by(self, node: Int, directions: [List<Int>]) -> Bool {
  every shift: span.Numbers {
    if shift.all.size == @dimension {
      walks.reaches(@edges, node, node, shift.all) == span.spans(directions, shift.all)
    }
  }
}

fn describe(tree_of: [Int], repeats: [Repeats]) -> List<Piece> {
  proved require every tree in tree_of { 0 <= tree < repeats.size }
  claim result.size == repeats.size
  claim every tree, piece in result { describes(piece, tree, tree_of, repeats[tree]) }

  var found = repeats.map(each => {
    Piece { nodes: [], directions: each.lattice.rows, copies: each.lattice.index() }
  })

  for node, tree in tree_of {
    invariant every at, piece in found { describes(piece, at, tree_of[..node], repeats[at]) }

    found[tree].nodes.push(node)
  }

  found
}

// Returns the index in `pieces()` of the piece that has this node.
pub fn Graph.piece_of(self, node: Int) -> Int fails Problem {
  claim succeeds == (0 <= node < @node_count)
  claim if succeeds {
    @pieces().get(result) is some(piece) and piece.nodes.has(node)
  }

  claim never panics

  check_node(node, @node_count)
  @forest.tree_of[node]
}
