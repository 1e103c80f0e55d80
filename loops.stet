// Finds the net offsets around a cell's loops. Each edge closes one loop: down its tree from the
// root, along the edge, and back up. Every other loop's offset is a sum of those.
import ./cell { Edge }
import ./forest { Forest }
import ./lattice { Lattice }
import ./vector
import ./walks

// Each root is in cell 0, and each other node is where its branch leads.
pub spec fn is_home(cells: [List<i128>], node: Int, edges: [Edge], forest: Forest) -> Bool {
  require 0 <= node < cells.size, cells.size == forest.tree_of.size

  every axis, at in cells[node] {
    match forest.branches[node] {
      none => at == 0
      some(branch) =>
        at == (cells[branch.parent].get(axis) else 0) + walks.step_offset(edges, branch.step, axis)
    }
  }
}

pub spec fn are_homes(cells: [List<i128>], dimension: Int, edges: [Edge], forest: Forest) -> Bool {
  cells.size == forest.tree_of.size and every node, cell in cells {
    cell.size == dimension and is_home(cells, node, edges, forest)
  }
}

// For each node, the cell that its tree puts it in when the root is in cell 0.
pub fn homes(dimension: Size, edges: [Edge], forest: Forest) -> List<List<i128>> {
  claim are_homes(result, dimension, edges, forest)

  var cells = List.filled(forest.tree_of.size, List.filled(dimension, i128(0)))
  for done, node in forest.order {
    invariant cells.size == forest.tree_of.size and every cell in cells { cell.size == dimension }
    invariant every each in 0..cells.size {
      if forest.rank[each] < done or forest.branches[each] is none {
        is_home(cells, each, edges, forest)
      }
    }

    branch = forest.branches[node] else continue
    cells[node] =
      List.filled_by(dimension, axis => cells[branch.parent][axis] + branch.step.shift(edges, axis))
  }

  cells
}

// The net offset around the loop that this edge closes.
pub fn offset_around(edge: Edge, cells: [List<i128>]) -> List<i128> {
  List.filled_by(edge.offset.size, axis => {
    cells[edge.from][axis] + edge.offset[axis] - cells[edge.to][axis]
  })
}

// The loops of one piece.
pub data Loops {
  // The offsets at which the piece meets its own root again.
  lattice: Lattice,
  // A few edges whose loops are enough to make all of those offsets.
  generators: List<Int>,
}

pub fn by_tree(dimension: Size, edges: [Edge], forest: Forest, cells: [List<i128>]) -> List<Loops> {
  var found = List.filled(forest.roots.size, Loops { lattice: Lattice(dimension), generators: [] })
  for index, edge in edges {
    offset = offset_around(edge, cells)

    // Most loops in a large cell close on themselves, and needn't pay for big arithmetic.
    if offset.all(n => n == 0) { continue }
    edit piece = found[forest.tree_of[edge.from]]
    if piece.lattice.add(vector.of(offset)) { piece.generators.push(index) }
  }

  found
}
