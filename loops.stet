// Finds the net offsets around a cell's loops. Each edge closes one loop: down its tree from the
// root, along the edge, and back up. Every other loop's offset is a sum of those.
import ./cell { Edge }
import ./forest { Forest }
import ./lattice { Lattice }
import ./span
import ./vector
import ./walks

// Each root is in cell 0, and each other node is where its branch leads.
pub spec fn is_home(cells: [List<i128>], node: Int, edges: [Edge], forest: Forest) -> Bool {
  require 0 <= node < cells.size, cells.size == forest.tree_of.size

  every axis, at in cells[node] {
    match forest.branches[node] {
      none => at == 0
      some(branch) =>
        at == (cells[branch.parent].get(axis) else 0) + walks.step_offset(edges, branch.step, axis)
    }
  }
}

pub spec fn are_homes(cells: [List<i128>], dimension: Int, edges: [Edge], forest: Forest) -> Bool {
  cells.size == forest.tree_of.size and every node, cell in cells {
    cell.size == dimension and is_home(cells, node, edges, forest)
  }
}

// Adding a few of these cells can't overflow, since a tree has at most 2^48 branches.
pub spec fn have_room(cells: [List<i128>]) -> Bool {
  every cell in cells {
    every at in cell { -(1 << 111) <= at <= 1 << 111 }
  }
}

// For each node, the cell that its tree puts it in when the root is in cell 0.
pub fn homes(dimension: Size, edges: [Edge], forest: Forest) -> List<List<i128>> {
  proved require forest.is_for(edges), every edge in edges { edge.offset.size == dimension }
  claim are_homes(result, dimension, edges, forest), have_room(result)

  var cells = List.filled(forest.tree_of.size, List.filled(dimension, i128(0)))
  for done, node in forest.order {
    invariant every each in 0..cells.size {
      if forest.rank[each] < done or forest.branches[each] is none {
        is_home(cells, each, edges, forest)
      }
    }

    invariant every each, cell in cells {
      cell.size == dimension and every at in cell {
        -forest.rank[each] * (1 << 63) <= at <= forest.rank[each] * (1 << 63)
      }
    }

    branch = forest.branches[node] else continue
    cells[node] =
      List.filled_by(dimension, axis => cells[branch.parent][axis] + branch.step.shift(edges, axis))
  }

  cells
}

// The loop that an edge closes.
pub data Loop { tree: Int, offset: List<i128> }

pub spec fn are_closed_by(
  loops: [Loop],
  edges: [Edge],
  forest: Forest,
  cells: [List<i128>],
) -> Bool {
  loops.size == edges.size and every index, edge in edges {
    0 <= edge.from < cells.size
      and 0 <= edge.to < cells.size
      and forest.tree_of.get(edge.from) == loops[index].tree
      and loops[index].offset.size == edge.offset.size
      and every axis, n in edge.offset {
        loops[index].offset[axis]
          == span.at(cells[edge.from], axis) + n - span.at(cells[edge.to], axis)
      }
  }
}

pub fn closed_by(edges: [Edge], forest: Forest, cells: [List<i128>]) -> List<Loop> {
  proved require cells.size == forest.tree_of.size, forest.is_for(edges)
  proved require have_room(cells),
    every edge in edges {
      cells[edge.from].size == edge.offset.size and cells[edge.to].size == edge.offset.size
    }

  claim are_closed_by(result, edges, forest, cells)

  var found = List<Loop>()
  for edge in edges {
    offset = List.filled_by(edge.offset.size, axis => {
      cells[edge.from][axis] + edge.offset[axis] - cells[edge.to][axis]
    })

    found.push(Loop { tree: forest.tree_of[edge.from], offset })
  }

  found
}

// What one piece's loops add up to.
pub data Repeats {
  // The offsets at which the piece meets its own root again.
  lattice: Lattice,
  // A few edges whose loops are enough to make all of those offsets.
  generators: List<Int>,
}

pub spec fn offsets_in(loops: [Loop], tree: Int) -> [List<Int>] {
  claim every each in loops {
    if each.tree == tree { result.has(each.offset) }
  }

  claim every offset in result {
    any each in loops { each.tree == tree and each.offset == offset }
  }

  last = loops.last() else return []
  earlier = offsets_in(loops[..loops.size - 1], tree)
  if last.tree == tree { earlier + [last.offset] } else { earlier }
}

// Each lattice is just what its tree's loops span.
pub spec fn summarize(repeats: [Repeats], dimension: Int, loops: [Loop]) -> Bool {
  every tree, each in repeats {
    each.lattice.dimension == dimension
      and span.same_span(lattice.matrix(each.lattice.rows), offsets_in(loops, tree))
      and every edge in each.generators { 0 <= edge < loops.size and loops[edge].tree == tree }
  }
}

pub spec fn offsets_at(loops: [Loop], edges: [Int]) -> [List<Int>] {
  opaque

  claim result.size == edges.size
  claim every at, edge in edges {
    if 0 <= edge < loops.size { result[at] == loops[edge].offset }
  }

  edges.map(edge => if 0 <= edge < loops.size { loops[edge].offset } else { [] })
}

// The loops of each tree's generators span all of its lattice.
pub spec fn are_generated(repeats: [Repeats], loops: [Loop]) -> Bool {
  every each in repeats {
    span.same_span(lattice.matrix(each.lattice.rows), offsets_at(loops, each.generators))
  }
}

pub fn by_tree(dimension: Size, tree_count: Size, loops: [Loop]) -> List<Repeats> {
  proved require every each in loops {
    0 <= each.tree < tree_count and each.offset.size == dimension
  }

  claim result.size == tree_count, summarize(result, dimension, loops)
  claim are_generated(result, loops)

  var found = List.filled(tree_count, Repeats { lattice: Lattice(dimension), generators: [] })
  for edge, each in loops {
    invariant found.size == tree_count, summarize(found, dimension, loops[..edge])
    invariant are_generated(found, loops)

    proof span.zero_is_everywhere(each.offset)

    // Most loops in a large cell close on themselves, and needn't pay for big arithmetic.
    if each.offset.all(n => n == 0) { continue }
    edit repeats = found[each.tree]
    prove offsets_at(loops, repeats.generators + [edge])
      == offsets_at(loops, repeats.generators) + [each.offset]
    if repeats.lattice.add(vector.of(each.offset)) { repeats.generators.push(edge) }
  }

  // There can only be spares if there are more generators than directions.
  for edit repeats in found {
    if repeats.generators.size > repeats.lattice.rows.size {
      repeats.generators = without_spares(repeats.generators, dimension, loops)
    }
  }

  found
}

// Leaves out each edge whose loop is a sum of later ones. Each added something when it was found,
// but there can be dozens for each axis, and a route's work grows with the cube of their number.
fn without_spares(generators: [Int], dimension: Size, loops: [Loop]) -> List<Int> {
  proved require every edge in generators {
    0 <= edge < loops.size and loops[edge].offset.size == dimension
  }

  claim every edge in result { generators.has(edge) }
  claim span.same_span(offsets_at(loops, result), offsets_at(loops, generators))

  var kept = List<Int>(), later = Lattice(dimension)
  for at, edge in reverse generators {
    invariant span.same_span(lattice.matrix(later.rows), offsets_at(loops, kept))
    invariant span.same_span(lattice.matrix(later.rows), offsets_at(loops, generators[at..]))

    if later.add(vector.of(loops[edge].offset)) { kept.insert(0, edge) }
  }

  kept
}
