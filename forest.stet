// Spans a cell's nodes with trees, one for each piece. It never sees an offset, so moving a node to
// another cell can't change it.
import ./cell { Exit, Step }

// The step from a node's parent down to that node.
pub data Branch { parent: Int, step: Step }

pub type Forest {
  // Each tree's lowest node, in rising order.
  pub readonly roots: List<Int>,
  // For each node, its tree's index in `roots`.
  pub readonly tree_of: List<Int>,
  // For each node, its branch, which is none for a root.
  pub readonly branches: List<Branch?>,
  // All of the nodes, each after its parent.
  pub readonly order: List<Int>,
}

const unreached = -1

// Searches breadth first, which keeps the way to each root short.
pub fn Forest.new(exits: [List<Exit>]) -> Forest {
  var roots = List<Int>(), order = List<Int>(), next = 0
  var tree_of = List.filled(exits.size, unreached)
  var branches: List<Branch?> = List.filled(exits.size, none)
  for root in 0..exits.size {
    if tree_of[root] != unreached { continue }
    tree = roots.size
    roots.push(root)
    tree_of[root] = tree
    order.push(root)

    while next < order.size {
      parent = order[next]
      for exit in exits[parent] {
        if tree_of[exit.to] != unreached { continue }
        tree_of[exit.to] = tree
        branches[exit.to] = Branch { parent, step: exit.step }
        order.push(exit.to)
      }

      next += 1
    }
  }

  Forest { roots, tree_of, branches, order }
}

// The steps from a node's root down to that node.
pub fn Forest.steps_to(self, node: Int) -> List<Step> {
  var steps = List<Step>(), at = node
  while @branches[at] is some(branch) {
    steps.push(branch.step)
    at = branch.parent
  }

  steps.reversed()
}
