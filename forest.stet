// Spans a cell's nodes with trees, one for each piece. It never sees an offset, so moving a node to
// another cell can't change it.
import ./cell { Edge, Exit, Step }
import ./walks

// The step from a node's parent down to that node.
pub data Branch { parent: Int, step: Step }

pub type Forest {
  // Each tree's lowest node, in rising order.
  pub readonly roots: List<Int>,
  // For each node, its tree's index in `roots`.
  pub readonly tree_of: List<Int>,
  // For each node, its branch, which is none for a root.
  pub readonly branches: List<Branch?>,
  // All of the nodes, each after its parent.
  pub readonly order: List<Int>,
  // For each tree, the index in `order` where its nodes start. They're all together there.
  starts: List<Int>,
  // For each node, its index in `order`.
  pub readonly rank: ProofOnly<List<Int>>,
}
  claim @branches.size == @tree_of.size and @rank.size == @tree_of.size
  claim every tree in @tree_of { tree != unreached }
  claim is_growing(@roots, @tree_of, @branches, @order, @rank)
  claim are_lowest(@roots, @tree_of)
  claim @starts.size == @roots.size, are_starts(@starts, @tree_of, @order)

// The nodes that have been reached form trees, and `order` lists each once, after its parent.
spec fn is_growing(
  roots: [Int],
  tree_of: [Int],
  branches: [Branch?],
  order: [Int],
  rank: [Int],
) -> Bool {
  branches.size == tree_of.size
    and rank.size == tree_of.size
    and (every at, node in order {
      0 <= node < tree_of.size and tree_of[node] != unreached and rank[node] == at
    })
    and every node, tree in tree_of {
      if tree == unreached {
        branches[node] is none
      } else {
        0 <= tree < roots.size
          and 0 <= rank[node] < order.size
          and order[rank[node]] == node
          and match branches[node] {
            none => roots[tree] == node
            some(branch) => 0 <= branch.parent < tree_of.size
              and tree_of[branch.parent] == tree
              and rank[branch.parent] < rank[node]
          }
      }
    }
}

// The roots rise, and each is the lowest node that its tree has reached.
spec fn are_lowest(roots: [Int], tree_of: [Int]) -> Bool {
  (every tree, root in roots {
    tree_of.get(root) == tree and (tree == 0 or roots[tree - 1] < root)
  })
    and every node, tree in tree_of {
      if 0 <= tree < roots.size { roots[tree] <= node }
    }
}

// Before each tree's start, `order` has just the nodes of earlier trees.
spec fn are_starts(starts: [Int], tree_of: [Int], order: [Int]) -> Bool {
  every tree, start in starts {
    0 <= start <= order.size and every at, node in order {
      0 <= node < tree_of.size and (tree_of[node] < tree) == (at < start)
    }
  }
}

// Each branch is one of its parent's exits.
spec fn are_exits(branches: [Branch?], exits: [List<Exit>]) -> Bool {
  every node, each in branches {
    if each is some(branch) {
      0 <= branch.parent < exits.size
        and any exit in exits[branch.parent] { exit.step == branch.step and exit.to == node }
    }
  }
}

// No exit leads to a later tree. Edges have exits both ways, so none joins two trees.
pub spec fn stay_behind(exits: [Exit], tree: Int, tree_of: [Int]) -> Bool {
  every exit in exits {
    0 <= exit.to < tree_of.size and 0 <= tree_of[exit.to] <= tree
  }
}

// The branches are real steps, and no edge joins two trees.
pub spec fn Forest.is_for(self, edges: [Edge]) -> Bool {
  (every node, each in @branches {
    if each is some(branch) { walks.is_step(edges, branch.parent, branch.step, node) }
  })
    and every edge in edges {
      0 <= edge.from < @tree_of.size
        and 0 <= edge.to < @tree_of.size
        and @tree_of[edge.from] == @tree_of[edge.to]
    }
}

pub spec fn is_rising(numbers: [Int]) -> Bool {
  every j in 0..numbers.size {
    every i in 0..j { numbers[i] < numbers[j] }
  }
}

const unreached = -1

// Searches breadth first, which keeps the way to each root short.
pub fn Forest.new(exits: [List<Exit>]) -> Forest {
  proved require every list in exits {
    every exit in list { 0 <= exit.to < exits.size }
  }

  claim result.tree_of.size == exits.size, are_exits(result.branches, exits)
  claim every node, list in exits { stay_behind(list, result.tree_of[node], result.tree_of) }

  spec var rank = exits.map(_ => 0)
  var roots = List<Int>(), starts = List<Int>(), order = List<Int>(), next = 0
  var tree_of = List.filled(exits.size, unreached)
  var branches: List<Branch?> = List.filled(exits.size, none)
  for root in 0..exits.size {
    invariant tree_of.size == exits.size and next == order.size
    invariant is_growing(roots, tree_of, branches, order, rank), are_exits(branches, exits)
    invariant are_lowest(roots, tree_of), every each in roots { each < root }
    invariant starts.size == roots.size, are_starts(starts, tree_of, order)
    invariant every node in order { stay_behind(exits[node], tree_of[node], tree_of) }

    if tree_of[root] != unreached { continue }
    tree = roots.size
    roots.push(root)
    starts.push(order.size)
    tree_of[root] = tree
    spec rank = rank.with_item_at(root, order.size)
    order.push(root)

    while next < order.size {
      invariant every node in 0..root + 1 { tree_of[node] != unreached }
      decreases tree_of.count(each => each == unreached) + order.size - next

      spec most_nodes = tree_of.count(each => each == unreached) + order.size
      parent = order[next]
      for done, exit in exits[parent] {
        invariant tree_of.size == exits.size and next < order.size and order[next] == parent
        invariant is_growing(roots, tree_of, branches, order, rank), are_exits(branches, exits)
        invariant every at in 0..next { stay_behind(exits[order[at]], tree_of[order[at]], tree_of) }
        invariant every at in next..order.size { tree_of[order[at]] == tree }
        invariant are_lowest(roots, tree_of), are_starts(starts, tree_of, order)
        invariant stay_behind(exits[parent][..done], tree, tree_of)
        invariant tree_of.count(each => each == unreached) + order.size == most_nodes

        if tree_of[exit.to] != unreached { continue }
        tree_of[exit.to] = tree
        branches[exit.to] = Branch { parent, step: exit.step }
        spec rank = rank.with_item_at(exit.to, order.size)
        order.push(exit.to)
      }

      next += 1
    }
  }

  Forest { roots, tree_of, branches, order, starts, rank: proof_only(rank) }
}

// Returns a tree's nodes in rising order, without looking at any others.
pub fn Forest.nodes_in(self, tree: Int) -> List<Int> {
  proved require 0 <= tree < @roots.size
  claim is_rising(result), every node: Int { result.has(node) == (@tree_of.get(node) == tree) }

  end = @starts.get(tree + 1) else @order.size
  @order[@starts[tree]..end].sorted()
}
