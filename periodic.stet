// Answers questions about an endlessly repeating network, given one cell of it.

pub module

part pieces, connections, moves, saving
part standard_cells, labels, interlocked, take_out
part places, distances, paths, routes
part blocks, patches, supercells
part proofs/blocks
part proofs/connections
part proofs/distances
part proofs/exits
part proofs/interlocked
part proofs/moves
part proofs/patches
part proofs/paths
part proofs/pieces
part proofs/places
part proofs/routes
part proofs/standard_cells
part proofs/take_out

import big { Integer }
import bytes { Bytes }
import format { Levels, Reader }
import json { Json }

// This is the unit cell, and `cell` is what so many variables here are called. Keep the name: a
// user's record of saved types includes it, so a new one would have them run `stet accept` again.
import ./cell as unit { Exit }
import ./forest { Forest, is_rising }
import ./lattice { Lattice }
import ./loops { Loop, Repeats }
import ./numbering
import ./proofs/basis
import ./proofs/classes
import ./proofs/counting
import ./proofs/nearness
import ./proofs/products
import ./proofs/reach
import ./span
import ./translates
import ./vector { Vector }
import ./walks { Point, Walk }

pub type Edge = unit.Edge
pub type Site = unit.Site
pub type Step = unit.Step

// Why a graph or a question was refused.
pub type Problem =
  | bad_count(Int)
  | no_such_node(Int)
  | no_such_edge(Int)
  | wrong_length(Mismatch)
  | step_starts_elsewhere(Step)
  | cell_out_of_range
  | too_many_sites(Int)
  | block_too_large
  | too_many_copies

pub data Mismatch { expected: Int, found: Int }

Problem is Shown {
  fn text(self) -> Text {
    match self {
      :bad_count(count) => "{count} can't be used as a count or a size"
      :no_such_node(node) => "there's no node {node}"
      :no_such_edge(edge) => "there's no edge {edge}"
      :wrong_length(length) => "expected a list of {length.expected}, but it has {length.found}"
      :step_starts_elsewhere(step) => "the step along edge {step.edge} starts at another node"
      :cell_out_of_range => "a cell or an offset doesn't fit in an Int"
      :too_many_sites(limit) => "the search needs more than max_sites, which is {limit}"
      :block_too_large => "the block has more cells, nodes or edges than a list can hold"
      :too_many_copies => "the piece has more copies than a list can hold"
    }
  }
}

// An endless network. It never changes once it's made.
pub type Graph {
  // The number of axes, which is the length of every offset and cell.
  pub readonly dimension: Size,
  // The nodes of a cell are numbered from 0.
  pub readonly node_count: Size,
  pub readonly edges: List<Edge>,
  exits: List<List<Exit>>,
  forest: Forest,
  // For each node, its cell in the copy whose root is in cell 0.
  homes: List<List<i128>>,
  // For each edge, the loop that it closes.
  loops: List<Loop>,
  // For each tree, what its loops add up to.
  repeats: List<Repeats>,
}
  claim @dimension <= Size.max_items()
  claim every edge in @edges { edge.offset.size == @dimension }
  claim @exits.size == @node_count, unit.are_real(@exits, @edges), unit.are_complete(@exits, @edges)
  claim @forest.tree_of.size == @node_count and @forest.is_for(@edges)
  claim loops.are_homes(@homes, @dimension, @edges, @forest), loops.have_room(@homes)
  claim loops.are_closed_by(@loops, @edges, @forest, @homes)
  claim @repeats.size == @forest.roots.size and loops.summarize(@repeats, @dimension, @loops)
  claim loops.are_generated(@repeats, @loops)
  // The forest depends only on the edges' ends, and the lattices only on the loops.
  claim @exits == unit.exits_by_node(@node_count, ends_of(@edges))
  claim identical(@forest, Forest(@exits))
  claim identical(@repeats, loops.by_tree(@dimension, @forest.roots.size, @loops))

pub fn Graph.new(dimension: Int, node_count: Int, take edges: List<Edge>) -> Graph fails Problem {
  claim succeeds
    == (0 <= dimension <= Size.max_items()
      and 0 <= node_count <= Size.max_items()
      and every edge in old edges {
        0 <= edge.from < node_count and 0 <= edge.to < node_count and edge.offset.size == dimension
      })

  claim if succeeds {
    result.dimension == dimension and result.node_count == node_count and result.edges == old edges
  }

  claim terminates
  claim never panics except ["deep recursion"]

  check_count(dimension)
  check_count(node_count)
  for edge in edges {
    check_node(edge.from, node_count)
    check_node(edge.to, node_count)
    check_length(edge.offset.size, dimension)
  }

  exits = unit.exits_by_node(node_count, ends_of(edges))
  trees = Forest(exits)
  proof edges_stay_in_trees(exits, edges, trees.tree_of)
  homes = loops.homes(dimension, edges, trees)
  closed = loops.closed_by(edges, trees, homes)
  repeats = loops.by_tree(dimension, trees.roots.size, closed)
  Graph { dimension, node_count, edges, exits, forest: trees, homes, loops: closed, repeats }
}

// Returns the site that a step leads to.
pub fn Graph.follow(self, site: Site, step: Step) -> Site fails Problem {
  spec end = walks.after(@edges, site.point(), step)

  claim succeeds
    == (@has_point(site.point())
      and walks.can_take(@edges, site.node, step)
      and all_fit_int(end.cell))
  claim if succeeds { result.point() == end }
  claim never panics

  @check_site(site)
  if not (0 <= step.edge < @edges.size) { fail :no_such_edge(step.edge) }
  if step.start(@edges) != site.node { fail :step_starts_elsewhere(step) }

  var cell = List<Int>()
  for axis, at in site.cell { cell.push(to_coordinate(at + step.shift(@edges, axis))) }
  Site { node: step.end(@edges), cell }
}

// Returns the site at the other end of each edge that meets this one.
pub fn Graph.neighbors(self, site: Site) -> List<Site> fails Problem {
  spec ends =
    walks.steps_out(@edges, site.node).map(step => walks.after(@edges, site.point(), step))

  claim succeeds == (@has_point(site.point()) and every end in ends { all_fit_int(end.cell) })
  claim if succeeds { result.map(each => each.point()) == ends }
  claim never panics

  @check_site(site)
  @exits[site.node].map(exit => @follow(site, exit.step))
}

spec fn Graph.has_point(self, point: Point) -> Bool {
  0 <= point.node < @node_count and point.cell.size == @dimension
}

fn Graph.check_site(self, site: Site) fails Problem {
  check_node(site.node, @node_count)
  check_length(site.cell.size, @dimension)
}

fn ends_of(edges: [Edge]) -> List<(Int, Int)> { edges.map(edge => (edge.from, edge.to)) }

fn check_count(count: Int) fails Problem {
  if not (0 <= count <= Size.max_items()) { fail :bad_count(count) }
}

fn check_node(node: Int, node_count: Int) fails Problem {
  if not (0 <= node < node_count) { fail :no_such_node(node) }
}

fn check_length(found: Int, expected: Int) fails Problem {
  if found != expected { fail :wrong_length(Mismatch { expected, found }) }
}

spec fn fits_int(n: Int) -> Bool { Int.min_value() <= n <= Int.max_value() }

spec fn all_fit_int(numbers: [Int]) -> Bool {
  every n in numbers { fits_int(n) }
}

fn to_coordinate(wide: i128) -> Int fails Problem { Int.of(wide) else fail :cell_out_of_range }

fn to_coordinates(numbers: [Integer]) -> List<Int> fails Problem {
  claim succeeds == all_fit_int(vector.values(numbers))
  claim if succeeds { result == vector.values(numbers) }

  var found = List<Int>()
  for n in numbers { found.push(n.to_int() else fail :cell_out_of_range) }
  found
}
