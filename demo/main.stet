// Looks at cuprite (Cu2O), a crystal that's made of two frameworks which never touch.
import periodic { Edge, Graph, Label, Site }

// Nodes 0 and 1 are the oxygen atoms at a cube's corner and center. Each of the four copper atoms
// joins the center to one corner, which is node 0 of some cell.
fn cuprite() -> Graph {
  var edges = List<Edge>()
  for at, corner in [[0, 0, 0], [1, 1, 0], [1, 0, 1], [0, 1, 1]] {
    copper = 2 + at
    edges.push(Edge { from: 1, to: copper, offset: [0, 0, 0] })
    edges.push(Edge { from: copper, to: 0, offset: corner })
  }

  Graph(dimension: 3, node_count: 6, edges: edges)
}

fn corner_of(cell: [Int]) -> Site { Site { node: 0, cell } }

fn main() {
  crystal = cuprite()
  for piece in crystal.pieces() {
    Console.print("Atoms {piece.nodes} form a {piece.shape().name}, in {piece.copies} copies.")
    Console.print("Each copy repeats along {piece.directions}.")
  }

  Console.print("Atoms at 0 to 8 bonds from an oxygen: {crystal.counts_by_distance(0, 8)}")

  origin = corner_of([0, 0, 0])
  if not crystal.is_connected(origin, corner_of([1, 0, 0])) {
    Console.print("The next cell's corner is in the other copy.")
  }

  if crystal.shortest_path(origin, corner_of([1, 1, 0])) is some(steps) {
    Console.print("The corner of [1, 1, 0] is {steps.size} bonds away:")
    var site = origin
    for step in steps {
      site = crystal.follow(site, step)
      Console.print("  atom {site.node} in cell {site.cell}")
    }
  }

  if crystal.route(origin, corner_of([5_000_000_000, 3_000_000_000, 0])) is some(legs) {
    Console.print("A route to a corner billions of cells away:")
    for leg in legs {
      Console.print("  edges {leg.steps.map(step => step.edge)}, {leg.times} times")
    }
  }

  patch = crystal.patch([4, 4, 4])
  Console.print(
    "A block of 4 x 4 x 4 cells has {patch.site_count} atoms and {patch.links.size} bonds."
  )

  var atoms_by_copy = Map<Label, Int>()
  for number in 0..patch.site_count {
    if patch.site(number) is some(site) { atoms_by_copy.increment(crystal.label_of(site)) }
  }

  for label in crystal.interlocked_copies(origin) {
    Console.print("  {atoms_by_copy[label]} atoms are in the framework anchored at {label.anchor}")
  }

  corner = corner_of([1, 0, 0])
  taken = crystal.take_out(corner)
  Console.print("Taken out, the framework anchored at {crystal.label_of(corner).anchor} has:")
  for piece in taken.graph.pieces() {
    Console.print("  atoms {taken.original_nodes}, in {piece.copies} copy")
  }

  Console.print("  bonds with offsets {taken.graph.edges.map(edge => edge.offset)}")
  Console.print("  its cell 0's corner in the crystal's {taken.to_original(origin).cell}")
  if taken.from_original(corner) is some(site) {
    Console.print("  the crystal's corner of {corner.cell} in its cell {site.cell}")
  }
}
