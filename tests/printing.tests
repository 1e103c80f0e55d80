// Stet lets a package print more of its own types than its users can, so these mean most when
// test/install.sh runs them in a new program.
import big { Integer }
import periodic { Graph, Link, Shape, Step }
import ./nets { bishop, edge, one_node, site }

// These are the model. Stet prints each by its name and its parts, as it does a step.
data Edge { from: Int, to: Int, offset: List<Int> }
data Site { node: Int, cell: List<Int> }
data Label { piece: Int, anchor: List<Integer> }
data Piece { nodes: List<Int>, directions: List<List<Integer>>, copies: Integer }
data Leg { steps: List<Step>, times: Integer }

test "a label prints alone, as a map's key and in a list" {
  label = bishop().label_of(site(0, [-3, 0]))
  expect "{label}" == `Label { piece: 0, anchor: [0, 1] }`
  expect "{Map.of_pairs([(label, 3)])}" == `Map { Label { piece: 0, anchor: [0, 1] }: 3 }`
  expect "{bishop().interlocked_copies(site(0, [4, 0]))}"
    == `[Label { piece: 0, anchor: [0, 0] }, Label { piece: 0, anchor: [0, 1] }]`
}

test "an anchor that outgrows an Int prints in full" {
  expect "{nets.long_molecule().label_of(site(2, [-2]))}"
    == `Label { piece: 0, anchor: [-18446744073709551616] }`
}

test "edges and sites print" {
  taken = bishop().take_out(site(0, [4, 0]))
  expect "{taken.graph.edges}"
    == `[Edge { from: 0, to: 0, offset: [1, 0] }, Edge { from: 0, to: 0, offset: [1, -1] }]`
  expect "{taken.to_original(site(0, [1, 1]))}" == `Site { node: 0, cell: [1, 3] }`
}

test "pieces print" {
  expect "{bishop().pieces()}" == `[Piece { nodes: [0], directions: [[1, 1], [0, 2]], copies: 2 }]`
}

test "with no axes, an anchor and directions print as empty lists" {
  graph = Graph(0, 3, [edge(2, 0, [])])
  expect "{graph.label_of(site(1, []))}" == `Label { piece: 1, anchor: [] }`
  expect "{graph.pieces()[0]}" == `Piece { nodes: [0, 2], directions: [], copies: 1 }`
}

test "a route's legs print" {
  expect one_node(1, [[1]]).route(site(0, [0]), site(0, [5])) is some(legs)
    and "{legs}" == `[Leg { steps: [Step { edge: 0, is_backward: false }], times: 5 }]`
}

test "steps, links and shapes print" {
  expect "{Step { edge: 2, is_backward: true }}" == `Step { edge: 2, is_backward: true }`
  expect "{Link { from: 0, to: 1, edge: 2 }}" == `Link { from: 0, to: 1, edge: 2 }`
  expect "{Shape.all}" == "[clump, chain, sheet, framework]"
}

test "any edge prints as the model does" (model: Edge) {
  Edge { from, to, offset } = model
  expect "{periodic.Edge { from, to, offset }}" == "{model}"
}

test "any site prints as the model does" (model: Site) {
  Site { node, cell } = model
  expect "{periodic.Site { node, cell }}" == "{model}"
}

test "any label prints as the model does" (model: Label) {
  Label { piece, anchor } = model
  expect "{periodic.Label { piece, anchor }}" == "{model}"
}

test "any piece prints as the model does" (model: Piece) {
  Piece { nodes, directions, copies } = model
  expect "{periodic.Piece { nodes, directions, copies }}" == "{model}"
}

test "any leg prints as the model does" (model: Leg) {
  Leg { steps, times } = model
  expect "{periodic.Leg { steps, times }}" == "{model}"
}

test "a number of any length prints in full" {
  zeros = each(19, 70, 6_000)
  (n, digits) = (Integer.from_int(10).pow(zeros), "1" + "0".repeat(zeros))
  expect "{periodic.Label { piece: 0, anchor: [n.neg()] }}"
    == "Label \{ piece: 0, anchor: [-{digits}] }"
  expect "{periodic.Piece { nodes: [0], directions: [[n]], copies: n }}"
    == "Piece \{ nodes: [0], directions: [[{digits}]], copies: {digits} }"
  expect "{periodic.Leg { steps: [], times: n }}" == "Leg \{ steps: [], times: {digits} }"
}

test "values that differ never print alike, and each is a key of its own" {
  // These would run together without their commas or signs, or if a long list were cut short.
  long = List.filled(2_000, 1)
  lists: List<List<Int>> = [[], [0], [1], [-1], [11], [1, 1], [1, 11], [11, 1], long, long + [2]]
  numbers = [0, 1, -1, 11, Int.max_value() - 1, Int.max_value()]

  var edges = List<periodic.Edge>(), sites = List<periodic.Site>(), labels = List<periodic.Label>()
  var pieces = List<periodic.Piece>(), legs = List<periodic.Leg>()
  for list in lists {
    (wide, one) = (list.map(n => Integer.from_int(n)), Integer.from_int(1))
    matrices: List<List<List<Integer>>> = [[], [wide], [wide, [one]], [wide + [one]]]
    for n in numbers {
      count = Integer.from_int(n)
      sites.push(site(n, list))
      labels.push(nets.label(n, list))
      for other in numbers { edges.push(edge(n, other, list)) }
      for directions in matrices {
        pieces.push(periodic.Piece { nodes: list, directions, copies: count })
      }

      for is_backward in [false, true] {
        steps = list.map(edge => Step { edge }) + [Step { edge: 0, is_backward }]
        legs.push(periodic.Leg { steps, times: count })
      }
    }
  }

  expect are_told_apart(edges) and are_told_apart(sites) and are_told_apart(labels)
  expect are_told_apart(pieces) and are_told_apart(legs)
}

fn are_told_apart<T: Shown + Key + Copy + Owned>(values: [T]) -> Bool {
  Set.of(values).size == values.size and Set.of(values.map(value => "{value}")).size == values.size
}
