// Stet lets a package print more of its own types than its users can, so these mean most when
// test/install.sh runs them in a new program.
import periodic { Graph, Link, Shape, Step }
import ./nets { bishop, edge, one_node, site }

test "a label prints alone, as a map's key and in a list" {
  label = bishop().label_of(site(0, [-3, 0]))
  expect "{label}" == `Label { piece: 0, anchor: [0, 1] }`
  expect "{Map.of_pairs([(label, 3)])}" == `Map { Label { piece: 0, anchor: [0, 1] }: 3 }`
  expect "{bishop().interlocked_copies(site(0, [4, 0]))}"
    == `[Label { piece: 0, anchor: [0, 0] }, Label { piece: 0, anchor: [0, 1] }]`
}

test "an anchor that outgrows an Int prints in full" {
  expect "{nets.long_molecule().label_of(site(2, [-2]))}"
    == `Label { piece: 0, anchor: [-18446744073709551616] }`
}

test "edges and sites print" {
  taken = bishop().take_out(site(0, [4, 0]))
  expect "{taken.graph.edges}"
    == `[Edge { from: 0, to: 0, offset: [1, 0] }, Edge { from: 0, to: 0, offset: [1, -1] }]`
  expect "{taken.to_original(site(0, [1, 1]))}" == `Site { node: 0, cell: [1, 3] }`
}

test "pieces print" {
  expect "{bishop().pieces()}" == `[Piece { nodes: [0], directions: [[1, 1], [0, 2]], copies: 2 }]`
}

test "with no axes, an anchor and directions print as empty lists" {
  graph = Graph(0, 3, [edge(2, 0, [])])
  expect "{graph.label_of(site(1, []))}" == `Label { piece: 1, anchor: [] }`
  expect "{graph.pieces()[0]}" == `Piece { nodes: [0, 2], directions: [], copies: 1 }`
}

test "a route's legs print" {
  expect one_node(1, [[1]]).route(site(0, [0]), site(0, [5])) is some(legs)
    and "{legs}" == `[Leg { steps: [Step { edge: 0, is_backward: false }], times: 5 }]`
}

test "steps, links and shapes print" {
  expect "{Step { edge: 2, is_backward: true }}" == `Step { edge: 2, is_backward: true }`
  expect "{Link { from: 0, to: 1, edge: 2 }}" == `Link { from: 0, to: 1, edge: 2 }`
  expect "{Shape.all}" == "[clump, chain, sheet, framework]"
}
