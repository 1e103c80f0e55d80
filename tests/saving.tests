// The saved forms here are those that the package wrote at fa115e7, so users have files of them.
import big { Integer }
import bytes { Bytes }
import codec
import format
import json { Json }
import periodic { Edge, Graph, Label, Leg, Link, Piece, Site, Step }
import ./nets { bishop, one_node, site }

trait Binary = Bytes<bytes.Anywhere>

// These stand for a user's own records.
data Cell is Json, Bytes { edges: List<Edge> }
data Place is Json, Bytes { site: Site }
data Marked is Json, Bytes { label: Label }
data Survey is Json, Bytes { pieces: List<Piece> }
data Route is Json, Bytes { legs: List<Leg> }
data Coloring is Json, Bytes { colors: Map<Label, Int> }

fn expect_saved_as<T: Json + Binary + Equal + Owned>(record: T, text: Str, hex: Str) {
  expect json.encode(record) == text
  expect json.decode<T>(text) == record
  expect codec.hex(bytes.encode(record)) == hex
  expect codec.from_hex(hex) is some(saved) and bytes.try_decode<T>(saved) == record
}

test "a cell loads from JSON" {
  cell = json.decode<Cell>(`{"edges": [{"from": 0, "to": 0, "offset": [2]}]}`)
  expect "{Graph(1, 1, cell.edges).pieces()[0].copies}" == "2"
}

test "edges save and load" {
  expect_saved_as(
    Cell { edges: bishop().edges },
    `{"edges":[{"from":0,"to":0,"offset":[1,1]},{"from":0,"to":0,"offset":[1,-1]}]}`,
    "81cbb1a203610ab81502c700004201010000ec0201ff",
  )
}

test "a site saves and loads" {
  expect_saved_as(
    Place { site: site(0, [-3, 0]) },
    `{"site":{"node":0,"cell":[-3,0]}}`,
    "81dfd98269f4ccffec02fd0000",
  )
}

test "a site with no axes saves and loads" {
  (place, text) = (Place { site: site(1, []) }, `{"site":{"node":1,"cell":[]}}`)
  expect json.encode(place) == text and json.decode<Place>(text) == place
}

test "a label whose anchor outgrows an Int saves and loads" {
  expect_saved_as(
    Marked { label: nets.long_molecule().label_of(site(2, [-2])) },
    `{"label":{"piece":0,"anchor":["-18446744073709551616"]}}`,
    "816ae182400659880061552d3138343436373434303733373039353531363136",
  )
}

test "pieces save and load" {
  expect_saved_as(
    Survey { pieces: bishop().pieces() },
    `{"pieces":[{"nodes":[0],"directions":[["1","1"],["0","2"]],"copies":"2"}]}`,
    "81df30a10324708bbe14c1413262624131413162413041324100",
  )
}

test "a piece whose copies have thousands of digits saves and loads" {
  offsets = List.filled_by(270, i => List.filled_by(270, j => Int(i == j) << 62))
  survey = Survey { pieces: one_node(270, offsets).pieces() }
  expect "{survey.pieces[0].copies}".size == 5_040
  expect bytes.try_decode<Survey>(bytes.encode(survey)) == survey
  expect json.decode<Survey>(json.encode(survey)) == survey
}

test "a route's legs save and load" {
  legs = one_node(1, [[1]]).route(site(0, [0]), site(0, [5])) else panic("a chain is connected")
  expect_saved_as(
    Route { legs },
    `{"legs":[{"steps":[{"edge":0,"is_backward":false}],"times":"5"}]}`,
    "81412fa102019dddb3a102bc7dca8e00004135",
  )
}

test "a map that's loaded still finds its labels" {
  board = bishop()
  coloring = Coloring { colors: Map.of_pairs([(board.label_of(site(0, [-3, 0])), 3)]) }
  text = `{"colors":[[{"piece":0,"anchor":["0","1"]},3]]}`
  expect json.encode(coloring) == text

  loaded = json.decode<Coloring>(text)
  expect loaded == coloring
  expect loaded.colors.get(board.label_of(site(0, [4, 1]))) == 3
  expect not loaded.colors.has(board.label_of(site(0, [4, 0])))
}

// At fa115e7 this case held a Label, whose parts shared an object with the tag.
type Note = marked(LabelParts) | blank
data LabelParts { piece: Int, anchor: List<Integer> }

Note is Json { tag = :member("kind") }

test "a label that shared an object with a tag loads as a record with the same parts" {
  text = `{"kind":"marked","piece":0,"anchor":["0","1"]}`
  :marked(parts) = json.decode<Note>(text) else panic("its kind is marked")
  expect Label { piece: parts.piece, anchor: parts.anchor } == bishop().label_of(site(0, [-3, 0]))
  expect json.encode(Note.marked(parts)) == text
}

// At fa115e7 this was a format.Flat<Label>.
data Named is Json { name: Text, label: format.Flat<LabelParts> }

test "a label that was flat in a record loads as a record with the same parts" {
  text = `{"name":"white","piece":0,"anchor":["0","1"]}`
  expect json.encode(json.decode<Named>(text)) == text
}

test "an edge doesn't load without an offset of Ints" {
  expect json.decode<Cell>(`{"edges": [{"from": 0, "to": 0}]}`) fails json.Error {
    path: "edges[0].offset",
    ..,
  }

  offset = each("[0.5]", "[9223372036854775808]")
  expect json.decode<Cell>(
    `{"edges": [{"from": 0, "to": 0, "offset": ` + offset + "}]}"
  ) fails json.Error { path: "edges[0].offset[0]", .. }
}

test "an edge to a node that isn't there loads, and the graph refuses it" {
  cell = json.decode<Cell>(`{"edges": [{"from": 0, "to": 5, "offset": [2]}]}`)
  expect Graph(1, 1, cell.edges) fails :no_such_node(5)
  expect "{periodic.Problem.no_such_node(5)}" == "there's no node 5"
}

// This is the model. It's how the values were declared at fa115e7, as plain records that Stet
// writes by their parts. It mustn't follow a change to the package, since users' files don't.
data PlainEdge { from: Int, to: Int, offset: List<Int> }
data PlainSite { node: Int, cell: List<Int> }
data PlainLabel { piece: Int, anchor: List<Integer> }
data PlainPiece { nodes: List<Int>, directions: List<List<Integer>>, copies: Integer }
data PlainLeg { steps: List<PlainStep>, times: Integer }
data PlainStep { edge: Int, is_backward: Bool = false }
data PlainLink { from: Int, to: Int, edge: Int }

type Choice<T> = nothing | chosen(T)

// A user's record that has values in each kind of place. Bytes write a list of records as a table.
data Holder<T: Key + Owned> {
  one: T,
  list: List<T>,
  keys: Map<T, Int>,
  values: Map<Text, T>,
  set: Set<T>,
  optional: T?,
  choice: Choice<T>,
}

fn holding<T: Key + Copy + Owned>(one: T, list: [T]) -> Holder<T> {
  Holder {
    one,
    list,
    keys: Map.of(list, value => (value, 3)),
    values: Map.of(list, value => ("last", value)),
    set: Set.of(list),
    optional: list.last().map(value => copy value),
    choice: if list.is_empty() { :nothing } else { :chosen(one) },
  }
}

Holder<T: Json + Key + Owned> is Json
Holder<T: Bytes<For> + Key + Owned> is Bytes

// The package's values are written as the model's are, and what the model wrote loads as them.
fn expect_as_model<M: Json + Binary + Key + Copy + Owned, T: Json + Binary + Key + Copy + Owned>(
  one: M,
  list: [M],
  convert: fn(M) -> T,
) {
  model = holding(one, list)
  record = holding(convert(one), list.map(value => convert(value)))
  expect_saved_as(record, json.encode(model), codec.hex(bytes.encode(model)))
}

fn label(model: PlainLabel) -> Label { Label { piece: model.piece, anchor: model.anchor } }

fn piece(model: PlainPiece) -> Piece {
  Piece { nodes: model.nodes, directions: model.directions, copies: model.copies }
}

fn leg(model: PlainLeg) -> Leg { Leg { steps: model.steps.map(step), times: model.times } }

fn step(model: PlainStep) -> Step { Step { edge: model.edge, is_backward: model.is_backward } }

test "any edges save as the model's do" (one: PlainEdge, list: List<PlainEdge>) {
  expect_as_model(one, list, model => nets.edge(model.from, model.to, model.offset))
}

test "any sites save as the model's do" (one: PlainSite, list: List<PlainSite>) {
  expect_as_model(one, list, model => site(model.node, model.cell))
}

test "any labels save as the model's do" (one: PlainLabel, list: List<PlainLabel>) {
  expect_as_model(one, list, label)
}

test "any pieces save as the model's do" (one: PlainPiece, list: List<PlainPiece>) {
  expect_as_model(one, list, piece)
}

test "any legs save as the model's do" (one: PlainLeg, list: List<PlainLeg>) {
  expect_as_model(one, list, leg)
}

test "any steps save as the model's do" (one: PlainStep, list: List<PlainStep>) {
  expect_as_model(one, list, step)
}

test "any links save as the model's do" (one: PlainLink, list: List<PlainLink>) {
  expect_as_model(one, list, model => Link { from: model.from, to: model.to, edge: model.edge })
}

test "a number of any length saves as the model's does, in every part that can hold one" {
  digits = each(1, 19, 20, big.max_decimal_digits, big.max_decimal_digits + 1, 30_000)
  n = Integer.from_int(10).pow(digits).sub_int(7).mul_int(each(1, -1))
  labels = [PlainLabel { piece: 0, anchor: [n, n.neg()] }]
  pieces = [PlainPiece { nodes: [0], directions: [[n.neg()], [n]], copies: n }]
  legs = [PlainLeg { steps: [PlainStep { edge: 0 }], times: n }]
  expect_as_model(labels[0], labels, label)
  expect_as_model(pieces[0], pieces, piece)
  expect_as_model(legs[0], legs, leg)
}

data Lone<T: Owned> { one: T }

Lone<T: Json + Owned> is Json

// Returns the JSON of what was loaded, or why it didn't load.
fn reloaded<T: Json + Owned>(text: Str) -> Text {
  json.encode(json.decode<Lone<T>>(text) catch e { return "{e}" })
}

test "a number that's written by hand loads or is refused as the model's is" {
  n = each(
    `5`,
    `-5`,
    "9".repeat(30),
    `"+5"`,
    `"-0"`,
    `"007"`,
    `""`,
    `"x"`,
    `0.5`,
    `1e3`,
    `null`,
    `[1]`,
  )
  labeled = `{"one":{"anchor":[` + n + `],"piece":0}}`
  counted = `{"one":{"nodes":[],"directions":[],"note":0,"copies":` + n + "}}"
  directed = `{"one":{"nodes":[],"copies":1,"directions":[[` + n + "]]}}"
  repeated = `{"one":{"steps":[{"edge":1}],"times":` + n + "}}"

  // Each text is also tried as the other two types, for which it has parts missing.
  text = each(labeled, counted, directed, repeated)
  expect reloaded<Label>(text) == reloaded<PlainLabel>(text)
  expect reloaded<Piece>(text) == reloaded<PlainPiece>(text)
  expect reloaded<Leg>(text) == reloaded<PlainLeg>(text)
}
