// Asks each kind of question of a large input, checks the answer and prints how long it took.
import big { Integer }
import bytes { Bytes }
import json { Json }
import periodic { Edge, Graph, Label, Leg, Piece, Site }
import random

data Kept is Json, Bytes {
  edges: List<Edge> = [],
  sites: List<Site> = [],
  labels: List<Label> = [],
  pieces: List<Piece> = [],
  legs: List<Leg> = [],
}

fn timed(name: Str, expected: Str, work: fn() -> Text fails periodic.Problem) {
  start = Clock.monotonic()
  answer = work()
  Console.print("{name}: {answer}, in {(Clock.monotonic() - start).ms()} ms")
  if answer != expected { panic("{name}: expected {expected}") }
}

fn diamond() -> Graph {
  offsets = [[0, 0, 0], [-1, 0, 0], [0, -1, 0], [0, 0, -1]]
  Graph(3, 2, offsets.map(offset => Edge { from: 0, to: 1, offset }))
}

// Every loop has a huge offset, which is the worst case for the arithmetic.
fn tangle(dimension: Int, node_count: Int, edge_count: Int) -> Graph {
  var rng = random.new(1), edges = List<Edge>()
  for _ in 0..edge_count {
    offset = List.filled_by(dimension, _ => rng.below(1 << 62))
    edges.push(Edge { from: rng.below(node_count), to: rng.below(node_count), offset })
  }

  Graph(dimension, node_count, edges)
}

fn summary(graph: Graph) -> Text {
  pieces = graph.pieces()
  "{pieces.size} of dimension {pieces[0].dimension()}"
}

// Takes out each molecule of a box, and returns how many have their sites where they should be.
fn whole_molecules(count: Int) -> Int {
  var edges = List<Edge>(), whole = 0
  for m in 0..count {
    edges.push(Edge { from: 3 * m, to: 3 * m + 1, offset: [1, 0, 0] })
    edges.push(Edge { from: 3 * m, to: 3 * m + 2, offset: [0, -1, 0] })
  }

  box = Graph(3, 3 * count, edges)
  cells: List<List<Int>> = [[0, 0, 0], [1, 0, 0], [0, -1, 0]]
  for m in 0..count {
    taken = box.take_out(Site { node: 3 * m, cell: [0, 0, 0] })
    label = Label { piece: m, anchor: List.filled(3, Integer.from_int(0)) }
    sites = List.filled_by(3, node => taken.to_original(Site { node, cell: [] }))
    is_placed = sites == List.filled_by(3, at => Site { node: 3 * m + at, cell: cells[at] })
    whole += Int(is_placed and sites.all(site => box.label_of(site) == label))
  }

  whole
}

fn time_saving(name: Str, kept: Kept) {
  timed("{name}, as JSON", "true", () => "{json.try_decode<Kept>(json.encode(kept)) == kept}")
  timed("{name}, as bytes", "true", () => "{bytes.try_decode<Kept>(bytes.encode(kept)) == kept}")
}

fn main() {
  small = diamond()
  origin = Site { node: 0, cell: [0, 0, 0] }
  far = Site { node: 1, cell: [1 << 60, -(1 << 50), 7] }
  timed("diamond, 1,024,000 nodes", "1 of dimension 3", () => summary(small.supercell([
    80, 80, 80,
  ])))
  timed("1,000,000 lone nodes", "1000000 of dimension 0", () => summary(Graph(3, 1_000_000, [])))
  timed("1,000,000 tangled edges", "1 of dimension 3", () => summary(tangle(3, 100_000, 1_000_000)))
  timed("30 tangled axes", "1 of dimension 30", () => summary(tangle(30, 1, 60)))
  timed("patch", "3970000 links", () => "{small.patch([100, 100, 100]).links.size} links")

  corner = [Int.min_value(), -50, Int.max_value() - 99]
  timed("patch at a far corner", "3970000 links", () => {
    "{small.patch_at(corner, [100, 100, 100]).links.size} links"
  })

  timed("a far patch and its sites", "2000000 came back", () => {
    patch = small.patch_at(corner, [100, 100, 100])
    var count = 0
    for number in 0..patch.site_count {
      if patch.site(number) is some(site) { count += Int(patch.number_of(site) == number) }
    }

    "{count} came back"
  })

  // Diamond has 2 + floor(5 n^2 / 2) sites at distance n.
  timed("200 shells", "6717101 sites", () => "{small.counts_by_distance(0, 200).sum()} sites")
  timed("shortest path", "200 steps", () => {
    "{small.shortest_path(origin, Site { node: 0, cell: [50, 50, 0] })?.size else -1} steps"
  })

  timed("1,000,000 connections", "1000000 connected", () => {
    var count = 0
    for _ in 0..1_000_000 { count += Int(small.is_connected(origin, far)) }
    "{count} connected"
  })

  timed("10,000 routes", "10000 found", () => {
    var count = 0
    for _ in 0..10_000 { count += Int(small.route(origin, far) is not none) }
    "{count} found"
  })

  timed("1,000,000 labels", "1000000 alike", () => {
    var count = 0
    label = small.label_of(origin)
    for _ in 0..1_000_000 { count += Int(small.label_of(far) == label) }
    "{count} alike"
  })

  timed("interlocked copies", "1000000 listed", () => {
    offsets = [[100, 0, 0, 100 << 50], [0, 100, 0, -(100 << 40)], [0, 0, 100, 700]]
    graph = Graph(4, 1, offsets.map(offset => Edge { from: 0, to: 0, offset }))
    "{graph.interlocked_copies(Site { node: 0, cell: [-1, 2, -3, 4] }).size} listed"
  })

  // A label takes 30 bytes and its piece's digits, and 2 more for a separator or the brackets.
  timed("1,000,000 printed labels", "37888890 bytes", () => {
    graph = Graph(1, 1_000_000, [])
    labels = List.filled_by(1_000_000, node => graph.label_of(Site { node, cell: [7] }))
    printed = "{labels}"
    "{printed.size} bytes"
  })

  lone = Graph(3, 1_000_000, [])
  sites = List.filled_by(1_000_000, node => Site { ..far, node })
  time_saving("1,000,000 saved edges", Kept { edges: tangle(3, 100_000, 1_000_000).edges })
  time_saving("1,000,000 saved sites", Kept { sites })
  time_saving("1,000,000 saved labels", Kept { labels: sites.map(site => lone.label_of(site)) })
  time_saving("1,000,000 saved pieces", Kept { pieces: lone.pieces() })

  leg = Leg { steps: [], times: Integer.from_int(7) }
  time_saving("1,000,000 saved legs", Kept { legs: List.filled(1_000_000, leg) })
  time_saving("1,000,000 saved digits", Kept {
    legs: [Leg { ..leg, times: Integer.from_int(10).pow(1_000_000).sub_int(7) }],
  })

  timed("a copy of 1,024,000 nodes", "2048000 edges", () => {
    "{small.supercell([80, 80, 80]).take_out(far).graph.edges.size} edges"
  })

  start = Clock.monotonic()
  timed("100,000 molecules", "100000 whole", () => "{whole_molecules(100_000)} whole")
  if Clock.monotonic() - start > 10s { panic("the molecules took over 10 seconds") }
}
