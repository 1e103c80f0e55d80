import periodic { Graph, Link, Mismatch, Patch, Site, Step }
import ./model
import ./nets {
  Sample, Side, Spot, bishop, cubic, cuprite, edge, honeycomb, label, one_node, site, square,
}

fn links_of(patch: Patch) -> List<(Int, Int, Int)> {
  patch.links.map(link => (link.from, link.to, link.edge))
}

fn sites_of(patch: Patch) -> List<Site> {
  List.filled_by(patch.site_count, number => patch.site(number) else panic("it's in range"))
}

test "a patch cuts the edges that leave it" {
  patch = one_node(1, [[1], [-2], [3]]).patch([3])
  expect patch.links == [
    Link { from: 0, to: 1, edge: 0 },
    Link { from: 1, to: 2, edge: 0 },
    Link { from: 2, to: 0, edge: 1 },
  ]

  expect cubic().patch([4, 4, 4]).links.size == 3 * 4 * 4 * 3
}

test "sites are numbered by cell and then by node" {
  patch = honeycomb().patch([2, 3])
  expect patch.site_count == 12
  expect patch.site(3) == site(1, [0, 1]) and patch.site(6) == site(0, [1, 0])
  expect patch.site(each(-1, 12)) is none
  expect patch.number_of(each(site(0, [0, 3]), site(0, [-1, 0]))) is none
}

test "a patch of a graph with no edges costs nothing" {
  expect Graph(1, 0, []).patch([1 << 40]).site(0) is none
  expect Graph(1, 2, []).patch([1 << 40]).site_count == 1 << 41
}

test "the largest offsets leave any patch" {
  edges = [edge(0, 0, [Int.max_value()]), edge(0, 0, [Int.min_value()])]
  expect Graph(1, 1, edges).patch([each(1, 2, 5)]).links.is_empty()
}

test "a patch can be around cell 0" {
  patch = square().patch_at([-1, -1], [3, 3])
  expect patch.site_count == 9 and patch.links.size == 12
  expect patch.site(0) == site(0, [-1, -1]) and patch.site(4) == site(0, [0, 0])
  expect patch.site(5) == site(0, [0, 1]) and patch.site(8) == site(0, [1, 1])
  expect patch.site(each(9, -1)) is none
  expect patch.number_of(site(0, [1, -1])) == 6
  expect patch.number_of(site(0, each([2, 0], [-2, 0], [2, 2]))) is none
}

test "a patch can be away from cell 0" {
  patch = nets.honeycomb_with_reversed_edges().patch_at([5, -3], [2, 2])
  expect patch.site_count == 8
  expect links_of(patch)
    == [(0, 1, 0), (1, 4, 1), (1, 2, 2), (2, 3, 0), (3, 6, 1), (4, 5, 0), (5, 6, 2), (6, 7, 0)]
  expect patch.site(3) == site(1, [5, -2])
  expect patch.number_of(site(0, [6, -3])) == 4
  expect patch.number_of(site(0, [0, 0])) is none
}

test "a patch's sites can be labeled as they stand" {
  board = bishop()
  patch = board.patch_at([-1, 0], [2, 2])
  expect links_of(patch) == [(0, 3, 0), (1, 2, 1)]
  expect sites_of(patch).map(each => board.label_of(each))
    == [label(0, [0, 1]), label(0, [0, 0]), label(0, [0, 0]), label(0, [0, 1])]
}

test "a patch can be far away" {
  patch = one_node(1, [[1]]).patch_at([-1_000_000_000_000], [3])
  expect links_of(patch) == [(0, 1, 0), (1, 2, 0)]
  expect patch.site(2) == site(0, [-999_999_999_998])
  expect patch.number_of(site(0, [each(-1_000_000_000_001, -999_999_999_997)])) is none
}

test "a graph with no axes has a patch at the empty corner" {
  patch = Graph(0, 3, [edge(2, 0, [])]).patch_at([], [])
  expect patch.site_count == 3 and patch.links == [Link { from: 2, to: 0, edge: 0 }]
  expect sites_of(patch) == [site(0, []), site(1, []), site(2, [])]
}

test "a patch can touch both ends of an Int's range" {
  (low, high) = (Int.min_value(), Int.max_value())
  patch = square().patch_at([low, high - 2], [3, 3])
  expect patch.links == square().patch([3, 3]).links
  expect patch.site(0) == site(0, [low, high - 2]) and patch.site(8) == site(0, [low + 2, high])
  expect patch.number_of(site(0, [low + 2, high])) == 8
  expect patch.number_of(site(0, each([high, high], [low, low], [0, high], [low, -3]))) is none
}

test "a patch refuses a site that isn't in the network at all" {
  patch = honeycomb().patch([2, 3])
  expect patch.number_of(site(0, each([0], [1, 1, 0]))) fails :wrong_length(_)
  expect patch.number_of(site(each(-1, 2), [0, 0])) fails :no_such_node(_)
}

test "sizes that make no sense are refused" {
  expect square().patch([2]) fails :wrong_length(_)
  expect square().patch([2, 0]) fails :bad_count(0)
  expect square().patch([Int.max_value(), Int.max_value()]) fails :block_too_large
  expect square().patch([1 << 24, 1 << 24]) fails :block_too_large
}

test "a block with more cells than an Int can count is refused, even with no edges" {
  expect one_node(2, []).patch([4_294_967_296, 4_294_967_296]) fails :block_too_large
}

test "a corner, a size or a site that makes no sense is refused" {
  expect square().patch_at([0, 0, 0], [3, 3]) fails :wrong_length(Mismatch {
    expected: 2,
    found: 3,
  })

  expect square().patch_at([4, 4], [3]) fails :wrong_length(Mismatch { expected: 2, found: 1 })
  expect square().patch_at([4, 4], [3, 0]) fails :bad_count(0)

  patch = square().patch_at([-1, -1], [3, 3])
  expect patch.number_of(site(1, each([0, 0], [9, 9]))) fails :no_such_node(1)
  expect patch.number_of(site(0, each([9], [0, 0, 0]))) fails :wrong_length(_)
}

test "a patch is refused if its last cell doesn't fit in an Int" {
  high = Int.max_value()
  expect square().patch_at(each([high - 1, 0], [0, high - 1]), [3, 3]) fails :cell_out_of_range
  expect Graph(1, 0, []).patch_at([high], [2]) fails :cell_out_of_range

  // There would be no memory for its links, so it has to be refused before they're made.
  expect one_node(1, [[1]]).patch_at([high], [1 << 47]) fails :cell_out_of_range
}

test "the corner's length is checked first, then the sizes, and then the last cell" {
  high = Int.max_value()
  expect square().patch_at([high], each([3, 0], [3, 3, 3])) fails :wrong_length(Mismatch {
    expected: 2,
    found: 1,
  })

  expect square().patch_at([high, high], [3, 0]) fails :bad_count(0)
  expect square().patch_at([high, high], [high, high]) fails :block_too_large
}

test "a patch has each site's neighbors that are inside it" (sample: Sample, sides: [Side; 6]) {
  graph = sample.graph()
  sizes = sample.sizes(sides)
  patch = graph.patch(sizes)

  var cell_count = 1
  for size in sizes { cell_count *= size }
  expect patch.site_count == cell_count * graph.node_count

  var linked = List.filled(patch.site_count, List<Int>())
  for link in patch.links {
    linked[link.from].push(link.to)
    linked[link.to].push(link.from)
  }

  for number, found in linked {
    here = patch.site(number) else panic("the number is in range")
    expect patch.number_of(here) == number
    expect found.sorted()
      == model.neighbors(graph, here).filter_map(each => patch.number_of(each)).sorted()
  }
}

// Each edge has one link for each cell where it starts and ends inside the patch.
fn expect_right_links(graph: Graph, sizes: [Int]) {
  patch = graph.patch(sizes)
  var expected = List<(Int, Int, Int)>()
  for from in 0..patch.site_count {
    start = patch.site(from) else panic("the number is in range")
    for index in 0..graph.edges.size {
      end = model.end_of(graph, start, [Step { edge: index }]) else continue
      if patch.number_of(end) is some(to) { expected.push((from, index, to)) }
    }
  }

  expect patch.links.map(link => (link.from, link.edge, link.to)).sorted() == expected
}

test "a link names the edge that it follows" (sample: Sample, sides: [Side; 6]) {
  graph = sample.graph()
  expect_right_links(graph, sample.sizes(sides))
}

test "links name their edges in a cell that has hundreds" {
  expect_right_links(cuprite().supercell([4, 3, 3]), [2, 1, 2])
}

test "a patch has the model's sites, and the links of one at cell 0" (
  sample: Sample,
  corners: [Int; 6],
  sides: [Side; 6],
) {
  graph = sample.graph()
  (corner, sizes) = (corners[..graph.dimension], sample.sizes(sides))
  if model.block_sites(graph, corner, sizes) is some(sites) {
    patch = graph.patch_at(corner, sizes)
    expect sites_of(patch) == sites and patch.links == graph.patch(sizes).links
    for number, here in sites { expect patch.number_of(here) == number }
    for link in patch.links {
      expect model.end_of(graph, sites[link.from], [Step { edge: link.edge }]) == sites[link.to]
    }
  } else {
    expect graph.patch_at(corner, sizes) fails :cell_out_of_range
  }
}

test "just the model's sites have numbers" (
  sample: Sample,
  at: Spot,
  sides: [Side; 6],
  spot: Spot,
) {
  graph = sample.graph()
  (corner, sizes) = (sample.site(at).cell, sample.sizes(sides))
  sites = model.block_sites(graph, corner, sizes) else panic("the corner is near cell 0")
  expect graph.patch_at(corner, sizes).number_of(sample.site(spot)) == sites.find(sample.site(spot))
}

test "corners and sites at the ends of an Int's range agree with the model" {
  (low, high) = (Int.min_value(), Int.max_value())
  ends = [low, low + 1, low + 2, low + 3, -2, -1, 0, 1, high - 3, high - 2, high - 1, high]
  (chain, corner, size) = (one_node(1, [[1]]), each(ends), each(1..=3))
  if model.block_sites(chain, [corner], [size]) is some(sites) {
    patch = chain.patch_at([corner], [size])
    expect sites_of(patch) == sites
    for at in ends {
      expect patch.number_of(site(0, [at])) == sites.find(site(0, [at]))
    }
  } else {
    expect chain.patch_at([corner], [size]) fails :cell_out_of_range
  }
}

test "a corner of cell 0 changes no answer" (sample: Sample, sides: [Side; 6], spot: Spot) {
  graph = sample.graph()
  sizes = sample.sizes(sides)
  (placed, plain) = (graph.patch_at(List.filled(graph.dimension, 0), sizes), graph.patch(sizes))
  expect sites_of(placed) == sites_of(plain) and placed.links == plain.links
  expect placed.number_of(sample.site(spot)) == plain.number_of(sample.site(spot))
}
