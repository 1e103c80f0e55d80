// Patches that start at a corner of the user's choice.
import periodic { Graph, Link, Mismatch, Patch, Site }
import ./nets { bishop, edge, label, one_node, site, square }

fn links_of(patch: Patch) -> List<(Int, Int, Int)> {
  patch.links.map(link => (link.from, link.to, link.edge))
}

fn sites_of(patch: Patch) -> List<Site> {
  List.filled_by(patch.site_count, number => patch.site(number) else panic("it's in range"))
}

test "a patch can be around cell 0" {
  patch = square().patch_at([-1, -1], [3, 3])
  expect patch.site_count == 9 and patch.links.size == 12
  expect patch.site(0) == site(0, [-1, -1]) and patch.site(4) == site(0, [0, 0])
  expect patch.site(5) == site(0, [0, 1]) and patch.site(8) == site(0, [1, 1])
  expect patch.site(each(9, -1)) is none
  expect patch.number_of(site(0, [1, -1])) == 6
  expect patch.number_of(site(0, each([2, 0], [-2, 0], [2, 2]))) is none
}

test "a patch can be away from cell 0" {
  honeycomb = Graph(2, 2, [edge(0, 1, [0, 0]), edge(1, 0, [1, 0]), edge(1, 0, [0, 1])])
  patch = honeycomb.patch_at([5, -3], [2, 2])
  expect patch.site_count == 8
  expect links_of(patch)
    == [(0, 1, 0), (1, 4, 1), (1, 2, 2), (2, 3, 0), (3, 6, 1), (4, 5, 0), (5, 6, 2), (6, 7, 0)]
  expect patch.site(3) == site(1, [5, -2])
  expect patch.number_of(site(0, [6, -3])) == 4
  expect patch.number_of(site(0, [0, 0])) is none
}

test "a patch's sites can be labeled as they stand" {
  board = bishop()
  patch = board.patch_at([-1, 0], [2, 2])
  expect links_of(patch) == [(0, 3, 0), (1, 2, 1)]
  expect sites_of(patch).map(each => board.label_of(each))
    == [label(0, [0, 1]), label(0, [0, 0]), label(0, [0, 0]), label(0, [0, 1])]
}

test "a patch can be far away" {
  patch = one_node(1, [[1]]).patch_at([-1_000_000_000_000], [3])
  expect links_of(patch) == [(0, 1, 0), (1, 2, 0)]
  expect patch.site(2) == site(0, [-999_999_999_998])
  expect patch.number_of(site(0, [each(-1_000_000_000_001, -999_999_999_997)])) is none
}

test "a corner, a size or a site that makes no sense is refused" {
  expect square().patch_at([0, 0, 0], [3, 3]) fails :wrong_length(Mismatch {
    expected: 2,
    found: 3,
  })

  expect square().patch_at([4, 4], [3]) fails :wrong_length(Mismatch { expected: 2, found: 1 })
  expect square().patch_at([4, 4], [3, 0]) fails :bad_count(0)

  patch = square().patch_at([-1, -1], [3, 3])
  expect patch.number_of(site(1, each([0, 0], [9, 9]))) fails :no_such_node(1)
  expect patch.number_of(site(0, each([9], [0, 0, 0]))) fails :wrong_length(_)
}

test "a graph with no axes has a patch at the empty corner" {
  patch = Graph(0, 3, [edge(2, 0, [])]).patch_at([], [])
  expect patch.site_count == 3 and patch.links == [Link { from: 2, to: 0, edge: 0 }]
  expect sites_of(patch) == [site(0, []), site(1, []), site(2, [])]
}

test "a patch can touch both ends of an Int's range" {
  (low, high) = (Int.min_value(), Int.max_value())
  patch = square().patch_at([low, high - 2], [3, 3])
  expect patch.links == square().patch([3, 3]).links
  expect patch.site(0) == site(0, [low, high - 2]) and patch.site(8) == site(0, [low + 2, high])
  expect patch.number_of(site(0, [low + 2, high])) == 8
  expect patch.number_of(site(0, each([high, high], [low, low], [0, high], [low, -3]))) is none
}

test "a patch is refused if its last cell doesn't fit in an Int" {
  high = Int.max_value()
  expect square().patch_at(each([high - 1, 0], [0, high - 1]), [3, 3]) fails :cell_out_of_range
  expect Graph(1, 0, []).patch_at([high], [2]) fails :cell_out_of_range

  // There would be no memory for its links, so it has to be refused before they're made.
  expect one_node(1, [[1]]).patch_at([high], [1 << 47]) fails :cell_out_of_range
}

test "the corner's length is checked first, then the sizes, and then the last cell" {
  high = Int.max_value()
  expect square().patch_at([high], each([3, 0], [3, 3, 3])) fails :wrong_length(Mismatch {
    expected: 2,
    found: 1,
  })

  expect square().patch_at([high, high], [3, 0]) fails :bad_count(0)
  expect square().patch_at([high, high], [high, high]) fails :block_too_large
}
