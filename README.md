# periodic
This package answers questions about an endlessly repeating network, such as a crystal, a tiling or a simulation with wraparound edges. You describe the one part that repeats, and it tells you whether the whole network forms clumps, chains, sheets or solid frameworks, and how many of them run through each other. It also finds paths, counts what lies at each distance, and builds finite parts of the network.

## Adding it to a program
Run `stet add DIR you/periodic`, where DIR is this folder. That takes a few seconds, or 10 to 15 on a machine where Stet has nothing cached yet. It doesn't run the proofs, so it mentions guards and loops that only they cover. To run them yourself, use `stet prove deps`, which takes up to about two minutes on four cores.

## Finding each piece's shape and copies
The part that repeats is a *cell*. Cells fill space along any number of *axes*, and each is named by a whole number on each axis, as in `[3, -1]`. The one that's all zeros is *cell 0*. Every cell has the same *nodes*, which are numbered from 0.

An *edge* joins its node `from` in every cell to its node `to` in the cell that's its *offset* further on. So an offset of `[1, 0]` leads to the next cell along the first axis, and `[0, 0]` stays in the same cell. An edge can be followed both ways.

A *piece* is a set of nodes that edges join to each other, directly or not, and to none of the rest. In the endless network, a piece may fall into separate *copies*. Each copy is connected, no edge joins it to another, and they differ only by a shift. A piece's *shape* says how far each copy extends. It's a `:clump` if it's finite, a `:chain` if it goes on forever in one direction, a `:sheet` in two, and a `:framework` in three or more.

To learn those, call `Graph(dimension, node_count, edges)` with the number of axes, the number of nodes and the edges, and ask for its `pieces()`. A graph never changes after it's made.

```stet
import you/periodic { Edge, Graph }

fn main() {
  // Each cell is a square of an endless chessboard, so there are two axes.
  graph = Graph(2, 2, [
    // Node 0 moves as a bishop does, one square along either diagonal.
    Edge { from: 0, to: 0, offset: [1, 1] },
    Edge { from: 0, to: 0, offset: [1, -1] },
    // Node 1 only moves along the first axis.
    Edge { from: 1, to: 1, offset: [1, 0] },
  ])

  for piece in graph.pieces() {
    Console.print("nodes {piece.nodes}: {piece.shape().name}, copies: {piece.copies}")
  }
}
```

It prints this:

```text
nodes [0]: sheet, copies: 2
nodes [1]: chain, copies: 1
```

The bishop's piece has two copies, one on the black squares and one on the white. The other piece has a chain in every row, but `copies` only counts the *interlocked* ones, which run through the same line, plane or space of cells. So a stack of sheets has 1, and a chain that skips every other cell has 2. There are no coordinates, so the package can't tell whether copies are really knotted together.

A piece also has `directions`. The shifts that take a copy onto itself are the sums of whole multiples of those, and the piece's `dimension()` is how many there are. `piece_of(node)` returns the index in `pieces()` of the piece that has a node.

demo/main.stet is a longer tour, of the crystal cuprite. Build it with `stet build demo/main.stet -o tmp/demo`, and run `tmp/demo`.

## Paths and distances
A *site* is one node in one cell. A *step* follows one edge, forward or backward, and a *path* is a list of steps that leads from one site to another. The *distance* between two sites is the fewest steps that a path can have.

```stet
import you/periodic { Edge, Graph, Site }

fn main() {
  board = Graph(2, 1, [Edge { from: 0, to: 0, offset: [1, 1] }, Edge { from: 0, to: 0, offset: [1, -1] }])
  Console.print("{board.counts_by_distance(0, 3)}")  // [1, 4, 8, 12]

  start = Site { node: 0, cell: [0, 0] }
  Console.print("{board.is_connected(start, Site { node: 0, cell: [1_000_000, 1] })}")  // false
  if board.shortest_path(start, Site { node: 0, cell: [4, 0] }) is some(steps) {
    Console.print("{steps.size} steps")  // 4 steps
  }
}
```

- `is_connected(from, to)` says whether any path joins two sites.
- `shortest_path(from, to)` returns a path with the fewest steps, or none. It searches, so if the sites might be far apart, pass `max_sites` to limit how many sites it holds.
- `route(from, to)` returns some path as a few *legs*, or none. A leg is some `steps` to take a number of `times`. A route suits sites that are too far apart to search, and can be vastly longer than the shortest path.
- `neighbors(site)` returns the sites that are one step away, and `follow(site, step)` returns where one step leads.
- `counts_by_distance(node, max_distance)` returns how many sites are 0, 1, 2, … steps from a node. Crystallographers call that its coordination sequence.

## Telling copies apart
A *label* names one copy, by picking out one of its cells. A direction's *leading axis* is the first on which it isn't 0. In each copy, a node has just one *standard cell*: the one that, on each direction's leading axis, is at least 0 and less than that direction. In a clump it's the node's only cell. A copy's *anchor* is the standard cell of its piece's lowest node.

- `label_of(site)` returns the `Label` of the site's copy, which has the index of its `piece` and its `anchor`.
- `interlocked_copies(site)` returns the labels of the piece's copies in the same line, plane or space as the site's, sorted by anchor. If there are more than a list's 2^48, it fails with `:too_many_copies` before it makes any.

Labels can be tested for equality, printed and used as keys. They have no order, so `<` and `sorted()` don't work on them.

## Taking a copy out
`take_out(site)` returns the site's copy as a `TakenCopy`. That lets you study one sheet alone, or put together a molecule that the cell's walls cut apart.

- Its `graph` is an ordinary graph, with an axis for each of the piece's directions, so a clump has none. Its cell 0 holds each node at its standard cell, and one cell along an axis is one of that direction further on in the original.
- `original_nodes` and `original_edges` have the original's number for each of its nodes and edges. They keep their order, and each edge is the same way round.
- `to_original(site)` returns the original's site for one of its own.
- `from_original(site)` returns its own site for one of the original's, or none if that's in another copy or piece.

## Patches and supercells
A *block* is a box of cells, with a size on each axis, and its lowest cell is its *corner*. A *patch* is the finite part of the network that's in a block, with the edges that leave it cut. `patch(sizes)` returns the one whose corner is cell 0, and `patch_at(corner, sizes)` starts at any cell.

On each axis, a patch has the cells from its corner's number up to, but not including, that number plus the size. So `patch_at([-2, -2], [5, 5])` has the cells from -2 to 2. A patch whose last cell doesn't fit in an Int fails with `:cell_out_of_range`.

A patch has `site_count` sites. They're numbered from 0 at the corner, cell by cell with the last axis changing fastest, and by node within a cell. `site(number)` returns a site in its true cell of the network and `number_of(site)` takes one, so you can label it or find a path to it as it stands. Both are none outside the block.

A *link* joins two of a patch's sites by their numbers, `from` and `to`, and has the index of the `edge` that it follows. The patch lists them in `links`. The corner doesn't change a patch's `site_count`, its `links` or how long it takes.

A *supercell* is the same network with a whole block as its cell, so that the edges which a patch would cut wrap around. `supercell(sizes)` returns it as a graph, whose nodes are numbered as the sites of `patch(sizes)` are.

## Moving nodes
A *move* describes the same network with a node counted as part of another cell, and adjusts the offsets to suit. `with_node_moved(node, shift)` returns a graph with one node moved, and `with_nodes_moved(shifts)` takes a shift for each node. The shift is *subtracted*: what was the node in cell `shift` is now the node in cell 0. A move changes no piece, but it can change labels, so ask for them again afterward.

## Large numbers and bad input
Offsets and cells can be any Int. `copies`, `directions`, an `anchor` and a leg's `times` can outgrow an Int, so they're `big.Integer`s, which print as numbers and have `to_int()`. Bad input fails with a `Problem` that says what's wrong.

## Printing
A label, site, edge, piece, leg, step or link prints as its name and all of its parts, as in `Label { piece: 0, anchor: [0, 1] }`, alone or inside a list or a map. Numbers print in full. `Log.line` and `Console.line` put the first five in quotes and cut them off at 1,000 bytes, as they do any text, so use `Console.print` for a long one. A graph, a patch and a `TakenCopy` don't print.

## Saving and loading
An edge, site, label, piece, leg, step or link can be a part of a record of your own that you save as JSON or as bytes, alone, in a list or as a map's key. This loads a cell.

```stet
import json { Json }
import you/periodic { Edge, Graph }

data Cell is Json { edges: List<Edge> }

fn main() {
  cell = json.decode<Cell>(`{"edges": [{"from": 0, "to": 0, "offset": [2]}]}`)
  Console.print("{Graph(1, 1, cell.edges).pieces()[0].copies}")  // 2
}
```

To load it from a file, add `import io`, pass `io.read("cell.json")` in place of the text, and allow that in your package.stet with `may read cell.json`. Save it with `json.encode(cell)`. For bytes, add `import bytes { Bytes }`, write `is Bytes`, and call `bytes.encode` and `bytes.try_decode<Cell>`.

Each value is written as its parts, by their names, and loads back equal however large its numbers are. In JSON a `big.Integer` is in quotes, as in `{"piece":0,"anchor":["0","1"]}`. Loading only checks that the parts are there and have the right types, so it's `Graph` that refuses an edge to a node that isn't there.

A graph, a patch and a `TakenCopy` can't be saved. Save what you made them from, such as a graph's `dimension`, `node_count` and `edges`.

A label, a piece and a leg have a JSON reader of their own, since Stet's stops at 5,000 digits. So they can't go in a `format.Flat`, or directly in a case of a variant whose line has a `tag`. In a new file, you can put a record around them there. But that writes different JSON, so it won't load a file in which an earlier version wrote their parts beside your own members. To load such a file, declare a record of your own with the same parts, and make the value from those.

```stet
import big { Integer }
import json { Json }
import you/periodic { Label }

// The case `marked` used to hold a Label.
type Note = marked(LabelParts) | blank
data LabelParts { piece: Int, anchor: List<Integer> }

Note is Json { tag = :member("kind") }

fn main() {
  note = json.decode<Note>(`{"kind":"marked","piece":0,"anchor":["0","1"]}`)
  if note is :marked(parts) {
    label = Label { piece: parts.piece, anchor: parts.anchor }
    Console.print("{label}")  // Label { piece: 0, anchor: [0, 1] }
  }
}
```

A piece's parts are `nodes: List<Int>`, `directions: List<List<Integer>>` and `copies: Integer`, and a leg's are `steps: List<Step>` and `times: Integer`. A record of your own uses Stet's reader, so its numbers can't have more than 5,000 digits.

If your program recorded its JSON (`is_saved = true`) with a version of the package from before that reader, Stet asks you once to confirm with `stet accept` that labels, pieces and legs are read the same, and they are.

## How long it takes
Making a graph takes about a second for a million nodes. On many axes, the time depends on the offsets. Take one node, with as many edges as axes.
- In a grid, where each offset is 1 on one axis and 0 on the rest, the work grows with about the cube of the number of axes. On 1,000, making the graph, `pieces`, `route` and `take_out` each take about 4 seconds.
- With dense offsets, of random numbers from -1 to 1, it grows faster than that, since the numbers along the way get longer too. Making the graph takes about 0.7 seconds on 200 axes, 8 seconds on 400, and two or three minutes on 800. `take_out` takes about as long, and `route` about four times as long. Larger offsets take longer still.

`is_connected` and `route` don't search, so distance costs them nothing. On a few axes they take microseconds, though a route through a very large cell or dozens of loops can take milliseconds.

Labels and conversions don't search either, and each costs about as much as `is_connected`. `interlocked_copies` costs about three times what `pieces` spends on that piece, and then about as much as a label for each copy. `take_out` only looks at its own piece, and takes microseconds for a small molecule.

`counts_by_distance` and `shortest_path` do search, and in a framework their work grows with the cube of the distance. A site costs more the more neighbors it has. Counting on three axes does about 2 million sites a second with 6 neighbors, 0.7 million with 12 and 0.5 million with 26.

## What's proved
Stet's compiler proves the package's *claims*, which are the rules that are stated beside its code. These hold for every graph, with any offsets and any number of axes, as long as memory lasts. If it runs out, the program ends.
- **Pieces.** Each node is in just one piece, along with all of the nodes that it can reach and no others, and `piece_of` finds that piece. A path joins a node to itself in another cell exactly when the offset between the cells is a sum of whole multiples of the piece's `directions`. Those are independent, and `dimension()` is how many there are. They're in one fixed form, called Hermite normal form, so pieces that repeat alike have the same ones.
- **Copies.** Take one node in every cell of its piece's line, plane or space. Those sites belong to exactly `copies` separate copies.
- **Connection.** `is_connected` is true exactly when some path joins the two sites.
- **Labels.** Two sites have the same label exactly when some path joins them. A label names the site's piece, and its anchor is the standard cell of that piece's lowest node, in the site's own copy.
- **Interlocked copies.** The list has the label of each copy of the site's piece that's in the same line, plane or space as the site's own, and no others. They're sorted by anchor with none twice, the site's own is among them, and there are exactly `copies`.
- **Taking a copy out.** Its sites match, one to one, those that a path joins to the given site. Its edges are its piece's, each once and in order, and following one from any cell leads to the same site as in the original. Its nodes, axes and cell 0 are as described above. Both conversions follow that matching, and `from_original` is none exactly for a site outside it.
- **Paths.** `shortest_path` and `route` return none exactly when no path joins the sites. A path that they return follows real edges from one node to the other, and its offsets add up to the displacement between the cells. No path has fewer steps than `shortest_path`'s.
- **Counts and neighbors.** `counts_by_distance` counts each site once, at its true distance, and misses none. `follow` returns where the step leads, and `neighbors` does that for each step from the site, once.
- **Moves.** `with_node_moved` moves the node that you name and no other, and `with_nodes_moved` moves each by its own shift. The shift is subtracted, as described above. Both calls leave `pieces()` exactly as it was, so no piece's dimension or copies change. That holds if you adjust the offsets yourself, too.
- **Patches.** A patch has one number for each site of its block, wherever its corner is, and that number gives the same site back, in its true cell. It has one link for each edge between two of those sites, which names that edge, and no other links. Its count of sites and its list of links are the same at every corner, and a corner of cell 0 gives the same patch as the sizes alone.
- **Supercells.** A supercell has each edge once for each cell of its block, and that edge leads to the same site as in the original.
- **Refusals.** A call is refused if its counts, nodes, steps or lengths make no sense, or if a cell, offset, block or list of copies that it would return is too large. Nothing else is refused, apart from a search whose two sides together hold more than its `max_sites`. How soon a search stops once it passes that limit isn't proved. A graph keeps the edges that it was given.
- **No panics.** No argument, however large, can make a call overflow or panic. This leaves out running out of stack in the `big` package's recursive multiplication and division.
- **Ending.** Making a graph, `pieces`, `is_connected`, `route`, `counts_by_distance`, `shortest_path`, labeling, listing or taking out copies, and converting sites can't run forever. That doesn't limit the time or memory that they take, so a search for a far site can still use up your memory.

walks.stet says what those claims mean by a path and a distance, span.stet what they mean by a sum, moving along directions, a standard cell and copies, and numbering.stet how a block is numbered. The reasoning is in proofs/.

The proofs take the claims of `big` and of Stet's own library as given. `stet prove` also reports that it assumes `by_tree`, `pieces` and `label_of` return, since claims call them. No panics and Ending cover all three, as `by_tree` is a part of making a graph.

## What's only tested
Tests check the following on many inputs, but no proof covers them.
- Which `Problem` a refusal gives, and its words.
- The order that a patch's links come in.
- The `shape()` that goes with each dimension.
- How many sites `shortest_path` needs. Neither side goes on to a further distance once it has more sites than lie within half of the path's length of either end.
- What follows from a supercell's edges: that it has the same neighbors as the original, and how its pieces and copies compare.
- What follows from a label's and a copy's definitions: that reordering or reversing edges changes no label, and that a copy that's taken out is one piece with 1 copy, and has the original's counts by distance.
- How values print, and that two which differ never print alike.
- Saving and loading, which none of the proofs above is about: that values load back equal, that they're written as they were in earlier versions, and that a graph, a patch and a `TakenCopy` can't be saved.
- That a new program can add the package and use it as this page says. test/install.sh runs the examples above, the tour and everything in tests/ in such a program.
- Speed. test/large.stet checks and times cells of a million nodes, patches of a million cells, a list of a million copies, a million saved values and a box of 100,000 molecules, and other tests limit the work on hundreds of axes or loops.

The tests also check the proved answers in ways that share nothing with the claims. They use known crystals, a plain search on up to six axes, determinants on up to three, and networks of up to 300 nodes or 400 axes that are built around a known answer.
