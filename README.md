# periodic
Answers questions about an endlessly repeating network, such as a crystal, a tiling or a simulation with wraparound edges. You give it one cell's nodes and edges. Each edge has the whole-number offset of the cell that it leads to, and can be followed both ways.

Add it to a program with `stet add DIR you/periodic`, where DIR is this folder.

```stet
import you/periodic { Edge, Graph, Site }

fn main() {
  // A bishop's moves on an endless chessboard: two axes, and one node in each cell.
  board = Graph(2, 1, [Edge { from: 0, to: 0, offset: [1, 1] }, Edge { from: 0, to: 0, offset: [1, -1] }])

  piece = board.pieces()[0]
  Console.print("{piece.shape().name}, {piece.copies} copies")  // sheet, 2 copies
  Console.print("{board.counts_by_distance(0, 3)}")  // [1, 4, 8, 12]

  start = Site { node: 0, cell: [0, 0] }
  Console.print("{board.is_connected(start, Site { node: 0, cell: [1_000_000, 1] })}")  // false
  if board.shortest_path(start, Site { node: 0, cell: [4, 0] }) is some(steps) {
    Console.print("{steps.size} steps")  // 4 steps
  }
}
```

demo/main.stet is a longer tour, of the crystal cuprite. Build it with `stet build demo/main.stet -o tmp/demo`, and run `tmp/demo`.

## What it answers
A *site* is one node in one cell. Nodes are numbered from 0, and there can be any number of axes.

| Call | What it returns |
|-|-|
| `Graph(dimension, node_count, edges)` | The network. It never changes afterward. |
| `pieces()`, `piece_of(node)` | Each piece's `nodes`, `directions`, `dimension()`, `shape()` and `copies`, and which piece has a node. |
| `is_connected(from, to)` | Whether any path joins two sites. |
| `shortest_path(from, to)` | A path with the fewest steps, or none. |
| `route(from, to)` | Some path, as a few legs to repeat, or none. It suits sites that are too far apart to search. |
| `neighbors(site)`, `follow(site, step)` | The sites that are one edge away, and where one step leads. |
| `counts_by_distance(node, max_distance)` | How many sites are 0, 1, 2, … steps away (the coordination sequence). |
| `patch(sizes)` | A finite block of cells, with the edges that leave it cut. |
| `supercell(sizes)` | The same network with that block as its cell, so that those edges wrap around. |
| `with_node_moved(node, shift)`, `with_nodes_moved(shifts)` | The same network, with nodes counted as part of other cells. |

A piece's shape is `:clump`, `:chain`, `:sheet` or `:framework`, as it extends in 0, 1, 2 or more directions. Its `copies` are the separate ones that run through the same line, plane or space of cells. So a stack of sheets has 1, and a chain that skips every other cell has 2. There are no coordinates, so the package can't tell whether copies are really knotted together.

Offsets and cells can be any Int. `copies`, `directions` and a leg's `times` can outgrow an Int, so they're `big.Integer`s, which print as numbers and have `to_int()`. Bad input fails with a `Problem` that says what's wrong.

Making a graph takes about a second for a million nodes. After that, `is_connected` and `route` don't search, and take microseconds at any distance. `counts_by_distance` and `shortest_path` do search, at one to three million sites a second, and in a framework their work grows with the cube of the distance. Pass `max_sites` to `shortest_path` if the sites might be far apart.

## What's proved
These hold for every graph, with any offsets and any number of axes, of each call that returns.
- `is_connected` is true exactly when some path joins the two sites. It refuses only a site that isn't in the graph, and neither it nor making a graph can run forever.
- `shortest_path` and `route` return none exactly when no path joins the sites. A path that they return follows real edges from one node to the other, and its offsets add up to the displacement between the cells.
- Moving nodes to other cells leaves `pieces()` exactly as it was, so no piece's dimension or copies change. That holds if you adjust the offsets yourself, too.
- A graph is made exactly when its counts are in range, its edges name real nodes and each offset has a number for each axis. It keeps the edges that it was given.

walks.stet says what those claims mean by a path.

## What's only tested
- That the pieces' nodes, directions, dimensions, shapes and copies are the right ones. The tests use known crystals, and compare generated graphs with the determinants of their loops.
- That a shortest path is shortest, and that `shortest_path` and `route` finish.
- Neighbors, counts by distance, patches and supercells, which are compared with a plain search.
- That a sensible move is accepted, and that `with_node_moved` moves the node that you name.
- That nothing panics. Overflow is checked as the code runs, so it can't give a wrong answer.

test/large.stet checks and times cells of a million nodes.
