# Reviews

## 2027-01-09, at 5f198fb
**No bug found.**

### What I tried
I called the package from new programs that had added it as README.md says.
- **Answers.** I checked 10,000 random graphs against a separate model in Python, with 0 to 4 axes and up to 5 nodes. Nearly half drew some offsets, cells and corners from the ends of an Int's range. All of the answers and refusals agreed, for pieces, labels, interlocked copies, connection, routes, shortest paths, counts, neighbors, moves, taking a copy out, patches at a corner and supercells.
- **Time.** I tried dense, sparse, triangular and Hadamard offsets on 50 to 400 axes, 62-bit offsets on 50, and a grid of 1,000 axes in both orders. I also tried a ring and a star of 500,000 nodes, 2,000 repeated edges, a path of 3 million steps, and searches and maps of labels whose cells are multiples of large powers of 2. No call took over 7 seconds.
- **Use.** `stet add`, `run`, `test`, `prove deps` and `release` pass in a new program, and the tour runs. Answers print alone and inside lists, tuples, sets and maps. My tries at changing a graph's or a copy's fields didn't compile.

### For the owner to decide
README.md or NOTES.md names each of these gaps, so they aren't bugs, but they could hurt a user.
1. **A log can show two different values alike.** Take a row of 300 nodes with no axes, and one of 400. `Console.line` prints the same line for their pieces, cut off with `...` before `directions` and `copies`. Rule 13 in NOTES.md makes no exception for that. Should it, or should a log show them whole?
2. **A patch that reaches past the largest Int is refused whole,** as with the corner `[Int.max_value(), 0]` and the sizes `[2, 2]`. That's still the open question in NOTES.md. Refusing looks safest to me.
3. **Labels of different graphs can be equal.** With the one edge 0 → 1 [0], move node 0 by [1]. Node 1 hasn't moved, but its label in cell [0] goes from the anchor [0] to [-1], and the old label now names the molecule next door. A map of colors that's kept across a move is wrong with no warning. Is a warning in README.md enough?

You've already accepted these, and they behave as you were told:
- With no `max_sites`, a shortest path from [0, 0, 0] to [1000, 1000, 1000] in the cubic net held 4 GB after 53 seconds, when I stopped it.
- From a node with a million edges, `max_sites: 2` still goes through them all and returns a path.
- With the offsets [832040] and [1346269], the route from [0] to its neighbor [832040] has 2,178,308 steps.

### Small things in README.md
- "Labels can be compared" means for equality, as the ticket asked. `<` and `sorted()` on labels don't compile.
- A search's speed depends on how many neighbors a site has. I measured about 1.7 million sites a second with 6, but 0.7 million with 12 and 0.5 million with 26, where it says one to three million.
- `stet prove deps` took two minutes on four cores, where it says about one.

## 2027-01-09, a second look, at db05079
**One bug found.** It stops some users' programs from building. I found no wrong answer and no panic.

### Bug: a program can no longer save or load the package's edges, sites, labels, pieces or legs
Add the package to a new program as README.md says, and build this:

```stet
import json { Json }
import you/periodic { Edge, Graph }

data Cell is Json { edges: List<Edge> }

fn main() {
  cell = json.decode<Cell>(`{"edges": [{"from": 0, "to": 0, "offset": [2]}]}`)
  Console.print("{Graph(1, 1, cell.edges).pieces()[0].copies}")
}
```

- **The right answer** is that it builds and prints `2`, as it does with the package at fa115e7. README.md doesn't promise JSON, but loading a cell from a file is an ordinary use, and it worked until the ticket "My program can't print a label". That ticket only asked for printing, and said that these values' other uses (comparing, keys and reading their parts) work as before. No page or commit mentions the loss.
- **What it does,** from 849300e on, is fail to build: "refused: `Edge` has the line `is Shown`, so it could be written as its text or as its parts."
- A record that holds a `Site`, `Label`, `Piece` or `Leg` is refused too, and all five are refused by `bytes.encode` as well as by JSON. They all built before. `Step` and `Link` still do.
- The user can't follow the error's advice, since `Edge is Json` in their own program is refused as `not-yours`. They have to declare a record of their own with the same fields, and convert each value.

### What else I tried
I looked where the first review didn't, again from programs that had added the package.
- **Other builds.** I asked each kind of question of 5,000 random graphs, half of which drew numbers near 2^31, 2^53 and the ends of an Int's range. Optimized, development, JavaScript and Wasm builds of a library that wraps the package printed the same 14 MB.
- **Other callers.** A graph and a patch work as constants, 64 tasks can share a graph, answers print inside a user's own records, and sites, edges, pieces, steps and links work as keys. Eight bad calls were each refused with the right reason.
- **A simulation's box.** I used cells of a million nodes with 20 to 30% of the cubic net's edges, which fall into up to 400,000 pieces. Taking out every piece, listing every piece's copies, labeling two million sites, counting from every node and finding a path across every edge each took under 2 seconds.
- **Ties and shapes.** I tried a path with 10! equally short choices on 20 axes, thin supercells of a million cells, lists of two million slanted copies, and counts to a distance of 10 million on a chain and 100 million on a clump. Each took under 3 seconds.

### For the owner to decide
- **Dense offsets on hundreds of axes cost more than README.md's "cube of the number of axes".** With one node, and an edge for each axis whose offset is random numbers from -1 to 1, making the graph took 1 s on 200 axes, 11 s on 400 and 158 s on 800. `take_out` takes about as long, and `route` took 39 s on 400. The answers came, and I doubt that a real network is like this, so I don't count it as a bug. Should README.md say that its figure is for sparse offsets?
