# Reviews

## 2027-01-09, at 5f198fb
**No bug found.**

### What I tried
I called the package from new programs that had added it as README.md says.
- **Answers.** I checked 10,000 random graphs against a separate model in Python, with 0 to 4 axes and up to 5 nodes. Nearly half drew some offsets, cells and corners from the ends of an Int's range. All of the answers and refusals agreed, for pieces, labels, interlocked copies, connection, routes, shortest paths, counts, neighbors, moves, taking a copy out, patches at a corner and supercells.
- **Time.** I tried dense, sparse, triangular and Hadamard offsets on 50 to 400 axes, 62-bit offsets on 50, and a grid of 1,000 axes in both orders. I also tried a ring and a star of 500,000 nodes, 2,000 repeated edges, a path of 3 million steps, and searches and maps of labels whose cells are multiples of large powers of 2. No call took over 7 seconds.
- **Use.** `stet add`, `run`, `test`, `prove deps` and `release` pass in a new program, and the tour runs. Answers print alone and inside lists, tuples, sets and maps. My tries at changing a graph's or a copy's fields didn't compile.

### For the owner to decide
README.md or NOTES.md names each of these gaps, so they aren't bugs, but they could hurt a user.
1. **A log can show two different values alike.** Take a row of 300 nodes with no axes, and one of 400. `Console.line` prints the same line for their pieces, cut off with `...` before `directions` and `copies`. Rule 13 in NOTES.md makes no exception for that. Should it, or should a log show them whole?
2. **A patch that reaches past the largest Int is refused whole,** as with the corner `[Int.max_value(), 0]` and the sizes `[2, 2]`. That's still the open question in NOTES.md. Refusing looks safest to me.
3. **Labels of different graphs can be equal.** With the one edge 0 → 1 [0], move node 0 by [1]. Node 1 hasn't moved, but its label in cell [0] goes from the anchor [0] to [-1], and the old label now names the molecule next door. A map of colors that's kept across a move is wrong with no warning. Is a warning in README.md enough?

You've already accepted these, and they behave as you were told:
- With no `max_sites`, a shortest path from [0, 0, 0] to [1000, 1000, 1000] in the cubic net held 4 GB after 53 seconds, when I stopped it.
- From a node with a million edges, `max_sites: 2` still goes through them all and returns a path.
- With the offsets [832040] and [1346269], the route from [0] to its neighbor [832040] has 2,178,308 steps.

### Small things in README.md
- "Labels can be compared" means for equality, as the ticket asked. `<` and `sorted()` on labels don't compile.
- A search's speed depends on how many neighbors a site has. I measured about 1.7 million sites a second with 6, but 0.7 million with 12 and 0.5 million with 26, where it says one to three million.
- `stet prove deps` took two minutes on four cores, where it says about one.
