# Notes

## Open questions
- **What does "interlock" count?** A cell has no coordinates, so the package can't see whether two copies are really knotted together. It counts the separate copies of a piece that run through the same line, plane or space of cells, which crystallographers call the multiplicity. So a plain stack of sheets has 1 copy, although the stack has endlessly many sheets.
- **Do edges have a direction?** SPEC.md speaks of pieces and connection, so an edge is taken to work both ways, with its offset negated on the way back.
- **Does a patch wrap around?** SPEC.md doesn't say, so there are both: `patch` cuts the edges that leave it, and `supercell` wraps them.
- **Should a route be short?** SPEC.md only asks that its offsets add up, and nothing limits its length. Between two neighbors on a ring of a million nodes it can take 999,999 steps, and with huge offsets a number of 56 digits. `shortest_path` finds the one step. A route could try a small search first, but would then no longer take the same time at any distance.
- **Should a question that's too big for memory be refused?** A count is only refused above 2^48, so one that's merely far too large, such as 2^40 axes, ends the program when memory runs out. So can `counts_by_distance` in a framework, or `shortest_path` with no `max_sites`. Default limits would prevent that, but would refuse some real work.
- **Should `max_sites` be exact?** It's checked after each site's neighbors are added, so a search can pass it by that many, and a path that's found among them is still returned. From a node with a million edges, `max_sites: 2` holds a million sites. Checking at each neighbor would refuse some paths that are found now.

## Rules that must always hold
1. Moving a node into a different cell, with its offsets adjusted, never changes a piece's dimension or number of copies.
2. Two placed nodes are called connected exactly when some path joins them, and the answer always comes, however far apart they are.
3. Every path that I'm given follows real edges, and its offsets add up to the displacement that I asked for.
4. A piece's dimension and copies are those of the endless network. Large offsets never make an answer wrong.
5. Counts by distance, shortest paths and patches agree with the endless network: nothing is missed, and nothing is counted twice.
6. A cell or a question that makes no sense is refused with the reason, and never answered.

## Other rules
- A graph may have no nodes, and its space may have no axes.
- An edge that's given twice, or once from each end, is kept twice. It changes no piece, count or distance, but appears twice among neighbors and in patches.
- A graph's counts, and a block's cells, sites and edges, can't be more than the 2^48 that a list holds. A block is at least one cell long on each axis.
- A step or a move is refused if the cell or the offset that it would return doesn't fit in an Int. A search may pass through such cells.
- A route may double back, even from a site to itself. When several paths are shortest, any one of them may be returned.
