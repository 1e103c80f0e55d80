# Notes

## Open questions
- **Must a label, piece or leg also share a JSON object with my own members?** Reading numbers of over 5,000 digits (rule 16) takes a reader of the package's own. Stet won't put such a type in a `format.Flat`, or directly in a case of a variant whose line has a `tag`. A program that did so at fa115e7 doesn't build, and needs a record of its own with the same parts to load those files, which falls short of rule 17. Rule 16 wins for now, since the ticket only names records, lists and keys. The other ways out are to accept the limit in JSON, or to give `anchor`, `directions`, `copies` and `times` types of their own, which would stop some of today's programs from building.

## Rules that must always hold
1. Moving a node into a different cell, with its offsets adjusted, never changes a piece's dimension or number of copies.
2. Two placed nodes are called connected exactly when some path joins them, and the answer always comes, however far apart they are.
3. Every path that I'm given follows real edges, and its offsets add up to the displacement that I asked for.
4. A piece's dimension and copies are those of the endless network. Large offsets never make an answer wrong.
5. Counts by distance, shortest paths and patches agree with the endless network: nothing is missed, and nothing is counted twice.
6. A cell or a question that makes no sense is refused with the reason, and never answered.
7. No argument can make a call that I can reach overflow or panic.
8. A new program can add the package as README.md says, and is told that it passed.
9. Two sites have the same label exactly when some path joins them.
10. The list of interlocked copies has each of them once and no other, so it's as long as the piece's number of copies.
11. A copy that's taken out is that whole copy and nothing more: its sites and edges match the copy's one to one.
12. Whatever README.md says that a program can do with the package, a program that has added it can do.
13. A printed label, site, edge, piece or leg shows all of its parts exactly, so two that differ never print alike. That's about ordinary printing, and not a log.
14. Each site of a patch has just one number, and turning that number into a site gives the same site back.
15. A patch whose corner is cell 0 answers exactly as one that's asked for by its sizes alone.
16. An edge, site, label, piece, leg, step or link that my program saves loads back as an equal value, however large its numbers are.
17. What my program saved with the package at fa115e7 still loads, as the same values.

## Other rules
- A graph may have no nodes, and its space may have no axes.
- Following an edge backward subtracts its offset.
- An edge that's given twice, or once from each end, is kept twice. It changes no piece, count or distance, but appears twice among neighbors and in patches.
- A graph's counts, a block's cells, sites and edges, and a list of interlocked copies can't be more than the 2^48 that a list holds. A block is at least one cell long on each axis.
- A patch's corner is checked for its length first, then its sizes are checked, and then that its last cell fits in an Int. That holds even for a graph with no nodes.
- A patch whose last cell doesn't fit in an Int is refused whole, and never cut short.
- A log may cut a long value off, as it does any text.
- There are no default limits on size, so a question isn't refused for being too big for memory.
- `max_sites` isn't exact. A search may pass it by one site's neighbors, and returns a path that it finds among them.
- A step, a move, taking a copy out or converting a site is refused if a cell or an offset that it would return doesn't fit in an Int. Large numbers along the way refuse nothing, so a search may pass through such cells.
- A route may double back, even from a site to itself. When several paths are shortest, any one of them may be returned.
- A label doesn't depend on the edges' order or which way they're written. It doesn't say which graph it came from, and moving nodes can change it. So one that's kept across a move may name another copy, and README.md's warning is enough for that.
- A site of another copy or piece converts to none, however far away it is. One that isn't in the original graph at all is refused.
