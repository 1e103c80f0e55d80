# Notes

## Rules that must always hold
1. Moving a node into a different cell, with its offsets adjusted, never changes a piece's dimension or number of copies.
2. Two sites are called connected, and have the same label, exactly when some path joins them. The answer always comes, however far apart they are.
3. Every path that I'm given follows real edges, and its offsets add up to the displacement that I asked for.
4. A piece's dimension and copies are those of the endless network, and the list of its interlocked copies has each of them once and no other. Large offsets never make an answer wrong.
5. Counts by distance, shortest paths and patches agree with the endless network: nothing is missed, and nothing is counted twice.
6. Each site of a patch has just one number, which gives the same site back. A patch that's asked for by its sizes alone is the one whose corner is cell 0.
7. A copy that's taken out is that whole copy and nothing more: its sites and edges match the copy's one to one.
8. A cell or a question that makes no sense is refused with the reason, and never answered. No argument can make a call that I can reach overflow or panic.
9. A new program can add the package as README.md says, is told that it passed, and can then do whatever README.md says that a program can do.
10. A printed label, site, edge, piece or leg shows all of its parts exactly, so two that differ never print alike. That's about ordinary printing, and not a log.
11. An edge, site, label, piece, leg, step or link that my program saves, or saved with the package at fa115e7, loads back as an equal value, however large its numbers are. The one exception is a label, piece or leg that shared a JSON object with my own members. That loads as a record of my own with the same parts.

## Other rules
- A graph may have no nodes, and its space may have no axes.
- Following an edge backward subtracts its offset.
- An edge that's given twice, or once from each end, is kept twice. It changes no piece, count or distance, but appears twice among neighbors and in patches.
- A graph's counts and a block's cells, sites and edges can't be more than the 2^48 that a list holds. There are no other default limits on size, so a question isn't refused for being too big for memory.
- A block is at least one cell long on each axis.
- A patch's corner is checked for its length first, then its sizes are checked, and then that its last cell fits in an Int. That holds even for a graph with no nodes.
- `max_sites` isn't exact. A search may pass it by one site's neighbors, and returns a path that it finds among them.
- Only a cell or an offset that a call would return has to fit in an Int. Large numbers along the way refuse nothing, so a search may pass through such cells.
- A route may double back, even from a site to itself. When several paths are shortest, any one of them may be returned.
- A label doesn't say which graph it came from, so one that's kept across a move may name another copy.
- A site of another copy or piece converts to none, however far away it is. One that isn't in the original graph at all is refused.
