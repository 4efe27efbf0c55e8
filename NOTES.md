# Notes

## Open questions
- Can a link be one-way? SPEC.md speaks of neighbors, and gathering runs each call backward, so every link works both ways.
- Is a node that no starting node can reach an error? SPEC.md promises the item only to reachable nodes, so it isn't. The plan lists such nodes.
- Must a tree with several starting nodes get the fewest rounds too? SPEC.md promises that only for one. With several, each round is a matching that favors the longest branches, as on any other graph. That can cost a round: with the links 2-1, 1-0, 0-3, 3-4 and 3-5 and the starts 2 and 3, it takes 3 rounds where 2 would do. The fewest would need a scheduler of its own.
- How near the best must a schedule be on a graph with cycles? SPEC.md gives only the method, so there's no limit. What lies beyond a node is measured once, and a wheel's rim is all ties, so its numbering decides: a rim of 10,000 takes 135 rounds numbered in order, and 3,335 numbered in the order that ties are broken. Measuring again as the item spreads could avoid that, but would be slower.
- How near the best must the lower bound be? SPEC.md doesn't say. Where two hubs share a million neighbors it's 20, and the best schedule has 500,000 rounds. A bound that counted the calls that a few hubs have to share would be nearer.

## Rules that must always hold
1. No node sends before it has received, and it sends only to a neighbor.
2. No node takes part in two calls in one round.
3. Every reachable node that lacks the item receives it exactly once, and no other node receives it.
4. On a tree with one starting node, no schedule uses fewer rounds.
5. No schedule, however clever, finishes in fewer rounds than the lower bound.
6. Gathering loses no result: a node reports once, after all those that report to it, and every result ends at a starting node.

## Other rules
- A link or a starting node that's given twice counts once, and a link from a node to itself is ignored. None of these stops a graph from being a tree, and nor does a cycle that can't be reached. A graph's `neighbors` field does list a link as often as it was given.
- With no starting node, the plan has no rounds and every node is unreached.
- No round is empty, and the same input always gives the same plan.
- What lies beyond a node is measured once, on the breadth-first forest from the starting nodes: first by the rounds that its branch needs, and then by its size. A matching breaks ties by scattering the node numbers. Where no node has a choice of whom to hear from, only the rounds count, as size makes no difference there.
- A node that has several nearest neighbors joins the branch of the one that's found first, in the order that the starting nodes and the links were given.
