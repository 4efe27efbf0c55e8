# Notes

## Open questions
- What is "the same graph without the barred nodes", which a plan for chosen nodes is compared with? Here the barred nodes lose their links and aren't starting nodes, while every node keeps its number and the other links keep their order. Numbering the rest afresh would break ties another way, so a plan for everyone on that graph could be shorter or longer.

## Rules that must always hold
Of every plan:
1. No node sends before it has received, and it sends only to a neighbor.
2. No node takes part in two calls in one round.
3. Gathering loses no result: a node reports once, after all those that report to it, and every result ends at a starting node.

Of a plan for everyone:

4. Every reachable node that lacks the item receives it exactly once, and no other node receives it.
5. On a tree with one starting node, no schedule uses fewer rounds.
6. No schedule, however clever, finishes in fewer rounds than the lower bound.

Of a plan for chosen nodes, where the barred nodes and their links count as not being there:

7. Every wanted node that can be reached, and lacks the item, receives it exactly once. No barred node is in a call. Any other node receives at most once, and only if it passes the item on.
8. No schedule serves the wanted nodes in fewer rounds than the lower bound, and on a tree with one starting node the plan has just that many.
9. It never has more rounds than the plan for everyone who isn't barred.

## Other rules
- A link or a starting node that's given twice counts once, and a link from a node to itself is ignored. None of these stops a graph from being a tree, and nor does a cycle that can't be reached. A graph's `neighbors` field does list a link as often as it was given.
- A node that can't be reached is listed, and is no error. With no starting node, a plan has no rounds and every node that it's for is unreached.
- No round is empty, and the same input always gives the same plan.
- With cycles or several starting nodes, no nearness to the best is promised, for the schedule or for the lower bound.
- In a plan for everyone, what lies beyond a node is measured once, on the breadth-first forest from the starting nodes: first by the rounds that its branch needs, and then by its size. A matching breaks ties by scattering the node numbers. Where no node has a choice of whom to hear from, only the rounds count, as size makes no difference there.
- A node that has several nearest neighbors joins the branch of the one that's found first, in the order that the starting nodes and the links were given.
- In a plan for chosen nodes, a sender makes its calls in consecutive rounds, beginning as soon as it has the item. Relays that stand side by side share the work. The plan needn't have the fewest relays.
- A plan for chosen nodes lists its relays, and the wanted nodes that are barred or out of reach, once each and by rising number. A starting node is never a relay.
- The order of the wanted and the barred nodes, and any repeats, change nothing. So if several of them aren't in the graph, the refusal names the lowest. An unknown starting node is named before any of them.
- With no wanted node to serve there are no rounds, and the lower bound is 0.
