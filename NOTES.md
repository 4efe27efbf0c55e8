# Notes

## Open questions
None.

## Rules that must always hold
Of every plan:
1. No node sends before it has received, and it sends only to a neighbor.
2. No node takes part in two calls in one round.
3. Gathering loses no result: a node reports once, after all those that report to it, and every result ends at a starting node.

Of a plan for everyone:

4. Every reachable node that lacks the item receives it exactly once, and no other node receives it.
5. On a tree with one starting node, no schedule uses fewer rounds.
6. No schedule, however clever, finishes in fewer rounds than the lower bound.

Of a plan for chosen nodes, with or without a canary, where the barred nodes and their links count as not being there:

7. Every wanted node that can be reached, and lacks the item, receives it exactly once. No barred node is in a call. Any other node receives at most once, and only if it passes the item on.
8. No schedule serves the wanted nodes in fewer rounds than the lower bound, and on a tree with one starting node the plan has just that many.
9. It never has more rounds than the plan for everyone who isn't barred. In that graph every node keeps its number, and the other links keep their order.
10. A canary never receives later than it would as an ordinary wanted node.
11. Making a wanted node the canary changes only when calls are made, and never who calls whom.
12. Relays that stand side by side, such as hubs, share the work, whether the network is numbered in order or at random.

Of the package:

13. A new program that uses it as README.md shows can be released, with no special option and no change to its copy. The package's own checks fail if it can't.
14. An ordinary `stet prove` proves every claim, in a fresh copy with an empty cache.

## Other rules
- A link or a starting node that's given twice counts once, and a link from a node to itself is ignored. None of these stops a graph from being a tree, and nor does a cycle that can't be reached. A graph's `neighbors` field does list a link as often as it was given.
- A node that can't be reached is listed, and is no error. With no starting node, a plan has no rounds and every node that it's for is unreached.
- No round is empty, and the same input always gives the same plan.
- With cycles or several starting nodes, no nearness to the best is promised, for the schedule or for the lower bound. So an extra node or link, such as a switch that reaches every host, may cost rounds.
- In a plan for everyone, what lies beyond a node is measured once, on the breadth-first forest from the starting nodes: first by the rounds that its branch needs, and then by its size. Where no node has a choice of whom to hear from, only the rounds count, as size makes no difference there.
- In either kind of plan, a matching breaks ties as if the nodes had been numbered at random. So numbers in regular blocks or steps do about as well as random ones, though any one numbering may be unlucky.
- A node that has several nearest neighbors joins the branch of the one that's found first, in the order that the starting nodes and the links were given.
- In a plan for chosen nodes, a sender makes its calls in consecutive rounds, beginning as soon as it has the item. The plan needn't have the fewest relays.
- A plan for chosen nodes lists its relays, and the wanted nodes that are barred or out of reach, once each and by rising number. A starting node is never a relay.
- The order of the wanted and the barred nodes, and any repeats, change nothing. So if several of them aren't in the graph, the refusal names the lowest, counting the canary among them. An unknown starting node is named before any of them.
- With no wanted node to serve there are no rounds, and the lower bound is 0.
- A canary counts as wanted, listed or not, and the relays, the unreached list and the lower bound are those of the plan in which it's an ordinary wanted node. The plan for everyone takes no canary.
- On the way from a starting node to the canary, each sender moves the call that leads to it ahead of its other calls. All other calls keep their order. A canary that's barred, out of reach or a starting node moves no call.
- Where that would break rule 8 or 9, each of those senders in turn, from the starting node on, moves the call as far ahead as the rules allow. Rule 8 doesn't hold a canary back when there are several starting nodes, even if each has a tree of its own.
