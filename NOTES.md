# Notes

## Rules that must always hold
Of every plan. A plan for everyone counts as one in which every node is wanted and none is barred. A canary counts as wanted, and the barred nodes and their links count as not being there.

1. No node sends before it has received, calls a node that isn't its neighbor, or takes part in two calls in one round.
2. Every wanted node that can be reached, and lacks the item, receives it exactly once. Any other node that lacks it receives at most once, and only if it passes it on. No starting node receives it, and no barred node is in a call.
3. Gathering loses no result: a node reports once, after all those that report to it, and every result ends at a starting node.
4. No schedule serves the wanted nodes in fewer rounds than the lower bound, and on a tree with one starting node the plan has just that many.

Of a plan for chosen nodes:

5. It never has more rounds than the plan for everyone who isn't barred. In that graph every node keeps its number, and the other links keep their order.
6. Making a wanted node the canary changes only when calls are made, never who calls whom, and never makes that node receive later.
7. Relays that stand side by side, such as hubs, share the work, whether the network is numbered in order or at random.

Of the package:

8. A new program that uses it as README.md shows can be released, with no special option and no change to its copy. The package's own checks fail if it can't.
9. An ordinary `stet prove` proves every claim, in a fresh copy with an empty cache.

## Other rules
- A link or a starting node that's given twice counts once, and a link from a node to itself is ignored. None of these stops a graph from being a tree. A graph's `neighbors` field does list a link as often as it was given.
- With no starting node, or no wanted node to serve, a plan has no rounds and its lower bound is 0.
- A node that has several nearest neighbors joins the branch of the one that's found first, in the order that the starting nodes and the links were given.
- Of the three plans that `plan_for` tries, it keeps the one with the fewest rounds, and then the fewest relays. It tries no more once one meets the lower bound.
- If several nodes aren't in the graph, the refusal names the first such starting node, or else the lowest of the wanted nodes, the barred nodes and the canary.
- Where putting the canary's calls first would break rule 4 or 5, each sender on its route in turn, from the starting node on, moves the call as far ahead as those rules allow. Rule 4 doesn't hold a canary back when there are several starting nodes, even if each has a tree of its own.
