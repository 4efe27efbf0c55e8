# spread
Schedules who passes an item to whom when each node can call only one neighbor in a round, as when a file is copied across a cluster. You give it a graph and the nodes that start with the item. It gives you the calls by round, a lower bound on the rounds, and the schedule in reverse for gathering results.

Add it with `stet add DIR local/spread`, where DIR is this folder.

```stet
import local/spread

fn main() {
  // Five nodes, numbered from 0. Node 0 has a leaf, 1, and a longer branch, 2 to 3 to 4.
  graph = spread.Graph.new(5, [(0, 1), (0, 2), (2, 3), (3, 4)])
  plan = spread.plan(graph, [0])

  for round, calls in plan.broadcast {
    for call in calls { Console.print("round {round + 1}: {call.from} calls {call.to}") }
  }

  Console.print("at least {plan.lower_bound} rounds, {plan.unreached.size} nodes out of reach")
}
```
```text
round 1: 0 calls 2
round 2: 0 calls 1
round 2: 2 calls 3
round 3: 3 calls 4
at least 3 rounds, 0 nodes out of reach
```

`stet run demo/main.stet` runs a longer example, whose hosts have names.

| A plan's field | What it holds |
|-|-|
| `broadcast` | The calls that spread the item, by round. Those in one round happen at the same time. |
| `gather` | The same calls backward. Each sender passes on its own result and all that it has been sent, so every result ends at the starting node that its item came from. |
| `lower_bound` | No schedule has fewer rounds. If `broadcast` has this many, it's the best possible. |
| `unreached` | The nodes that no starting node can reach. They're in no call. |

Links work both ways. `Graph.new` and `plan` fail with `NoSuchNode` if you name a node that isn't in the graph.

## How good the schedule is
On a tree with one starting node it's the best possible: each node serves the branch that needs longest first. With cycles or several starting nodes it may not be the best, which in general is NP-hard to find. Each round then has as many calls as it can, and favors the receivers that have most beyond them.

The lower bound allows for doubling, for distance, and for trees that only one node can serve. It can be far below the best schedule, as when two hubs share all their neighbors.

Planning for a million nodes takes under a second on a tree, or on a grid with one starting node. It takes about 4 seconds on a random graph with three million links, and up to 10 when half the nodes start with the item.

## What's proved
For every plan that's returned:
- No schedule has fewer rounds than `lower_bound`.
- On a tree with one starting node, `broadcast` has exactly that many rounds, so none is shorter.
- `gather` is `broadcast` in reverse. Each node that was sent the item reports once, after all those that report to it, to a starting node or to one that reports later.
- `unreached` lists just the nodes that end without the item.
- The graph has just the links that you gave it, and input is refused only if it names a node that isn't there.

**Checked on every call.** No node sends before it has received, calls a node that isn't its neighbor, or takes part in two calls in a round. Every reachable node that lacks the item receives it exactly once. `plan` checks its schedule and would panic rather than return one that breaks these rules. The check is proved to accept no such schedule, and rules.stet has the definitions.

**Only tested.** That `plan` always finishes and passes its own check, on small graphs of all kinds and on some of a million nodes. That each round has the most calls and the most urgent receivers that it could, against a search of every matching. That the lower bound is of use on graphs other than trees, and that complete graphs, rings, grids and hypercubes get the fewest rounds, on a few examples.
