# spread
Schedules who passes an item to whom when each node can call only one neighbor in a round, as when a file is copied across a cluster. You give it a graph and the nodes that start with the item. It gives you the calls by round, a lower bound on the rounds, and the schedule in reverse for gathering results. It can plan for everyone, or [for chosen nodes](#sending-to-chosen-nodes), one of which may be [served early](#serving-a-canary-early).

Add it with `stet add DIR local/spread`, where DIR is this folder.

```stet
import local/spread

fn main() {
  // Five nodes, numbered from 0. Node 0 has a leaf, 1, and a longer branch, 2 to 3 to 4.
  graph = spread.Graph.new(5, [(0, 1), (0, 2), (2, 3), (3, 4)])
  plan = spread.plan(graph, [0])

  for round, calls in plan.broadcast {
    for call in calls { Console.print("round {round + 1}: {call.from} calls {call.to}") }
  }

  Console.print("at least {plan.lower_bound} rounds, {plan.unreached.size} nodes out of reach")
}
```
```text
round 1: 0 calls 2
round 2: 0 calls 1
round 2: 2 calls 3
round 3: 3 calls 4
at least 3 rounds, 0 nodes out of reach
```

`stet run demo/main.stet` runs a longer example, whose hosts have names.

| A plan's field | What it holds |
|-|-|
| `broadcast` | The calls that spread the item, by round. Those in one round happen at the same time. |
| `gather` | The same calls backward. Each sender passes on its own result and all that it has been sent, so every result ends at the starting node that its item came from. |
| `lower_bound` | No schedule has fewer rounds. If `broadcast` has this many, it's the best possible. |
| `unreached` | The nodes that no starting node can reach. They're in no call. |

Links work both ways. `Graph.new` and `plan` fail with `NoSuchNode` if you name a node that isn't in the graph.

## Sending to chosen nodes
`plan_for` takes the wanted nodes too, and any that are barred. A barred node is in no call, even if it's a starting node or is wanted. Any other node may serve as a relay, and only gets a copy if it passes it on.

```stet
import local/spread

fn main() {
  // A ring of six. Nodes 1 and 3 want the item, but 1 mustn't be called.
  graph = spread.Graph.new(6, [(0, 1), (1, 2), (2, 3), (3, 4), (4, 5), (5, 0)])
  plan = spread.plan_for(graph, [0], wanted: [1, 3], barred: [1])

  for round, calls in plan.broadcast {
    for call in calls { Console.print("round {round + 1}: {call.from} calls {call.to}") }
  }

  Console.print("delete the copies on {plan.relays}, and {plan.unreached} didn't get one")
}
```
```text
round 1: 0 calls 5
round 2: 5 calls 4
round 3: 4 calls 3
delete the copies on [4, 5], and [1] didn't get one
```

It returns a `ChosenPlan`, which has `broadcast` and `gather` as above, relays included, and:

| Field | What it holds |
|-|-|
| `lower_bound` | No schedule serves the wanted nodes in fewer rounds, by any relays that aren't barred. |
| `relays` | The nodes that are only sent the item to pass it on, by rising number. A starting node is never one. |
| `unreached` | The wanted nodes that are barred, or that no starting node can reach, by rising number. |

Either list may be empty, and `barred` may be left out. Their order and any repeats change nothing. A node that isn't in the graph is refused with `NoSuchNode`.

On a tree with one starting node, the plan has the fewest rounds. Elsewhere it's the best of three: along shortest paths, with relays that stand side by side sharing the work, and the plan for everyone with its needless calls left out. So it may not be the best possible, but never has more rounds than `plan` would without the barred nodes. It doesn't seek the fewest relays, and on a large grid it can use hundreds for each wanted node.

A million nodes take under a second on a tree, about 2 seconds on a leaf-and-spine network, and 7 to 15 on a random graph with three million links, depending on the machine, whether few or most are wanted.

## Serving a canary early
Give `plan_for` a `canary` to have one node get the item early, such as the host that tries a release while the copying goes on.

```stet
import local/spread

fn main() {
  // Node 0 serves 1 and 2, which have two hosts each. Host 6 would otherwise be last, in round 4.
  graph = spread.Graph.new(7, [(0, 1), (0, 2), (1, 3), (1, 4), (2, 5), (2, 6)])
  plan = spread.plan_for(graph, [0], wanted: [3, 4, 5, 6], canary: 6)

  for round, calls in plan.broadcast {
    for call in calls { Console.print("round {round + 1}: {call.from} calls {call.to}") }
  }
}
```
```text
round 1: 0 calls 2
round 2: 0 calls 1
round 2: 2 calls 6
round 3: 1 calls 3
round 3: 2 calls 5
round 4: 1 calls 4
```

The canary counts as wanted, whether or not it's in that list. Who calls whom is the same as if it were an ordinary wanted node, so its route needn't be the shortest. Each sender on that route makes the call that leads to the canary first, and all other calls keep their order. A canary that's barred, out of reach or a starting node moves no call.

That can make the plan one round longer, but **the promises above come first**: a tree with one starting node still gets the fewest rounds, and no plan has more than `plan` would without the barred nodes. Where going first would break one of those, each call on the route moves only as far ahead as they allow, which may be not at all.

With a canary, a million nodes take about a second on a tree, 2 to 3 on a leaf-and-spine network, and 8 to 15 on a random graph with three million links.

## How good the schedule for everyone is
On a tree with one starting node it's the best possible: each node serves the branch that needs longest first. With cycles or several starting nodes it may not be the best, which in general is NP-hard to find. Each round then has as many calls as it can, and favors the receivers that have most beyond them.

Where nodes tie, as on the rim of a wheel, both kinds of plan choose as if the nodes had been numbered at random, though the same input always gives the same plan. So numbering your machines in regular blocks or steps does about as well as numbering them at random. That's only tested, on the networks listed below. It isn't promised that no numbering is ever unlucky, or that a plan is near the best.

The lower bound allows for doubling, for distance, and for trees that only one node can serve. It can be far below the best schedule, as when two hubs share all their neighbors.

Planning for a million nodes takes under a second on a tree or a grid with one starting node. It takes about 4 seconds on a random graph with three million links, and up to about 6 on such a graph or a grid when half the nodes start with the item. More links take longer, such as 18 seconds for 21 million.

## What's proved
These hold for every graph and every list of nodes. For `plan_for`, the barred nodes and their links count as not being there, and a canary counts as wanted.

Of both `plan` and `plan_for`:
- They finish and never panic, and the same goes for `Graph.new`. Its node count is a `Size`, so passing a negative one panics in your own code.
- All three refuse input just when it names a node that isn't there, and the `NoSuchNode` holds such a node. The graph has just the links that you gave it.
- No node sends before it has received, calls a node that isn't its neighbor, or takes part in two calls in a round. No round is empty.
- No schedule serves the same nodes in fewer rounds than `lower_bound`.
- `lower_bound` is at least the distance to the farthest node that has to be served. It's also at least the rounds that it would take if the nodes that have the item doubled in every round.
- On a tree with one starting node, `broadcast` has exactly `lower_bound` rounds, so no schedule is shorter. A graph counts as a tree if that node can reach no cycle.
- `gather` is `broadcast` in reverse, and loses no result. Each node that was sent the item reports once, after all those that report to it, and every result ends at a starting node.

Of `plan`:
- Every reachable node that lacks the item receives it exactly once, and no other node does.
- `unreached` lists, in order, just the nodes that have no path from a starting node.
- Given the rounds before it, each round has as many calls as it could.
- Each round also favors the urgent nodes: it never leaves one waiting that it could have served in place of a less urgent one. A node's branch is all that lies beyond it, with each node joined to a nearest starting node by one shortest path. The more rounds its branch needs, the more urgent it is. The larger branch wins a tie, unless no node has a choice of whom to hear from.

Of `plan_for`:
- No barred node is in a call.
- Every wanted node that can be reached, and lacks the item, receives it exactly once.
- Any other node receives at most once, and only if it passes the item on. `relays` lists just those that do, in order, and none is a starting node.
- `unreached` lists, in order, just the wanted nodes that are barred or have no path from a starting node.
- A sender makes its calls in consecutive rounds, beginning as soon as it has the item.
- `broadcast` has no more rounds than `plan` gives without the barred nodes.

Of a canary, compared with the plan in which it's an ordinary wanted node:
- It never receives later. That it receives any sooner is only tested.
- Who calls whom is the same, and so are `relays`, `unreached` and `lower_bound`.
- The plan has at most one round more.

The claims are on `plan`, `plan_for` and `Graph.new`, and in proved.stet. The words that they use are defined in rules.stet, and urgency in forest.stet and branches.stet.

**Where the proofs stop.** With cycles or several starting nodes, a plan may be much longer than the best, and `lower_bound` much lower. The proofs suppose that memory doesn't run out, and say nothing of how long planning takes. They rely on the standard library's claims, which aren't all proved, such as that a sort asks for the keys of its own items alone.

**Also checked on every call.** `plan` checks the rules on sending and receiving before it returns, and would panic if one were broken. It's proved that the check accepts just the schedules that keep them, and that it always passes.

**Only tested.**
- Which shortest paths are used to measure urgency, and that repeating a link or a starting node doesn't change the plan, on drawn graphs of up to 300 nodes. The same graphs are used to compare each round with a plain version, and smaller ones with a search of every schedule.
- That the lower bound allows for a hub on a graph that isn't a tree, on one example.
- That complete graphs, rings, grids and hypercubes get the fewest rounds, on one example each.
- That orderly numbers do about as well as random ones, on two kinds of network. Both are also drawn in other sizes, with numbers that go in steps of any size or at random.
  - K hubs share P sites, each of which has a router for each hub and a server behind them. K is 2, 3, 4 or 8, P is anything from 8 to 1,000, and the routers are numbered hub by hub or site by site. The rounds are at most P / K, rounded up, plus 15 with the servers wanted, or plus 25 for everyone.
  - A wheel of 1,001 nodes takes at most 65 rounds in either kind of plan, whatever steps its rim is numbered in.
- That planning is quick enough for a million nodes, on several shapes, and that its time doesn't grow with the square of the size on drawn networks of racks that share hubs. No limit on time is proved, so some other shape may be slower. The times above were measured by hand.
- That spines and hubs share the work for chosen nodes, on those hubs and a few other networks, some also renumbered at random. That wanted nodes which are all linked use no relay, and that the bound for chosen nodes allows for a hub, on one example each.
- That the order of the wanted and barred nodes, and repeats, change nothing, on drawn graphs of up to 300 nodes. Those plans are also played out against the rules, and the bounds of smaller ones are compared with a search of every schedule.
- That barring nodes keeps the other links in their order. That order breaks ties in `plan`, so the comparison with `plan` above relies on it.
- That a canary's calls move as far ahead as is allowed, and that the others keep their order, against a plain version on drawn graphs of up to 300 nodes. On drawn trees of 10 nodes with one start, a search of every schedule finds none that's as short and serves the canary sooner.
- That a program which uses the package can be released, on the three examples above and one that takes any input. A release proves the claims that it relies on again, which takes about half a minute the first time.
- The wording of a `NoSuchNode`'s message.
