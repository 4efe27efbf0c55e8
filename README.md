# spread
This Stet package plans how to pass an item through a network when each node can call only one neighbor in a round. Copying a file across a cluster is the usual case, since it goes fastest when every host that has the file helps. You give the package a graph and the nodes that start with the item, and it tells you who calls whom in each round. It only makes the plan, so sending the item is up to your program.

## Planning for everyone
Make a program and add the package to it, where DIR is the path of this folder:

```sh
stet new app tool empty
cd app
stet add DIR local/spread
```

Put this in src/main.stet, and run it with `stet run`.

```stet
import local/spread

fn main() {
  // Five nodes, numbered from 0. Node 0 has a leaf, 1, and a longer branch, 2 to 3 to 4.
  graph = spread.Graph.new(5, [(0, 1), (0, 2), (2, 3), (3, 4)])
  plan = spread.plan(graph, [0])

  for round, calls in plan.broadcast {
    for call in calls { Console.print("round {round + 1}: {call.from} calls {call.to}") }
  }

  Console.print("at least {plan.lower_bound} rounds, {plan.unreached.size} nodes out of reach")
}
```
```text
round 1: 0 calls 2
round 2: 0 calls 1
round 2: 2 calls 3
round 3: 3 calls 4
at least 3 rounds, 0 nodes out of reach
```

Links work both ways. If you name a node that isn't in the graph, `Graph.new` and both planning functions fail with `NoSuchNode`. The same input always gives the same plan, which has these fields:

| Field | What it holds |
|-|-|
| `broadcast` | It has the calls that spread the item, by round. Those in one round happen at the same time. |
| `gather` | It has the same calls backward, for collecting results. Each sender passes on its own result and all that it has been sent, so every result ends at the starting node that its item came from. |
| `lower_bound` | No schedule has fewer rounds. If `broadcast` has this many, it's the best possible. |
| `unreached` | It lists the nodes that no starting node can reach. They're in no call, and aren't an error. |

On a tree with one starting node, each node serves the branch that needs longest first, which takes the fewest rounds possible. On other graphs, each round has as many calls as it can, and favors the receivers that have most beyond them.

In this folder, `stet run demo/main.stet` runs a longer example, whose hosts have names.

## Sending to chosen nodes
`plan_for` also takes the nodes that want the item, and any that are barred. A barred node is in no call, even if it's a starting node or is wanted. Any other node may serve as a relay, and only gets a copy if it passes it on.

```stet
import local/spread

fn main() {
  // A ring of six. Nodes 1 and 3 want the item, but 1 mustn't be called.
  graph = spread.Graph.new(6, [(0, 1), (1, 2), (2, 3), (3, 4), (4, 5), (5, 0)])
  plan = spread.plan_for(graph, [0], wanted: [1, 3], barred: [1])

  for round, calls in plan.broadcast {
    for call in calls { Console.print("round {round + 1}: {call.from} calls {call.to}") }
  }

  Console.print("delete the copies on {plan.relays}, and {plan.unreached} didn't get one")
}
```
```text
round 1: 0 calls 5
round 2: 5 calls 4
round 3: 4 calls 3
delete the copies on [4, 5], and [1] didn't get one
```

Either list may be empty, and `barred` may be left out. Their order and any repeats change nothing. The result is a `ChosenPlan`, which has `broadcast` and `gather` as above, relays included, and these fields:

| Field | What it holds |
|-|-|
| `lower_bound` | No schedule serves the wanted nodes in fewer rounds, by any relays that aren't barred. |
| `relays` | It lists the nodes that are only sent the item to pass it on, by rising number. A starting node is never one. |
| `unreached` | It lists the wanted nodes that are barred, or that no starting node can reach, by rising number. |

On a tree with one starting node, this plan has the fewest rounds too. Elsewhere it's the best of three plans. One follows shortest paths, one shares the work among relays that stand side by side, and one is the plan for everyone without its needless calls. So it never has more rounds than `plan` would without the barred nodes.

## Serving a canary early
Give `plan_for` a `canary` to have one node get the item early, such as the host that tries a release while the copying goes on.

```stet
import local/spread

fn main() {
  // Node 0 serves 1 and 2, which have two hosts each. Host 6 would otherwise be last, in round 4.
  graph = spread.Graph.new(7, [(0, 1), (0, 2), (1, 3), (1, 4), (2, 5), (2, 6)])
  plan = spread.plan_for(graph, [0], wanted: [3, 4, 5, 6], canary: 6)

  for round, calls in plan.broadcast {
    for call in calls { Console.print("round {round + 1}: {call.from} calls {call.to}") }
  }
}
```
```text
round 1: 0 calls 2
round 2: 0 calls 1
round 2: 2 calls 6
round 3: 1 calls 3
round 3: 2 calls 5
round 4: 1 calls 4
```

The canary counts as wanted, whether or not it's in that list. Each sender on its route makes the call that leads to it first, and all other calls keep their order. That can make the plan one round longer. A canary that's barred, out of reach or a starting node moves no call.

## What to watch for
- **With cycles or several starting nodes, a plan may be much longer than the best,** which is NP-hard to find in general. An extra node or link, such as a switch that reaches every host, may even cost rounds. `lower_bound` may also be far below the best, as when two hubs share all their neighbors.
- **A numbering can be unlucky.** Where nodes tie, the package chooses as if they had been numbered at random. So numbering your machines in regular blocks or steps does about as well as numbering them at random, but no better.
- **Many nodes may get a copy that they don't want.** `plan_for` doesn't seek the fewest relays, and on a large grid it can use hundreds for each wanted node.
- **A canary may gain nothing.** Who calls whom is the same as if it were an ordinary wanted node, so its route needn't be the shortest. Its calls also move only as far ahead as two promises allow: a tree with one starting node gets the fewest rounds, and no plan has more than `plan` would without the barred nodes. So a canary can wait many rounds to save the plan one.
- **A program that says `must terminate` or `must not panic` is refused a release,** because those lines don't accept the package's claims. Instead, write `claim terminates` and `claim never panics` in your own function that calls the package. A release proves those from the package's claims, which can take a minute the first time.

## How long planning takes
These times are for a million nodes. They were measured by hand, and depend on the machine.

| The network | `plan` | `plan_for`, with or without a canary |
|-|-|-|
| A tree with one starting node | under 1 second | up to about 1 second |
| Leaves and spines | about 1 second | 1 to 3 seconds |
| A random graph with three million links | 3 to 4 seconds | 6 to 15 seconds |

With half the nodes as starting nodes, `plan` takes up to about 6 seconds on a grid or that random graph. More links take longer, such as 18 seconds for 21 million.

## What's proved
These hold for every graph and every list of nodes. For `plan_for`, the barred nodes and their links count as not being there, and a canary counts as wanted.

Of both `plan` and `plan_for`:
- They finish and never panic, and the same goes for `Graph.new`. Its node count is a `Size`, so passing a negative one panics in your own code.
- All three refuse input just when it names a node that isn't there, and the `NoSuchNode` holds such a node. The graph has just the links that you gave it.
- No node sends before it has received, calls a node that isn't its neighbor, or takes part in two calls in a round. No round is empty.
- No schedule serves the same nodes in fewer rounds than `lower_bound`.
- `lower_bound` is at least the distance to the farthest node that has to be served. It's also at least the rounds that it would take if the nodes that have the item doubled in every round.
- On a tree with one starting node, `broadcast` has exactly `lower_bound` rounds, so no schedule is shorter. A graph counts as a tree if that node can reach no cycle.
- `gather` is `broadcast` in reverse, and loses no result. Each node that was sent the item reports once, after all those that report to it, and every result ends at a starting node.

Of `plan`:
- Every reachable node that lacks the item receives it exactly once, and no other node does.
- `unreached` lists, in order, just the nodes that have no path from a starting node.
- Given the rounds before it, each round has as many calls as it could.
- Each round also favors the urgent nodes: it never leaves one waiting that it could have served in place of a less urgent one. A node's branch is all that lies beyond it, with each node joined to a nearest starting node by one shortest path. The more rounds its branch needs, the more urgent it is. The larger branch wins a tie, unless no node has a choice of whom to hear from.

Of `plan_for`:
- No barred node is in a call.
- Every wanted node that can be reached, and lacks the item, receives it exactly once.
- Any other node receives at most once, and only if it passes the item on. `relays` lists just those that do, in order, and none is a starting node.
- `unreached` lists, in order, just the wanted nodes that are barred or have no path from a starting node.
- A sender makes its calls in consecutive rounds, beginning as soon as it has the item.
- `broadcast` has no more rounds than `plan` gives without the barred nodes.

Of a canary, compared with the plan in which it's an ordinary wanted node:
- It never receives later. That it receives any sooner is only tested.
- Who calls whom is the same, and so are `relays`, `unreached` and `lower_bound`.
- The plan has at most one round more.

The claims are on `plan`, `plan_for` and `Graph.new`, and in proved.stet. The words that they use are defined in rules.stet, and urgency in forest.stet and branches.stet.

The proofs suppose that memory doesn't run out. They rely on the standard library's claims, which aren't all proved, such as that a sort asks for the keys of its own items alone.

`plan` also checks the rules on sending and receiving on every call, and would panic if one were broken. It's proved that the check accepts just the schedules that keep them, and that it always passes.

## What's only tested
- **How short a plan is when the graph isn't a tree.** The tests show that familiar networks, such as rings and grids, get the fewest rounds, and that hubs and spines share the work. They try hubs and wheels under many numberings. That the lower bound allows for a busy hub on such graphs is only tested too.
- **How early a canary is served.** The tests compare its calls with those of a plain version, and on small trees with a search of every schedule.
- **How ties are broken.** That covers which shortest paths measure urgency, and that repeats in the input, or the order of the wanted and barred nodes, change nothing. It also covers that barring nodes keeps the other links in their order, which the comparison with `plan` above relies on.
- **How long planning takes.** The tests plan for a million nodes in several shapes, but some other shape may be slower.
- **That a program which uses the package can be released.** The tests release the three examples above, and a caller that takes any input.
- **Which node a refusal names when several are unknown,** and the wording of its message.
