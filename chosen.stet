// The search behind `plan_for`, which settles who calls whom, and the limit on what a canary may
// cost. Here `graph` and `starts` are what's left without the barred nodes, and `wanted` includes
// any canary.

part proofs/chosen

import ./bounds
import ./branches { Branches }
import ./forest { Forest, reaches_the_reachable }
import ./graph { Graph }
import ./routes { Routes, serves_the_reachable }
import ./rules
import ./schedule { Call }
import ./sharing
import ./spread
import ./trees

// A plan for chosen nodes, before any call is moved for a canary.
pub data Draft {
  routes: Routes,
  lower_bound: Int,
  relays: List<Int>,
  unreached: List<Int>,
  // Whether there's only one start, and all that it reaches is a tree.
  is_one_tree: Bool,
  // The rounds of the plan for everyone, if the search made that plan. It's slow to make again.
  rounds_for_everyone: Int?,
}

// Works out the lower bound, picks the best of three plans, and lists its relays.
pub fn draft_for(graph: Graph, starts: [Int], wanted: [Int]) -> Draft {
  proved require every node in starts + wanted { graph.has_node(node) }
  claim never panics
  claim terminates
  claim result.routes.forest.depth.size == graph.node_count()
    and every node, depth in result.routes.forest.depth { (depth == 0) == starts.has(node) }

  claim serves_without_waste(graph, starts, wanted, result.routes.rounds, result.relays)
  claim rules.lists_the_unreached(graph, starts, wanted, result.unreached)
  claim is_useful_bound(graph, starts, wanted, result.lower_bound)
  claim if rules.is_tree(graph, starts) and rules.has_at_most_one_start(starts) {
    result.is_one_tree
  }

  claim if rules.is_tree(graph, starts) { result.routes.rounds.size == result.lower_bound }
  claim if result.is_one_tree { result.routes.rounds.size == result.lower_bound }
  claim if result.rounds_for_everyone is some(rounds) { result.routes.rounds.size <= rounds }
  claim if spread.plan(graph, starts) returns everyone {
    result.routes.rounds.size <= everyone.broadcast.size
      and if result.rounds_for_everyone is some(rounds) { rounds == everyone.broadcast.size }
  }

  is_wanted = graph.flags_for(wanted)
  forest = Forest.grow(graph, starts)
  branches = Branches.measure(graph, forest)
  shortest = shortest_routes(graph, starts, is_wanted, forest, branches)
  lower_bound = lower_bound_for(graph, starts, wanted, is_wanted, forest, branches, shortest)
  (routes, rounds_for_everyone) =
    best_of_three(graph, starts, is_wanted, forest, shortest, lower_bound)
  relays = routes.relays(is_wanted)
  unreached = forest.unreached().filter(node => is_wanted[node])
  is_one_tree = starts.all(start => start == starts[0]) and trees.are_all_trees(forest, branches)

  proof delivery_keeps_the_rules(graph, starts, wanted, is_wanted, routes, relays)
  proof unreached_are_listed(graph, starts, wanted, is_wanted, forest, forest.unreached())
  proof everyone_includes_the_wanted(graph, starts, wanted)
  prove if rules.is_tree(graph, starts) { branches.all_hang(forest) } by {
    trees.tree_is_recognized(graph, starts, forest, branches)
  }

  Draft { routes, lower_bound, relays, unreached, is_one_tree, rounds_for_everyone }
}

// The most rounds that the plan may have once calls are moved for a canary. A tree with one start
// has to keep the fewest, and no other plan may have more than the one for everyone.
pub fn Draft.canary_limit(self, graph: Graph, starts: [Int]) -> Int {
  if @is_one_tree { return @lower_bound }
  @rounds_for_everyone else spread.plan(graph, starts).broadcast.size
}

// Tries three plans, and stops early at one that meets the lower bound. It returns the best, and
// the rounds of the plan for everyone if it came to that one.
fn best_of_three(
  graph: Graph,
  starts: [Int],
  is_wanted: [Bool],
  forest: Forest,
  take shortest: Routes,
  lower_bound: Int,
) -> (Routes, Int?) {
  proved require forest.spans(graph, starts) and shortest.delivers(graph, starts, is_wanted)
  claim never panics
  claim terminates
  claim result.0.delivers(graph, starts, is_wanted)
  claim result.0.rounds.size <= (old shortest).rounds.size
  claim result.0.rounds.size <= (result.1 else lower_bound)
  claim if result.1 is some(rounds) and spread.plan(graph, starts) returns everyone {
    rounds == everyone.broadcast.size
  }

  // 1. The shortest paths. On a tree, there are no others.
  if shortest.rounds.size <= lower_bound { return (shortest, none) }

  // 2. Relays that stand side by side share the work.
  shared = sharing.share_the_work(graph, starts, forest, is_wanted)
  best = shortest.or_better(Routes.along(graph, starts, is_wanted, shared))
  if best.rounds.size <= lower_bound { return (best, none) }

  // 3. The plan for everyone, less its needless calls. So choosing nodes never costs a round.
  everyone = spread.plan(graph, starts) catch _ { panic("a start isn't in the graph") }
  trimmed = Routes.along(graph, starts, is_wanted, everyone.broadcast)
  (best.or_better(trimmed), everyone.broadcast.size)
}

// The forest's paths to the wanted nodes.
fn shortest_routes(
  graph: Graph,
  starts: [Int],
  is_wanted: [Bool],
  forest: Forest,
  branches: Branches,
) -> Routes {
  proved require forest.spans(graph, starts) and branches.measures(graph, forest)
  proved require is_wanted.size == graph.node_count()
  claim never panics
  claim terminates
  claim result.delivers(graph, starts, is_wanted) and result.forest.is_cut_from(forest)
  claim ends_at_the_wanted(result.forest, is_wanted)

  rounds = trees.serve_longest_first(forest, branches)
  routes = Routes.along(graph, starts, is_wanted, rounds)
  proof keeps_the_shortest_paths(graph, starts, is_wanted, forest, rounds, routes)
  routes
}

// The same two bounds as in a plan for everyone, but counting only the wanted nodes and the
// shortest paths to them.
fn lower_bound_for(
  graph: Graph,
  starts: [Int],
  wanted: [Int],
  is_wanted: [Bool],
  forest: Forest,
  branches: Branches,
  shortest: Routes,
) -> Int {
  proved require forest.spans(graph, starts) and branches.measures(graph, forest)
  proved require flags(wanted, is_wanted) and shortest.delivers(graph, starts, is_wanted)
  proved require shortest.forest.is_cut_from(forest)
    and ends_at_the_wanted(shortest.forest, is_wanted)
  claim never panics
  claim terminates
  claim is_useful_bound(graph, starts, wanted, result)
  claim if branches.all_hang(forest) { shortest.rounds.size <= result }

  goal = forest.order.count(node => forest.is_start(node) or is_wanted[node])
  by_doubling = bounds.by_doubling(forest, goal)
  by_bottleneck = bounds.by_bottleneck(shortest.forest, shortest.branches, branches.hangs)
  lower_bound = max(by_doubling, by_bottleneck)

  proof bound_is_of_use(
    graph, starts, wanted, is_wanted, forest, branches, shortest, by_doubling, lower_bound,
  )
  proof nothing_beats_the_bound(
    graph, starts, wanted, is_wanted, forest, branches, shortest, by_doubling, by_bottleneck,
  )
  lower_bound
}

// Whether the rounds serve the wanted nodes by the rules, with just those relays.
pub spec fn serves_without_waste(
  graph: Graph,
  starts: [Int],
  wanted: [Int],
  rounds: [List<Call>],
  relays: [Int],
) -> Bool {
  rules.serves(graph, starts, wanted, rounds)
    and rules.never_repeats(starts, rounds)
    and rules.wastes_no_copy(wanted, rounds)
    and rules.lists_the_relays(wanted, rounds, relays)
    and rules.keeps_calling(rounds)
    and every calls in rounds { not calls.is_empty() }
}

// Whether no schedule serves the wanted nodes in fewer rounds, and the bound isn't trivially low.
pub spec fn is_useful_bound(graph: Graph, starts: [Int], wanted: [Int], bound: Int) -> Bool {
  (every rival: List<List<Call>> {
    if rules.serves(graph, starts, wanted, rival) { rival.size >= bound }
  })
    and bound >= 0
    and rules.allows_for_distance(graph, starts, wanted, bound)
    and rules.allows_for_doubling(graph, starts, wanted, bound)
}
