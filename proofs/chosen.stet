// Why a plan for chosen nodes keeps the rules as rules.stet words them. Here `graph` and `starts`
// are what's left without the barred nodes.

part of chosen

spec fn flags(wanted: [Int], is_wanted: [Bool]) -> Bool {
  (every node in wanted { 0 <= node < is_wanted.size })
    and every node, flag in is_wanted { flag == wanted.has(node) }
}

spec fn ends_at_the_wanted(forest: Forest, is_wanted: [Bool]) -> Bool {
  is_wanted.size == forest.depth.size and every node, depth in forest.depth {
    if depth > 0 and forest.children[node].is_empty() { is_wanted[node] }
  }
}

proof fn keeps_the_shortest_paths(
  graph: Graph,
  starts: [Int],
  is_wanted: [Bool],
  forest: Forest,
  shortest: [List<Call>],
  kept: Routes,
) {
  require forest.spans(graph, starts), trees.calls_every_child(forest, shortest)
  require kept.delivers(graph, starts, is_wanted), kept.is_taken_from(shortest, is_wanted)
  claim kept.forest.is_cut_from(forest)

  prove every node, depth in kept.forest.depth {
    if depth >= 0 { depth == forest.depth[node] }
  } by {
    is_as_deep(forest, kept.forest, node)
  }
}

proof fn is_as_deep(forest: Forest, kept: Forest, node: Int) {
  require kept.depth.size == forest.depth.size, 0 <= node < kept.depth.size, kept.depth[node] >= 0
  require every other, depth in kept.depth {
    if depth >= 0 {
      kept.parent[other] == forest.parent[other] and forest.depth[other] >= 0
    }
  }

  decreases kept.depth[node]
  claim kept.depth[node] == forest.depth[node]

  if kept.depth[node] > 0 { is_as_deep(forest, kept, kept.parent[node]) }
}

proof fn informs_the_goal(
  graph: Graph,
  starts: [Int],
  wanted: [Int],
  is_wanted: [Bool],
  forest: Forest,
  rival: [List<Call>],
) {
  require forest.spans(graph, starts), rules.serves(graph, starts, wanted, rival)
  require flags(wanted, is_wanted), is_wanted.size == forest.depth.size
  claim every node in forest.order {
    if forest.depth[node] == 0 or is_wanted[node] {
      rules.has_item(starts, rival, rival.size, node)
    }
  }

  claim forest.order.count(node => forest.depth[node] == 0 or is_wanted[node])
    <= forest.order.count(node => rules.has_item(starts, rival, rival.size, node))

  reaches_the_reachable(graph, starts, forest)
}

proof fn nothing_beats_the_bound(
  graph: Graph,
  starts: [Int],
  wanted: [Int],
  is_wanted: [Bool],
  forest: Forest,
  branches: Branches,
  kept: Routes,
  by_doubling: Int,
  by_bottleneck: Int,
) {
  spec goal = forest.order.count(node => forest.depth[node] == 0 or is_wanted.get(node) == true)

  require forest.spans(graph, starts), branches.measures(graph, forest)
  require flags(wanted, is_wanted), is_wanted.size == forest.depth.size
  require kept.forest.is_cut_from(forest), ends_at_the_wanted(kept.forest, is_wanted)
  require bounds.is_doubling_bound(forest, goal, by_doubling)
  require bounds.is_bottleneck_bound(kept.forest, kept.branches, branches.hangs, by_bottleneck)

  claim every rival: List<List<Call>> {
    if rules.serves(graph, starts, wanted, rival) { rival.size >= max(by_doubling, by_bottleneck) }
  } by {
    informs_the_goal(graph, starts, wanted, is_wanted, forest, rival)

    bounds.no_schedule_beats_doubling(graph, starts, forest, goal, by_doubling, rival)
    bounds.no_schedule_beats_bottleneck(
      graph, starts, forest, branches, kept.forest, kept.branches, by_bottleneck, rival,
    )
  }
}

proof fn bound_is_of_use(
  graph: Graph,
  starts: [Int],
  wanted: [Int],
  is_wanted: [Bool],
  forest: Forest,
  branches: Branches,
  kept: Routes,
  by_doubling: Int,
  rounds: Int,
) {
  spec goal = forest.order.count(node => forest.depth[node] == 0 or is_wanted.get(node) == true)

  require forest.spans(graph, starts), branches.measures(graph, forest), flags(wanted, is_wanted)
  require kept.delivers(graph, starts, is_wanted), kept.forest.is_cut_from(forest)
  require 0 <= by_doubling <= rounds, bounds.most_informed_after(forest, by_doubling) >= goal
  require every node in kept.forest.order {
    kept.forest.depth[node] <= rounds
      and bounds.leaves_time_for(kept.forest, kept.branches, branches.hangs, node, rounds)
  }

  claim rules.allows_for_distance(graph, starts, wanted, rounds)
  claim rules.allows_for_doubling(graph, starts, wanted, rounds)
  claim if branches.all_hang(forest) { kept.rounds.size <= rounds } by {
    prove every node in kept.forest.order { forest.order.has(node) }
    bounds.is_exact_on_trees(kept.forest, kept.branches, branches.hangs, rounds)
  }

  bounds.covers_doubling(graph, starts, wanted, forest, by_doubling, rounds)
  reaches_the_reachable(graph, starts, forest)

  // So the bound, which covers the depth of each node that's kept, covers each wanted node's.
  prove every node in wanted { forest.depth[node] < 0 or kept.forest.order.has(node) }
  bounds.covers_distance(graph, starts, wanted, forest, rounds)
}

proof fn delivery_keeps_the_rules(
  graph: Graph,
  starts: [Int],
  wanted: [Int],
  is_wanted: [Bool],
  best: Routes,
  relays: [Int],
) {
  require best.delivers(graph, starts, is_wanted), flags(wanted, is_wanted), rules.is_rising(relays)
  require every node: Int {
    relays.has(node)
      == (0 <= node < is_wanted.size and best.forest.depth[node] > 0 and not is_wanted[node])
  }

  claim rules.serves(graph, starts, wanted, best.rounds)
    and rules.wastes_no_copy(wanted, best.rounds)
  claim rules.lists_the_relays(wanted, best.rounds, relays)
}

proof fn unreached_are_listed(
  graph: Graph,
  starts: [Int],
  wanted: [Int],
  is_wanted: [Bool],
  forest: Forest,
  unreached: [Int],
) {
  require forest.spans(graph, starts), flags(wanted, is_wanted), is_wanted.size == forest.depth.size
  require rules.is_rising(unreached),
    every node: Int {
      unreached.has(node) == (0 <= node < forest.depth.size and forest.depth[node] < 0)
    }

  // This follows from the line above. The prover sees that in the package's own folder, but not in
  // a caller's release.
  require every node in unreached { 0 <= node < is_wanted.size }
  claim rules.lists_the_unreached(graph, starts, wanted, unreached.filter(node => is_wanted[node]))

  reaches_the_reachable(graph, starts, forest)
}

proof fn everyone_includes_the_wanted(graph: Graph, starts: [Int], wanted: [Int]) {
  claim every rounds: List<List<Call>> {
    if rules.is_schedule(graph, starts, rounds) { rules.serves(graph, starts, wanted, rounds) }
  } by {
    serves_the_reachable(graph, starts, rounds)
  }
}

pub proof fn same_calls_serve_without_waste(
  graph: Graph,
  starts: [Int],
  wanted: [Int],
  usual: [List<Call>],
  moved: [List<Call>],
  relays: [Int],
) {
  require serves_without_waste(graph, starts, wanted, usual, relays),
    rules.has_same_calls(moved, usual)

  // These are what `canaries.keeps_time` says. They're spelled out because a caller's release
  // can't draw them from it here.
  require rules.sends_after_receiving(starts, moved), rules.has_one_call_at_a_time(moved)
  require rules.never_repeats(starts, moved), rules.keeps_calling(moved)
  require every calls in moved { not calls.is_empty() }
  claim serves_without_waste(graph, starts, wanted, moved, relays)

  prove every calls in moved {
    every call in calls { rules.has_call(usual, call.from, call.to) }
  }

  prove every calls in usual {
    every call in calls { rules.has_call(moved, call.from, call.to) }
  }
}
