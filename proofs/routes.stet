// Why the calls that are kept form a forest with every wanted node that can be reached.

part of routes

// No node is called in a round in which it sends, or in a later one.
spec fn are_in_causal_order(node_count: Int, rounds: [List<Call>]) -> Bool {
  every round, calls in rounds {
    every call in calls {
      0 <= call.from < node_count
        and 0 <= call.to < node_count
        and every later in round..rounds.size { not rules.is_called(rounds[later], call.from) }
    }
  }
}

spec fn needs_it(is_wanted: [Bool], links: [(Int, Int)], node: Int) -> Bool {
  0 <= node < is_wanted.size and (is_wanted[node] or any link in links { link.0 == node })
}

spec fn marks_the_needed(is_wanted: [Bool], links: [(Int, Int)], is_needed: [Bool]) -> Bool {
  is_needed.size == is_wanted.size
    and every node, flag in is_needed { flag == needs_it(is_wanted, links, node) }
}

spec fn are_needed(is_wanted: [Bool], rounds: [List<Call>], links: [(Int, Int)]) -> Bool {
  every link in links {
    has_call(rounds, link.0, link.1) and needs_it(is_wanted, links, link.1)
  }
}

spec fn is_kept_if_needed(is_wanted: [Bool], links: [(Int, Int)], call: Call) -> Bool {
  if needs_it(is_wanted, links, call.to) { links.has((call.from, call.to)) }
}

spec fn has_the_needed(
  is_wanted: [Bool],
  rounds: [List<Call>],
  first: Int,
  links: [(Int, Int)],
) -> Bool {
  every round, calls in rounds {
    if round >= first {
      every call in calls { is_kept_if_needed(is_wanted, links, call) }
    }
  }
}

// Whether `links` are the needed calls of a schedule, `kept` is their graph, and `forest` spans it.
spec fn is_cut(
  graph: Graph,
  starts: [Int],
  is_wanted: [Bool],
  rounds: [List<Call>],
  links: [(Int, Int)],
  kept: Graph,
  forest: Forest,
) -> Bool {
  is_wanted.size == graph.neighbors.size
    and kept.neighbors.size == graph.neighbors.size
    and rules.is_feasible(graph, starts, rounds)
    and rules.never_repeats(starts, rounds)
    and are_needed(is_wanted, rounds, links)
    and has_the_needed(is_wanted, rounds, 0, links)
    and forest.spans(kept, starts)
    and every a: Int {
      every b: Int {
        kept.has_link(a, b) == (a != b and (links.has((a, b)) or links.has((b, a))))
      }
    }
}

// If the call went the other way, the parent would have heard from both its parent and its child.
proof fn parent_was_the_caller(
  graph: Graph,
  starts: [Int],
  is_wanted: [Bool],
  rounds: [List<Call>],
  links: [(Int, Int)],
  kept: Graph,
  forest: Forest,
  node: Int,
) {
  require is_cut(graph, starts, is_wanted, rounds, links, kept, forest)
  require 0 <= node < forest.depth.size, forest.depth[node] > 0
  decreases forest.depth[node]
  claim links.has((forest.parent[node], node))

  spec parent = forest.parent[node]
  if links.has((node, parent)) {
    parent_was_the_caller(graph, starts, is_wanted, rounds, links, kept, forest, parent)
    bounds.has_one_caller(starts, rounds, node, forest.parent[parent], parent)
  }
}

proof fn reaches_the_needed(
  graph: Graph,
  starts: [Int],
  is_wanted: [Bool],
  rounds: [List<Call>],
  links: [(Int, Int)],
  kept: Graph,
  forest: Forest,
  done: Int,
) {
  require is_cut(graph, starts, is_wanted, rounds, links, kept, forest), 0 <= done <= rounds.size
  decreases done
  claim every node, depth in forest.depth {
    if has_item(starts, rounds, done, node) and needs_it(is_wanted, links, node) { depth >= 0 }
  }

  if done > 0 {
    reaches_the_needed(graph, starts, is_wanted, rounds, links, kept, forest, done - 1)
    prove every call in rounds[done - 1] {
      if needs_it(is_wanted, links, call.to) { forest.depth[call.to] >= 0 }
    } by {
      prove links.has((call.from, call.to)) and graph.has_link(call.to, call.from)
      prove kept.has_link(call.from, call.to)
    }
  }
}

proof fn forest_has_the_links(
  graph: Graph,
  starts: [Int],
  is_wanted: [Bool],
  rounds: [List<Call>],
  links: [(Int, Int)],
  kept: Graph,
  forest: Forest,
) {
  require is_cut(graph, starts, is_wanted, rounds, links, kept, forest)
  claim every node, depth in forest.depth {
    if is_wanted[node] and has_item(starts, rounds, rounds.size, node) { depth >= 0 }
  }

  claim every node, depth in forest.depth {
    if depth > 0 {
      has_call(rounds, forest.parent[node], node)
        and (is_wanted[node] or not forest.children[node].is_empty())
    }
  }

  reaches_the_needed(graph, starts, is_wanted, rounds, links, kept, forest, rounds.size)
  prove every link in links {
    0 <= link.1 < forest.depth.size
      and 0 <= link.0 < forest.depth.size
      and forest.children[link.0].has(link.1)
  } by {
    parent_was_the_caller(graph, starts, is_wanted, rounds, links, kept, forest, link.1)
    bounds.has_one_caller(starts, rounds, link.0, forest.parent[link.1], link.1)
  }

  prove every node, depth in forest.depth {
    if depth > 0 { links.has((forest.parent[node], node)) }
  }
}

proof fn routes_deliver(
  graph: Graph,
  starts: [Int],
  is_wanted: [Bool],
  rounds: [List<Call>],
  kept: Graph,
  routes: Routes,
) {
  require kept.neighbors.size == graph.neighbors.size, routes.forest.spans(kept, starts)
  require rules.is_schedule(graph, starts, rounds), routes.is_taken_from(rounds, is_wanted)
  require rules.is_schedule(kept, starts, routes.rounds), rules.never_repeats(starts, routes.rounds)
  require trees.calls_every_child(routes.forest, routes.rounds), rules.keeps_calling(routes.rounds)
  require every calls in routes.rounds { not calls.is_empty() }
  require every node, depth in routes.forest.depth {
    if is_wanted[node] and has_item(starts, rounds, rounds.size, node) { depth >= 0 }
  }

  claim routes.delivers(graph, starts, is_wanted)

  spec forest = routes.forest
  prove every calls in routes.rounds {
    every call in calls { graph.has_link(call.to, call.from) }
  } by {
    prove has_call(rounds, call.from, call.to)
  }

  serves_the_reachable(graph, starts, rounds)
  prove every node, depth in forest.depth {
    if depth > 0 and not is_wanted[node] {
      any calls in routes.rounds { rules.sends(calls, node) }
    }
  } by {
    prove has_call(routes.rounds, node, forest.children[node][0])
  }
}

pub proof fn serves_the_reachable(graph: Graph, starts: [Int], rounds: [List<Call>]) {
  require rules.leaves_nobody_out(graph, starts, rounds)
  claim every node: Int {
    if rules.is_reachable(graph, starts, node) { has_item(starts, rounds, rounds.size, node) }
  }

  prove every path: List<Int> {
    if rules.is_path(graph, starts, path) {
      has_item(starts, rounds, rounds.size, path[path.size - 1])
    }
  }
}
