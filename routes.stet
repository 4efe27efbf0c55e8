// Cuts a schedule for everyone down to one for the wanted nodes.

part proofs/routes

import ./bounds
import ./branches { Branches }
import ./forest { Forest, reaches_the_served }
import ./graph { Graph }
import ./rules { has_call, has_item }
import ./schedule { Call }
import ./trees

// The ways by which the item comes to the wanted nodes, and the quickest schedule along them.
pub type Routes {
  // It has the starts, the wanted nodes that they reach, and the relays between them.
  pub readonly forest: Forest,
  pub readonly branches: Branches,
  pub readonly rounds: List<List<Call>>,
}
  claim @branches.knows_needs(@forest)
    and trees.is_need_of_a_start(@forest, @branches, @rounds.size)
    and trees.takes_turns(@forest, @branches.longest_first, @rounds)
    and trees.calls_every_child(@forest, @rounds)

// Keeps the calls of `rounds` that lead to a wanted node. They form trees, which are scheduled
// afresh. That closes the gaps that the other calls leave, and never takes more rounds.
pub fn Routes.along(
  graph: Graph,
  starts: [Int],
  is_wanted: [Bool],
  rounds: [List<Call>],
) -> Routes {
  proved require is_wanted.size == graph.node_count()
  proved require every start in starts { graph.has_node(start) }
  proved require rules.is_schedule(graph, starts, rounds) and rules.never_repeats(starts, rounds)
  claim never panics
  claim terminates
  claim result.delivers(graph, starts, is_wanted)
  claim result.is_taken_from(rounds, is_wanted)
  claim result.rounds.size <= rounds.size

  links = needed_links(is_wanted, rounds)
  kept = Graph.new(graph.node_count(), links) catch _ {
    panic("a call names a node that isn't in the graph")
  }

  forest = Forest.grow(kept, starts)
  branches = Branches.measure(kept, forest)
  proof forest_has_the_links(graph, starts, is_wanted, rounds, links, kept, forest)
  proof bounds.no_schedule_beats_its_forest(graph, starts, forest, branches, rounds)

  routes = Routes { forest, branches, rounds: trees.serve_longest_first(forest, branches) }
  proof routes_deliver(graph, starts, is_wanted, rounds, kept, routes)
  routes
}

// The sender and receiver of each call that leads to a wanted node.
fn needed_links(is_wanted: [Bool], rounds: [List<Call>]) -> List<(Int, Int)> {
  proved require are_in_causal_order(is_wanted.size, rounds)
  claim never panics
  claim are_needed(is_wanted, rounds, result) and has_the_needed(is_wanted, rounds, 0, result)

  var is_needed = copy is_wanted, links = List<(Int, Int)>()
  for round, calls in reverse rounds {
    invariant marks_the_needed(is_wanted, links, is_needed) and are_needed(is_wanted, rounds, links)

    // No call that's needed has been missed in the later rounds.
    invariant has_the_needed(is_wanted, rounds, round, links)

    for at, call in calls {
      invariant has_the_needed(is_wanted, rounds, round + 1, links)
      invariant every i in 0..at { is_kept_if_needed(is_wanted, links, calls[i]) }

      if is_needed[call.to] {
        is_needed[call.from] = true
        links.push((call.from, call.to))
      }
    }
  }

  links.reversed()
}

// Whichever has fewer rounds, or failing that, fewer relays.
pub fn Routes.or_better(take self, take other: Routes) -> Routes {
  claim never panics
  claim identical(result, old self) or identical(result, old other)
  claim result.rounds.size == min((old self).rounds.size, (old other).rounds.size)

  is_better = (other.rounds.size, other.forest.order.size) < (@rounds.size, @forest.order.size)
  if is_better { other } else { self }
}

// The nodes that are sent the item without wanting it, in order.
pub fn Routes.relays(self, is_wanted: [Bool]) -> List<Int> {
  proved require is_wanted.size == @forest.depth.size
  claim never panics
  claim every node: Int {
    result.has(node)
      == (0 <= node < is_wanted.size and @forest.depth[node] > 0 and not is_wanted[node])
  }

  claim every i in 1..result.size { result[i - 1] < result[i] }

  var nodes = List<Int>()
  for node, depth in @forest.depth {
    if depth > 0 and not is_wanted[node] { nodes.push(node) }
  }

  nodes
}

// Whether the rounds keep the rules, and bring the item to just the nodes of the forest. Those are
// the wanted nodes that can be reached, and others that pass it on.
pub spec fn Routes.delivers(self, graph: Graph, starts: [Int], is_wanted: [Bool]) -> Bool {
  @forest.depth.size == graph.neighbors.size
    and is_wanted.size == graph.neighbors.size
    and rules.is_feasible(graph, starts, @rounds)
    and rules.never_repeats(starts, @rounds)
    and rules.keeps_calling(@rounds)
    and (every calls in @rounds { not calls.is_empty() })
    and every node, depth in @forest.depth {
      (depth == 0) == starts.has(node)
        and (depth >= 0) == has_item(starts, @rounds, @rounds.size, node)
        and (if is_wanted[node] and rules.is_reachable(graph, starts, node) { depth >= 0 })
        and if depth > 0 and not is_wanted[node] {
          any calls in @rounds { rules.sends(calls, node) }
        }
    }
}

// Whether each link of the forest was one of those calls, and each of its leaves is wanted.
pub spec fn Routes.is_taken_from(self, rounds: [List<Call>], is_wanted: [Bool]) -> Bool {
  is_wanted.size == @forest.depth.size and every node, depth in @forest.depth {
    if depth > 0 {
      has_call(rounds, @forest.parent[node], node)
        and (is_wanted[node] or not @forest.children[node].is_empty())
    }
  }
}
