// What follows from the claims on `plan` and `plan_for`. This file is only here for its proofs.

part proofs/shapes

import ./forest { Forest, reaches_the_reachable }
import ./graph { Graph }
import ./rules { has_item, is_called, sends }
import ./schedule { Call }
import ./spread

pub proof fn every_reachable_node_is_served(
  graph: Graph,
  starts: [Int],
  rounds: [List<Call>],
  path: [Int],
) {
  require rules.leaves_nobody_out(graph, starts, rounds), rules.is_path(graph, starts, path)
  claim every node in path { has_item(starts, rounds, rounds.size, node) }
}

pub proof fn no_node_receives_twice(starts: [Int], rounds: [List<Call>], node: Int) {
  require rules.never_repeats(starts, rounds), rules.has_one_call_at_a_time(rounds)
  claim every round, calls in rounds {
    every i, call in calls {
      if call.to == node {
        not starts.has(node)
          and (every j in 0..i { calls[j].to != node })
          and every earlier in 0..round { not is_called(rounds[earlier], node) }
      }
    }
  }
}

pub proof fn gathering_is_sound(
  graph: Graph,
  starts: [Int],
  rounds: [List<Call>],
  gather: [List<Call>],
) {
  require rules.is_feasible(graph, starts, rounds), rules.never_repeats(starts, rounds)
  require rules.is_reversal(rounds, gather)
  claim rules.follows_links(graph, gather) and rules.has_one_call_at_a_time(gather)
  claim rules.loses_no_result(starts, gather)

  // Each node that was sent the item reports back.
  claim every calls in rounds {
    every call in calls {
      any turned in gather { sends(turned, call.to) }
    }
  }

  spec last = rounds.size - 1
  prove every round, calls in gather {
    calls.size == rounds[last - round].size and every i, call in calls {
      call.from == rounds[last - round][i].to and call.to == rounds[last - round][i].from
    }
  }
}

// One of the usual definitions of a tree. The start may be given more than once.
pub proof fn no_cycle_makes_a_tree(graph: Graph, starts: [Int]) {
  require every start in starts { start == starts[0] }
  require rules.reaches_no_cycle(graph, starts)
  claim rules.is_tree(graph, starts)

  prove every a: List<Int> {
    every b: List<Int> {
      if rules.is_path(graph, starts, a)
          and rules.is_path(graph, starts, b)
          and a[a.size - 1] == b[b.size - 1] {
        a == b
      }
    }
  } by {
    paths_stay_together(graph, starts, a, b, 1)
  }
}

// The other usual definition: it's connected, and has one link fewer than it has nodes. This goes
// all the way from the user's links to the plan, so it doesn't rest on what `is_tree` says.
pub proof fn a_tree_gets_the_fewest_rounds(
  node_count: Size,
  links: [(Int, Int)],
  start: Int,
  rival: List<List<Call>>,
) {
  require links.size == node_count - 1, 0 <= start < node_count
  require every link in links { 0 <= link.0 < node_count and 0 <= link.1 < node_count }

  spec tree = Graph.new(node_count, links)
  spec plan = spread.plan(tree, [start])

  // The proof needs the forest that `plan` grew. That call returns unless memory runs out.
  claim if Forest.grow(tree, [start]) returns _ and plan.unreached.is_empty() {
    if rules.is_schedule(tree, [start], rival) { plan.broadcast.size <= rival.size }
  }

  if Forest.grow(tree, [start]) returns forest and plan.unreached.is_empty() {
    reaches_the_reachable(tree, [start], forest)
    forest_has_every_link(tree, links, start, forest)
    forest_is_a_tree(tree, [start], forest)
  }
}

// The canary may be among the wanted nodes already. If not, it's added for the usual plan.
pub proof fn a_canary_only_changes_the_times(
  graph: Graph,
  starts: [Int],
  wanted: [Int],
  barred: [Int],
  canary: Int,
  all_wanted: [Int],
) {
  require all_wanted == if wanted.has(canary) { wanted } else { wanted + [canary] }
  require every node in starts + all_wanted + barred { graph.has_node(node) }

  spec early = spread.plan_for(graph, starts, wanted, barred, canary)
  spec usual = spread.plan_for(graph, starts, all_wanted, barred)

  claim rules.is_no_later(canary, early.broadcast, usual.broadcast)
  claim rules.has_same_calls(early.broadcast, usual.broadcast)
  claim early.relays == usual.relays
    and early.unreached == usual.unreached
    and early.lower_bound == usual.lower_bound

  // The other nodes aren't kept waiting long.
  claim early.broadcast.size <= usual.broadcast.size + 1
}
