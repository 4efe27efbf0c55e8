// Schedules who passes an item to whom, when each node can call only one neighbor in a round.

pub module

import ./bounds
import ./branches { Branches, favoring_fills_rounds, favors_by_urgency }
import ./canaries
import ./chosen
import ./forest { Forest, reaches_the_reachable, reaches_the_served }
import ./graph as graphs
import ./matching
import ./rules
import ./schedule
import ./trees

pub type Graph = graphs.Graph
pub type NoSuchNode = graphs.NoSuchNode
pub type Call = schedule.Call

pub data Plan {
  // The calls that spread the item, by round. Those in one round happen at the same time.
  broadcast: List<List<Call>>,
  // The broadcast run backward. If each node passes on its own result and all that it has been
  // sent, every result ends at a starting node.
  gather: List<List<Call>>,
  // No schedule has fewer rounds than this. If `broadcast` has this many, it's the best possible.
  lower_bound: Int,
  // The nodes that no starting node can reach, in order. They're in no call.
  unreached: List<Int>,
}

// A plan that only serves the wanted nodes.
pub data ChosenPlan {
  // The calls that spread the item, by round. Those in one round happen at the same time.
  broadcast: List<List<Call>>,
  // The broadcast run backward, relays included. If each node passes on its own result and all that
  // it has been sent, every result ends at a starting node.
  gather: List<List<Call>>,
  // No schedule serves the wanted nodes in fewer rounds than this, by any relays that aren't
  // barred.
  lower_bound: Int,
  // The nodes that are only sent the item so that they can pass it on, in order.
  relays: List<Int>,
  // The wanted nodes that are barred or that no starting node can reach, in order.
  unreached: List<Int>,
}

// Plans how to spread an item from `starts`, the nodes that have it, to all that they can reach.
pub fn plan(graph: Graph, starts: [Int]) -> Plan fails NoSuchNode {
  spec all_nodes = rules.all_nodes(graph)

  claim never panics
  claim terminates
  claim succeeds == every start in starts { graph.has_node(start) }
  claim if fails NoSuchNode(refusal) {
    starts.has(refusal.node)
      and not graph.has_node(refusal.node)
      and refusal.node_count == graph.node_count()
  }

  claim if succeeds {
    rules.is_schedule(graph, starts, result.broadcast)
      and rules.never_repeats(starts, result.broadcast)
  }

  claim if succeeds {
    every node: Int {
      is_served = rules.has_item(starts, result.broadcast, result.broadcast.size, node)
      result.unreached.has(node) == (graph.has_node(node) and not is_served)
    }
  }

  claim if succeeds {
    every node in 0..graph.node_count() {
      result.unreached.has(node) != rules.is_reachable(graph, starts, node)
    }
  }

  claim if succeeds {
    every i in 1..result.unreached.size { result.unreached[i - 1] < result.unreached[i] }
  }

  claim if succeeds { rules.is_reversal(result.broadcast, result.gather) }
  claim if succeeds {
    every rival: List<List<Call>> {
      if rules.is_schedule(graph, starts, rival) { rival.size >= result.lower_bound }
    }
  }

  // A bound of 0 would meet that claim, so this one says that it's of some use.
  claim if succeeds {
    result.lower_bound >= 0
      and rules.allows_for_distance(graph, starts, all_nodes, result.lower_bound)
      and rules.allows_for_doubling(graph, starts, all_nodes, result.lower_bound)
  }

  // So on a tree, no schedule uses fewer rounds.
  claim if succeeds and rules.is_tree(graph, starts) { result.broadcast.size == result.lower_bound }

  // No round is empty, or has fewer calls than it could have.
  claim if succeeds { rules.has_full_rounds(graph, starts, result.broadcast) }

  // Each round favors the receivers with most beyond them, on a breadth-first forest.
  claim if succeeds {
    any forest: Forest {
      any branches: Branches {
        forest.spans(graph, starts)
          and branches.measures(graph, forest)
          and branches.are_favored(graph, starts, forest, result.broadcast)
      }
    }
  }

  for start in starts {
    if not graph.has_node(start) {
      fail NoSuchNode { node: start, node_count: graph.node_count() }
    }
  }

  forest = Forest.grow(graph, starts)
  branches = Branches.measure(graph, forest)
  broadcast = if trees.are_all_trees(forest, branches) {
    trees.serve_longest_first(forest, branches)
  } else {
    by_urgency = branches.by_urgency(forest)
    rounds = matching.match_rounds(graph, starts, by_urgency)
    proof favors_by_urgency(graph, starts, forest, branches, by_urgency, rounds)
    rounds
  }

  proof favoring_fills_rounds(graph, starts, forest, branches, broadcast)

  // The claims show that this can't happen. It's here for a build that skips the proofs.
  if not schedule.is_broadcast(graph, starts, broadcast) { panic("the schedule breaks a rule") }
  proof reaches_the_served(graph, starts, forest, broadcast)
  proof reaches_the_reachable(graph, starts, forest)

  by_doubling = bounds.by_doubling(forest, forest.order.size)
  by_bottleneck = bounds.by_bottleneck(forest, branches, branches.hangs)
  lower_bound = max(by_doubling, by_bottleneck)
  proof bounds.covers_distance(graph, starts, all_nodes, forest, lower_bound)
  proof bounds.covers_doubling(graph, starts, all_nodes, forest, by_doubling, lower_bound)
  prove every rival: List<List<Call>> {
    if rules.is_schedule(graph, starts, rival) { rival.size >= lower_bound }
  } by {
    reaches_the_served(graph, starts, forest, rival)
    bounds.no_schedule_beats_doubling(graph, starts, forest, forest.order.size, by_doubling, rival)
    bounds.no_schedule_beats_bottleneck(
      graph, starts, forest, branches, forest, branches, by_bottleneck, rival,
    )
  }

  prove if rules.is_tree(graph, starts) { broadcast.size <= lower_bound } by {
    trees.tree_is_recognized(graph, starts, forest, branches)
    bounds.is_exact_on_trees(forest, branches, branches.hangs, lower_bound)
  }

  Plan {
    broadcast,
    gather: schedule.reversed(broadcast),
    lower_bound,
    unreached: forest.unreached(),
  }
}

// Plans how to bring an item from `starts` to the `wanted` nodes. A `barred` node is in no call,
// even if it's a start or is wanted. Any other node may serve as a relay.
//
// A `canary` is wanted too, and the calls that lead to it are made ahead of their senders' others.
// That can cost one round. They're moved less far if the plan would otherwise be longer than the
// one for everyone who isn't barred, or than the best possible on a tree with one start.
pub fn plan_for(
  graph: Graph,
  starts: [Int],
  wanted: [Int],
  barred: [Int] = [],
  canary: Int? = none,
) -> ChosenPlan fails NoSuchNode {
  // The claims' words for the code's `open`, `sources` and `targets`. Those are the graph and the
  // starts without the barred nodes, and the wanted nodes with the canary.
  spec spec_open = graph.without(barred)
  spec spec_sources = starts.filter(start => not barred.has(start))
  spec spec_targets = rules.with_canary(wanted, canary)
  spec given = starts + spec_targets + barred

  claim never panics
  claim terminates
  claim succeeds == every node in given { graph.has_node(node) }
  claim if fails NoSuchNode(refusal) {
    given.has(refusal.node)
      and not graph.has_node(refusal.node)
      and refusal.node_count == graph.node_count()
  }

  claim if succeeds {
    rules.serves(spec_open, spec_sources, spec_targets, result.broadcast)
      and rules.never_repeats(spec_sources, result.broadcast)
  }

  // Nobody sees the item who mustn't, or is left with a copy that isn't wanted or listed.
  claim if succeeds {
    rules.follows_links(graph, result.broadcast)
      and rules.keeps_off(barred, result.broadcast)
      and rules.wastes_no_copy(spec_targets, result.broadcast)
      and rules.lists_the_relays(spec_targets, result.broadcast, result.relays)
  }

  // Deleting the relays' copies never loses one that was there before.
  claim if succeeds {
    every relay in result.relays { not starts.has(relay) }
  }

  claim if succeeds {
    rules.lists_the_unreached(spec_open, spec_sources, spec_targets, result.unreached)
  }

  claim if succeeds {
    rules.keeps_calling(result.broadcast)
      and every calls in result.broadcast { not calls.is_empty() }
  }

  claim if succeeds { rules.is_reversal(result.broadcast, result.gather) }
  claim if succeeds {
    every rival: List<List<Call>> {
      if rules.serves(spec_open, spec_sources, spec_targets, rival) {
        rival.size >= result.lower_bound
      }
    }
  }

  claim if succeeds {
    result.lower_bound >= 0
      and rules.allows_for_distance(spec_open, spec_sources, spec_targets, result.lower_bound)
      and rules.allows_for_doubling(spec_open, spec_sources, spec_targets, result.lower_bound)
  }

  // With several starts, a canary may cost a round even if each has a tree of its own.
  claim if succeeds
      and rules.is_tree(spec_open, spec_sources)
      and (canary is none or rules.has_at_most_one_start(spec_sources)) {
    result.broadcast.size == result.lower_bound
  }

  // That call returns unless memory runs out.
  claim if succeeds and plan(spec_open, spec_sources) returns everyone {
    result.broadcast.size <= everyone.broadcast.size
  }

  // A canary only changes the times of the draft's calls. From this, proved.stet compares a plan
  // that has one with a plan in which it's an ordinary wanted node.
  claim if succeeds and chosen.draft_for(spec_open, spec_sources, spec_targets) returns draft {
    usual_rounds = draft.routes.rounds
    result.lower_bound == draft.lower_bound
      and result.relays == draft.relays
      and result.unreached == draft.unreached
      and if canary is some(node) {
        rules.has_same_calls(result.broadcast, usual_rounds)
          and rules.is_no_later(node, result.broadcast, usual_rounds)
          and result.broadcast.size <= usual_rounds.size + 1
      } else {
        result.broadcast == usual_rounds
      }
  }

  var targets = copy wanted
  if canary is some(node) { targets.push_unique(node) }

  // The lowest is named, so that the order of the wanted and the barred nodes can't matter.
  unknown = starts.first_where(node => not graph.has_node(node))
    else (targets + barred).filter(node => not graph.has_node(node)).min()
  if unknown is some(node) { fail NoSuchNode { node, node_count: graph.node_count() } }

  is_barred = graph.flags_for(barred)
  open = graph.without(barred)
  sources = starts.filter(start => not is_barred[start])
  prove sources == spec_sources and targets == spec_targets

  draft = chosen.draft_for(open, sources, targets)
  spec relays = draft.relays
  broadcast = if canary is some(node) {
    moved = canaries.serve_early(draft.routes, node, draft.canary_limit(open, sources))
    proof chosen.same_calls_serve_without_waste(
      open, sources, targets, draft.routes.rounds, moved, relays,
    )
    moved
  } else {
    draft.routes.rounds
  }

  // The calls only use the links of `open`, so they keep off the barred nodes.
  prove rules.keeps_off(barred, broadcast) and rules.follows_links(graph, broadcast)
  prove every relay in relays { not barred.has(relay) and not sources.has(relay) }

  ChosenPlan {
    broadcast,
    gather: schedule.reversed(broadcast),
    lower_bound: draft.lower_bound,
    relays: draft.relays,
    unreached: draft.unreached,
  }
}
