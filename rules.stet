// The words that the claims use to state the rules of SPEC.md, NOTES.md and README.md. None of this
// is ever run, and it shares no code with the planning that it judges, apart from Graph and Call.

import ./graph { Graph }
import ./schedule { Call }

pub spec fn is_called(calls: [Call], node: Int) -> Bool {
  any call in calls { call.to == node }
}

// Whether a node has the item once the first `done` rounds are over.
pub spec fn has_item(starts: [Int], rounds: [List<Call>], done: Int, node: Int) -> Bool {
  starts.has(node) or any round, calls in rounds { round < done and is_called(calls, node) }
}

pub spec fn follows_links(graph: Graph, rounds: [List<Call>]) -> Bool {
  every calls in rounds {
    every call in calls { graph.has_link(call.to, call.from) }
  }
}

pub spec fn sends_after_receiving(starts: [Int], rounds: [List<Call>]) -> Bool {
  every round, calls in rounds {
    every call in calls { has_item(starts, rounds, round, call.from) }
  }
}

pub spec fn are_apart(a: Call, b: Call) -> Bool {
  a.from != b.from and a.from != b.to and a.to != b.from and a.to != b.to
}

pub spec fn has_one_call_at_a_time(rounds: [List<Call>]) -> Bool {
  every calls in rounds {
    every i in 0..calls.size {
      every j in 0..i { are_apart(calls[i], calls[j]) }
    }
  }
}

// At the end, no node that has the item has a neighbor that lacks it.
pub spec fn leaves_nobody_out(graph: Graph, starts: [Int], rounds: [List<Call>]) -> Bool {
  every node, neighbors in graph.neighbors {
    if has_item(starts, rounds, rounds.size, node) {
      every neighbor in neighbors { has_item(starts, rounds, rounds.size, neighbor) }
    }
  }
}

pub spec fn never_repeats(starts: [Int], rounds: [List<Call>]) -> Bool {
  every round, calls in rounds {
    every call in calls { not has_item(starts, rounds, round, call.to) }
  }
}

// Whether the rounds could be carried out. They may waste calls.
pub spec fn is_feasible(graph: Graph, starts: [Int], rounds: [List<Call>]) -> Bool {
  follows_links(graph, rounds)
    and sends_after_receiving(starts, rounds)
    and has_one_call_at_a_time(rounds)
}

// Whether they'd also get the item to everyone.
pub spec fn is_schedule(graph: Graph, starts: [Int], rounds: [List<Call>]) -> Bool {
  is_feasible(graph, starts, rounds) and leaves_nobody_out(graph, starts, rounds)
}

// Whether these calls could be made together once the first `done` rounds are over, with none
// wasted.
pub spec fn can_follow(
  graph: Graph,
  starts: [Int],
  rounds: [List<Call>],
  done: Int,
  calls: [Call],
) -> Bool {
  every i, call in calls {
    graph.has_link(call.to, call.from)
      and has_item(starts, rounds, done, call.from)
      and not has_item(starts, rounds, done, call.to)
      and every j in 0..i { are_apart(call, calls[j]) }
  }
}

pub spec fn count_called(calls: [Call], favored: [Int]) -> Int {
  calls.count(call => favored.has(call.to))
}

// Whether each round calls as many of the `favored` nodes as any round could in its place.
pub spec fn serves_most(graph: Graph, starts: [Int], rounds: [List<Call>], favored: [Int]) -> Bool {
  every round, calls in rounds {
    every rival: List<Call> {
      if can_follow(graph, starts, rounds, round, rival) {
        count_called(rival, favored) <= count_called(calls, favored)
      }
    }
  }
}

pub spec fn has_full_rounds(graph: Graph, starts: [Int], rounds: [List<Call>]) -> Bool {
  every round, calls in rounds {
    not calls.is_empty() and every rival: List<Call> {
      if can_follow(graph, starts, rounds, round, rival) { rival.size <= calls.size }
    }
  }
}

// Whether these nodes lead along links from a start, without coming to any node twice.
pub spec fn is_path(graph: Graph, starts: [Int], path: [Int]) -> Bool {
  path.size > 0
    and starts.has(path[0])
    and path.all_distinct(node => node)
    and every i in 1..path.size { graph.has_link(path[i - 1], path[i]) }
}

pub spec fn is_reachable(graph: Graph, starts: [Int], node: Int) -> Bool {
  any path: List<Int> { is_path(graph, starts, path) and path[path.size - 1] == node }
}

// The nodes that are wanted in a plan for everyone.
pub spec fn all_nodes(graph: Graph) -> List<Int> { range_list(0, graph.neighbors.size) }

// Whether each wanted node that can be reached has a path of no more than that many links.
pub spec fn allows_for_distance(graph: Graph, starts: [Int], wanted: [Int], rounds: Int) -> Bool {
  every node in wanted {
    if is_reachable(graph, starts, node) {
      any path: List<Int> {
        is_path(graph, starts, path) and path[path.size - 1] == node and path.size - 1 <= rounds
      }
    }
  }
}

pub spec fn doubled(count: Int, times: Int) -> Int {
  if times <= 0 { count } else { 2 * doubled(count, times - 1) }
}

// Whether the starts, doubled that many times, are as many as the nodes that must end up with it.
pub spec fn allows_for_doubling(graph: Graph, starts: [Int], wanted: [Int], rounds: Int) -> Bool {
  nodes = all_nodes(graph)
  doubled(nodes.count(node => starts.has(node)), rounds) >= nodes.count(
    node => starts.has(node) or (wanted.has(node) and is_reachable(graph, starts, node))
  )
}

// Whether these are three or more different nodes, linked in a ring.
pub spec fn is_cycle(graph: Graph, ring: [Int]) -> Bool {
  ring.size >= 3
    and ring.all_distinct(node => node)
    and (every i in 1..ring.size { graph.has_link(ring[i - 1], ring[i]) })
    and graph.has_link(ring[ring.size - 1], ring[0])
}

pub spec fn reaches_no_cycle(graph: Graph, starts: [Int]) -> Bool {
  every ring: List<Int> {
    not (is_cycle(graph, ring) and is_reachable(graph, starts, ring[0]))
  }
}

// Whether there's only one path to each node that can be reached. That's so of a tree with one
// start, as proved.stet shows, and of separate trees with one start each.
pub spec fn is_tree(graph: Graph, starts: [Int]) -> Bool {
  every a: List<Int> {
    every b: List<Int> {
      if is_path(graph, starts, a)
          and is_path(graph, starts, b)
          and a[a.size - 1] == b[b.size - 1] {
        a == b
      }
    }
  }
}

pub spec fn is_reversal(rounds: [List<Call>], backward: [List<Call>]) -> Bool {
  backward.size == rounds.size and every round, calls in rounds {
    turned = backward[rounds.size - 1 - round]
    turned.size == calls.size
      and every i, call in calls { turned[i].from == call.to and turned[i].to == call.from }
  }
}

pub spec fn sends(calls: [Call], node: Int) -> Bool {
  any call in calls { call.from == node }
}

pub spec fn has_call(rounds: [List<Call>], from: Int, to: Int) -> Bool {
  any calls in rounds {
    any call in calls { call.from == from and call.to == to }
  }
}

// After the first round, each sender was in a call in the round before. So its calls are in
// consecutive rounds, beginning as soon as it has the item.
pub spec fn keeps_calling(rounds: [List<Call>]) -> Bool {
  every round in 1..rounds.size {
    every call in rounds[round] {
      is_called(rounds[round - 1], call.from) or sends(rounds[round - 1], call.from)
    }
  }
}

// Each result that's sent goes to a start, or to a node that will pass it on in a later round. A
// node that has reported is in no later call, and a start never gives its results away.
pub spec fn loses_no_result(starts: [Int], gather: [List<Call>]) -> Bool {
  every round, calls in gather {
    every call in calls {
      not starts.has(call.from)
        and (starts.has(call.to)
          or any later in round + 1..gather.size { sends(gather[later], call.to) })
        and every later in round + 1..gather.size {
          not sends(gather[later], call.from) and not is_called(gather[later], call.from)
        }
    }
  }
}

// Chosen nodes

// Whether the rounds could be carried out, and would get the item to each wanted node that can be
// reached. They may use any relays, and waste calls.
pub spec fn serves(graph: Graph, starts: [Int], wanted: [Int], rounds: [List<Call>]) -> Bool {
  is_feasible(graph, starts, rounds) and every node in wanted {
    if is_reachable(graph, starts, node) { has_item(starts, rounds, rounds.size, node) }
  }
}

pub spec fn keeps_off(barred: [Int], rounds: [List<Call>]) -> Bool {
  every calls in rounds {
    every call in calls { not barred.has(call.from) and not barred.has(call.to) }
  }
}

// Whether each node that's called either wants the item or passes it on.
pub spec fn wastes_no_copy(wanted: [Int], rounds: [List<Call>]) -> Bool {
  every calls in rounds {
    every call in calls {
      wanted.has(call.to) or any others in rounds { sends(others, call.to) }
    }
  }
}

pub spec fn lists_the_relays(wanted: [Int], rounds: [List<Call>], relays: [Int]) -> Bool {
  is_rising(relays) and every node: Int {
    relays.has(node) == (not wanted.has(node) and any calls in rounds { is_called(calls, node) })
  }
}

pub spec fn lists_the_unreached(
  graph: Graph,
  starts: [Int],
  wanted: [Int],
  unreached: [Int],
) -> Bool {
  is_rising(unreached) and every node: Int {
    unreached.has(node) == (wanted.has(node) and not is_reachable(graph, starts, node))
  }
}

pub spec fn is_rising(nodes: [Int]) -> Bool {
  every i in 1..nodes.size { nodes[i - 1] < nodes[i] }
}

// A canary

pub spec fn with_canary(wanted: [Int], canary: Int?) -> [Int] {
  if canary is some(node) and not wanted.has(node) { wanted + [node] } else { wanted }
}

// Whether there's at most one start, however often it's given.
pub spec fn has_at_most_one_start(starts: [Int]) -> Bool {
  every start in starts { start == starts[0] }
}

pub spec fn has_same_calls(rounds: [List<Call>], usual: [List<Call>]) -> Bool {
  every from: Int {
    every to: Int { has_call(rounds, from, to) == has_call(usual, from, to) }
  }
}

// If the node is called in the `usual` rounds, it's called at least as early in these.
pub spec fn is_no_later(node: Int, rounds: [List<Call>], usual: [List<Call>]) -> Bool {
  every usual_round, usual_calls in usual {
    if is_called(usual_calls, node) {
      any round, calls in rounds { round <= usual_round and is_called(calls, node) }
    }
  }
}
