// Calls, and the check that every schedule passes before a user sees it.

import ./graph { Graph }
import ./rules { are_apart, has_item, is_called }

// One node passes what it has to a neighbor.
pub data Call { from: Int, to: Int }

// Whether these rounds bring the item to every node that can be reached from `starts`, exactly
// once each, with no node sending before it has received or taking part in two calls in a round.
// It takes time in proportion to the size of the graph and the schedule.
pub fn is_broadcast(graph: Graph, starts: [Int], rounds: [List<Call>]) -> Bool {
  claim never panics
  claim terminates
  claim result
    == ((every start in starts { graph.has_node(start) })
      and rules.is_schedule(graph, starts, rounds)
      and rules.never_repeats(starts, rounds))

  if not starts.all(start => graph.has_node(start)) { return false }

  var is_informed = List.filled(graph.node_count(), false)
  var last_busy = List.filled(graph.node_count(), -1)
  for start in starts { is_informed[start] = true }

  for round, calls in rounds {
    invariant every r in 0..round { has_sound_calls(graph, starts, rounds, r, rounds[r].size) }

    for at, call in calls {
      invariant every node, flag in is_informed {
        flag == (has_item(starts, rounds, round, node) or is_called(calls[..at], node))
      }

      // The calls before this one have passed.
      invariant has_sound_calls(graph, starts, rounds, round, at)
      invariant every i in 0..at {
        graph.has_node(calls[i].from)
          and graph.has_node(calls[i].to)
          and last_busy[calls[i].from] == round
          and last_busy[calls[i].to] == round
      }

      invariant every node, busy in last_busy {
        busy < round
          or (busy == round and any i in 0..at { calls[i].from == node or calls[i].to == node })
      }

      // The receiver's links are searched, since the sender may be a hub that makes many calls.
      if not graph.has_link(call.to, call.from) { return false }
      if not is_informed[call.from] or last_busy[call.from] == round { return false }
      if is_informed[call.to] { return false }
      is_informed[call.to] = true
      last_busy[call.from] = round
      last_busy[call.to] = round
    }
  }

  for node, neighbors in graph.neighbors {
    if is_informed[node] and not neighbors.all(neighbor => is_informed[neighbor]) { return false }
  }

  true
}

// Whether the first `count` calls of a round keep the rules.
spec fn has_sound_calls(
  graph: Graph,
  starts: [Int],
  rounds: [List<Call>],
  round: Int,
  count: Int,
) -> Bool {
  calls = rounds.get(round) else return false
  count <= calls.size and every i in 0..count {
    graph.has_link(calls[i].to, calls[i].from)
      and has_item(starts, rounds, round, calls[i].from)
      and not has_item(starts, rounds, round, calls[i].to)
      and every j in 0..i { are_apart(calls[i], calls[j]) }
  }
}

// The same calls, from the last round to the first, with each one turned around.
pub fn reversed(rounds: [List<Call>]) -> List<List<Call>> {
  claim rules.is_reversal(rounds, result)

  rounds.reversed().map(calls => calls.map(call => Call { from: call.to, to: call.from }))
}
