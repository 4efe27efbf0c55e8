// Calls, and the check that every schedule passes before a user sees it.

import ./graph { Graph }

// One node passes what it has to a neighbor.
pub data Call { from: Int, to: Int }

// Whether these rounds bring the item to every node that can be reached from `starts`, exactly
// once each, with no node sending before it has received or taking part in two calls in a round.
// It takes time in proportion to the size of the graph and the schedule.
pub fn is_broadcast(graph: Graph, starts: [Int], rounds: [List<Call>]) -> Bool {
  if not starts.all(start => graph.has_node(start)) { return false }

  var is_informed = List.filled(graph.node_count(), false)
  var last_busy = List.filled(graph.node_count(), -1)
  for start in starts { is_informed[start] = true }

  for round, calls in rounds {
    for call in calls {
      // The receiver's links are searched, since the sender may be a hub that makes many calls.
      if not graph.has_link(call.to, call.from) { return false }
      if not is_informed[call.from] or last_busy[call.from] == round { return false }
      if is_informed[call.to] { return false }
      is_informed[call.to] = true
      last_busy[call.from] = round
      last_busy[call.to] = round
    }
  }

  for node, neighbors in graph.neighbors {
    if is_informed[node] and not neighbors.all(neighbor => is_informed[neighbor]) { return false }
  }

  true
}

// The same calls, from the last round to the first, with each one turned around.
pub fn reversed(rounds: [List<Call>]) -> List<List<Call>> {
  rounds.reversed().map(calls => calls.map(call => Call { from: call.to, to: call.from }))
}
