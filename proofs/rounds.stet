// What holds from one round of the matcher to the next, and why its schedule keeps the rules.

part of matching

spec fn Matcher.is_blank(self) -> Bool {
  @senders.is_empty() and every node in @nodes {
    node.informed_neighbors.is_empty()
      and not node.is_served
      and node.callee is none
      and not node.is_searched
  }
}

// The lists hold only ranks of neighbors from `least` on, and all that are waiting from `complete`
// on.
spec fn has_listed(
  graph: Graph,
  nodes: [Node],
  by_urgency: [Int],
  least: Int,
  complete: Int,
) -> Bool {
  nodes.size == graph.neighbors.size
    and are_in_order(nodes, by_urgency)
    and (every sender, node in nodes {
      every rank in node.waiting { rank >= least and graph.has_link(by_urgency[rank], sender) }
    })
    and every rank, node in by_urgency {
      if rank >= complete and not nodes[node].is_served {
        every sender in graph.neighbors[node] { nodes[sender].waiting.has(rank) }
      }
    }
}

// Between rounds, a node that's waiting knows just which of its neighbors have the item, and those
// are all senders. The receivers of the `pending` calls have yet to be told of.
spec fn Matcher.mirrors(self, graph: Graph, by_urgency: [Int], pending: [Call]) -> Bool {
  has_listed(graph, @nodes, by_urgency, 0, 0)
    and (every i, node in @nodes {
      node.callee is none and not node.is_searched and (not node.is_served or by_urgency.has(i))
    })
    and (every sender in @senders { 0 <= sender < @nodes.size and @nodes[sender].is_served })
    and (every call in pending { 0 <= call.to < @nodes.size and @nodes[call.to].is_served })
    and (every i, node in @nodes {
      every sender in node.informed_neighbors {
        graph.has_link(i, sender) and (node.is_served or @senders.has(sender))
      }
    })
    and every i, node in @nodes {
      node.is_served or every sender in graph.neighbors[i] {
        if @nodes[sender].is_served {
          node.informed_neighbors.has(sender) or is_called(pending, sender)
        }
      }
    }
}

spec fn has_served(nodes: [Node], starts: [Int], rounds: [List<Call>]) -> Bool {
  every i, node in nodes { node.is_served == has_item(starts, rounds, rounds.size, i) }
}

spec fn has_sound_rounds(graph: Graph, starts: [Int], rounds: [List<Call>]) -> Bool {
  every round, calls in rounds {
    not calls.is_empty() and rules.can_follow(graph, starts, rounds, round, calls)
  }
}

// Since `before`, the node has become a sender, and those of `told` that are waiting know it.
spec fn Matcher.has_informed(self, before: Matcher, informed: Int, told: [Int]) -> Bool {
  @senders == before.senders + [informed]
    and @nodes.size == before.nodes.size
    and every i, node in @nodes {
      was = before.nodes[i]
      identical(node.waiting, was.waiting)
        and node.callee == was.callee
        and node.is_searched == was.is_searched
        and node.is_served == (was.is_served or i == informed)
        and every sender: Int {
          node.informed_neighbors.has(sender)
            == (was.informed_neighbors.has(sender)
              or (sender == informed and told.has(i) and not node.is_served))
        }
    }
}

// The calls are those of `senders`, who are now as they were before the round.
spec fn has_collected(before: [Node], after: [Node], senders: [Int], calls: [Call]) -> Bool {
  has_same_choices(before, after)
    and calls.all_distinct(call => call.from)
    and (every call in calls {
      0 <= call.from < before.size
        and senders.has(call.from)
        and before[call.from].callee == call.to
    })
    and every sender, node in before {
      if senders.has(sender) {
        after[sender].callee is none
          and not after[sender].is_searched
          and (node.callee is none or rules.sends(calls, sender))
      } else {
        after[sender].callee == node.callee and after[sender].is_searched == node.is_searched
      }
    }
}

proof fn is_ready_for_a_round(graph: Graph, matcher: Matcher, by_urgency: [Int]) {
  require matcher.mirrors(graph, by_urgency, [])
  claim matcher.round(by_urgency).is_ready()
}

proof fn round_is_sound(
  graph: Graph,
  starts: [Int],
  by_urgency: [Int],
  rounds: [List<Call>],
  first: Matcher,
  matched: Matcher,
  ended: Matcher,
  calls: [Call],
) {
  require ranks_the_reachable(graph, starts, by_urgency)
  require first.mirrors(graph, by_urgency, []), has_served(first.nodes, starts, rounds)
  require first.round(by_urgency).is_midway(matched.nodes),
    leaves_nobody_idle(matched.nodes, by_urgency)
  require has_collected(matched.nodes, ended.nodes, first.senders, calls),
    ended.senders == calls.map(call => call.from)
  claim rules.can_follow(graph, starts, rounds, rounds.size, calls)
  claim every i, node in ended.nodes {
    node.is_served == (first.nodes[i].is_served or is_called(calls, i))
  }

  claim ended.mirrors(graph, by_urgency, calls)
  claim if calls.is_empty() { rules.leaves_nobody_out(graph, starts, rounds) }

  prove every sender, node in matched.nodes { node.callee is none or first.senders.has(sender) }
  prove every i, node in ended.nodes {
    node.is_served == (first.nodes[i].is_served or is_called(calls, i))
  }

  prove every node in ended.nodes {
    node.is_served or every sender in node.informed_neighbors { rules.sends(calls, sender) }
  }

  prove has_listed(graph, ended.nodes, by_urgency, 0, 0)
}

proof fn informing_keeps_the_mirror(
  graph: Graph,
  by_urgency: [Int],
  before: Matcher,
  after: Matcher,
  calls: [Call],
  at: Int,
) {
  require 0 <= at < calls.size, before.mirrors(graph, by_urgency, calls[at..])
  require after.has_informed(before, calls[at].to, graph.neighbors[calls[at].to])
  claim after.mirrors(graph, by_urgency, calls[at + 1..])
}

proof fn fewer_are_waiting(before: [Node], after: [Node], served: Int) {
  require 0 <= served < before.size, after.size == before.size
  require not before[served].is_served, after[served].is_served
  require every i, node in before {
    if node.is_served { after[i].is_served }
  }

  claim after.count(node => not node.is_served) < before.count(node => not node.is_served)
}
