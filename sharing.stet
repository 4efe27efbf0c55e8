// Steers the matching toward the wanted nodes, and has it call relays that stand side by side early
// enough for them to share the work.
//
// The breadth-first forest can't show that. It gives all of a network's leaves to the first spine
// that it finds, and the other spines then seem to have nothing beyond them.

import ./branches { scattered }
import ./forest { Forest }
import ./graph { Graph }
import ./matching
import ./rules
import ./schedule { Call }

// The work that a node has been picked for.
type Share {
  // Whether it's wanted, or has been picked.
  is_needed: Bool,
  // How many neighbors have picked it.
  load: Int = 0,
  // About how many rounds it would take to serve them, and those that picked them in turn.
  urgency: Int = 0,
  // The same, for just the neighbors that are farther from the starts than it is.
  outward_urgency: Int = 0,
}

// A schedule for everyone, in which the nodes that aren't needed only get the calls that are spare.
pub fn share_the_work(
  graph: Graph,
  starts: [Int],
  forest: Forest,
  is_wanted: [Bool],
) -> List<List<Call>> {
  proved require forest.spans(graph, starts) and is_wanted.size == graph.node_count()
  claim never panics
  claim terminates
  claim rules.is_schedule(graph, starts, result) and rules.never_repeats(starts, result)

  matching.match_rounds(graph, starts, needed_first(graph, forest, is_wanted))
}

// The reachable nodes, most urgent first. From the farthest inward, each node that's needed picks
// the neighbor that could call it soonest, which is then needed too. The picks only set the order,
// and the matching decides who really calls whom.
fn needed_first(graph: Graph, forest: Forest, is_wanted: [Bool]) -> List<Int> {
  proved require is_linked_to_parents(graph, forest) and is_wanted.size == graph.node_count()
  claim never panics
  claim is_permutation(result, forest.order)

  var shares = is_wanted.map(is_needed => Share { is_needed })
  for at, node in reverse forest.order {
    invariant shares.size == is_wanted.size and every share in shares {
      picks = forest.order.size - at
      0 <= share.load <= picks
        and 0 <= share.urgency <= picks
        and 0 <= share.outward_urgency <= picks
    }

    if forest.is_start(node) or not shares[node].is_needed { continue }
    Share { urgency, outward_urgency, .. } = shares[node]
    sender = soonest_sender(graph, forest, shares, node)
    edit share = shares[sender]
    share.is_needed = true
    share.load += 1

    // Urgency only adds up along picks that lead inward. Otherwise a row of nodes that pick each
    // other, as on a wheel's rim, would pass for one long branch, and be called in order.
    if forest.depth[sender] < forest.depth[node] {
      share.urgency = max(share.urgency, urgency) + 1
      share.outward_urgency = max(share.outward_urgency, urgency) + 1
    } else {
      share.urgency = max(share.urgency, outward_urgency) + 1
    }
  }

  forest.order.sorted_by(
    node => (not shares[node].is_needed, -shares[node].urgency, scattered(node))
  )
}

// A neighbor takes a round for each link from a start, and one for each node that has picked it
// already. The node's own children come last, since they may have no other way to get the item.
fn soonest_sender(graph: Graph, forest: Forest, shares: [Share], node: Int) -> Int {
  proved require is_linked_to_parents(graph, forest) and shares.size == graph.node_count()
  proved require graph.has_node(node) and forest.depth[node] > 0
  proved require every share in shares { 0 <= share.load <= forest.order.size }
  claim never panics
  claim graph.has_node(result)

  soonest = graph.neighbors[node].min_by(sender => {
    is_child = forest.parent[sender] == node
    depth = forest.depth[sender]
    (is_child, depth + shares[sender].load, not shares[sender].is_needed, depth, scattered(sender))
  })

  soonest else panic("a node that isn't a start has a parent")
}

spec fn is_linked_to_parents(graph: Graph, forest: Forest) -> Bool {
  forest.depth.size == graph.neighbors.size and every node, depth in forest.depth {
    depth <= 0 or graph.has_link(node, forest.parent[node])
  }
}
