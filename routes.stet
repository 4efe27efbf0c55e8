// Cuts a schedule for everyone down to one for the wanted nodes.

import ./branches { Branches }
import ./forest { Forest }
import ./graph { Graph }
import ./schedule { Call }
import ./trees

// The ways by which the item comes to the wanted nodes, and the quickest schedule along them.
pub type Routes {
  // It has the starts, the wanted nodes that they reach, and the relays between them.
  pub readonly forest: Forest,
  pub readonly branches: Branches,
  pub readonly rounds: List<List<Call>>,
}

// Keeps the calls of `rounds` that lead to a wanted node. They form trees, which are scheduled
// afresh. That closes the gaps that the other calls leave, and never takes more rounds.
pub fn Routes.along(
  graph: Graph,
  starts: [Int],
  is_wanted: [Bool],
  rounds: [List<Call>],
) -> Routes {
  kept = Graph.new(graph.node_count(), needed_links(is_wanted, rounds)) catch _ {
    panic("a call names a node that isn't in the graph")
  }

  forest = Forest.grow(kept, starts)
  branches = Branches.measure(kept, forest)
  Routes { forest, branches, rounds: trees.serve_longest_first(forest, branches) }
}

// The sender and receiver of each call that leads to a wanted node.
fn needed_links(is_wanted: [Bool], rounds: [List<Call>]) -> List<(Int, Int)> {
  var is_needed = copy is_wanted, links = List<(Int, Int)>()
  for calls in reverse rounds {
    for call in calls {
      if is_needed[call.to] {
        is_needed[call.from] = true
        links.push((call.from, call.to))
      }
    }
  }

  links.reversed()
}

// Whichever has fewer rounds, or failing that, fewer relays.
pub fn Routes.or_better(take self, take other: Routes) -> Routes {
  is_better = (other.rounds.size, other.forest.order.size) < (@rounds.size, @forest.order.size)
  if is_better { other } else { self }
}

// The nodes that are sent the item without wanting it, in order.
pub fn Routes.relays(self, is_wanted: [Bool]) -> List<Int> {
  var nodes = List<Int>()
  for node, links in @forest.depth {
    if links > 0 and not is_wanted[node] { nodes.push(node) }
  }

  nodes
}
