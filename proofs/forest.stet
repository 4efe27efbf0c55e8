// Why the forest has just the nodes that a schedule gives the item to.

part of forest

proof fn is_served(graph: Graph, starts: [Int], forest: Forest, rounds: [List<Call>], node: Int) {
  require forest.spans(graph, starts), rules.leaves_nobody_out(graph, starts, rounds)
  require graph.has_node(node), forest.depth[node] >= 0
  decreases forest.depth[node]
  claim has_item(starts, rounds, rounds.size, node)

  if forest.depth[node] > 0 {
    is_served(graph, starts, forest, rounds, forest.parent[node])
  }
}

proof fn stays_in_forest(
  graph: Graph,
  starts: [Int],
  forest: Forest,
  rounds: [List<Call>],
  done: Int,
) {
  require forest.spans(graph, starts),
    rules.is_schedule(graph, starts, rounds),
    0 <= done <= rounds.size
  decreases done
  claim every node, links in forest.depth {
    if has_item(starts, rounds, done, node) { links >= 0 }
  }

  if done > 0 {
    stays_in_forest(graph, starts, forest, rounds, done - 1)
    prove every call in rounds[done - 1] {
      graph.has_link(call.from, call.to)
        and forest.depth[call.from] >= 0
        and forest.depth[call.to] >= 0
    }
  }
}

pub proof fn reaches_the_served(graph: Graph, starts: [Int], forest: Forest, rounds: [List<Call>]) {
  require forest.spans(graph, starts), rules.is_schedule(graph, starts, rounds)
  claim every node, links in forest.depth {
    (links >= 0) == has_item(starts, rounds, rounds.size, node)
  }

  stays_in_forest(graph, starts, forest, rounds, rounds.size)
  prove every node, links in forest.depth {
    if links >= 0 { has_item(starts, rounds, rounds.size, node) }
  } by {
    is_served(graph, starts, forest, rounds, node)
  }
}
