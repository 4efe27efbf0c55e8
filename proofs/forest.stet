// Why the forest has just the nodes that a schedule gives the item to, and how its branches add up.

part of forest

proof fn is_served(graph: Graph, starts: [Int], forest: Forest, rounds: [List<Call>], node: Int) {
  require forest.spans(graph, starts), rules.leaves_nobody_out(graph, starts, rounds)
  require graph.has_node(node), forest.depth[node] >= 0
  decreases forest.depth[node]
  claim has_item(starts, rounds, rounds.size, node)

  if forest.depth[node] > 0 {
    is_served(graph, starts, forest, rounds, forest.parent[node])
  }
}

pub proof fn stays_in_forest(
  graph: Graph,
  starts: [Int],
  forest: Forest,
  rounds: [List<Call>],
  done: Int,
) {
  require forest.spans(graph, starts),
    rules.is_schedule(graph, starts, rounds),
    0 <= done <= rounds.size
  decreases done
  claim every node, depth in forest.depth {
    if has_item(starts, rounds, done, node) { depth >= 0 }
  }

  if done > 0 {
    stays_in_forest(graph, starts, forest, rounds, done - 1)
    prove every call in rounds[done - 1] {
      graph.has_link(call.from, call.to)
        and forest.depth[call.from] >= 0
        and forest.depth[call.to] >= 0
    }
  }
}

pub proof fn reaches_the_served(graph: Graph, starts: [Int], forest: Forest, rounds: [List<Call>]) {
  require forest.spans(graph, starts), rules.is_schedule(graph, starts, rounds)
  claim every node, depth in forest.depth {
    (depth >= 0) == has_item(starts, rounds, rounds.size, node)
  }

  stays_in_forest(graph, starts, forest, rounds, rounds.size)
  prove every node, depth in forest.depth {
    if depth >= 0 { has_item(starts, rounds, rounds.size, node) }
  } by {
    is_served(graph, starts, forest, rounds, node)
  }
}

// The forest's path to a node, which begins at a start.
pub spec fn Forest.path_to(self, node: Int) -> List<Int> {
  decreases @depth.get(node) else 0
  claim if @depth.get(node) is some(depth) and depth >= 0 {
    result.size == depth + 1
      and result[depth] == node
      and (every i, step in result { 0 <= step < @depth.size and @depth[step] == i })
      and every i in 1..result.size { @parent[result[i]] == result[i - 1] }
  }

  if @depth.get(node) is some(depth) and depth > 0 {
    @path_to(@parent[node]) + [node]
  } else {
    [node]
  }
}

proof fn path_stays_in_forest(graph: Graph, starts: [Int], forest: Forest, path: [Int]) {
  require forest.spans(graph, starts), rules.is_path(graph, starts, path)

  // The prover infers this limit in the package's own folder, but not in a caller's release.
  require every node in path { Int.min_value() <= node <= Int.max_value() }
  claim every node in path { 0 <= node < forest.depth.size and forest.depth[node] >= 0 }
}

pub proof fn reaches_the_reachable(graph: Graph, starts: [Int], forest: Forest) {
  require forest.spans(graph, starts)
  claim every node, depth in forest.depth {
    (depth >= 0) == rules.is_reachable(graph, starts, node)
  } by {
    if depth >= 0 {
      prove rules.is_path(graph, starts, forest.path_to(node))
    } else {
      prove every path: List<Int> {
        if rules.is_path(graph, starts, path) { path[path.size - 1] != node }
      } by {
        path_stays_in_forest(graph, starts, forest, path)
      }
    }
  }
}

proof fn descends_through_a_child(forest: Forest, node: Int, level: Int) {
  require 0 <= node < forest.depth.size, level >= 0
  decreases forest.depth[node] + 1

  spec below = forest.ancestor(node, level + 1)
  claim if forest.depth[node] > level {
    0 <= below < forest.depth.size
      and forest.depth[below] == level + 1
      and forest.parent[below] == forest.ancestor(node, level)
  } else {
    below == node and forest.ancestor(node, level) == node
  }

  if forest.depth[node] > level + 1 { descends_through_a_child(forest, forest.parent[node], level) }
}

proof fn branches_are_apart(forest: Forest, level: Int, tops: [Int]) {
  require tops.all_distinct(top => top), every top in tops { forest.depth.get(top) == level }
  decreases tops.size

  spec nodes = range_list(0, forest.depth.size)
  claim tops.sum(top => forest.branch_size(top))
    == nodes.count(node => tops.has(forest.ancestor(node, level)))

  if tops.last() is some(last) {
    spec rest = tops[..tops.size - 1]
    branches_are_apart(forest, level, rest)
    prove nodes.count(node => tops.has(forest.ancestor(node, level)))
      == nodes.count(node => rest.has(forest.ancestor(node, level)))
        + nodes.count(node => forest.ancestor(node, level) == last)
  }
}

// `children` is the node's children, in any order.
pub proof fn branch_adds_up(forest: Forest, node: Int, children: [Int]) {
  require 0 <= node < forest.depth.size,
    forest.depth[node] >= 0,
    are_children(children, node, forest.parent)
  require every child in forest.children[node] { children.has(child) }
  claim forest.branch_size(node) == 1 + children.sum(child => forest.branch_size(child))

  spec level = forest.depth[node]
  spec nodes = range_list(0, forest.depth.size)
  branches_are_apart(forest, level + 1, children)
  prove every other in nodes {
    children.has(forest.ancestor(other, level + 1))
      == (other != node and forest.ancestor(other, level) == node)
  } by {
    descends_through_a_child(forest, other, level)
  }

  count_differs_at(
    nodes,
    node,
    other => forest.ancestor(other, level) == node,
    other => children.has(forest.ancestor(other, level + 1)),
  )
}
