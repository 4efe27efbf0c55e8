// Why a tree, as rules.stet defines one, is always given to `serve_longest_first`, and why the
// schedule that it makes keeps the rules.

part of trees

// Any other link would be a second way to reach its deeper end.
proof fn links_parent_to_child(graph: Graph, starts: [Int], forest: Forest, near: Int, far: Int) {
  require forest.spans(graph, starts), rules.is_tree(graph, starts)
  require graph.has_link(near, far), 0 <= forest.depth[near] <= forest.depth[far]
  claim forest.parent[far] == near

  spec direct = forest.path_to(far)
  spec detour = forest.path_to(near) + [far]
  prove rules.is_path(graph, starts, direct)
  prove rules.is_path(graph, starts, detour)
  prove direct == detour  // Both end at `far`, and a tree has only one such path.
}

proof fn branch_hangs(graph: Graph, starts: [Int], forest: Forest, branches: Branches, node: Int) {
  require forest.spans(graph, starts),
    branches.measures(graph, forest),
    rules.is_tree(graph, starts)
  require graph.has_node(node), forest.depth[node] > 0
  decreases forest.order.size - forest.depth[node]
  claim branches.hangs[node]

  prove every neighbor in graph.neighbors[node] {
    neighbor == forest.parent[node]
      or (forest.parent[neighbor] == node and branches.hangs[neighbor])
  } by {
    if forest.depth[neighbor] <= forest.depth[node] {
      links_parent_to_child(graph, starts, forest, neighbor, node)
    } else {
      links_parent_to_child(graph, starts, forest, node, neighbor)  // So it's a child.
      branch_hangs(graph, starts, forest, branches, neighbor)
    }
  }
}

pub proof fn tree_is_recognized(graph: Graph, starts: [Int], forest: Forest, branches: Branches) {
  require forest.spans(graph, starts), branches.measures(graph, forest)
  require rules.is_tree(graph, starts)
  claim every node in forest.order { forest.is_start(node) or branches.hangs[node] }

  prove every node in forest.order {
    if forest.depth[node] > 0 { branches.hangs[node] }
  } by {
    branch_hangs(graph, starts, forest, branches, node)
  }
}

// Whether `rounds` has just the calls that `arrival` tells of, each in the child's turn, and has
// room for the branches beyond them. A node's arrival is 0 until it has been given a call.
spec fn records(forest: Forest, branches: Branches, arrival: [Int], rounds: [List<Call>]) -> Bool {
  arrival.size == forest.depth.size
    and branches.need.size == arrival.size
    and branches.longest_first.size == arrival.size
    and (every node, done in arrival {
      0 <= done <= rounds.size
        and (done == 0 or rules.is_called(rounds[done - 1], node))
        and if done > 0 or forest.depth[node] == 0 { done + branches.need[node] <= rounds.size }
    })
    and (every round, calls in rounds {
      every call in calls {
        0 <= call.to < arrival.size
          and forest.depth[call.to] > 0
          and call.from == forest.parent[call.to]
          and arrival[call.to] == round + 1
          and (arrival[call.from] > 0 or forest.depth[call.from] == 0)
          and branches.longest_first[call.from].get(round - arrival[call.from]) == call.to
      }
    })
    and every calls in rounds { calls.all_distinct(call => call.to) }
}

proof fn keeps_the_rules(
  graph: Graph,
  starts: [Int],
  forest: Forest,
  branches: Branches,
  arrival: [Int],
  rounds: [List<Call>],
) {
  require forest.spans(graph, starts), records(forest, branches, arrival, rounds)
  require every node, links in forest.depth { (links > 0) == (arrival[node] > 0) }
  claim rules.is_schedule(graph, starts, rounds) and rules.never_repeats(starts, rounds)

  prove every done in 0..=rounds.size {
    every node, links in forest.depth {
      rules.has_item(starts, rounds, done, node) == (links >= 0 and arrival[node] <= done)
    }
  }
}
