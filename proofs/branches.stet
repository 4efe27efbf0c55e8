// Why a branch needs fewer rounds than it has nodes, so that measuring it can't overflow, and what
// follows from favoring the most urgent.

part of branches

proof fn needs_less_than_its_size(forest: Forest, node: Int, children: [Int], need: [Int]) {
  require 0 <= node < forest.depth.size,
    forest.depth[node] >= 0,
    are_children(children, node, forest.parent)
  require every child in forest.children[node] { children.has(child) }
  require need.size == forest.depth.size,
    every child in children { 0 <= need[child] < forest.branch_size(child) }
  claim forest.branch_size(node) > 0
  claim every turn, child in children { turn + 1 + need[child] < forest.branch_size(node) }

  branch_adds_up(forest, node, children)
}

// The nodes above any line are the first few of `by_urgency`.
pub proof fn favors_by_urgency(
  graph: Graph,
  starts: [Int],
  forest: Forest,
  branches: Branches,
  by_urgency: [Int],
  rounds: [List<Call>],
) {
  require is_permutation(by_urgency, forest.order),
    branches.is_most_urgent_first(forest, by_urgency)
  require every count in 0..=by_urgency.size {
    rules.serves_most(graph, starts, rounds, by_urgency[..count])
  }

  claim branches.are_favored(graph, starts, forest, rounds)

  prove every need: Int {
    every size: Int {
      rules.serves_most(graph, starts, rounds, branches.as_urgent_as(forest, need, size))
    }
  } by {
    spec favored = branches.as_urgent_as(forest, need, size)
    spec count = by_urgency.find_where(node => not favored.has(node)) else by_urgency.size
    favors_the_same(graph, starts, rounds, by_urgency[..count], favored)
  }
}

proof fn favors_the_same(graph: Graph, starts: [Int], rounds: [List<Call>], a: [Int], b: [Int]) {
  require rules.serves_most(graph, starts, rounds, a),
    every node: Int { a.has(node) == b.has(node) }
  claim rules.serves_most(graph, starts, rounds, b)
}

// Every node that can be called is above the lowest line.
pub proof fn favoring_fills_rounds(
  graph: Graph,
  starts: [Int],
  forest: Forest,
  branches: Branches,
  rounds: [List<Call>],
) {
  require forest.spans(graph, starts), branches.measures(graph, forest)
  require rules.is_schedule(graph, starts, rounds),
    branches.are_favored(graph, starts, forest, rounds)
  require every calls in rounds { not calls.is_empty() }
  claim rules.has_full_rounds(graph, starts, rounds)

  spec favored = branches.as_urgent_as(forest, 0, 0)
  prove every round, calls in rounds {
    every rival: List<Call> {
      if rules.can_follow(graph, starts, rounds, round, rival) { rival.size <= calls.size }
    }
  } by {
    stays_in_forest(graph, starts, forest, rounds, round)
    prove every call in rival {
      graph.has_link(call.from, call.to) and forest.order.has(call.to) and favored.has(call.to)
    }

    prove rules.count_called(rival, favored) == rival.size
  }
}
