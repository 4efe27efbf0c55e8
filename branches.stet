// Measures what lies beyond each node of the forest. A node's branch is that node and all that
// descend from it.

part proofs/branches

import ./forest { Forest, are_children, branch_adds_up, stays_in_forest }
import ./graph { Graph }
import ./rules
import ./schedule { Call }

// Each list has an item for every node of the graph.
pub type Branches {
  // The node's children, beginning with the one whose branch needs longest.
  pub readonly longest_first: List<List<Int>>,
  // The rounds that the branch needs once the node has the item, using only the forest's links.
  pub readonly need: List<Int>,
  // Whether the branch is a tree that has no start, and no way in but from the node's parent.
  pub readonly hangs: List<Bool>,
}

pub fn Branches.measure(graph: Graph, forest: Forest) -> Branches {
  proved require forest.depth.size == graph.node_count()
  claim never panics
  claim terminates
  claim result.measures(graph, forest)

  var longest_first = List.filled(graph.node_count(), List<Int>())
  var need = List.filled(graph.node_count(), 0)
  var hangs = List.filled(graph.node_count(), false)
  for at, node in reverse forest.order {
    invariant every i in at..forest.order.size {
      is_measured(forest, longest_first[forest.order[i]], need, forest.order[i])
    }

    // A node's children come later in the order, so it's already known whether they hang.
    invariant every i in at..forest.order.size {
      hangs[forest.order[i]] == is_hanging(graph, forest, hangs, forest.order[i])
    }

    longest_first[node] = forest.children[node].sorted_by(child => -need[child])
    proof needs_less_than_its_size(forest, node, longest_first[node], need)
    need[node] = rounds_to_serve(longest_first[node], need)
    hangs[node] = not forest.is_start(node) and graph.neighbors[node].all(neighbor => {
      neighbor == forest.parent[node] or (forest.parent[neighbor] == node and hangs[neighbor])
    })
  }

  Branches { longest_first, need, hangs }
}

// The rounds until the last branch is finished, when a node calls these children in turn.
pub fn rounds_to_serve(children: [Int], need: [Int]) -> Int {
  proved require every child in children { 0 <= child < need.size and need[child] < need.size }
  claim never panics
  claim takes_rounds(children, need, result)

  var rounds = 0
  for turn, child in children { rounds = max(rounds, turn + 1 + need[child]) }

  rounds
}

// The reachable nodes, beginning with those that have most beyond them: first by the rounds that
// their branches need, and then by the nodes that they hold.
pub fn Branches.by_urgency(self, forest: Forest) -> List<Int> {
  proved require @knows_needs(forest)
  claim never panics
  claim is_permutation(result, forest.order)
  claim @is_most_urgent_first(forest, result)

  var sizes = List.filled(@need.size, 0)
  for at, node in reverse forest.order {
    invariant every i in at..forest.order.size {
      sizes[forest.order[i]] == forest.branch_size(forest.order[i])
    }

    prove every child in forest.children[node] {
      forest.order[at + 1..].has(child) and sizes[child] == forest.branch_size(child)
    }

    proof branch_adds_up(forest, node, forest.children[node])
    prove 1 + forest.children[node].sum(child => sizes[child]) == forest.branch_size(node)
    sizes[node] = 1 + forest.children[node].sum(child => sizes[child])
  }

  forest.order.sorted_by(node => (-@need[node], -sizes[node], scattered(node)))
}

// Breaks ties as if the nodes had been numbered at random, but the same way every time. Otherwise
// the hub of a wheel would work its way along the rim, calling nodes that were about to hear
// anyway, and hubs that stand side by side would all call the same sites in the same order.
//
// This is SplitMix64's mixer. A multiplication alone wouldn't do, since numbers that are evenly
// spaced would still be so afterward.
pub fn scattered(node: Int) -> u64 {
  var bits = u64(node) *% 0x9e37_79b9_7f4a_7c15
  bits = (bits ^ (bits >> 30)) *% 0xbf58_476d_1ce4_e5b9
  bits = (bits ^ (bits >> 27)) *% 0x94d0_49bb_1331_11eb
  bits ^ (bits >> 31)
}

pub spec fn Branches.is_most_urgent_first(self, forest: Forest, nodes: [Int]) -> Bool {
  every i in 0..nodes.size {
    every j in 0..i { not @is_more_urgent(forest, nodes[i], nodes[j]) }
  }
}

spec fn Branches.is_more_urgent(self, forest: Forest, a: Int, b: Int) -> Bool {
  need_of_a = @need.get(a) else 0
  need_of_b = @need.get(b) else 0
  need_of_a > need_of_b
    or (need_of_a == need_of_b and forest.branch_size(a) > forest.branch_size(b))
}

// The reachable nodes that are at least as urgent as a branch of that need and size.
pub spec fn Branches.as_urgent_as(self, forest: Forest, need: Int, size: Int) -> List<Int> {
  forest.order.filter(node => {
    own = @need.get(node) else 0
    own > need or (own == need and forest.branch_size(node) >= size)
  })
}

// Wherever you draw the line, each round calls as many of the nodes above it as any round could.
// Where all the branches hang, size doesn't count.
pub spec fn Branches.are_favored(
  self,
  graph: Graph,
  starts: [Int],
  forest: Forest,
  rounds: [List<Call>],
) -> Bool {
  every need: Int {
    every size: Int {
      if size == 0 or not @all_hang(forest) {
        rules.serves_most(graph, starts, rounds, @as_urgent_as(forest, need, size))
      }
    }
  }
}

pub spec fn Branches.all_hang(self, forest: Forest) -> Bool {
  every node in forest.order { forest.depth[node] == 0 or @hangs.get(node) == true }
}

pub spec fn Branches.measures(self, graph: Graph, forest: Forest) -> Bool {
  @knows_needs(forest)
    and graph.neighbors.size == forest.depth.size
    and @hangs.size == forest.depth.size
    and every node in forest.order { @hangs[node] == is_hanging(graph, forest, @hangs, node) }
}

pub spec fn Branches.knows_needs(self, forest: Forest) -> Bool {
  @longest_first.size == forest.depth.size
    and @need.size == forest.depth.size
    and every node in forest.order { is_measured(forest, @longest_first[node], @need, node) }
}

spec fn is_measured(forest: Forest, children: [Int], need: [Int], node: Int) -> Bool {
  0 <= node < need.size
    and need.size == forest.depth.size
    and are_children(children, node, forest.parent)
    and (every child in forest.children[node] { children.has(child) })
    and is_longest_first(children, need)
    and takes_rounds(children, need, need[node])
    and need[node] < forest.branch_size(node)
}

pub spec fn is_longest_first(children: [Int], need: [Int]) -> Bool {
  (every child in children { 0 <= child < need.size }) and every i in 0..children.size {
    every j in 0..i { need[children[j]] >= need[children[i]] }
  }
}

// Whether the last branch is finished in just that round, when these children are called in turn.
pub spec fn takes_rounds(children: [Int], need: [Int], rounds: Int) -> Bool {
  rounds >= 0
    and (every turn, child in children {
      0 <= child < need.size and turn + 1 + need[child] <= rounds
    })
    and (rounds == 0 or any turn, child in children { turn + 1 + need[child] == rounds })
}

spec fn is_hanging(graph: Graph, forest: Forest, hangs: [Bool], node: Int) -> Bool {
  graph.has_node(node)
    and forest.depth.size == graph.neighbors.size
    and hangs.size == forest.depth.size
    and forest.depth[node] != 0
    and every neighbor in graph.neighbors[node] {
      neighbor == forest.parent[node] or (forest.parent[neighbor] == node and hangs[neighbor])
    }
}
