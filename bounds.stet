// Numbers of rounds that no schedule can beat.

part proofs/bounds

import ./branches { Branches, is_longest_first, rounds_to_serve, takes_rounds }
import ./forest { Forest, are_children, reaches_the_reachable, reaches_the_served }
import ./graph { Graph }
import ./rules { has_item }
import ./schedule { Call }

// The number of nodes that have the item can at most double in a round. `goal` is how many have to
// have it in the end, counting the starts.
pub fn by_doubling(forest: Forest, goal: Size) -> Int {
  proved require goal <= forest.order.size
  claim never panics
  claim terminates
  claim is_doubling_bound(forest, goal, result)
  claim most_informed_after(forest, result) >= goal

  var informed = forest.order.count(node => forest.is_start(node)), rounds = 0
  while informed < goal {
    invariant informed == most_informed_after(forest, rounds)
      and is_doubling_bound(forest, goal, rounds)
    invariant forest.order.is_empty() or rounds < informed
    decreases goal - informed

    informed *= 2
    rounds += 1
  }

  rounds
}

// The item takes a round for each link on its way to a node, and only then can that node begin on
// the trees that hang from it, which nobody else can serve. On a tree with one start this is exact.
//
// The forest may have been cut down to some of its nodes, but `hangs` has to come from the whole
// graph, as a node that was cut may be another way into a branch.
pub fn by_bottleneck(forest: Forest, branches: Branches, hangs: [Bool]) -> Int {
  proved require branches.knows_needs(forest) and hangs.size == forest.depth.size
  claim never panics
  claim is_bottleneck_bound(forest, branches, hangs, result)
  claim every node in forest.order { forest.depth[node] <= result }
  claim result >= 0
    and every node in forest.order { leaves_time_for(forest, branches, hangs, node, result) }

  var rounds = 0
  for node in forest.order {
    hanging = branches.longest_first[node].filter(child => hangs[child])
    rounds = max(rounds, forest.depth[node] + rounds_to_serve(hanging, branches.need))
  }

  rounds
}

// The most nodes that could have the item after that many rounds.
pub spec fn most_informed_after(forest: Forest, rounds: Int) -> Int {
  claim result >= 0

  if rounds <= 0 {
    forest.order.count(node => forest.depth[node] == 0)
  } else {
    2 * most_informed_after(forest, rounds - 1)
  }
}

pub spec fn is_doubling_bound(forest: Forest, goal: Int, rounds: Int) -> Bool {
  rounds == 0 or (rounds > 0 and most_informed_after(forest, rounds - 1) < goal)
}

spec fn hanging_from(branches: Branches, hangs: [Bool], node: Int) -> List<Int> {
  children = branches.longest_first.get(node) else return []
  children.filter(child => hangs.get(child) == true)
}

pub spec fn is_bottleneck_bound(
  forest: Forest,
  branches: Branches,
  hangs: [Bool],
  rounds: Int,
) -> Bool {
  rounds == 0 or any node in forest.order {
    takes_rounds(hanging_from(branches, hangs, node), branches.need, rounds - forest.depth[node])
  }
}

pub spec fn leaves_time_for(
  forest: Forest,
  branches: Branches,
  hangs: [Bool],
  node: Int,
  rounds: Int,
) -> Bool {
  0 <= node < forest.depth.size and every turn, child in hanging_from(branches, hangs, node) {
    0 <= child < branches.need.size
      and forest.depth[node] + turn + 1 + branches.need[child] <= rounds
  }
}
