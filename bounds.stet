// Numbers of rounds that no schedule can beat.

import ./branches { Branches, rounds_to_serve }
import ./forest { Forest }

// The number of nodes that have the item can at most double in a round.
pub fn by_doubling(forest: Forest) -> Int {
  var informed = forest.order.count(node => forest.is_start(node)), rounds = 0
  while informed < forest.order.size {
    informed *= 2
    rounds += 1
  }

  rounds
}

// The item takes a round for each link on its way to a node, and only then can that node begin on
// the trees that hang from it, which nobody else can serve. On a tree with one start this is exact.
pub fn by_bottleneck(forest: Forest, branches: Branches) -> Int {
  var rounds = 0
  for node in forest.order {
    hanging = branches.longest_first[node].filter(child => branches.hangs[child])
    rounds = max(rounds, forest.depth[node] + rounds_to_serve(hanging, branches.need))
  }

  rounds
}
