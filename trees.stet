// Schedules a tree in the fewest rounds, by serving the branch that needs longest first.

part proofs/trees

import ./branches { Branches }
import ./forest { Forest }
import ./graph { Graph }
import ./rules
import ./schedule { Call }

// Whether all that can be reached is trees that hang from the starts, so that no node has a choice
// of whom to hear from.
pub fn are_all_trees(forest: Forest, branches: Branches) -> Bool {
  forest.order.all(node => forest.is_start(node) or branches.hangs[node])
}

// As soon as a node has the item, it calls one child in each round.
pub fn serve_longest_first(forest: Forest, branches: Branches) -> List<List<Call>> {
  claim is_need_of_a_start(forest, branches, result.size)

  var round_count = 0
  for node in forest.order {
    invariant is_need_of_a_start(forest, branches, round_count)

    if forest.is_start(node) { round_count = max(round_count, branches.need[node]) }
  }

  var rounds = List.filled(round_count, List<Call>())
  var first_free_round = List.filled(forest.depth.size, 0)
  for node in forest.order {
    for turn, child in branches.longest_first[node] {
      round = first_free_round[node] + turn
      rounds[round].push(Call { from: node, to: child })
      first_free_round[child] = round + 1
    }
  }

  rounds
}

spec fn is_need_of_a_start(forest: Forest, branches: Branches, rounds: Int) -> Bool {
  rounds == 0 or any node in forest.order {
    forest.depth[node] == 0 and branches.need.get(node) == rounds
  }
}
