// Schedules a tree in the fewest rounds, by serving the branch that needs longest first.

part proofs/trees

import ./branches { Branches }
import ./forest { Forest }
import ./graph { Graph }
import ./rules
import ./schedule { Call }

// Whether all that can be reached is trees that hang from the starts, so that no node has a choice
// of whom to hear from.
pub fn are_all_trees(forest: Forest, branches: Branches) -> Bool {
  proved require branches.hangs.size == forest.depth.size
  claim never panics
  claim result == branches.all_hang(forest)

  forest.order.all(node => forest.is_start(node) or branches.hangs[node])
}

pub fn serve_longest_first(forest: Forest, branches: Branches) -> List<List<Call>> {
  proved require branches.knows_needs(forest)
  claim never panics
  claim terminates
  claim is_need_of_a_start(forest, branches, result.size)
  claim every calls in result { not calls.is_empty() }
  claim calls_every_child(forest, result) and rules.keeps_calling(result)
  claim suits_its_graph(forest, branches, result)

  serve_in_turn(forest, branches.longest_first)
}

// As soon as a node has the item, it calls one child in each round. `turns` has each node's
// children, in the order that it calls them.
pub fn serve_in_turn(forest: Forest, turns: [List<Int>]) -> List<List<Call>> {
  var rounds = List<List<Call>>()
  var first_free_round = List.filled(forest.depth.size, 0)
  for node in forest.order {
    for turn, child in turns[node] {
      round = first_free_round[node] + turn
      if round == rounds.size { rounds.push([]) }
      rounds[round].push(Call { from: node, to: child })
      first_free_round[child] = round + 1
    }
  }

  rounds
}

// Whether the calls are just those from each node of the forest to its children.
pub spec fn calls_every_child(forest: Forest, rounds: [List<Call>]) -> Bool {
  (every calls in rounds {
    every call in calls {
      0 <= call.to < forest.depth.size
        and forest.depth[call.to] > 0
        and forest.parent[call.to] == call.from
    }
  })
    and every node, links in forest.depth {
      if links > 0 { rules.has_call(rounds, forest.parent[node], node) }
    }
}

pub spec fn is_need_of_a_start(forest: Forest, branches: Branches, rounds: Int) -> Bool {
  rounds == 0 or any node in forest.order {
    forest.depth[node] == 0 and branches.need.get(node) == rounds
  }
}

// Whichever graph the forest grew on, the rounds keep the rules there. If it's all trees, each
// round also has the most urgent receivers that it could.
pub spec fn suits_its_graph(forest: Forest, branches: Branches, rounds: [List<Call>]) -> Bool {
  every graph: Graph {
    every starts: List<Int> {
      if forest.spans(graph, starts) and branches.measures(graph, forest) {
        rules.is_schedule(graph, starts, rounds)
          and rules.never_repeats(starts, rounds)
          and if branches.all_hang(forest) { branches.are_favored(graph, starts, forest, rounds) }
      }
    }
  }
}
