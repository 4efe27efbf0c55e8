// Schedules a tree in the fewest rounds, by serving the branch that needs longest first.

part proofs/trees

import ./branches { Branches }
import ./forest { Forest, are_children }
import ./graph { Graph }
import ./rules
import ./schedule { Call }

// Whether all that can be reached is trees that hang from the starts, so that no node has a choice
// of whom to hear from.
pub fn are_all_trees(forest: Forest, branches: Branches) -> Bool {
  proved require branches.hangs.size == forest.depth.size
  claim never panics
  claim result == branches.all_hang(forest)

  forest.order.all(node => forest.is_start(node) or branches.hangs[node])
}

pub fn serve_longest_first(forest: Forest, branches: Branches) -> List<List<Call>> {
  proved require branches.knows_needs(forest)
  claim never panics
  claim terminates
  claim is_need_of_a_start(forest, branches, result.size)
  claim every calls in result { not calls.is_empty() }
  claim calls_every_child(forest, result) and rules.keeps_calling(result)
  claim suits_its_graph(forest, branches, result)
  claim takes_turns(forest, branches.longest_first, result)

  rounds = serve_in_turn(forest, branches.longest_first)
  proof longest_first_suits(forest, branches, rounds)
  rounds
}

// As soon as a node has the item, it calls one child in each round. `turns` has each node's
// children, in the order that it calls them.
pub fn serve_in_turn(forest: Forest, turns: [List<Int>]) -> List<List<Call>> {
  proved require are_turns(forest, turns)
  claim never panics
  claim terminates
  claim takes_turns(forest, turns, result)
  claim every calls in result { not calls.is_empty() }
  claim calls_every_child(forest, result) and rules.keeps_calling(result)

  var rounds = List<List<Call>>()
  var first_free_round = List.filled(forest.depth.size, 0)
  for at, node in forest.order {
    invariant records(forest, turns, first_free_round, rounds)
    invariant every other, round in first_free_round {
      (round > 0) == forest.order[..at].has(forest.parent[other])
    }

    prove forest.depth[node] == 0 or forest.order[..at].has(forest.parent[node])
    for turn, child in turns[node] {
      invariant records(forest, turns, first_free_round, rounds)
      invariant first_free_round[node] + turn <= rounds.size
      invariant every other, round in first_free_round {
        (round > 0)
          == (forest.order[..at].has(forest.parent[other]) or turns[node][..turn].has(other))
      }

      prove first_free_round[child] == 0
      round = first_free_round[node] + turn
      if round == rounds.size { rounds.push([]) }
      rounds[round].push(Call { from: node, to: child })
      first_free_round[child] = round + 1
    }
  }

  proof leaves_no_gap(forest, turns, first_free_round, rounds)
  rounds
}

// Whether `turns` has the children of each node of the forest, once each.
pub spec fn are_turns(forest: Forest, turns: [List<Int>]) -> Bool {
  turns.size == forest.depth.size and every node in forest.order {
    are_children(turns[node], node, forest.parent)
      and every child in forest.children[node] { turns[node].has(child) }
  }
}

// Whether each node calls its children in that order, beginning as soon as it has the item.
pub spec fn takes_turns(forest: Forest, turns: [List<Int>], rounds: [List<Call>]) -> Bool {
  any arrival: List<Int> { is_finished(forest, turns, arrival, rounds) }
}

// Whether the calls are just those from each node of the forest to its children.
pub spec fn calls_every_child(forest: Forest, rounds: [List<Call>]) -> Bool {
  (every calls in rounds {
    every call in calls {
      0 <= call.to < forest.depth.size
        and forest.depth[call.to] > 0
        and forest.parent[call.to] == call.from
    }
  })
    and every node, depth in forest.depth {
      if depth > 0 { rules.has_call(rounds, forest.parent[node], node) }
    }
}

pub spec fn is_need_of_a_start(forest: Forest, branches: Branches, rounds: Int) -> Bool {
  rounds == 0 or any node in forest.order {
    forest.depth[node] == 0 and branches.need.get(node) == rounds
  }
}

// Whichever graph the forest grew on, the rounds keep the rules there. If it's all trees, each
// round also has the most urgent receivers that it could.
pub spec fn suits_its_graph(forest: Forest, branches: Branches, rounds: [List<Call>]) -> Bool {
  every graph: Graph {
    every starts: List<Int> {
      if forest.spans(graph, starts) and branches.measures(graph, forest) {
        rules.is_schedule(graph, starts, rounds)
          and rules.never_repeats(starts, rounds)
          and if branches.all_hang(forest) { branches.are_favored(graph, starts, forest, rounds) }
      }
    }
  }
}
