// Reorders the calls on the way to one node, the canary, so that it gets the item early.

part proofs/canaries

import ./forest { Forest, are_children }
import ./routes { Routes }
import ./rules
import ./schedule { Call }
import ./trees

// The same calls, with each one on the way to the canary moved as far ahead as it can be, without
// the whole taking more than `most_rounds`.
//
// The sender nearest the start goes first. What it gains leaves more room for those that follow, so
// no other choice could serve the canary sooner.
pub fn serve_early(routes: Routes, canary: Int, most_rounds: Int) -> List<List<Call>> {
  proved require 0 <= canary < routes.forest.depth.size and routes.rounds.size <= most_rounds
  claim never panics
  claim terminates
  claim rules.has_same_calls(result, routes.rounds)
  claim rules.is_no_later(canary, result, routes.rounds)
  claim result.size <= most_rounds and result.size <= routes.rounds.size + 1
  claim rules.keeps_calling(result) and every calls in result { not calls.is_empty() }
  claim keeps_time(routes.forest, result)

  forest = routes.forest
  branches = routes.branches
  way = way_to(forest, canary)
  var turns = copy branches.longest_first, rounds_left = most_rounds

  // The rounds that are set aside for each node's branch.
  spec var room = branches.need
  proof needs_fit(routes)
  for at, node in way {
    invariant has_reached(routes, way, at, turns, room, rounds_left) and rounds_left <= most_rounds
    invariant starts_fit(forest, room, most_rounds) and is_moved(routes, way, turns)

    spec before = turns
    sender = forest.parent[node]
    turn = move_ahead(edit turns[sender], node, branches.need, rounds_left)
    proof move_keeps_room(routes, way, at, before, turns, room, rounds_left, turn)
    proof move_delays_little(routes, way, at, before, turns, rounds_left, turn)
    spec room = with_room(room, sender, rounds_left)
    rounds_left -= turn + 1
  }

  rounds = trees.serve_in_turn(forest, turns)
  proof moves_do_no_harm(routes, way, canary, turns, room, most_rounds, rounds)
  rounds
}

// The nodes that are called on the way from a start to the canary, ending with the canary. There
// are none if it's a start or is out of reach.
fn way_to(forest: Forest, canary: Int) -> List<Int> {
  proved require 0 <= canary < forest.depth.size
  claim never panics
  claim terminates
  claim is_way(forest, result) and (forest.depth[canary] <= 0 or result.has(canary))

  var way = List<Int>(), node = canary
  while forest.depth[node] > 0 {
    invariant if way.is_empty() {
      node == canary
    } else {
      way[0] == canary and node == forest.parent.get(way[way.size - 1]) and forest.depth[node] >= 0
    }

    invariant every i, step in way {
      forest.depth.get(step) == forest.depth[canary] - i
        and (i == 0 or forest.parent.get(way[i - 1]) == step)
    }

    decreases forest.depth[node]

    way.push(node)
    node = forest.parent[node]
  }

  way.reversed()
}

// Moves a child ahead of each one before it whose branch could wait a round, and still be finished
// in `rounds_left`. Returns its new turn.
fn move_ahead(edit children: [Int], child: Int, need: [Int], rounds_left: Int) -> Int {
  proved require children.has(child)
  proved require every other in children { 0 <= other < need.size and need[other] < need.size }
  claim never panics
  claim terminates
  claim has_passed(old children, children, child, result, need, rounds_left)

  var turn = children.find(child) else panic("a node is one of its parent's children")
  while turn > 0 and turn + 1 + need[children[turn - 1]] <= rounds_left {
    invariant has_passed(old children, children, child, turn, need, rounds_left)
    decreases turn

    children.swap(turn - 1, turn)
    turn -= 1
  }

  turn
}

// Whether the rounds keep the rules on when a call may be made, from the forest's starts.
pub spec fn keeps_time(forest: Forest, rounds: [List<Call>]) -> Bool {
  every starts: List<Int> {
    if every node, depth in forest.depth { (depth == 0) == starts.has(node) } {
      rules.sends_after_receiving(starts, rounds)
        and rules.has_one_call_at_a_time(rounds)
        and rules.never_repeats(starts, rounds)
    }
  }
}
