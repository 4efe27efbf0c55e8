// Reorders the calls on the way to one node, the canary, so that it gets the item early.

import ./branches { Branches }
import ./forest { Forest }
import ./schedule { Call }
import ./trees

// The forest's calls with the longest branch first, except that each one on the way to the canary
// is moved as far ahead as it can be, without the whole taking more than `most_rounds`.
//
// The sender nearest the start goes first. What it gains leaves more room for those that follow, so
// no other choice could serve the canary sooner.
pub fn serve_early(
  forest: Forest,
  branches: Branches,
  canary: Int,
  most_rounds: Int,
) -> List<List<Call>> {
  var turns = copy branches.longest_first, rounds_left = most_rounds
  for node in way_to(forest, canary) {
    turn = move_ahead(edit turns[forest.parent[node]], node, branches.need, rounds_left)
    rounds_left -= turn + 1
  }

  trees.serve_in_turn(forest, turns)
}

// The nodes that are called on the way from a start to the canary, ending with the canary. There
// are none if it's a start or is out of reach.
fn way_to(forest: Forest, canary: Int) -> List<Int> {
  var way = List<Int>(), node = canary
  while forest.depth[node] > 0 {
    way.push(node)
    node = forest.parent[node]
  }

  way.reversed()
}

// Moves a child ahead of each one before it whose branch could wait a round, and still be finished
// in `rounds_left`. Returns its new turn.
fn move_ahead(edit children: [Int], child: Int, need: [Int], rounds_left: Int) -> Int {
  var turn = children.find(child) else panic("a node is one of its parent's children")
  while turn > 0 and turn + 1 + need[children[turn - 1]] <= rounds_left {
    children.swap(turn - 1, turn)
    turn -= 1
  }

  turn
}
