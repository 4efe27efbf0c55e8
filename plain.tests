// A plain version of what README.md and NOTES.md say a round and a canary should do, for graphs
// that are too large for model.tests to search. It uses none of the package's code.

import random
import ./model

// What lies beyond a node: the rounds that its branch needs, and the nodes that it holds.
pub type Urgency = (Int, Int)

// The links of a tree with one node more than there are picks. Each pick chooses the next node's
// parent from among the nodes before it.
pub fn tree_of(picks: [u16]) -> List<(Int, Int)> {
  List.filled_by(picks.size, i => (i + 1, Int(picks[i]) % (i + 1)))
}

pub fn neighbors_of(node_count: Size, links: [(Int, Int)]) -> List<List<Int>> {
  var neighbors = List.filled(node_count, List<Int>())
  for (a, b) in links {
    neighbors[a].push(b)
    neighbors[b].push(a)
  }

  neighbors
}

// Each node that can be reached, with its children in the breadth-first forest.
pub fn children_of(neighbors: [List<Int>], starts: [Int]) -> Map<Int, List<Int>> {
  var children = Map.of(starts, start => (start, List<Int>())), level = children.keys()
  while not level.is_empty() {
    var next_level = List<Int>()
    for node in level {
      for neighbor in neighbors[node] {
        if children.has(neighbor) { continue }
        children[neighbor] = []
        children[node].push(neighbor)
        next_level.push(neighbor)
      }
    }

    level = next_level
  }

  children
}

pub fn urgency_of(children: Map<Int, List<Int>>, node: Int) -> Urgency {
  below = children[node].map(child => urgency_of(children, child))

  // A branch may have to wait for all the others that need at least as long.
  ends = below.map(branch => branch.0 + below.count(other => other.0 >= branch.0))
  (ends.max() else 0, 1 + below.sum(branch => branch.1))
}

// Takes each node of `by_urgency` in turn, if it can be called along with those already taken.
// No round has more receivers than that gives, or has ones that come sooner in `by_urgency`.
pub fn best_receivers(neighbors: [List<Int>], informed: Set<Int>, by_urgency: [Int]) -> List<Int> {
  var callees = Map<Int, Int>(), taken = List<Int>()
  for node in by_urgency {
    if informed.has(node) { continue }
    var untried = copy informed
    if make_room(neighbors, edit untried, edit callees, node) { taken.push(node) }
  }

  taken
}

fn make_room(
  neighbors: [List<Int>],
  edit untried: Set<Int>,
  edit callees: Map<Int, Int>,
  receiver: Int,
) -> Bool {
  for sender in neighbors[receiver] {
    if not untried.swap_remove(sender) { continue }
    if callees.get(sender) is some(callee)
        and not make_room(neighbors, edit untried, edit callees, callee) {
      continue
    }

    callees[sender] = receiver
    return true
  }

  false
}

// Each node makes its calls in turn, as soon as it has the item. `calls` has senders and receivers,
// and each round of the result is sorted.
pub fn played(starts: [Int], calls: [(Int, Int)]) -> List<List<(Int, Int)>> {
  var informed = Set.of(starts), rounds = List<List<(Int, Int)>>()
  loop {
    var round = Map<Int, Int>()
    for (from, to) in calls {
      if informed.has(from) and not informed.has(to) and not round.has(from) { round[from] = to }
    }

    if round.is_empty() { return rounds }
    informed.extend(round.values())
    rounds.push(round.map((from, to) => (from, to)).sorted())
  }
}

// From the start on, puts each call that leads to the canary in the first place among its sender's
// that keeps the whole within `most_rounds`.
pub fn moved_for(
  starts: [Int],
  take calls: List<(Int, Int)>,
  canary: Int,
  most_rounds: Int,
) -> List<(Int, Int)> {
  (from, to) = calls.first_where(call => call.1 == canary) else return calls
  others = moved_for(starts, calls, from, most_rounds).filter(call => call.1 != to)
  for place in 0..others.size {
    if others[place].0 != from { continue }
    tried = others[..place] + [(from, to)] + others[place..]
    if played(starts, tried).size <= most_rounds { return tried }
  }

  others + [(from, to)]
}

test "the best receivers are those that a search of every round finds" (seed: u64) {
  var rng = random.new(seed)
  links = List.filled_by(rng.below(25), _ => (rng.below(10), rng.below(10)))
  informed = List.filled_by(rng.below(6), _ => rng.below(10))

  // With the highest node the most urgent, the best set is the highest number.
  by_urgency = List.filled_by(10, i => 9 - i)
  best = best_receivers(neighbors_of(10, links), Set.of(informed), by_urgency)
  outcomes = model.after_one_round(links, model.set_of(informed)).keys()
  expect outcomes.max() == model.set_of(informed + best)
}

test "a branch needs the rounds that a search of every schedule finds" (picks: [u16; 8]) {
  links = tree_of(picks)
  children = children_of(neighbors_of(9, links), [0])
  expect urgency_of(children, 0) == (model.fewest_rounds(links, [0]), 9)
}
