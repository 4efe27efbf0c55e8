// A slow, plain model of the problem, written from the rules. It uses none of the package's code.
// A set of nodes is a number with a bit for each, so it only suits small graphs.

pub fn set_of(nodes: [Int]) -> Int {
  var set = 0
  for node in nodes { set |= 1 << node }
  set
}

pub fn is_in(set: Int, node: Int) -> Bool { (set & (1 << node)) != 0 }

pub fn reachable(links: [(Int, Int)], starts: [Int]) -> Int {
  var set = set_of(starts)
  for _ in links {
    for (a, b) in links {
      if is_in(set, a) or is_in(set, b) { set |= set_of([a, b]) }
    }
  }

  set
}

// Every set of nodes that could have the item one round after `informed` have it.
pub fn after_one_round(links: [(Int, Int)], informed: Int) -> Set<Int> {
  var outcomes = Set.of([informed]), sender = 0
  while (informed >> sender) != 0 {
    if is_in(informed, sender) {
      for outcome in outcomes.keys() {
        for (a, b) in links {
          if a == sender or b == sender { outcomes.add(outcome | set_of([a, b])) }
        }
      }
    }

    sender += 1
  }

  outcomes
}

// Tries every schedule.
pub fn fewest_rounds(links: [(Int, Int)], starts: [Int]) -> Int {
  goal = reachable(links, starts)
  var possible = Set.of([set_of(starts)]), rounds = 0
  while not possible.has(goal) {
    for informed in possible.keys() { possible.add_all(after_one_round(links, informed)) }
    rounds += 1
  }

  rounds
}

// Tries every schedule, by any relays, until the wanted nodes that can be reached have the item.
pub fn fewest_rounds_for(links: [(Int, Int)], starts: [Int], wanted: [Int]) -> Int {
  goal = reachable(links, starts) & set_of(wanted)
  var possible = Set.of([set_of(starts)]), rounds = 0
  while not possible.any(informed => (informed & goal) == goal) {
    for informed in possible.keys() { possible.add_all(after_one_round(links, informed)) }
    rounds += 1
  }

  rounds
}

// Tries every schedule of that many rounds, for one that serves the wanted nodes and has brought
// the item to the canary by round `deadline`.
pub fn can_serve_canary(
  links: [(Int, Int)],
  start: Int,
  wanted: [Int],
  rounds: Int,
  canary: Int,
  deadline: Int,
) -> Bool {
  var possible = Set.of([set_of([start])])
  for round in 0..=rounds {
    if round == deadline { possible.retain(informed => is_in(informed, canary)) }
    if round == rounds { break }
    for informed in possible.keys() { possible.add_all(after_one_round(links, informed)) }
  }

  possible.any(informed => wanted.all(node => is_in(informed, node)))
}

test "the model knows a star, a path and a square" {
  expect fewest_rounds([(0, 1), (0, 2), (0, 3)], [0]) == 3
  expect fewest_rounds([(0, 1), (1, 2), (2, 3)], [1]) == 2
  expect fewest_rounds([(0, 1), (1, 2), (2, 3), (3, 0)], [0]) == 2
  expect fewest_rounds([(1, 2)], [0]) == 0
}

test "the model only waits for the wanted nodes that it can reach" {
  expect fewest_rounds_for([(0, 1), (0, 2), (0, 3)], [0], [1, 3, 4]) == 2
  expect fewest_rounds_for([(0, 1), (1, 2), (2, 3)], [0], [2]) == 2
  expect fewest_rounds_for([(0, 1)], [0], []) == 0
}
