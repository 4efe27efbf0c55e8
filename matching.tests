import random
import ./model
import ./schedule { is_broadcast }

test "a receiver moves to another sender to make room" {
  // Both starts can call 2, which is the most urgent, but only 0 can call 3.
  graph = Graph.new(4, [(0, 2), (1, 2), (0, 3)])
  expect match_rounds(graph, [0, 1], [2, 3, 0, 1])
    == [[Call { from: 0, to: 3 }, Call { from: 1, to: 2 }]]
}

test "the more urgent neighbor is called first" {
  graph = Graph.new(3, [(0, 1), (0, 2)])
  expect match_rounds(graph, [0], [0, 2, 1])
    == [[Call { from: 0, to: 2 }], [Call { from: 0, to: 1 }]]
}

// A node counts for more than all the less urgent ones together.
fn urgency_score(set: Int, by_urgency: [Int]) -> Int {
  var score = 0
  for node in by_urgency { score = 2 * score + Int(model.is_in(set, node)) }
  score
}

fn expect_best_matchings(node_count: Size, links: [(Int, Int)], starts: [Int], by_urgency: [Int]) {
  graph = Graph.new(node_count, links)
  rounds = match_rounds(graph, starts, by_urgency)
  expect is_broadcast(graph, starts, rounds)

  var informed = model.set_of(starts)
  for calls in rounds {
    outcomes = model.after_one_round(links, informed).keys()
    informed |= model.set_of(calls.map(call => call.to))
    for outcome in outcomes {
      expect u64(outcome).count_ones() <= u64(informed).count_ones()
      expect urgency_score(outcome, by_urgency) <= urgency_score(informed, by_urgency)
    }
  }
}

test "each round has the most calls, and the most urgent receivers, that it could" (seed: u64) {
  var rng = random.new(seed)
  node_count = 1 + rng.below(14)
  links =
    List.filled_by(rng.below(3 * node_count), _ => (rng.below(node_count), rng.below(node_count)))
  starts = List.filled_by(rng.below(7), _ => rng.below(node_count))
  var by_urgency = List.filled_by(node_count, node => node)
  rng.shuffle(edit by_urgency)
  expect_best_matchings(node_count, links, starts, by_urgency)
}

test "a chain of swaps can be as long as the row of senders" {
  // Sender i can call the receivers 50 + i and 51 + i. Each takes the second, until the last
  // receiver, which only sender 0 can call, moves them all along.
  var links = List<(Int, Int)>()
  for sender in 0..50 {
    links.push((sender, 50 + sender))
    if sender < 49 { links.push((sender, 51 + sender)) }
  }

  starts = List.filled_by(50, sender => sender)
  by_urgency = List.filled_by(49, i => 51 + i) + [50] + starts
  rounds = match_rounds(Graph.new(100, links), starts, by_urgency)
  expect rounds == [starts.map(sender => Call { from: sender, to: 50 + sender })]
}
