// Plans with a canary on large graphs. Node 0 is the start, and the last node is the canary.

import spread { Call, Graph }
import ./large_shared {
  WrongPlan, first_leaf_host, leaf_and_spine_links, link_each, node_count, random_tree_and_mesh,
  timed,
}

const canary = node_count - 1
const time_limit = 100s

// How many calls bring the item from the start to the canary.
fn calls_on_the_way(rounds: [List<Call>]) -> Int {
  var node = canary, count = 0
  for calls in reverse rounds {
    call = calls.first_where(other => other.to == node) else continue
    node = call.from
    count += 1
  }

  count
}

// The nodes from `first_host` on are wanted. Each shape leaves room for every call on the way to
// the canary to go first.
fn try_shape(shape: Str, links: [(Int, Int)], first_host: Size) {
  graph = Graph.new(node_count, links)
  wanted = List.filled_by(node_count - first_host, i => first_host + i)
  (plan, took) = timed(shape, time_limit, () => spread.plan_for(graph, [0], wanted, canary: canary))

  before = plan.broadcast.find_where(calls => calls.any(call => call.to == canary))
  round = 1 + (before else fail WrongPlan { shape })
  Console.print("{shape}: round {round} of {plan.broadcast.size}, in {took.ms()} ms")
  call_count = plan.broadcast.sum(calls => calls.size)
  if call_count != wanted.size + plan.relays.size or round != calls_on_the_way(plan.broadcast) {
    fail WrongPlan { shape }
  }
}

fn main() {
  // The way to the canary is half a million links long, and its last call passes as many others.
  half = node_count / 2
  try_shape("broom", link_each(1, node => min(node, half) - 1), half)
  try_shape("leaf and spine", leaf_and_spine_links(), first_leaf_host)

  (_, mesh) = random_tree_and_mesh()
  try_shape("random mesh", mesh, half)
}
