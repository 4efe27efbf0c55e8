// Plans with a canary on large graphs. Node 0 is the start, and the last node is the canary.

import random
import spread { Call, Graph }

const node_count = 1_000_000
const canary = node_count - 1

// This is about ten times what the slowest shape takes, to allow for a slow or busy machine.
const time_limit = 100s

data WrongPlan { shape: Text }
data TooSlow { shape: Text }

// How many calls bring the item from the start to the canary.
fn calls_on_the_way(rounds: [List<Call>]) -> Int {
  var node = canary, count = 0
  for calls in reverse rounds {
    call = calls.first_where(other => other.to == node) else continue
    node = call.from
    count += 1
  }

  count
}

// The nodes from `first_host` on are wanted. Each shape leaves room for every call on the way to
// the canary to go first.
fn try_shape(shape: Str, links: [(Int, Int)], first_host: Size) {
  graph = Graph.new(node_count, links)
  wanted = List.filled_by(node_count - first_host, i => first_host + i)
  began = Clock.monotonic()
  plan = spread.plan_for(graph, [0], wanted, canary: canary)
  took = Clock.monotonic() - began

  before = plan.broadcast.find_where(calls => calls.any(call => call.to == canary))
  round = 1 + (before else fail WrongPlan { shape })
  Console.print("{shape}: round {round} of {plan.broadcast.size}, in {took.ms()} ms")
  call_count = plan.broadcast.sum(calls => calls.size)
  if call_count != wanted.size + plan.relays.size or round != calls_on_the_way(plan.broadcast) {
    fail WrongPlan { shape }
  }

  if took > time_limit { fail TooSlow { shape } }
}

// Links each node from `first` on to the one that `other` picks for it.
fn link_each(first: Size, other: fn(Int) -> Int) -> List<(Int, Int)> {
  List.filled_by(node_count - first, i => (first + i, other(first + i)))
}

fn main() {
  // The way to the canary is half a million links long, and its last call passes as many others.
  half = node_count / 2
  try_shape("broom", link_each(1, node => min(node, half) - 1), half)

  // The spines are 0 to 15, and the next 20,000 nodes are the leaves.
  uplinks = List.filled_by(16 * 20_000, i => (i % 16, 16 + i / 16))
  links = uplinks + link_each(20_016, host => 16 + (host - 20_016) / 49)
  try_shape("leaf and spine", links, 20_016)

  var rng = random.new(1)
  tree = link_each(1, node => rng.below(node))
  mesh = tree + link_each(1, _ => rng.below(node_count)) + link_each(1, _ => rng.below(node_count))
  try_shape("random mesh", mesh, half)
}
