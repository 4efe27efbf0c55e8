// Plans for chosen nodes on large graphs, first with few of the hosts wanted and then with most.

import random
import spread { Graph }

const node_count = 1_000_000

// This is about ten times what the slowest shape takes, to allow for a slow or busy machine.
const time_limit = 100s

data WrongPlan { shape: Text }
data TooSlow { shape: Text }

// The last node is the start, and the hosts are the nodes from `first_host` on. Of those, one in a
// thousand is barred. `most_rounds` is given the number of hosts to serve, and the lower bound.
fn try_shape(shape: Str, links: [(Int, Int)], first_host: Size, most_rounds: fn(Int, Int) -> Int) {
  graph = Graph.new(node_count, links)
  hosts = List.filled_by(node_count - 1 - first_host, i => first_host + i)
  barred = hosts.filter(host => host % 1000 == 500)
  for wanted in [hosts.filter(host => host % 9973 == 0), hosts.filter(host => host % 10 != 1)] {
    began = Clock.monotonic()
    plan = spread.plan_for(graph, [node_count - 1], wanted, barred)
    took = Clock.monotonic() - began
    rounds = plan.broadcast.size
    Console.print("{shape}, {wanted.size} wanted: {rounds} rounds, in {took.ms()} ms")

    served = wanted.size - plan.unreached.size
    if plan.broadcast.sum(calls => calls.size) != served + plan.relays.size
        or not plan.lower_bound <= rounds <= most_rounds(served, plan.lower_bound) {
      fail WrongPlan { shape }
    }

    if took > time_limit { fail TooSlow { shape } }
  }
}

// Links each node from `first` on to the one that `other` picks for it.
fn link_each(first: Size, other: fn(Int) -> Int) -> List<(Int, Int)> {
  List.filled_by(node_count - first, i => (first + i, other(first + i)))
}

// The spines are 0 to 15, and the next 20,000 nodes are the leaves, with 49 hosts or fewer each.
fn try_leaf_and_spine() {
  uplinks = List.filled_by(16 * 20_000, i => (i % 16, 16 + i / 16))
  links = uplinks + link_each(20_016, host => 16 + (host - 20_016) / 49)
  try_shape("leaf and spine", links, 20_016, (served, _) => min(served, 20_000) / 16 + 49 + 8)
}

fn main() {
  // The first half is a path, and the hosts hang from its far end.
  half = node_count / 2
  broom = link_each(1, node => if node == node_count - 1 { 0 } else { min(node, half) - 1 })
  try_shape("broom", broom, half, (_, bound) => bound)

  two_hubs = link_each(2, _ => 0) + link_each(2, _ => 1)
  try_shape("two hubs", two_hubs, 2, (served, _) => served / 2 + 2)
  try_leaf_and_spine()

  var rng = random.new(1)
  tree = link_each(1, node => rng.below(node))
  try_shape("random tree", tree, half, (_, bound) => bound)

  mesh = tree + link_each(1, _ => rng.below(node_count)) + link_each(1, _ => rng.below(node_count))
  try_shape("random mesh", mesh, half / 100, (_, bound) => 2 * bound)
}
