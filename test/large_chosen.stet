// Plans for chosen nodes on large graphs, first with few of the hosts wanted and then with most.

import spread { Graph }
import ./large_shared {
  WrongPlan, first_leaf_host, hosts_per_leaf, leaf_and_spine_links, leaf_count, link_each,
  node_count, random_tree_and_mesh, spine_count, timed,
}

const time_limit = 100s

// The last node is the start, and the hosts are the nodes from `first_host` on. Of those, one in a
// thousand is barred. `most_rounds` is given the number of hosts to serve, and the lower bound.
fn try_shape(shape: Str, links: [(Int, Int)], first_host: Size, most_rounds: fn(Int, Int) -> Int) {
  graph = Graph.new(node_count, links)
  hosts = List.filled_by(node_count - 1 - first_host, i => first_host + i)
  barred = hosts.filter(host => host % 1000 == 500)
  for wanted in [hosts.filter(host => host % 9973 == 0), hosts.filter(host => host % 10 != 1)] {
    (plan, took) =
      timed(shape, time_limit, () => spread.plan_for(graph, [node_count - 1], wanted, barred))
    rounds = plan.broadcast.size
    Console.print("{shape}, {wanted.size} wanted: {rounds} rounds, in {took.ms()} ms")

    served = wanted.size - plan.unreached.size
    if plan.broadcast.sum(calls => calls.size) != served + plan.relays.size
        or not plan.lower_bound <= rounds <= most_rounds(served, plan.lower_bound) {
      fail WrongPlan { shape }
    }
  }
}

// The spines share the leaves, and the last leaf then calls its hosts. Eight more rounds allow for
// reaching the spines, and for shares that aren't quite even.
fn most_rounds_with_spines(served: Int) -> Int {
  min(served, leaf_count) / spine_count + hosts_per_leaf + 8
}

fn main() {
  // The first half is a path, and the hosts hang from its far end.
  half = node_count / 2
  broom = link_each(1, node => if node == node_count - 1 { 0 } else { min(node, half) - 1 })
  try_shape("broom", broom, half, (_, bound) => bound)

  two_hubs = link_each(2, _ => 0) + link_each(2, _ => 1)
  try_shape("two hubs", two_hubs, 2, (served, _) => served / 2 + 2)
  try_shape(
    "leaf and spine",
    leaf_and_spine_links(),
    first_leaf_host,
    (served, _) => most_rounds_with_spines(served),
  )

  (tree, mesh) = random_tree_and_mesh()
  try_shape("random tree", tree, half, (_, bound) => bound)
  try_shape("random mesh", mesh, half / 100, (_, bound) => 2 * bound)
}
