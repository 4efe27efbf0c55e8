// Plans for large graphs of many shapes. Some take about as many rounds as they have nodes, so
// this would run for hours if a round did work for every node that's waiting.

import spread { Graph }
import ./large_shared { WrongPlan, link_each, node_count, random_tree_and_mesh, timed }

const time_limit = 60s

// A plan that breaks a rule panics. `fewest` is the fewest rounds possible, where that's known.
fn try_shape(shape: Str, nodes: Size, links: [(Int, Int)], fewest: Int?, starts: [Int] = [0]) {
  (plan, took) = timed(shape, time_limit, () => spread.plan(Graph.new(nodes, links), starts))
  rounds = plan.broadcast.size
  Console.print("{shape}: {rounds} rounds, lower bound {plan.lower_bound}, in {took.ms()} ms")

  if not plan.unreached.is_empty() or rounds < plan.lower_bound { fail WrongPlan { shape } }
  if fewest is some(count) and rounds != count { fail WrongPlan { shape } }
}

fn grid(side: Size) -> List<(Int, Int)> {
  var links = List<(Int, Int)>()
  for node in 0..side * side {
    if node % side > 0 { links.push((node, node - 1)) }
    if node >= side { links.push((node, node - side)) }
  }

  links
}

fn complete(nodes: Size) -> List<(Int, Int)> {
  var links = List<(Int, Int)>()
  for a in 0..nodes {
    for b in 0..a { links.push((a, b)) }
  }

  links
}

// Node 0 is a start that's linked to every rack, and so is its most urgent receiver, node 1. In
// each rack a host has to move to a spare start to make room for another, and the hubs offer a
// detour.
fn try_racks_with_hubs() {
  var links: List<(Int, Int)> = [(0, 1), (1, 2), (2, 3)], starts: List<Int> = [0]
  for seed in 4..node_count + 4 by 5 {
    (spare, urgent, leaf, late) = (seed + 1, seed + 2, seed + 3, seed + 4)
    starts.extend([seed, spare])
    links.extend([(seed, urgent), (spare, urgent), (urgent, leaf), (seed, late)])
    links.extend([(0, late), (1, seed)])
  }

  try_shape("racks with two hubs", node_count + 4, links, 3, starts)
}

fn main() {
  path = link_each(1, node => node - 1)
  star = link_each(1, _ => 0)
  try_shape("path", node_count, path, node_count - 1)
  try_shape("star", node_count, star, node_count - 1)
  try_shape("ring", node_count, path + [(0, node_count - 1)], node_count / 2)
  try_shape("star with a triangle", node_count, star + [(1, 2)], node_count - 2)
  try_shape("two hubs", node_count, star + link_each(1, _ => 1), node_count / 2)
  try_shape("fan", node_count, star + path, none)
  try_shape("grid", 1000 * 1000, grid(1000), 2 * 999)
  try_shape("complete", 2000, complete(2000), 11)
  try_racks_with_hubs()

  (tree, mesh) = random_tree_and_mesh()
  try_shape("random tree", node_count, tree, none)
  try_shape("random mesh", node_count, mesh, none)

  // With about as many senders as receivers, the chains of swaps are at their longest.
  half = List.filled_by(node_count / 2, i => 2 * i)
  try_shape("random mesh, half informed", node_count, mesh, none, half)
}
