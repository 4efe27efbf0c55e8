// Plans for everyone. chosen.tests has those for chosen nodes, and canaries.tests those with a
// canary.

import ./cases { Case, larger_case, ring_of_six, shape, small_case }
import ./checks { expect_bound_is_of_use, expect_sound_plan }
import ./model
import ./plain

// Ties may be broken either way, so this compares the receivers' urgencies and not their numbers.
fn expect_most_urgent_receivers(case: Case, planned: Plan) {
  neighbors = case.neighbors()
  children = plain.children_of(neighbors, case.starts)
  urgency = Map.of(children.keys(), node => (node, plain.urgency_of(children, node)))
  by_urgency = children.keys().sorted_by(node => urgency[node]).reversed()

  // Where no node has a choice of whom to hear from, the size of a branch makes no difference.
  has_choice = children.any((node, below) => {
    others = Set.of(neighbors[node].filter(other => other != node and not below.has(other)))
    not case.starts.has(node) and others.size > 1
  })

  var informed = Set.of(case.starts)
  for calls in planned.broadcast {
    receivers = calls.map(call => call.to)
    actual = receivers.map(node => urgency[node]).sorted()
    best = plain.best_receivers(neighbors, informed, by_urgency).map(node => urgency[node]).sorted()
    expect actual.map(branch => branch.0) == best.map(branch => branch.0)
    if has_choice { expect actual == best }
    informed.extend(receivers)
  }
}

fn expect_sound(case: Case) {
  planned = case.planned()
  expect_sound_plan(case, planned)
  expect_most_urgent_receivers(case, planned)
  expect model.set_of(case.reachable().keys()) == model.reachable(case.links, case.starts)
  expect 0 <= planned.lower_bound <= model.fewest_rounds(case.links, case.starts)
}

// The rules

test "a plan keeps the rules on any small graph" (seed: u64) { expect_sound(small_case(seed)) }

test "a plan keeps the rules, and favors the urgent, on graphs of up to 300 nodes" (seed: u64) {
  case = larger_case(seed)
  planned = case.planned()
  expect_sound_plan(case, planned)
  expect_most_urgent_receivers(case, planned)
}

test "a plan keeps the rules on every graph of 4 nodes, from every set of starts" {
  pairs = [(0, 1), (0, 2), (0, 3), (1, 2), (1, 3), (2, 3)]
  links = pairs.filter(_ => each(false, true))
  expect_sound(Case { node_count: 4, links, starts: [0, 1, 2, 3].filter(_ => each(false, true)) })
}

test "repeated links, loops and repeated starts make no difference to a plan" (seed: u64) {
  case = each(small_case(seed), larger_case(seed))
  loops = List.filled_by(case.node_count, node => (node, node))
  links = loops + case.links + case.links.map(((a, b)) => (b, a)).reversed()
  expect Case { ..case, links, starts: case.starts + case.starts.reversed() }.planned()
    == case.planned()
}

test "with nothing to do there are no rounds" {
  expect Case { node_count: 0, links: [], starts: [] }.planned().broadcast.is_empty()
  expect Case { node_count: 1, links: [] }.planned().broadcast.is_empty()
  expect Case { node_count: 2, links: [(0, 1)], starts: [1, 0] }.planned().broadcast.is_empty()
  expect Case { node_count: 2, links: [(0, 1)], starts: [] }.planned().unreached == [0, 1]
}

test "gathering runs the broadcast backward" {
  planned = Case { node_count: 3, links: [(0, 1), (1, 2)] }.planned()
  expect planned.gather == [[Call { from: 2, to: 1 }], [Call { from: 1, to: 0 }]]
}

// Refusals

test "a start that isn't in the graph is refused" {
  node = each(-1, 2, Int.max_value())
  expect plan(Graph.new(2, [(0, 1)]), [0, node]) fails NoSuchNode { node, node_count: 2 }
}

test "of several starts that aren't in the graph, the first is named" {
  expect Case { ..ring_of_six(), starts: [0, 12, 10] }.planned() fails NoSuchNode { node: 12, .. }
}

// Who is called first, and how many rounds that takes

test "with a cycle too, the neighbor with much beyond it is called first" {
  // A triangle, with a tail from node 2.
  planned = Case { node_count: 5, links: [(0, 1), (0, 2), (1, 2), (2, 3), (3, 4)] }.planned()
  expect planned.broadcast[0] == [Call { from: 0, to: 2 }] and planned.broadcast.size == 3
}

test "with several starts, the neighbors with much beyond them are called first" {
  // The starts 0 and 1 can both call 2 and 3. Node 3 leads a path of two more, and 4, which only 0
  // can call, has a leaf. So 0 has to leave 3 to the other start, and 2 has to wait.
  links = [(0, 2), (1, 2), (0, 3), (1, 3), (0, 4), (3, 5), (5, 6), (4, 7)]
  planned = Case { node_count: 8, links, starts: each([0, 1], [1, 0]) }.planned()
  first = planned.broadcast[0].sorted_by(call => call.from)
  expect first == [Call { from: 0, to: 4 }, Call { from: 1, to: 3 }]
  expect planned.broadcast.size == 3
}

test "a link between two starts gives no node a choice of whom to hear from" {
  // This draws a tree in which the starts 46 and 50 are linked.
  case = larger_case(13827369)
  expect case.links.has((50, 46)) and case.starts.has(50) and case.starts.has(46)
  expect_most_urgent_receivers(case, case.planned())
}

test "familiar networks get the fewest rounds that are known for them" {
  complete = shape(100, (_, _) => true)
  ring = shape(31, (a, b) => b - a == 1 or b - a == 30)
  grid = shape(7 * 9, (a, b) => b - a == 7 or (b - a == 1 and b % 7 != 0))
  hypercube = shape(128, (a, b) => u64(a ^ b).count_ones() == 1)
  racks = shape(64, (a, b) => a / 8 == b / 8 or (a % 8 == 0 and b % 8 == 0))
  expect complete.rounds_for_everyone() == 7
  expect ring.rounds_for_everyone() == 16
  expect grid.rounds_for_everyone() == 6 + 8
  expect hypercube.rounds_for_everyone() == 7
  expect racks.rounds_for_everyone() == 6
}

test "a wheel's hub spreads its calls around the rim" {
  // In r rounds the item can reach at most r * r - r + 1 nodes of the rim, so 400 need 21.
  // Calling them in order takes about half as many rounds as there are nodes.
  wheel = shape(401, (a, b) => a == 0 or b - a == 1 or b - a == 399)
  expect wheel.rounds_for_everyone() <= 30
}

// The lower bound

test "on a tree with one start, the schedule meets the lower bound" (picks: List<u16>, start: u16) {
  links = plain.tree_of(picks)
  node_count = picks.size + 1
  planned = Case { node_count, links, starts: [Int(start) % node_count] }.planned()
  expect planned.broadcast.size == planned.lower_bound
}

test "the lower bound allows for doubling" {
  complete = shape(17, (_, _) => true)
  expect complete.planned().lower_bound == 5
  expect Case { ..complete, starts: [0, 1, 0, 0] }.planned().lower_bound == 4
}

test "the lower bound allows for distance" {
  ring = shape(20, (a, b) => b - a == 1 or b - a == 19)
  expect ring.planned().lower_bound == 10
}

test "the lower bound allows for doubling and distance on graphs of up to 300 nodes" (seed: u64) {
  case = larger_case(seed)
  expect_bound_is_of_use(case.wanting(case.nodes()), case.planned().lower_bound)
}

test "the lower bound allows for a hub beyond a cycle" {
  // A triangle, with ten leaves on node 2.
  expect shape(13, (a, b) => b <= 2 or a == 2).planned().lower_bound == 11
}
