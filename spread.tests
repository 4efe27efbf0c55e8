import random
import ./model

// A graph and its starting nodes, as a user would give them.
data Case { node_count: Size, links: List<(Int, Int)>, starts: List<Int> = [0] }

fn Case.planned(self) -> Plan { plan(Graph.new(@node_count, @links), @starts) }

// It may have loops, repeated links, repeated starts, no start or several parts.
fn small_case(seed: u64) -> Case {
  var rng = random.new(seed)
  node_count = 1 + rng.below(9)
  links =
    List.filled_by(rng.below(2 * node_count), _ => (rng.below(node_count), rng.below(node_count)))
  Case { node_count, links, starts: List.filled_by(rng.below(4), _ => rng.below(node_count)) }
}

fn expect_can_share_a_round(case: Case, calls: [Call]) {
  ends = calls.map(call => call.from) + calls.map(call => call.to)
  expect not calls.is_empty() and Set.of(ends).size == ends.size
  for call in calls {
    expect case.links.has((call.from, call.to)) or case.links.has((call.to, call.from))
  }
}

// Plays the calls out, without the package's own check.
fn expect_sound_broadcast(case: Case, planned: Plan) {
  var informed = model.set_of(case.starts)
  for calls in planned.broadcast {
    expect_can_share_a_round(case, calls)
    for call in calls {
      expect model.is_in(informed, call.from) and not model.is_in(informed, call.to)
    }

    informed |= model.set_of(calls.map(call => call.to))
  }

  expect informed == model.reachable(case.links, case.starts)
  nodes = List.filled_by(case.node_count, node => node)
  expect planned.unreached == nodes.filter(node => not model.is_in(informed, node))
}

// Gives each reachable node a result, and has each sender hand over all the results that it holds.
fn expect_sound_gather(case: Case, planned: Plan) {
  reachable = model.reachable(case.links, case.starts)
  var held = List.filled_by(case.node_count, node => reachable & model.set_of([node]))
  for calls in planned.gather {
    expect_can_share_a_round(case, calls)
    for call in calls {
      expect held[call.from] != 0 and held[call.to] != 0
      held[call.to] |= replace(edit held[call.from], 0)
    }
  }

  expect planned.gather.size == planned.broadcast.size
  expect held.sum() == reachable
  for node, results in held { expect (results != 0) == case.starts.has(node) }
}

fn expect_sound(case: Case) {
  planned = case.planned()
  expect_sound_broadcast(case, planned)
  expect_sound_gather(case, planned)
  expect 0 <= planned.lower_bound <= model.fewest_rounds(case.links, case.starts)
}

test "a plan keeps the rules on any small graph" (seed: u64) { expect_sound(small_case(seed)) }

test "a plan keeps the rules on every graph of 4 nodes, from every set of starts" {
  pairs = [(0, 1), (0, 2), (0, 3), (1, 2), (1, 3), (2, 3)]
  links = pairs.filter(_ => each(false, true))
  expect_sound(Case { node_count: 4, links, starts: [0, 1, 2, 3].filter(_ => each(false, true)) })
}

test "with nothing to do there are no rounds" {
  expect Case { node_count: 0, links: [], starts: [] }.planned().broadcast.is_empty()
  expect Case { node_count: 1, links: [] }.planned().broadcast.is_empty()
  expect Case { node_count: 2, links: [(0, 1)], starts: [1, 0] }.planned().broadcast.is_empty()
  expect Case { node_count: 2, links: [(0, 1)], starts: [] }.planned().unreached == [0, 1]
}

test "a start that isn't in the graph is refused" {
  node = each(-1, 2, Int.max_value())
  expect plan(Graph.new(2, [(0, 1)]), [0, node]) fails NoSuchNode { node, node_count: 2 }
}

test "with a cycle too, the neighbor with much beyond it is called first" {
  // A triangle, with a tail from node 2.
  planned = Case { node_count: 5, links: [(0, 1), (0, 2), (1, 2), (2, 3), (3, 4)] }.planned()
  expect planned.broadcast[0] == [Call { from: 0, to: 2 }] and planned.broadcast.size == 3
}

// The graph whose nodes are linked when `is_link` says so. The lower number comes first.
fn shape(node_count: Size, is_link: fn(Int, Int) -> Bool) -> Case {
  var links = List<(Int, Int)>()
  for b in 0..node_count {
    for a in 0..b {
      if is_link(a, b) { links.push((a, b)) }
    }
  }

  Case { node_count, links }
}

test "familiar networks get the fewest rounds that are known for them" {
  complete = shape(100, (_, _) => true)
  ring = shape(31, (a, b) => b - a == 1 or b - a == 30)
  grid = shape(7 * 9, (a, b) => b - a == 7 or (b - a == 1 and b % 7 != 0))
  hypercube = shape(128, (a, b) => u64(a ^ b).count_ones() == 1)
  racks = shape(64, (a, b) => a / 8 == b / 8 or (a % 8 == 0 and b % 8 == 0))
  expect complete.planned().broadcast.size == 7
  expect ring.planned().broadcast.size == 16
  expect grid.planned().broadcast.size == 6 + 8
  expect hypercube.planned().broadcast.size == 7
  expect racks.planned().broadcast.size == 6
}

test "a wheel's hub spreads its calls around the rim" {
  // In r rounds the item can reach at most r * r - r + 1 nodes of the rim, so 400 need 21.
  // Calling them in order takes about half as many rounds as there are nodes.
  wheel = shape(401, (a, b) => a == 0 or b - a == 1 or b - a == 399)
  expect wheel.planned().broadcast.size <= 30
}

test "on a tree with one start, the schedule meets the lower bound" (picks: List<u16>, start: u16) {
  links = List.filled_by(picks.size, i => (i + 1, Int(picks[i]) % (i + 1)))
  node_count = picks.size + 1
  planned = Case { node_count, links, starts: [Int(start) % node_count] }.planned()
  expect planned.broadcast.size == planned.lower_bound
}

test "the lower bound allows for doubling" {
  complete = shape(17, (_, _) => true)
  expect complete.planned().lower_bound == 5
  expect Case { ..complete, starts: [0, 1, 0, 0] }.planned().lower_bound == 4
}

test "the lower bound allows for distance" {
  ring = shape(20, (a, b) => b - a == 1 or b - a == 19)
  expect ring.planned().lower_bound == 10
}

test "the lower bound allows for a hub beyond a cycle" {
  // A triangle, with ten leaves on node 2.
  expect shape(13, (a, b) => b <= 2 or a == 2).planned().lower_bound == 11
}

test "gathering runs the broadcast backward" {
  planned = Case { node_count: 3, links: [(0, 1), (1, 2)] }.planned()
  expect planned.gather == [[Call { from: 2, to: 1 }], [Call { from: 1, to: 0 }]]
}
