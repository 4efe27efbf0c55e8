// Plans with a canary, and then `serve_early` by itself.

import ./branches { Branches }
import ./cases { Case, all_hosts, larger_case, last_hosts, leaf_and_spine, ring_of_six, small_case }
import ./checks { expect_sound_chosen_plan }
import ./graph { Graph, NoSuchNode }
import ./model
import ./notation { pairs_of }
import ./plain
import ./spread { ChosenPlan }

// The round in which the node is called, counting from 1.
fn round_of(rounds: [List<Call>], node: Int) -> Int? {
  1 + try rounds.find_where(calls => calls.any(call => call.to == node))
}

// A tree with one start has to keep the fewest rounds, and no other plan may have more than the one
// for everyone.
fn most_rounds_for(open: Case, lower_bound: Int) -> Int {
  reachable = open.reachable()
  links = open.links.filter(((a, b)) => a != b and reachable.has(a))
  link_count = Set.of(links.map(((a, b)) => (min(a, b), max(a, b)))).size
  is_one_tree = Set.of(open.starts).size == 1 and link_count == reachable.size - 1
  if is_one_tree { lower_bound } else { open.rounds_for_everyone() }
}

// Returns the plan, for any further checks.
fn expect_sound_canary(case: Case, canary: Int) -> ChosenPlan {
  planned = case.planned_for_wanted(canary)
  ordinary = Case { ..case, wanted: case.wanted + [canary] }
  expect_sound_chosen_plan(ordinary, planned)

  // Only the times of the calls change, and the canary is never later for it.
  usual = ordinary.planned_for_wanted()
  calls = pairs_of(usual.broadcast).flat_map(round => round)
  expect pairs_of(planned.broadcast).flat_map(round => round).sorted() == calls.sorted()
  expect ChosenPlan { ..planned, broadcast: usual.broadcast, gather: usual.gather } == usual
  if round_of(usual.broadcast, canary) is some(usual_round) {
    expect round_of(planned.broadcast, canary) is some(round) and round <= usual_round
  } else {
    expect planned == usual
  }

  open = case.without_barred()
  most_rounds = most_rounds_for(open, usual.lower_bound)
  expect planned.broadcast.size <= min(most_rounds, usual.broadcast.size + 1)

  // Every call on the way to the canary goes first, wherever that limit allows it.
  in_front = plain.played(open.starts, plain.moved_for(open.starts, calls, canary, Int.max_value()))
  if in_front.size <= most_rounds { expect pairs_of(planned.broadcast) == in_front }
  expect pairs_of(planned.broadcast)
    == plain.played(open.starts, plain.moved_for(open.starts, calls, canary, most_rounds))
  planned
}

// Node 0 has a path from 1 to 4, a leaf, 5, and a fork, 6, with the leaves 7 and 8. Node 9 is out
// of reach. Returns who is called in each round.
fn receivers_for(canary: Int, most_rounds: Int) -> List<List<Int>> {
  graph = Graph.new(10, [(0, 1), (1, 2), (2, 3), (3, 4), (0, 5), (0, 6), (6, 7), (6, 8)])
  forest = Forest.grow(graph, [0])
  usual = trees.serve_longest_first(forest, Branches.measure(graph, forest))
  rounds = serve_early(Routes.along(graph, [0], [true; 10], usual), canary, most_rounds)
  rounds.map(calls => calls.map(call => call.to).sorted())
}

// Against the plain version and the model

test "any node of a small graph can be the canary" (seed: u64) {
  case = small_case(seed).with_drawn_choice(seed)
  for canary in 0..case.node_count { _ = expect_sound_canary(case, canary) }
}

test "a canary's calls are moved as in a plain version, on graphs of up to 300 nodes" (
  seed: u64,
  pick: u16,
) {
  case = larger_case(seed).with_drawn_choice(seed)
  _ = expect_sound_canary(case, Int(pick) % case.node_count)
}

test "on a tree with one start, no schedule that's as short serves the canary sooner" (
  picks: [u16; 9],
  seed: u64,
) {
  links = plain.tree_of(picks)
  tree = Case { node_count: 10, links }
  wanted = tree.with_drawn_choice(seed).wanted
  canary = 1 + Int(seed % 9)
  planned = expect_sound_canary(tree.wanting(wanted), canary)
  rounds = planned.broadcast.size
  round = round_of(planned.broadcast, canary) else panic("the canary wasn't called")
  expect rounds == model.fewest_rounds_for(links, [0], wanted + [canary])
  expect model.can_serve_canary(links, 0, wanted, rounds, canary, deadline: round)
  expect not model.can_serve_canary(links, 0, wanted, rounds, canary, deadline: round - 1)
}

// Which calls move

test "each sender on the way to the canary makes that call first" {
  tree = Case { node_count: 7, links: [(0, 1), (0, 2), (1, 3), (1, 4), (2, 5), (2, 6)] }
  planned = tree.planned_for([3, 4, 5, 6], canary: 6)
  expect pairs_of(planned.broadcast) == [[(0, 2)], [(0, 1), (2, 6)], [(1, 3), (2, 5)], [(1, 4)]]
  expect pairs_of(planned.gather) == [[(4, 1)], [(3, 1), (5, 2)], [(1, 0), (6, 2)], [(2, 0)]]
  expect planned.lower_bound == 4 and planned.relays == [1, 2]
}

test "the calls that the canary passes keep their order" {
  tree = Case { node_count: 7, links: [(0, 1), (1, 2), (2, 3), (0, 4), (0, 5), (0, 6)] }
  planned = tree.planned_for(tree.nodes(), canary: 6)
  expect pairs_of(planned.broadcast) == [[(0, 6)], [(0, 1)], [(0, 4), (1, 2)], [(0, 5), (2, 3)]]
}

test "a canary counts as wanted, and is never a relay" {
  apart = ring_of_six().planned_for([2], canary: 4)
  expect pairs_of(apart.broadcast) == [[(0, 5)], [(0, 1), (5, 4)], [(1, 2)]]
  expect apart.relays == [1, 5]

  on_the_way = ring_of_six().planned_for([2], canary: 1)
  expect pairs_of(on_the_way.broadcast) == [[(0, 1)], [(1, 2)]] and on_the_way.relays.is_empty()
}

test "a canary that's a start, is barred or is out of reach moves no call" {
  expect pairs_of(ring_of_six().planned_for([2], canary: 0).broadcast) == [[(0, 1)], [(1, 2)]]

  barred = ring_of_six().planned_for([2], barred: [1], canary: 1)
  expect pairs_of(barred.broadcast) == [[(0, 5)], [(5, 4)], [(4, 3)], [(3, 2)]]
  expect barred.unreached == [1]

  cut_off = ring_of_six().planned_for([2], barred: [3, 5], canary: 4)
  expect pairs_of(cut_off.broadcast) == [[(0, 1)], [(1, 2)]] and cut_off.unreached == [4]
}

test "with no start, the canary is unreached along with the other wanted nodes" {
  expect Case { ..ring_of_six(), starts: [] }.planned_for([2, 1], canary: 3)
    == ChosenPlan { broadcast: [], gather: [], lower_bound: 0, relays: [], unreached: [1, 2, 3] }
}

test "a canary that isn't in the graph is refused, just as a wanted node is" {
  node = each(6, -1, Int.min_value(), Int.max_value())
  expect ring_of_six().planned_for([2], canary: node) fails NoSuchNode { node, node_count: 6 }
  expect ring_of_six().planned_for([7], canary: 6) fails NoSuchNode { node: 6, .. }
  expect ring_of_six().planned_for([6], canary: 7) fails NoSuchNode { node: 6, .. }
}

test "a canary behind a spine doesn't wait for the other hosts" {
  network = leaf_and_spine(36)
  expect round_of(network.planned_for(all_hosts()).broadcast, 1315) == 41

  planned = network.planned_for(all_hosts(), canary: 1315)
  expect round_of(planned.broadcast, 1315) == 4 and planned.broadcast.size == 52
}

test "a canary on the start's leaf goes ahead of the spines" {
  planned = leaf_and_spine(36).planned_for(last_hosts(), canary: 75)
  expect pairs_of(planned.broadcast[..2]) == [[(36, 4)], [(4, 75)]] and planned.broadcast.size == 13
}

// The limit on the rounds

test "a canary costs no round on a tree with one start" {
  // The plan for everyone goes on to 4 and 5, so it would leave room. Node 6 is barred.
  links = [(0, 1), (1, 2), (0, 3), (2, 4), (4, 5), (2, 6), (3, 6)]
  tree = Case { node_count: 7, links, starts: each([0], [0, 0], [6, 0]) }
  planned = tree.planned_for([2], barred: [6], canary: 3)
  expect pairs_of(planned.broadcast) == [[(0, 1)], [(0, 3), (1, 2)]] and planned.lower_bound == 2
}

test "on a tree with one start, a canary may wait many rounds to save the plan one" {
  // With only one spine, the network is a tree.
  network = leaf_and_spine(36)
  early = network.planned_for(all_hosts(), barred: [1, 2, 3], canary: 1315)
  expect round_of(early.broadcast, 1315) == 4
  expect early.broadcast.size == early.lower_bound == 73

  held_back = network.planned_for(all_hosts(), barred: [1, 2, 3, 1314], canary: 1315)
  expect round_of(held_back.broadcast, 1315) == 34 and held_back.unreached == [1314]
  expect held_back.broadcast.size == held_back.lower_bound == 72
}

test "a canary that can't go first still passes the calls that can wait" {
  // Node 0 has a path from 1 to 4, and the leaves 5, 6 and 7.
  tree = Case { node_count: 8, links: [(0, 1), (1, 2), (2, 3), (3, 4), (0, 5), (0, 6), (0, 7)] }
  planned = tree.planned_for(tree.nodes(), canary: 7)
  expect pairs_of(planned.broadcast)
    == [[(0, 1)], [(0, 7), (1, 2)], [(0, 5), (2, 3)], [(0, 6), (3, 4)]]
}

test "a canary never makes a plan longer than the one for everyone" {
  square = Case { node_count: 4, links: [(0, 1), (1, 2), (2, 3), (3, 0)] }
  expect pairs_of(square.planned_for([1, 2, 3], canary: 3).broadcast)
    == [[(0, 1)], [(0, 3), (1, 2)]]
}

test "a canary may cost a round when two starts each have a tree" {
  links = [(0, 1), (1, 2), (0, 3), (4, 5), (5, 6), (6, 7)]
  planned = Case { node_count: 8, links, starts: [0, 4] }.planned_for([2], canary: 3)
  expect pairs_of(planned.broadcast) == [[(0, 3)], [(0, 1)], [(1, 2)]] and planned.lower_bound == 2
}

// Moving calls within a limit that's given

test "a canary that's a start, is out of reach or is already first moves no call" {
  expect receivers_for(each(0, 9, 4), each(4, 5)) == [[1], [2, 6], [3, 5, 7], [4, 8]]
}

test "with a round to spare, every call on the way to the canary goes first" {
  expect receivers_for(8, most_rounds: 5) == [[6], [1, 8], [2, 5, 7], [3], [4]]
  expect receivers_for(5, most_rounds: 5) == [[5], [1], [2, 6], [3, 7], [4, 8]]
}

test "with no round to spare, a call only passes the branches that can wait" {
  expect receivers_for(8, most_rounds: 4) == [[1], [2, 6], [3, 5, 8], [4, 7]]
  expect receivers_for(5, most_rounds: 4) == [[1], [2, 6], [3, 5, 7], [4, 8]]
}

test "a child stops behind the first branch that can't wait, and the others keep their order" {
  var children = [0, 1, 2, 3, 4]
  expect move_ahead(edit children, 3, need: [4, 1, 1, 0, 0], rounds_left: 5) == 1
  expect children == [0, 3, 1, 2, 4]
}
