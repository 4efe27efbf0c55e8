// Plans for chosen nodes, without a canary.

import ./cases {
  Case, all_hosts, larger_case, last_hosts, leaf_and_spine, ring_of_six, shape, small_case,
}
import ./checks { expect_bound_is_of_use, expect_sound_chosen_plan }
import ./model
import ./notation { pairs_of }
import ./plain
import ./spread { ChosenPlan, NoSuchNode }

fn path_and_fork() -> Case {
  Case { node_count: 9, links: [(0, 1), (1, 2), (2, 3), (3, 4), (4, 5), (0, 6), (6, 7), (6, 8)] }
}

// Returns the plan, for any further checks.
fn expect_sound_for(case: Case) -> ChosenPlan {
  planned = case.planned_for_wanted()
  expect_sound_chosen_plan(case, planned)
  expect_bound_is_of_use(case, planned.lower_bound)
  expect 0 <= planned.lower_bound <= planned.broadcast.size
  expect planned.broadcast.size <= case.without_barred().rounds_for_everyone()
  planned
}

fn best_possible_rounds(case: Case) -> Int {
  open = case.without_barred()
  model.fewest_rounds_for(open.links, open.starts, case.wanted)
}

// The rules

test "a plan for chosen nodes keeps the rules on any small graph" (seed: u64) {
  case = small_case(seed).with_drawn_choice(seed)
  expect expect_sound_for(case).lower_bound <= best_possible_rounds(case)
}

test "a plan for chosen nodes keeps the rules on graphs of up to 300 nodes" (seed: u64) {
  _ = expect_sound_for(larger_case(seed).with_drawn_choice(seed))
}

test "order and repeats make no difference to a plan for chosen nodes" (seed: u64) {
  case = each(small_case(seed), larger_case(seed)).with_drawn_choice(seed)
  repeated = Case {
    node_count: case.node_count,
    links: case.links + case.links.map(((a, b)) => (b, a)).reversed(),
    starts: case.starts + case.starts.reversed(),
    wanted: case.wanted.reversed() + case.wanted,
    barred: case.barred.reversed() + case.barred,
  }

  expect repeated.planned_for_wanted() == case.planned_for_wanted()
}

test "with nobody to serve there are no rounds" {
  nothing = ChosenPlan { broadcast: [], gather: [], lower_bound: 0, relays: [], unreached: [] }
  expect path_and_fork().planned_for([]) == nothing
  expect ring_of_six().planned_for([0]) == nothing
  expect Case { node_count: 0, links: [], starts: [] }.planned_for([]) == nothing
  expect ring_of_six().planned_for([3], barred: [0]) == ChosenPlan { ..nothing, unreached: [3] }
}

test "the item goes around a barred node" {
  direct = ring_of_six().planned_for([2])
  expect pairs_of(direct.broadcast) == [[(0, 1)], [(1, 2)]] and direct.relays == [1]

  detour = ring_of_six().planned_for([2], barred: [1])
  expect pairs_of(detour.broadcast) == [[(0, 5)], [(5, 4)], [(4, 3)], [(3, 2)]]
  expect pairs_of(detour.gather) == [[(2, 3)], [(3, 4)], [(4, 5)], [(5, 0)]]
  expect detour.lower_bound == 4 and detour.relays == [3, 4, 5]
}

test "wanted nodes that are barred or cut off are listed once each" {
  planned = ring_of_six().planned_for([5, 2, 1, 2, 0], barred: [1, 4])
  expect pairs_of(planned.broadcast) == [[(0, 5)]] and planned.lower_bound == 1
  expect planned.relays.is_empty() and planned.unreached == [1, 2]
}

test "a barred start sends nothing, and is unreached if it's wanted" {
  path = Case { node_count: 4, links: [(0, 1), (1, 2), (2, 3)], starts: [0, 3] }
  planned = path.planned_for([0, 1], barred: [0])
  expect pairs_of(planned.broadcast) == [[(3, 2)], [(2, 1)]] and planned.lower_bound == 2
  expect planned.relays == [2] and planned.unreached == [0]
}

// Refusals

test "a wanted, barred or starting node that isn't in the graph is refused" {
  case = path_and_fork()
  node = each(-1, 9, Int.min_value(), Int.max_value())
  expect case.planned_for([1, node]) fails NoSuchNode { node, node_count: 9 }
  expect case.planned_for([1], [2, node]) fails NoSuchNode { node, node_count: 9 }
  expect Case { ..case, starts: [0, node] }.planned_for([]) fails NoSuchNode { node, node_count: 9 }
}

test "the order of the unknown nodes doesn't change the refusal" {
  expect path_and_fork().planned_for(each([9, 10], [10, 9])) fails NoSuchNode { node: 9, .. }
}

test "an unknown start is named before any other node, and otherwise the lowest is" {
  ring = ring_of_six()
  expect Case { ..ring, starts: [0, 12, 10] }.planned_for([7]) fails NoSuchNode { node: 12, .. }
  expect ring.planned_for([9], barred: [7], canary: 8) fails NoSuchNode { node: 7, .. }
}

// Which routes are taken, and the lower bound

test "a branch is measured by its wanted nodes alone" {
  planned = path_and_fork().planned_for([1, 7, 8])
  expect pairs_of(planned.broadcast) == [[(0, 6)], [(0, 1), (6, 7)], [(6, 8)]]
  expect planned.lower_bound == 3 and planned.relays == [6] and planned.unreached.is_empty()
}

test "on a tree with one start, the wanted nodes are served in the fewest rounds" (
  picks: [u16; 9],
  seed: u64,
) {
  // Node 10 is linked to all the others, so it's only a tree once that's barred.
  links = plain.tree_of(picks)
  spokes = List.filled_by(10, node => (node, 10))
  network = Case { node_count: 11, links: spokes + links, starts: [10, Int(seed % 10)] }
  var case = network.with_drawn_choice(seed)
  case.barred.push(10)
  planned = expect_sound_for(case)
  expect planned.broadcast.size == planned.lower_bound == best_possible_rounds(case)
}

test "of two routes that are as short, the one whose link or start was given first is taken" {
  square = Case { node_count: 4, links: [(0, 1), (0, 2), (1, 3), (2, 3)] }
  expect pairs_of(square.planned_for([3]).broadcast) == [[(0, 1)], [(1, 3)]]
  expect Case { ..square, links: [(0, 2), (0, 1), (1, 3), (2, 3)] }.planned_for([3]).relays == [2]

  path = Case { node_count: 3, links: [(0, 1), (1, 2)] }
  expect pairs_of(Case { ..path, starts: [0, 2] }.planned_for([1]).broadcast) == [[(0, 1)]]
  expect pairs_of(Case { ..path, starts: [2, 0] }.planned_for([1]).broadcast) == [[(2, 1)]]
}

test "of two plans that take as many rounds, the one with fewer relays is taken" {
  // The shortest paths take 3 rounds too, but by way of both 1 and 2.
  case = Case { node_count: 5, links: [(0, 1), (0, 2), (1, 3), (2, 3), (2, 4)] }
  planned = case.planned_for([3, 4])
  expect planned.broadcast.size == 3 and planned.lower_bound == 2 and planned.relays == [2]
}

test "wanted nodes that are all linked need no relay" {
  planned = shape(1000, (_, _) => true).planned_for([100, 200, 300, 400, 500, 600, 700])
  expect planned.broadcast.map(calls => calls.size) == [1, 2, 4]
  expect planned.relays.is_empty() and planned.lower_bound == 3
}

test "the bound for chosen nodes allows for a hub, but not for one that can be bypassed" {
  // A triangle, with ten leaves on node 2.
  expect shape(13, (a, b) => b <= 2 or a == 2).planned_for([3, 4, 5, 6, 7]).lower_bound == 6

  // The shortest paths all go through node 1, but node 2 could serve the same hosts.
  two_hubs = shape(13, (a, b) => if b <= 2 { a == 0 } else { a == 1 or a == 2 })
  expect two_hubs.planned_for([3, 4, 5, 6, 7]).lower_bound == 3
}

// Sharing the work. numbering.tests has more networks with hubs.

test "spines share the work" {
  expect expect_sound_for(leaf_and_spine(36).wanting(last_hosts())).broadcast.size == 12
  expect expect_sound_for(leaf_and_spine(36).wanting(all_hosts())).broadcast.size == 51
}

test "spines share the work however the nodes are numbered" (seed: u64) {
  expect leaf_and_spine(36).wanting(last_hosts()).shuffled(seed).rounds_for_wanted() <= 14
  expect leaf_and_spine(36).wanting(all_hosts()).shuffled(seed).rounds_for_wanted() <= 53
}

test "spines share the work when one is the start, and the others are on no shortest path" (
  seed: u64,
) {
  // On its own, the first spine would take 72 rounds.
  expect leaf_and_spine(0).wanting(all_hosts()).shuffled(seed).rounds_for_wanted() <= 52
}

test "spines share the work when the hosts of a leaf are linked in a row" {
  network = leaf_and_spine(36)
  rows = all_hosts().filter(host => (host - 36) % 40 > 0).map(host => (host - 1, host))
  planned = expect_sound_for(Case { ..network, links: network.links + rows, wanted: all_hosts() })

  // The last leaf hears in round 11, and 40 hosts in a row need 7 more, as on a wheel.
  expect planned.broadcast.size <= 20
}

test "the other spines share the work of one that's barred" (seed: u64) {
  network = leaf_and_spine(36).wanting(all_hosts(), barred: [0])
  expect network.shuffled(seed).rounds_for_wanted() <= 55
}

test "hubs share their hosts" {
  hubs = shape(45, (a, b) => if b <= 4 { a == 0 } else { 1 <= a <= 4 })
  planned = expect_sound_for(hubs.wanting(List.filled_by(40, i => 5 + i)))
  expect planned.broadcast.size == 13 and planned.relays == [1, 2, 3, 4]
}
