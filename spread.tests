import ./cases {
  Case, all_hosts, larger_case, last_hosts, leaf_and_spine, ring_of_six, shape, small_case,
}
import ./checks { expect_bound_is_of_use, expect_sound_chosen_plan, expect_sound_plan }
import ./model
import ./notation { pairs_of }
import ./plain

// Ties may be broken either way, so this compares the receivers' urgencies and not their numbers.
fn expect_most_urgent_receivers(case: Case, planned: Plan) {
  neighbors = case.neighbors()
  children = plain.children_of(neighbors, case.starts)
  urgency = Map.of(children.keys(), node => (node, plain.urgency_of(children, node)))
  wanted = children.keys().sorted_by(node => urgency[node]).reversed()

  // Where no node has a choice of whom to hear from, the size of a branch makes no difference.
  has_choice = children.any((node, below) => {
    others = Set.of(neighbors[node].filter(other => other != node and not below.has(other)))
    not case.starts.has(node) and others.size > 1
  })

  var informed = Set.of(case.starts)
  for calls in planned.broadcast {
    receivers = calls.map(call => call.to)
    actual = receivers.map(node => urgency[node]).sorted()
    best = plain.best_receivers(neighbors, informed, wanted).map(node => urgency[node]).sorted()
    expect actual.map(branch => branch.0) == best.map(branch => branch.0)
    if has_choice { expect actual == best }
    informed.extend(receivers)
  }
}

fn expect_sound(case: Case) {
  planned = case.planned()
  expect_sound_plan(case, planned)
  expect_most_urgent_receivers(case, planned)
  expect model.set_of(case.reachable().keys()) == model.reachable(case.links, case.starts)
  expect 0 <= planned.lower_bound <= model.fewest_rounds(case.links, case.starts)
}

test "a plan keeps the rules on any small graph" (seed: u64) { expect_sound(small_case(seed)) }

test "a plan keeps the rules, and favors the urgent, on graphs of up to 300 nodes" (seed: u64) {
  case = larger_case(seed)
  planned = case.planned()
  expect_sound_plan(case, planned)
  expect_most_urgent_receivers(case, planned)
}

test "a link between two starts gives no node a choice of whom to hear from" {
  // This draws a tree in which the starts 46 and 50 are linked.
  case = larger_case(13827369)
  expect case.links.has((50, 46)) and case.starts.has(50) and case.starts.has(46)
  expect_most_urgent_receivers(case, case.planned())
}

test "repeated links, loops and repeated starts make no difference to a plan" (seed: u64) {
  case = each(small_case(seed), larger_case(seed))
  loops = List.filled_by(case.node_count, node => (node, node))
  links = loops + case.links + case.links.map(((a, b)) => (b, a)).reversed()
  expect Case { ..case, links, starts: case.starts + case.starts.reversed() }.planned()
    == case.planned()
}

test "a plan keeps the rules on every graph of 4 nodes, from every set of starts" {
  pairs = [(0, 1), (0, 2), (0, 3), (1, 2), (1, 3), (2, 3)]
  links = pairs.filter(_ => each(false, true))
  expect_sound(Case { node_count: 4, links, starts: [0, 1, 2, 3].filter(_ => each(false, true)) })
}

test "with nothing to do there are no rounds" {
  expect Case { node_count: 0, links: [], starts: [] }.planned().broadcast.is_empty()
  expect Case { node_count: 1, links: [] }.planned().broadcast.is_empty()
  expect Case { node_count: 2, links: [(0, 1)], starts: [1, 0] }.planned().broadcast.is_empty()
  expect Case { node_count: 2, links: [(0, 1)], starts: [] }.planned().unreached == [0, 1]
}

test "a start that isn't in the graph is refused" {
  node = each(-1, 2, Int.max_value())
  expect plan(Graph.new(2, [(0, 1)]), [0, node]) fails NoSuchNode { node, node_count: 2 }
}

test "of several starts that aren't in the graph, the first is named" {
  expect Case { ..ring_of_six(), starts: [0, 12, 10] }.planned() fails NoSuchNode { node: 12, .. }
}

test "with a cycle too, the neighbor with much beyond it is called first" {
  // A triangle, with a tail from node 2.
  planned = Case { node_count: 5, links: [(0, 1), (0, 2), (1, 2), (2, 3), (3, 4)] }.planned()
  expect planned.broadcast[0] == [Call { from: 0, to: 2 }] and planned.broadcast.size == 3
}

test "with several starts, the neighbors with much beyond them are called first" {
  // The starts 0 and 1 can both call 2 and 3. Node 3 leads a path of two more, and 4, which only 0
  // can call, has a leaf. So 0 has to leave 3 to the other start, and 2 has to wait.
  links = [(0, 2), (1, 2), (0, 3), (1, 3), (0, 4), (3, 5), (5, 6), (4, 7)]
  planned = Case { node_count: 8, links, starts: each([0, 1], [1, 0]) }.planned()
  first = planned.broadcast[0].sorted_by(call => call.from)
  expect first == [Call { from: 0, to: 4 }, Call { from: 1, to: 3 }]
  expect planned.broadcast.size == 3
}

test "familiar networks get the fewest rounds that are known for them" {
  complete = shape(100, (_, _) => true)
  ring = shape(31, (a, b) => b - a == 1 or b - a == 30)
  grid = shape(7 * 9, (a, b) => b - a == 7 or (b - a == 1 and b % 7 != 0))
  hypercube = shape(128, (a, b) => u64(a ^ b).count_ones() == 1)
  racks = shape(64, (a, b) => a / 8 == b / 8 or (a % 8 == 0 and b % 8 == 0))
  expect complete.rounds_for_everyone() == 7
  expect ring.rounds_for_everyone() == 16
  expect grid.rounds_for_everyone() == 6 + 8
  expect hypercube.rounds_for_everyone() == 7
  expect racks.rounds_for_everyone() == 6
}

test "a wheel's hub spreads its calls around the rim" {
  // In r rounds the item can reach at most r * r - r + 1 nodes of the rim, so 400 need 21.
  // Calling them in order takes about half as many rounds as there are nodes.
  wheel = shape(401, (a, b) => a == 0 or b - a == 1 or b - a == 399)
  expect wheel.rounds_for_everyone() <= 30
}

test "on a tree with one start, the schedule meets the lower bound" (picks: List<u16>, start: u16) {
  links = plain.tree_of(picks)
  node_count = picks.size + 1
  planned = Case { node_count, links, starts: [Int(start) % node_count] }.planned()
  expect planned.broadcast.size == planned.lower_bound
}

test "the lower bound allows for doubling" {
  complete = shape(17, (_, _) => true)
  expect complete.planned().lower_bound == 5
  expect Case { ..complete, starts: [0, 1, 0, 0] }.planned().lower_bound == 4
}

test "the lower bound allows for distance" {
  ring = shape(20, (a, b) => b - a == 1 or b - a == 19)
  expect ring.planned().lower_bound == 10
}

test "the lower bound allows for doubling and distance on graphs of up to 300 nodes" (seed: u64) {
  case = larger_case(seed)
  expect_bound_is_of_use(case.wanting(case.nodes()), case.planned().lower_bound)
}

test "the lower bound allows for a hub beyond a cycle" {
  // A triangle, with ten leaves on node 2.
  expect shape(13, (a, b) => b <= 2 or a == 2).planned().lower_bound == 11
}

test "gathering runs the broadcast backward" {
  planned = Case { node_count: 3, links: [(0, 1), (1, 2)] }.planned()
  expect planned.gather == [[Call { from: 2, to: 1 }], [Call { from: 1, to: 0 }]]
}

// Chosen nodes

fn path_and_fork() -> Case {
  Case { node_count: 9, links: [(0, 1), (1, 2), (2, 3), (3, 4), (4, 5), (0, 6), (6, 7), (6, 8)] }
}

test "a branch is measured by its wanted nodes alone" {
  planned = path_and_fork().planned_for([1, 7, 8])
  expect pairs_of(planned.broadcast) == [[(0, 6)], [(0, 1), (6, 7)], [(6, 8)]]
  expect planned.lower_bound == 3 and planned.relays == [6] and planned.unreached.is_empty()
}

test "with nobody to serve there are no rounds" {
  nothing = ChosenPlan { broadcast: [], gather: [], lower_bound: 0, relays: [], unreached: [] }
  expect path_and_fork().planned_for([]) == nothing
  expect ring_of_six().planned_for([0]) == nothing
  expect Case { node_count: 0, links: [], starts: [] }.planned_for([]) == nothing
  expect ring_of_six().planned_for([3], barred: [0]) == ChosenPlan { ..nothing, unreached: [3] }
}

test "a wanted, barred or starting node that isn't in the graph is refused" {
  case = path_and_fork()
  node = each(-1, 9, Int.min_value(), Int.max_value())
  expect case.planned_for([1, node]) fails NoSuchNode { node, node_count: 9 }
  expect case.planned_for([1], [2, node]) fails NoSuchNode { node, node_count: 9 }
  expect Case { ..case, starts: [0, node] }.planned_for([]) fails NoSuchNode { node, node_count: 9 }
}

test "the order of the unknown nodes doesn't change the refusal" {
  expect path_and_fork().planned_for(each([9, 10], [10, 9])) fails NoSuchNode { node: 9, .. }
}

test "an unknown start is named before any other node, and otherwise the lowest is" {
  ring = ring_of_six()
  expect Case { ..ring, starts: [0, 12, 10] }.planned_for([7]) fails NoSuchNode { node: 12, .. }
  expect ring.planned_for([9], barred: [7], canary: 8) fails NoSuchNode { node: 7, .. }
}

test "of two routes that are as short, the one whose link or start was given first is taken" {
  square = Case { node_count: 4, links: [(0, 1), (0, 2), (1, 3), (2, 3)] }
  expect pairs_of(square.planned_for([3]).broadcast) == [[(0, 1)], [(1, 3)]]
  expect Case { ..square, links: [(0, 2), (0, 1), (1, 3), (2, 3)] }.planned_for([3]).relays == [2]

  path = Case { node_count: 3, links: [(0, 1), (1, 2)] }
  expect pairs_of(Case { ..path, starts: [0, 2] }.planned_for([1]).broadcast) == [[(0, 1)]]
  expect pairs_of(Case { ..path, starts: [2, 0] }.planned_for([1]).broadcast) == [[(2, 1)]]
}

test "of two plans that take as many rounds, the one with fewer relays is taken" {
  // The shortest paths take 3 rounds too, but by way of both 1 and 2.
  case = Case { node_count: 5, links: [(0, 1), (0, 2), (1, 3), (2, 3), (2, 4)] }
  planned = case.planned_for([3, 4])
  expect planned.broadcast.size == 3 and planned.lower_bound == 2 and planned.relays == [2]
}

test "the item goes around a barred node" {
  direct = ring_of_six().planned_for([2])
  expect pairs_of(direct.broadcast) == [[(0, 1)], [(1, 2)]] and direct.relays == [1]

  detour = ring_of_six().planned_for([2], barred: [1])
  expect pairs_of(detour.broadcast) == [[(0, 5)], [(5, 4)], [(4, 3)], [(3, 2)]]
  expect pairs_of(detour.gather) == [[(2, 3)], [(3, 4)], [(4, 5)], [(5, 0)]]
  expect detour.lower_bound == 4 and detour.relays == [3, 4, 5]
}

test "wanted nodes that are barred or cut off are listed once each" {
  planned = ring_of_six().planned_for([5, 2, 1, 2, 0], barred: [1, 4])
  expect pairs_of(planned.broadcast) == [[(0, 5)]] and planned.lower_bound == 1
  expect planned.relays.is_empty() and planned.unreached == [1, 2]
}

test "a barred start sends nothing, and is unreached if it's wanted" {
  path = Case { node_count: 4, links: [(0, 1), (1, 2), (2, 3)], starts: [0, 3] }
  planned = path.planned_for([0, 1], barred: [0])
  expect pairs_of(planned.broadcast) == [[(3, 2)], [(2, 1)]] and planned.lower_bound == 2
  expect planned.relays == [2] and planned.unreached == [0]
}

test "the bound for chosen nodes allows for a hub, but not for one that can be bypassed" {
  // A triangle, with ten leaves on node 2.
  expect shape(13, (a, b) => b <= 2 or a == 2).planned_for([3, 4, 5, 6, 7]).lower_bound == 6

  // The shortest paths all go through node 1, but node 2 could serve the same hosts.
  two_hubs = shape(13, (a, b) => if b <= 2 { a == 0 } else { a == 1 or a == 2 })
  expect two_hubs.planned_for([3, 4, 5, 6, 7]).lower_bound == 3
}

// Returns the plan, for any further checks.
fn expect_sound_for(case: Case) -> ChosenPlan {
  planned = case.planned_for_wanted()
  expect_sound_chosen_plan(case, planned)
  expect_bound_is_of_use(case, planned.lower_bound)
  expect 0 <= planned.lower_bound <= planned.broadcast.size
  expect planned.broadcast.size <= case.without_barred().rounds_for_everyone()
  planned
}

fn fewest_rounds_for(case: Case) -> Int {
  open = case.without_barred()
  model.fewest_rounds_for(open.links, open.starts, case.wanted)
}

test "a plan for chosen nodes keeps the rules on any small graph" (seed: u64) {
  case = small_case(seed).with_drawn_choice(seed)
  expect expect_sound_for(case).lower_bound <= fewest_rounds_for(case)
}

test "a plan for chosen nodes keeps the rules on graphs of up to 300 nodes" (seed: u64) {
  _ = expect_sound_for(larger_case(seed).with_drawn_choice(seed))
}

test "on a tree with one start, the wanted nodes are served in the fewest rounds" (
  picks: [u16; 9],
  seed: u64,
) {
  // Node 10 is linked to all the others, so it's only a tree once that's barred.
  links = plain.tree_of(picks)
  spokes = List.filled_by(10, node => (node, 10))
  network = Case { node_count: 11, links: spokes + links, starts: [10, Int(seed % 10)] }
  var case = network.with_drawn_choice(seed)
  case.barred.push(10)
  planned = expect_sound_for(case)
  expect planned.broadcast.size == planned.lower_bound == fewest_rounds_for(case)
}

test "order and repeats make no difference to a plan for chosen nodes" (seed: u64) {
  case = each(small_case(seed), larger_case(seed)).with_drawn_choice(seed)
  repeated = Case {
    node_count: case.node_count,
    links: case.links + case.links.map(((a, b)) => (b, a)).reversed(),
    starts: case.starts + case.starts.reversed(),
    wanted: case.wanted.reversed() + case.wanted,
    barred: case.barred.reversed() + case.barred,
  }

  expect repeated.planned_for_wanted() == case.planned_for_wanted()
}

test "wanted nodes that are all linked need no relay" {
  planned = shape(1000, (_, _) => true).planned_for([100, 200, 300, 400, 500, 600, 700])
  expect planned.broadcast.map(calls => calls.size) == [1, 2, 4]
  expect planned.relays.is_empty() and planned.lower_bound == 3
}

test "spines share the work" {
  expect expect_sound_for(leaf_and_spine(36).wanting(last_hosts())).broadcast.size == 12
  expect expect_sound_for(leaf_and_spine(36).wanting(all_hosts())).broadcast.size == 51
}

test "spines share the work however the nodes are numbered" (seed: u64) {
  expect leaf_and_spine(36).wanting(last_hosts()).shuffled(seed).rounds_for_wanted() <= 14
  expect leaf_and_spine(36).wanting(all_hosts()).shuffled(seed).rounds_for_wanted() <= 53
}

test "spines share the work when one is the start, and the others are on no shortest path" (
  seed: u64,
) {
  // On its own, the first spine would take 72 rounds.
  expect leaf_and_spine(0).wanting(all_hosts()).shuffled(seed).rounds_for_wanted() <= 52
}

test "the other spines share the work of one that's barred" (seed: u64) {
  network = leaf_and_spine(36).wanting(all_hosts(), barred: [0])
  expect network.shuffled(seed).rounds_for_wanted() <= 55
}

test "hubs share their hosts" {
  hubs = shape(45, (a, b) => if b <= 4 { a == 0 } else { 1 <= a <= 4 })
  planned = expect_sound_for(hubs.wanting(List.filled_by(40, i => 5 + i)))
  expect planned.broadcast.size == 13 and planned.relays == [1, 2, 3, 4]
}

test "spines share the work when the hosts of a leaf are linked in a row" {
  network = leaf_and_spine(36)
  rows = all_hosts().filter(host => (host - 36) % 40 > 0).map(host => (host - 1, host))
  planned = expect_sound_for(Case { ..network, links: network.links + rows, wanted: all_hosts() })

  // The last leaf hears in round 11, and 40 hosts in a row need 7 more, as on a wheel.
  expect planned.broadcast.size <= 20
}

// A canary

// Counts from 1, as the ticket does.
fn round_of(rounds: [List<Call>], node: Int) -> Int? {
  1 + try rounds.find_where(calls => calls.any(call => call.to == node))
}

test "each sender on the way to the canary makes that call first" {
  tree = Case { node_count: 7, links: [(0, 1), (0, 2), (1, 3), (1, 4), (2, 5), (2, 6)] }
  planned = tree.planned_for([3, 4, 5, 6], canary: 6)
  expect pairs_of(planned.broadcast) == [[(0, 2)], [(0, 1), (2, 6)], [(1, 3), (2, 5)], [(1, 4)]]
  expect pairs_of(planned.gather) == [[(4, 1)], [(3, 1), (5, 2)], [(1, 0), (6, 2)], [(2, 0)]]
  expect planned.lower_bound == 4 and planned.relays == [1, 2]
}

test "the calls that the canary passes keep their order" {
  tree = Case { node_count: 7, links: [(0, 1), (1, 2), (2, 3), (0, 4), (0, 5), (0, 6)] }
  planned = tree.planned_for(tree.nodes(), canary: 6)
  expect pairs_of(planned.broadcast) == [[(0, 6)], [(0, 1)], [(0, 4), (1, 2)], [(0, 5), (2, 3)]]
}

test "a canary counts as wanted, and is never a relay" {
  apart = ring_of_six().planned_for([2], canary: 4)
  expect pairs_of(apart.broadcast) == [[(0, 5)], [(0, 1), (5, 4)], [(1, 2)]]
  expect apart.relays == [1, 5]

  on_the_way = ring_of_six().planned_for([2], canary: 1)
  expect pairs_of(on_the_way.broadcast) == [[(0, 1)], [(1, 2)]] and on_the_way.relays.is_empty()
}

test "a canary that's a start, is barred or is out of reach moves no call" {
  expect pairs_of(ring_of_six().planned_for([2], canary: 0).broadcast) == [[(0, 1)], [(1, 2)]]

  barred = ring_of_six().planned_for([2], barred: [1], canary: 1)
  expect pairs_of(barred.broadcast) == [[(0, 5)], [(5, 4)], [(4, 3)], [(3, 2)]]
  expect barred.unreached == [1]

  cut_off = ring_of_six().planned_for([2], barred: [3, 5], canary: 4)
  expect pairs_of(cut_off.broadcast) == [[(0, 1)], [(1, 2)]] and cut_off.unreached == [4]
}

test "with no start, the canary is unreached along with the other wanted nodes" {
  expect Case { ..ring_of_six(), starts: [] }.planned_for([2, 1], canary: 3)
    == ChosenPlan { broadcast: [], gather: [], lower_bound: 0, relays: [], unreached: [1, 2, 3] }
}

test "a canary that isn't in the graph is refused, just as a wanted node is" {
  node = each(6, -1, Int.min_value(), Int.max_value())
  expect ring_of_six().planned_for([2], canary: node) fails NoSuchNode { node, node_count: 6 }
  expect ring_of_six().planned_for([7], canary: 6) fails NoSuchNode { node: 6, .. }
  expect ring_of_six().planned_for([6], canary: 7) fails NoSuchNode { node: 6, .. }
}

test "a canary behind a spine doesn't wait for the other hosts" {
  network = leaf_and_spine(36)
  expect round_of(network.planned_for(all_hosts()).broadcast, 1315) == 41

  planned = network.planned_for(all_hosts(), canary: 1315)
  expect round_of(planned.broadcast, 1315) == 4 and planned.broadcast.size == 52
}

test "a canary on the start's leaf goes ahead of the spines" {
  planned = leaf_and_spine(36).planned_for(last_hosts(), canary: 75)
  expect pairs_of(planned.broadcast[..2]) == [[(36, 4)], [(4, 75)]] and planned.broadcast.size == 13
}

test "a canary costs no round on a tree with one start" {
  // The plan for everyone goes on to 4 and 5, so it would leave room. Node 6 is barred.
  links = [(0, 1), (1, 2), (0, 3), (2, 4), (4, 5), (2, 6), (3, 6)]
  tree = Case { node_count: 7, links, starts: each([0], [0, 0], [6, 0]) }
  planned = tree.planned_for([2], barred: [6], canary: 3)
  expect pairs_of(planned.broadcast) == [[(0, 1)], [(0, 3), (1, 2)]] and planned.lower_bound == 2
}

test "on a tree with one start, a canary may wait many rounds to save the plan one" {
  // With only one spine, the network is a tree.
  network = leaf_and_spine(36)
  early = network.planned_for(all_hosts(), barred: [1, 2, 3], canary: 1315)
  expect round_of(early.broadcast, 1315) == 4
  expect early.broadcast.size == early.lower_bound == 73

  held_back = network.planned_for(all_hosts(), barred: [1, 2, 3, 1314], canary: 1315)
  expect round_of(held_back.broadcast, 1315) == 34 and held_back.unreached == [1314]
  expect held_back.broadcast.size == held_back.lower_bound == 72
}

test "a canary that can't go first still passes the calls that can wait" {
  // Node 0 has a path from 1 to 4, and the leaves 5, 6 and 7.
  tree = Case { node_count: 8, links: [(0, 1), (1, 2), (2, 3), (3, 4), (0, 5), (0, 6), (0, 7)] }
  planned = tree.planned_for(tree.nodes(), canary: 7)
  expect pairs_of(planned.broadcast)
    == [[(0, 1)], [(0, 7), (1, 2)], [(0, 5), (2, 3)], [(0, 6), (3, 4)]]
}

test "a canary never makes a plan longer than the one for everyone" {
  square = Case { node_count: 4, links: [(0, 1), (1, 2), (2, 3), (3, 0)] }
  expect pairs_of(square.planned_for([1, 2, 3], canary: 3).broadcast)
    == [[(0, 1)], [(0, 3), (1, 2)]]
}

test "a canary may cost a round when two starts each have a tree" {
  links = [(0, 1), (1, 2), (0, 3), (4, 5), (5, 6), (6, 7)]
  planned = Case { node_count: 8, links, starts: [0, 4] }.planned_for([2], canary: 3)
  expect pairs_of(planned.broadcast) == [[(0, 3)], [(0, 1)], [(1, 2)]] and planned.lower_bound == 2
}

// What rules 8 and 9 allow.
fn most_rounds_for(open: Case, lower_bound: Int) -> Int {
  reachable = open.reachable()
  links = open.links.filter(((a, b)) => a != b and reachable.has(a))
  link_count = Set.of(links.map(((a, b)) => (min(a, b), max(a, b)))).size
  is_one_tree = Set.of(open.starts).size == 1 and link_count == reachable.size - 1
  if is_one_tree { lower_bound } else { open.rounds_for_everyone() }
}

// Returns the plan, for any further checks.
fn expect_sound_canary(case: Case, canary: Int) -> ChosenPlan {
  planned = case.planned_for_wanted(canary)
  ordinary = Case { ..case, wanted: case.wanted + [canary] }
  expect_sound_chosen_plan(ordinary, planned)

  // Only the times of the calls change, and the canary is never later for it.
  usual = ordinary.planned_for_wanted()
  calls = pairs_of(usual.broadcast).flat_map(round => round)
  expect pairs_of(planned.broadcast).flat_map(round => round).sorted() == calls.sorted()
  expect ChosenPlan { ..planned, broadcast: usual.broadcast, gather: usual.gather } == usual
  if round_of(usual.broadcast, canary) is some(usual_round) {
    expect round_of(planned.broadcast, canary) is some(round) and round <= usual_round
  } else {
    expect planned == usual
  }

  open = case.without_barred()
  most_rounds = most_rounds_for(open, usual.lower_bound)
  expect planned.broadcast.size <= min(most_rounds, usual.broadcast.size + 1)

  // The ticket's order stands wherever the rules allow it.
  in_front = plain.played(open.starts, plain.moved_for(open.starts, calls, canary, Int.max_value()))
  if in_front.size <= most_rounds { expect pairs_of(planned.broadcast) == in_front }
  expect pairs_of(planned.broadcast)
    == plain.played(open.starts, plain.moved_for(open.starts, calls, canary, most_rounds))
  planned
}

test "any node of a small graph can be the canary" (seed: u64) {
  case = small_case(seed).with_drawn_choice(seed)
  for canary in 0..case.node_count { _ = expect_sound_canary(case, canary) }
}

test "a canary's calls are moved as in a plain version, on graphs of up to 300 nodes" (
  seed: u64,
  pick: u16,
) {
  case = larger_case(seed).with_drawn_choice(seed)
  _ = expect_sound_canary(case, Int(pick) % case.node_count)
}

test "on a tree with one start, no schedule that's as short serves the canary sooner" (
  picks: [u16; 9],
  seed: u64,
) {
  links = plain.tree_of(picks)
  tree = Case { node_count: 10, links }
  wanted = tree.with_drawn_choice(seed).wanted
  canary = 1 + Int(seed % 9)
  planned = expect_sound_canary(tree.wanting(wanted), canary)
  rounds = planned.broadcast.size
  round = round_of(planned.broadcast, canary) else panic("the canary wasn't called")
  expect rounds == model.fewest_rounds_for(links, [0], wanted + [canary])
  expect model.can_serve_canary(links, 0, wanted, rounds, canary, deadline: round)
  expect not model.can_serve_canary(links, 0, wanted, rounds, canary, deadline: round - 1)
}
