// Plays a plan out against the rules, without the package's own check.

import ./cases { Case }
import ./spread { Call, ChosenPlan, Plan }

pub fn expect_sound_plan(case: Case, planned: Plan) {
  informed =
    expect_sound_broadcast(case.wanting(case.nodes()), planned.broadcast, planned.unreached)
  expect_sound_gather(case, informed, planned.broadcast, planned.gather)
}

// Any canary has to be among the case's wanted nodes.
pub fn expect_sound_chosen_plan(case: Case, planned: ChosenPlan) {
  // This has no barred node's links, so a call with one in it fails.
  open = case.without_barred()
  informed = expect_sound_broadcast(open, planned.broadcast, planned.unreached)
  expect_sound_gather(open, informed, planned.broadcast, planned.gather)
  expect_consecutive_calls(open.starts, planned.broadcast)

  senders = Set.of(planned.broadcast.flat_map(calls => calls.map(call => call.from)))
  expect planned.relays == informed.difference(Set.of(open.wanted + open.starts)).keys().sorted()
  expect planned.relays.all(relay => senders.has(relay))
}

// The bound has to allow for the distance to each wanted node, and for doubling.
pub fn expect_bound_is_of_use(case: Case, lower_bound: Int) {
  open = case.without_barred()
  neighbors = open.neighbors()
  var within_reach = Set.of(open.starts), most_informed = within_reach.size
  for _ in 0..lower_bound {
    for node in within_reach.keys() { within_reach.extend(neighbors[node]) }
    most_informed = min(2 * most_informed, open.node_count)
  }

  goal = Set.of(open.wanted + open.starts).intersection(open.reachable())
  expect within_reach.has_all(goal) and most_informed >= goal.size
}

// Returns the nodes that have the item in the end.
fn expect_sound_broadcast(case: Case, broadcast: [List<Call>], unreached: [Int]) -> Set<Int> {
  var informed = Set.of(case.starts)
  for calls in broadcast {
    expect_can_share_a_round(case, calls)
    for call in calls { expect informed.has(call.from) and not informed.has(call.to) }
    informed.extend(calls.map(call => call.to))
  }

  reachable = case.reachable()
  for node in case.wanted { expect informed.has(node) == reachable.has(node) }
  expect unreached == Set.of(case.wanted).difference(reachable).keys().sorted()
  informed
}

// Gives each informed node a result, and has each sender hand over all the results that it holds.
fn expect_sound_gather(
  case: Case,
  informed: Set<Int>,
  broadcast: [List<Call>],
  gather: [List<Call>],
) {
  var held = List.filled(case.node_count, List<Int>())
  for node in informed { held[node].push(node) }
  for calls in gather {
    expect_can_share_a_round(case, calls)
    for call in calls {
      expect not held[call.from].is_empty() and not held[call.to].is_empty()
      results = replace(edit held[call.from], [])
      held[call.to].append(results)
    }
  }

  expect held.flat_map(results => results).sorted() == informed.keys().sorted()
  for node, results in held { expect results.is_empty() != case.starts.has(node) }

  turned = gather.map(calls => calls.map(call => Call { from: call.to, to: call.from }))
  expect turned.reversed() == broadcast
}

fn expect_can_share_a_round(case: Case, calls: [Call]) {
  ends = calls.map(call => call.from) + calls.map(call => call.to)
  expect not calls.is_empty() and Set.of(ends).size == ends.size
  for call in calls {
    expect case.links.has((call.from, call.to)) or case.links.has((call.to, call.from))
  }
}

// A node that lets a round go by makes no more calls.
fn expect_consecutive_calls(starts: [Int], broadcast: [List<Call>]) {
  var may_call = Set.of(starts)
  for calls in broadcast {
    for call in calls { expect may_call.has(call.from) }
    may_call = Set.of(calls.map(call => call.from) + calls.map(call => call.to))
  }
}
