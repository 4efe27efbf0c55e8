// Schedules any graph, by matching informed nodes to uninformed neighbors in each round.
//
// A round considers the possible receivers from most to least urgent, and takes each one that it
// can without dropping one already taken, moving those to other senders if need be. That gives as
// many calls as any matching has, and the most urgent receivers that it could have.
//
// The work is driven by the senders, since a hub may keep a great many receivers waiting for a
// great many rounds. A sender either makes a call in a round or has no one left to call after it.

part proofs/floors, proofs/offers, proofs/rounds, proofs/search

import ./graph { Graph }
import ./rules { has_item, is_called }
import ./schedule { Call }

type Node {
  // Its neighbors' ranks, with the most urgent last. Those who are served are dropped from the end.
  waiting: List<Int> = [],
  informed_neighbors: List<Int> = [],
  // Whether it has the item, or gets it in this round.
  is_served: Bool = false,
  // Whom it calls in this round.
  callee: Int? = none,
  // Whether the search for a free sender has come here. A search that fails leaves its marks for
  // the rest of the round, as no later one could get through those senders either.
  is_searched: Bool = false,
}

// A sender's most urgent neighbor that isn't served yet.
type Offer { rank: Int, sender: Int }

// In a search, `sender` could call `receiver` in place of its callee. That would free the sender
// of an earlier swap, unless `receiver` is the one that the search began with.
type Swap { sender: Int, receiver: Int, earlier: Int? }

type Matcher { nodes: List<Node>, senders: List<Int> = [] }

// `by_urgency` lists every node that can be reached, most urgent first. A node's rank is its place
// in that list.
pub fn match_rounds(graph: Graph, starts: [Int], by_urgency: [Int]) -> List<List<Call>> {
  proved require ranks_the_reachable(graph, starts, by_urgency)
  claim never panics
  claim terminates
  claim rules.is_schedule(graph, starts, result) and rules.never_repeats(starts, result)
  claim every calls in result { not calls.is_empty() }
  claim favors(graph, starts, result, by_urgency)

  var matcher = Matcher { nodes: List.filled(graph.node_count(), Node {}) }
  for rank, node in reverse by_urgency {
    invariant matcher.is_blank() and has_listed(graph, matcher.nodes, by_urgency, rank, rank)

    for at, neighbor in graph.neighbors[node] {
      invariant matcher.is_blank() and has_listed(graph, matcher.nodes, by_urgency, rank, rank + 1)
      invariant every i in 0..at { matcher.nodes[graph.neighbors[node][i]].waiting.has(rank) }

      matcher.nodes[neighbor].waiting.push(rank)
    }
  }

  for at, start in starts {
    invariant matcher.mirrors(graph, by_urgency, [])
    invariant every i, node in matcher.nodes { node.is_served == starts[..at].has(i) }

    if not matcher.nodes[start].is_served { matcher.inform(graph, start) }
  }

  var rounds = List<List<Call>>()
  loop {
    // The matcher's lists agree with the graph, and with the rounds so far.
    invariant matcher.mirrors(graph, by_urgency, []) and has_served(matcher.nodes, starts, rounds)
    invariant keeps_the_rules(graph, starts, rounds) and favors(graph, starts, rounds, by_urgency)
    decreases matcher.nodes.count(node => not node.is_served)

    spec first = matcher
    proof is_ready_for_a_round(graph, matcher, by_urgency)
    matcher.match_senders(by_urgency)
    spec matched = matcher
    calls = matcher.end_round()
    proof round_is_sound(graph, starts, by_urgency, rounds, first, matched, matcher, calls)
    if calls.is_empty() { return rounds }
    proof round_is_best(graph, starts, by_urgency, rounds, first, matched, matcher, calls)

    for at, call in calls {
      invariant matcher.mirrors(graph, by_urgency, calls[at..])

      spec before = matcher
      matcher.inform(graph, call.to)
      proof informing_keeps_the_mirror(graph, by_urgency, before, matcher, calls, at)
    }

    proof fewer_are_waiting(first.nodes, matcher.nodes, calls[0].to)
    rounds.push(calls)
  }
}

fn Matcher.inform(edit self, graph: Graph, node: Int) {
  proved require @nodes.size == graph.node_count() and graph.has_node(node)
  claim never panics
  claim @has_informed(old self, node, graph.neighbors[node])

  @nodes[node].is_served = true
  @senders.push(node)
  for neighbor in graph.neighbors[node] {
    if not @nodes[neighbor].is_served { @nodes[neighbor].informed_neighbors.push(node) }
  }
}

// Sets the callee of each sender that has a call to make in this round.
fn Matcher.match_senders(edit self, by_urgency: [Int]) {
  proved require @round(by_urgency).is_ready()
  claim never panics
  claim terminates
  claim identical(@senders, old @senders) and (old self).round(by_urgency).is_midway(@nodes)
  claim leaves_nobody_idle(@nodes, by_urgency)
  claim any floors: Floors { (old self).round(by_urgency).is_explained(@nodes, floors) }

  spec round = @round(by_urgency)
  var offers = Heap<Offer>()
  for at in 0..@senders.size {
    invariant round.has_asked(@nodes, offers.items(), at) and come_from(offers.items(), 0)

    if @next_offer(@senders[at], by_urgency) is some(offer) { offers.push(offer, is_more_urgent) }
  }

  spec var floors = Floors { latest: 0, of: @nodes.map(_ => 0) }
  var free_senders = offers.size
  while free_senders > 0 and offers.pop(is_more_urgent) is some(offer) {
    invariant round.is_offering(@nodes, offers.items(), -1)
    invariant free_senders >= round.count_free(@nodes)
    invariant round.has_floors(@nodes, floors) and come_from(offers.items(), floors.latest)
    decreases round.ranks_left(offers.items())

    prove round.is_offering(@nodes, offers.items(), offer.sender) and round.is_offer(@nodes, offer)
    proof after_popping(round, @nodes, offers.items(), offer, floors)
    spec floors = floors.raised(@nodes, offer.rank)

    // Once one of a sender's neighbors has been turned down, it's of no use to the others.
    if @nodes[offer.sender].is_searched { continue }
    receiver = by_urgency[offer.rank]
    if not @nodes[receiver].is_served {
      spec before = @nodes
      if not @find_sender(receiver) {
        proof after_failing(round, before, @nodes, offers.items(), offer)
        continue
      }

      proof after_serving(round, before, @nodes, offers.items(), offer)
      spec searched = @nodes
      @nodes[receiver].is_served = true
      prove identical(@nodes, with_served(searched, receiver))
      free_senders -= 1
    }

    spec served = @nodes
    spec others = offers.items()
    next = @next_offer(offer.sender, by_urgency)
    proof after_offering(round, served, @nodes, others, offer, next)
    if next is some(later) {
      offers.push(later, is_more_urgent)
      proof after_pushing(round, @nodes, others, later, offers.items())
    }
  }

  proof after_the_last_offer(round, @nodes, offers.items(), floors)
}

fn is_more_urgent(a: Offer, b: Offer) -> Bool { a.rank < b.rank }

fn Matcher.next_offer(edit self, sender: Int, by_urgency: [Int]) -> Offer? {
  proved require 0 <= sender < @nodes.size and are_in_order(@nodes, by_urgency)
  claim never panics
  claim terminates
  claim identical(@senders, old @senders)
    and has_offered(sender, old @nodes, @nodes, by_urgency, result)

  while @nodes[sender].waiting.last() is some(rank) {
    invariant has_same_calls(old @nodes, @nodes)
      and has_dropped_the_served(old @nodes, @nodes, by_urgency)
    decreases @nodes[sender].waiting.size

    if not @nodes[by_urgency[rank]].is_served { return Offer { rank, sender } }
    _ = @nodes[sender].waiting.pop()
  }

  none
}

// Gives `newcomer` a sender, by the shortest chain of swaps that ends at a free one (an augmenting
// path). Returns false if there's no such chain.
fn Matcher.find_sender(edit self, newcomer: Int) -> Bool {
  proved require is_matching(@nodes, -1) and are_dead_ends(@nodes)
  proved require 0 <= newcomer < @nodes.size and not is_callee(@nodes, newcomer)
  claim never panics
  claim terminates
  claim identical(@senders, old @senders) and has_searched_for(newcomer, old @nodes, @nodes, result)

  var swaps = List<Swap>(), next = 0
  var found_free = @add_swaps(edit swaps, newcomer, none)
  while not found_free {
    invariant is_marking(old @nodes, @nodes, newcomer, swaps, next, found_free)
    decreases @nodes.size - next

    proof pigeonhole_in_range(swaps, swap => swap.sender, 0, @nodes.size)
    if next == swaps.size { return false }
    callee = @nodes[swaps[next].sender].callee else panic("the search stops at a free sender")
    found_free = @add_swaps(edit swaps, callee, next)
    next += 1
  }

  spec marked = @nodes
  var chain: Int? = swaps.size - 1
  while chain is some(at) {
    invariant is_swapping(old @nodes, @nodes, newcomer, swaps, chain)
    invariant every i, node in marked { @nodes[i].is_searched == node.is_searched }
    decreases (chain else -1) + 1

    @nodes[swaps[at].sender].callee = swaps[at].receiver
    chain = swaps[at].earlier
  }

  spec swapped = @nodes
  for at, swap in swaps {
    invariant has_unmarked(swapped, @nodes, swaps[..at])

    @nodes[swap.sender].is_searched = false
  }

  true
}

// Adds a swap for each new sender that could call `receiver`. It stops at one that's free, and
// returns whether it met one.
fn Matcher.add_swaps(edit self, edit swaps: List<Swap>, receiver: Int, earlier: Int?) -> Bool {
  proved require 0 <= receiver < @nodes.size
  proved require every sender in @nodes[receiver].informed_neighbors { 0 <= sender < @nodes.size }
  claim never panics
  claim identical(@senders, old @senders)
  claim adds_swaps(old @nodes, @nodes, old swaps, swaps, receiver, earlier, result)
  claim result or has_searched_around(@nodes, receiver)

  for at in 0..@nodes[receiver].informed_neighbors.size {
    invariant adds_swaps(old @nodes, @nodes, old swaps, swaps, receiver, earlier, false)

    sender = @nodes[receiver].informed_neighbors[at]
    if @nodes[sender].is_searched { continue }
    @nodes[sender].is_searched = true
    swaps.push(Swap { sender, receiver, earlier })
    if @nodes[sender].callee is none { return true }
  }

  false
}

// Returns the round's calls. A sender that made none has no neighbor left to serve, and retires.
fn Matcher.end_round(edit self) -> List<Call> {
  proved require every sender in @senders { 0 <= sender < @nodes.size }
  claim never panics
  claim has_collected(old @nodes, @nodes, old @senders, result)
    and @senders == result.map(call => call.from)

  var calls = List<Call>()
  for sender in @senders {
    edit node = @nodes[sender]
    if node.callee.take() is some(callee) { calls.push(Call { from: sender, to: callee }) }
    node.is_searched = false
  }

  @senders = calls.map(call => call.from)
  calls
}

// Whether the list has the starts and each neighbor of a node that it has, once each.
pub spec fn ranks_the_reachable(graph: Graph, starts: [Int], by_urgency: [Int]) -> Bool {
  by_urgency.all_distinct(node => node)
    and (every start in starts { by_urgency.has(start) })
    and every node in by_urgency {
      graph.has_node(node) and every neighbor in graph.neighbors[node] { by_urgency.has(neighbor) }
    }
}

// However many of the most urgent nodes you count, no round could have called more of them.
pub spec fn favors(graph: Graph, starts: [Int], rounds: [List<Call>], by_urgency: [Int]) -> Bool {
  every count in 0..=by_urgency.size {
    rules.serves_most(graph, starts, rounds, by_urgency[..count])
  }
}
