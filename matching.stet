// Schedules any graph, by matching informed nodes to uninformed neighbors in each round.
//
// A round considers the possible receivers from most to least urgent, and takes each one that it
// can without dropping one already taken, moving those to other senders if need be. That gives as
// many calls as any matching has, and the most urgent receivers that it could have.
//
// The work is driven by the senders, since a hub may keep a great many receivers waiting for a
// great many rounds. A sender either makes a call in a round or has no one left to call after it.

part proofs/floors, proofs/offers, proofs/rounds, proofs/search

import ./graph { Graph }
import ./rules { has_item, is_called }
import ./schedule { Call }

type Node {
  // Its neighbors' ranks, with the most urgent last. Those who are served are dropped from the end.
  waiting: List<Int> = [],
  informed_neighbors: List<Int> = [],
  // Whether it has the item, or gets it in this round.
  is_served: Bool = false,
  // Whom it calls in this round.
  callee: Int? = none,
  // Whether the search for a free sender has come here. A search that fails leaves its marks for
  // the rest of the round, as no later one could get through those senders either.
  is_searched: Bool = false,
  // Searches go around `informed_neighbors`, each beginning where the last one stopped. This is how
  // many have been passed in this lap, and how many laps there have been. They only steer a search.
  passed: Int = 0,
  laps: Int = 0,
}
  claim 0 <= @passed <= @informed_neighbors.size

// A sender's most urgent neighbor that isn't served yet.
type Offer { rank: Int, sender: Int }

// In a search, `sender` could call `receiver` in place of its callee. That would free the sender
// of an earlier swap, unless `receiver` is the one that the search began with.
type Swap { sender: Int, receiver: Int, earlier: Int? }

// A receiver that a search has come to, and may still find senders for.
type Lead { laps: Int, receiver: Int, earlier: Int? }

type Matcher { nodes: List<Node>, senders: List<Int> = [] }

// `by_urgency` lists every node that can be reached, most urgent first. A node's rank is its place
// in that list.
pub fn match_rounds(graph: Graph, starts: [Int], by_urgency: [Int]) -> List<List<Call>> {
  proved require ranks_the_reachable(graph, starts, by_urgency)
  claim never panics
  claim terminates
  claim rules.is_schedule(graph, starts, result) and rules.never_repeats(starts, result)
  claim every calls in result { not calls.is_empty() }
  claim favors(graph, starts, result, by_urgency)

  var matcher = Matcher { nodes: List.filled(graph.node_count(), Node {}) }
  for rank, node in reverse by_urgency {
    invariant matcher.is_blank() and has_listed(graph, matcher.nodes, by_urgency, rank, rank)

    for at, neighbor in graph.neighbors[node] {
      invariant matcher.is_blank() and has_listed(graph, matcher.nodes, by_urgency, rank, rank + 1)
      invariant every i in 0..at { matcher.nodes[graph.neighbors[node][i]].waiting.has(rank) }

      matcher.nodes[neighbor].waiting.push(rank)
    }
  }

  for at, start in starts {
    invariant matcher.mirrors(graph, by_urgency, [])
    invariant every i, node in matcher.nodes { node.is_served == starts[..at].has(i) }

    if not matcher.nodes[start].is_served { matcher.inform(graph, start) }
  }

  var rounds = List<List<Call>>()
  loop {
    // The matcher's lists agree with the graph, and with the rounds so far.
    invariant matcher.mirrors(graph, by_urgency, []) and has_served(matcher.nodes, starts, rounds)
    invariant has_sound_rounds(graph, starts, rounds) and favors(graph, starts, rounds, by_urgency)
    decreases matcher.nodes.count(node => not node.is_served)

    spec first = matcher
    proof is_ready_for_a_round(graph, matcher, by_urgency)
    matcher.match_senders(by_urgency)
    spec matched = matcher
    calls = matcher.end_round()
    proof round_is_sound(graph, starts, by_urgency, rounds, first, matched, matcher, calls)
    if calls.is_empty() { return rounds }
    proof round_is_best(graph, starts, by_urgency, rounds, first, matched, matcher, calls)

    for at, call in calls {
      invariant matcher.mirrors(graph, by_urgency, calls[at..])

      spec before = matcher
      matcher.inform(graph, call.to)
      proof informing_keeps_the_mirror(graph, by_urgency, before, matcher, calls, at)
    }

    proof fewer_are_waiting(first.nodes, matcher.nodes, calls[0].to)
    rounds.push(calls)
  }
}

fn Matcher.inform(edit self, graph: Graph, node: Int) {
  proved require @nodes.size == graph.node_count() and graph.has_node(node)
  claim never panics
  claim @has_informed(old self, node, graph.neighbors[node])

  @nodes[node].is_served = true
  @senders.push(node)
  for neighbor in graph.neighbors[node] {
    // A link that's given twice mustn't make a lap longer, which would change the plan.
    edit other = @nodes[neighbor]
    if not other.is_served and other.informed_neighbors.last() != node {
      other.informed_neighbors.push(node)
    }
  }
}

// Sets the callee of each sender that has a call to make in this round.
fn Matcher.match_senders(edit self, by_urgency: [Int]) {
  proved require @round(by_urgency).is_ready()
  claim never panics
  claim terminates
  claim identical(@senders, old @senders) and (old self).round(by_urgency).is_midway(@nodes)
  claim leaves_nobody_idle(@nodes, by_urgency)
  claim any floors: Floors { (old self).round(by_urgency).is_explained(@nodes, floors) }

  spec round = @round(by_urgency)
  var offers = Heap<Offer>()
  for at in 0..@senders.size {
    invariant round.has_asked(@nodes, offers.items(), at) and come_from(offers.items(), 0)

    if @next_offer(@senders[at], by_urgency) is some(offer) { offers.push(offer, has_lower_rank) }
  }

  spec var floors = Floors { latest: 0, of: @nodes.map(_ => 0) }
  var free_senders = offers.size
  while free_senders > 0 and offers.pop(has_lower_rank) is some(offer) {
    invariant round.is_offering(@nodes, offers.items(), -1)
    invariant free_senders >= round.count_free(@nodes)
    invariant round.has_floors(@nodes, floors) and come_from(offers.items(), floors.latest)
    decreases round.ranks_left(offers.items())

    prove round.is_offering(@nodes, offers.items(), offer.sender) and round.is_offer(@nodes, offer)
    proof after_popping(round, @nodes, offers.items(), offer, floors)
    spec floors = floors.raised(@nodes, offer.rank)

    // Once one of a sender's neighbors has been turned down, it's of no use to the others.
    if @nodes[offer.sender].is_searched { continue }
    receiver = by_urgency[offer.rank]
    if not @nodes[receiver].is_served {
      spec before = @nodes
      if not @find_sender(receiver) {
        proof after_failing(round, before, @nodes, offers.items(), offer)
        continue
      }

      proof after_serving(round, before, @nodes, offers.items(), offer)
      spec searched = @nodes
      @nodes[receiver].is_served = true
      prove identical(@nodes, with_served(searched, receiver))
      free_senders -= 1
    }

    spec served = @nodes
    spec others = offers.items()
    next = @next_offer(offer.sender, by_urgency)
    proof after_offering(round, served, @nodes, others, offer, next)
    if next is some(later) {
      offers.push(later, has_lower_rank)
      proof after_pushing(round, @nodes, others, later, offers.items())
    }
  }

  proof after_the_last_offer(round, @nodes, offers.items(), floors)
}

fn has_lower_rank(a: Offer, b: Offer) -> Bool { a.rank < b.rank }

fn Matcher.next_offer(edit self, sender: Int, by_urgency: [Int]) -> Offer? {
  proved require 0 <= sender < @nodes.size and are_in_order(@nodes, by_urgency)
  claim never panics
  claim terminates
  claim identical(@senders, old @senders)
    and has_offered(sender, old @nodes, @nodes, by_urgency, result)

  while @nodes[sender].waiting.last() is some(rank) {
    invariant has_same_progress(old @nodes, @nodes)
      and has_dropped_the_served(old @nodes, @nodes, by_urgency)
    decreases @nodes[sender].waiting.size

    if not @nodes[by_urgency[rank]].is_served { return Offer { rank, sender } }
    _ = @nodes[sender].waiting.pop()
  }

  none
}

// Gives `newcomer` a sender, by a chain of swaps that ends at a free one (an augmenting path).
// Returns false if there's no such chain.
fn Matcher.find_sender(edit self, newcomer: Int) -> Bool {
  proved require is_matching(@nodes, -1) and are_dead_ends(@nodes)
  proved require 0 <= newcomer < @nodes.size and not is_callee(@nodes, newcomer)
  claim never panics
  claim terminates
  claim identical(@senders, old @senders) and has_searched_for(newcomer, old @nodes, @nodes, result)

  var swaps = List<Swap>()
  if not @search(newcomer, edit swaps) { return false }

  spec marked = @nodes
  var chain: Int? = swaps.size - 1
  while chain is some(at) {
    invariant is_swapping(old @nodes, @nodes, newcomer, swaps, chain)
    invariant every i, node in marked { @nodes[i].is_searched == node.is_searched }
    decreases (chain else -1) + 1

    @nodes[swaps[at].sender].callee = swaps[at].receiver
    chain = swaps[at].earlier
  }

  spec swapped = @nodes
  for at, swap in swaps {
    invariant has_unmarked(swapped, @nodes, swaps[..at])

    @nodes[swap.sender].is_searched = false
  }

  true
}

// Adds a swap for each sender that the search comes to, and marks it. It stops at one that's free,
// and returns whether it met one.
//
// It always goes on from the receiver that has had the fewest laps. A search that only went nearest
// first would go through the same busy senders for one newcomer after another, which can take time
// in proportion to the square of the graph's size.
fn Matcher.search(edit self, newcomer: Int, edit swaps: List<Swap>) -> Bool {
  proved require is_matching(@nodes, -1) and 0 <= newcomer < @nodes.size and swaps.is_empty()
  claim never panics
  claim terminates
  claim identical(@senders, old @senders)
    and is_marking(old @nodes, @nodes, newcomer, swaps, result)
  claim result or has_followed_up(@nodes, newcomer, swaps, [])

  var leads = Heap<Lead>()
  leads.push(@lead(newcomer, none), is_fresher)
  while leads.pop(is_fresher) is some(lead) {
    invariant is_marking(old @nodes, @nodes, newcomer, swaps, false) and swaps.size <= @nodes.size
    invariant every open in leads.items() { is_lead(old @nodes, newcomer, swaps, open) }
    invariant has_followed_up(@nodes, newcomer, swaps, leads.items())
    decreases 2 * (@nodes.size - swaps.size) + leads.size

    prove has_followed_up(@nodes, newcomer, swaps, leads.items() + [lead])
    spec before = @nodes
    spec known = swaps
    spec others = leads.items()
    sender = @next_sender(lead.receiver) else {
      proof after_closing(before, @nodes, newcomer, swaps, others, lead)
      continue
    }

    @nodes[sender].is_searched = true
    swaps.push(Swap { sender, receiver: lead.receiver, earlier: lead.earlier })
    proof pigeonhole_in_range(swaps, swap => swap.sender, 0, @nodes.size)
    callee = @nodes[sender].callee else return true
    leads.push(@lead(lead.receiver, lead.earlier), is_fresher)
    leads.push(@lead(callee, swaps.size - 1), is_fresher)
    prove every open in others { has_lead(leads.items(), open.receiver) }
    prove has_lead(leads.items(), lead.receiver) and has_lead(leads.items(), callee)
    proof after_marking(before, @nodes, newcomer, known, swaps, others, lead, leads.items())
  }

  false
}

fn Matcher.lead(self, receiver: Int, earlier: Int?) -> Lead {
  Lead { laps: @nodes[receiver].laps, receiver, earlier }
}

// Of two receivers that have had as many laps, the one that the search came to first.
fn is_fresher(a: Lead, b: Lead) -> Bool {
  (a.laps, a.earlier else -1) < (b.laps, b.earlier else -1)
}

// The next sender that could call `receiver` and isn't marked, going around them all if need be.
fn Matcher.next_sender(edit self, receiver: Int) -> Int? {
  proved require 0 <= receiver < @nodes.size
  proved require every sender in @nodes[receiver].informed_neighbors { 0 <= sender < @nodes.size }
  claim never panics
  claim identical(@senders, old @senders)
  claim has_same_choices(old @nodes, @nodes) and has_same_progress(old @nodes, @nodes)
  claim if result is some(sender) {
    @nodes[receiver].informed_neighbors.has(sender) and not @nodes[sender].is_searched
  } else {
    has_searched_around(@nodes, receiver)
  }

  if @pass_to_unmarked(receiver) is some(sender) { return sender }
  @nodes[receiver].passed = 0
  @nodes[receiver].laps = @nodes[receiver].laps.saturating_add(1)
  @pass_to_unmarked(receiver)
}

// The next such sender in this lap.
fn Matcher.pass_to_unmarked(edit self, receiver: Int) -> Int? {
  node = @nodes[receiver]
  ahead = node.informed_neighbors[node.passed..]
  at = try ahead.find_where(sender => not @nodes[sender].is_searched)
  sender = ahead[at]
  @nodes[receiver].passed += at + 1
  sender
}

// Returns the round's calls. A sender that made none has no neighbor left to serve, and retires.
fn Matcher.end_round(edit self) -> List<Call> {
  proved require every sender in @senders { 0 <= sender < @nodes.size }
  claim never panics
  claim has_collected(old @nodes, @nodes, old @senders, result)
    and @senders == result.map(call => call.from)

  var calls = List<Call>()
  for sender in @senders {
    edit node = @nodes[sender]
    if node.callee.take() is some(callee) { calls.push(Call { from: sender, to: callee }) }
    node.is_searched = false
  }

  @senders = calls.map(call => call.from)
  calls
}

// Whether the list has the starts and each neighbor of a node that it has, once each.
pub spec fn ranks_the_reachable(graph: Graph, starts: [Int], by_urgency: [Int]) -> Bool {
  by_urgency.all_distinct(node => node)
    and (every start in starts { by_urgency.has(start) })
    and every node in by_urgency {
      graph.has_node(node) and every neighbor in graph.neighbors[node] { by_urgency.has(neighbor) }
    }
}

// However many of the most urgent nodes you count, no round could have called more of them.
pub spec fn favors(graph: Graph, starts: [Int], rounds: [List<Call>], by_urgency: [Int]) -> Bool {
  every count in 0..=by_urgency.size {
    rules.serves_most(graph, starts, rounds, by_urgency[..count])
  }
}
