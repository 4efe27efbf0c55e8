// Schedules any graph, by matching informed nodes to uninformed neighbors in each round.
//
// A round considers the possible receivers from most to least urgent, and takes each one that it
// can without dropping one already taken, moving those to other senders if need be. That gives as
// many calls as any matching has, and the most urgent receivers that it could have.
//
// The work is driven by the senders, since a hub may keep a great many receivers waiting for a
// great many rounds. A sender either makes a call in a round or has no one left to call after it.

import ./graph { Graph }
import ./schedule { Call }

type Node {
  // Its neighbors' ranks, with the most urgent last. Those who are served are dropped from the end.
  waiting: List<Int> = [],
  informed_neighbors: List<Int> = [],
  // Whether it has the item, or gets it in this round.
  is_served: Bool = false,
  // Whom it calls in this round.
  callee: Int? = none,
  // Whether the search for a free sender has come here. A search that fails leaves its marks for
  // the rest of the round, as no later one could get through those senders either.
  is_searched: Bool = false,
}

// A sender's most urgent neighbor that isn't served yet.
type Offer { rank: Int, sender: Int }

// In a search, `sender` could call `receiver` in place of its callee. That would free the sender
// of an earlier swap, unless `receiver` is the one that the search began with.
type Swap { sender: Int, receiver: Int, earlier: Int? }

type Matcher { nodes: List<Node>, senders: List<Int> = [] }

// `by_urgency` lists every node that can be reached, most urgent first. A node's rank is its place
// in that list.
pub fn match_rounds(graph: Graph, starts: [Int], by_urgency: [Int]) -> List<List<Call>> {
  var matcher = Matcher { nodes: List.filled(graph.node_count(), Node {}) }
  for rank, node in reverse by_urgency {
    for neighbor in graph.neighbors[node] { matcher.nodes[neighbor].waiting.push(rank) }
  }

  for start in starts {
    if not matcher.nodes[start].is_served { matcher.inform(graph, start) }
  }

  var rounds = List<List<Call>>()
  loop {
    matcher.match_senders(by_urgency)
    calls = matcher.end_round()
    if calls.is_empty() { return rounds }
    for call in calls { matcher.inform(graph, call.to) }
    rounds.push(calls)
  }
}

fn Matcher.inform(edit self, graph: Graph, node: Int) {
  @nodes[node].is_served = true
  @senders.push(node)
  for neighbor in graph.neighbors[node] {
    if not @nodes[neighbor].is_served { @nodes[neighbor].informed_neighbors.push(node) }
  }
}

// Sets the callee of each sender that has a call to make in this round.
fn Matcher.match_senders(edit self, by_urgency: [Int]) {
  var offers = Heap<Offer>()
  for at in 0..@senders.size {
    if @next_offer(@senders[at], by_urgency) is some(offer) { offers.push(offer, is_more_urgent) }
  }

  var free_senders = offers.size
  while free_senders > 0 and offers.pop(is_more_urgent) is some(offer) {
    // Once one of a sender's neighbors has been turned down, it's of no use to the others.
    if @nodes[offer.sender].is_searched { continue }
    receiver = by_urgency[offer.rank]
    if not @nodes[receiver].is_served {
      if not @find_sender(receiver) { continue }
      @nodes[receiver].is_served = true
      free_senders -= 1
    }

    if @next_offer(offer.sender, by_urgency) is some(next) { offers.push(next, is_more_urgent) }
  }
}

fn is_more_urgent(a: Offer, b: Offer) -> Bool { a.rank < b.rank }

fn Matcher.next_offer(edit self, sender: Int, by_urgency: [Int]) -> Offer? {
  while @nodes[sender].waiting.last() is some(rank) {
    if not @nodes[by_urgency[rank]].is_served { return Offer { rank, sender } }
    _ = @nodes[sender].waiting.pop()
  }

  none
}

// Gives `newcomer` a sender, by the shortest chain of swaps that ends at a free one (an augmenting
// path). Returns false if there's no such chain.
fn Matcher.find_sender(edit self, newcomer: Int) -> Bool {
  var swaps = List<Swap>(), next = 0
  var found_free = @add_swaps(edit swaps, newcomer, none)
  while not found_free {
    if next == swaps.size { return false }
    callee = @nodes[swaps[next].sender].callee else panic("the search stops at a free sender")
    found_free = @add_swaps(edit swaps, callee, next)
    next += 1
  }

  var chain: Int? = swaps.size - 1
  while chain is some(at) {
    @nodes[swaps[at].sender].callee = swaps[at].receiver
    chain = swaps[at].earlier
  }

  for swap in swaps { @nodes[swap.sender].is_searched = false }
  true
}

// Adds a swap for each new sender that could call `receiver`. It stops at one that's free, and
// returns whether it met one.
fn Matcher.add_swaps(edit self, edit swaps: List<Swap>, receiver: Int, earlier: Int?) -> Bool {
  for at in 0..@nodes[receiver].informed_neighbors.size {
    sender = @nodes[receiver].informed_neighbors[at]
    if @nodes[sender].is_searched { continue }
    @nodes[sender].is_searched = true
    swaps.push(Swap { sender, receiver, earlier })
    if @nodes[sender].callee is none { return true }
  }

  false
}

// Returns the round's calls. A sender that made none has no neighbor left to serve, and retires.
fn Matcher.end_round(edit self) -> List<Call> {
  var calls = List<Call>()
  for sender in @senders {
    edit node = @nodes[sender]
    if node.callee.take() is some(callee) { calls.push(Call { from: sender, to: callee }) }
    node.is_searched = false
  }

  @senders = calls.map(call => call.from)
  calls
}
